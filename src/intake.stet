// Reads the rows of pack's inputs into a run.
import io
import ./heat_log { HeatLog, Overlap }
import ./input { Input }
import ./meaning
import ./rows { BadLine }

// The lines that an input had, with their endings. They're only for claims, and take no memory.
pub type Lines = ProofOnly<List<List<u8>>>

fn note(edit lines: Lines, line: [u8]) { lines = proof_only(lines + [line]) }

// Reads the rows of a file, or of standard input if there's no path.
pub fn read_input(edit run: HeatLog, path: Path?) -> Lines {
  claim if succeeds { meaning.has_lines(run, result) and run.extends(old run) }

  // It opens the file that it was given, and reads its rows once.
  claim if succeeds and path is some(named) { io.open(named) returned _ }
  claim if succeeds {
    read_rows.calls.size == 1 and any read_rows(_, _) returned :finished(found) { found == result }
  }

  var input = Input.open(path)
  outcome = read_rows(edit run, edit input)

  // This comes before any bad line, since a mix of two exports may have one that's in neither.
  input.check_not_overwritten()
  match outcome {
    :finished(lines) => lines
    :stopped_at(line) => fail line
  }
}

type Outcome = finished(Lines) | stopped_at(BadLine)

fn read_rows(edit run: HeatLog, edit input: Input) -> Outcome {
  claim if succeeds and result is :finished(lines) {
    meaning.has_lines(run, lines) and run.extends(old run)
  }

  // It doesn't finish before the input's end.
  claim if succeeds and result is :finished(_) {
    last io.Reader.fill(_, wanted) returned 0 and wanted > 0
  }

  var line_number = 0
  var lines: Lines = proof_only([])
  while input.buffer_line() is some(size) {
    invariant meaning.has_lines(run, lines) and run.extends(old run)

    line = input.buffered()[..size]
    note(edit lines, line)
    line_number += 1
    rows.add_raw_line(edit run, line) catch failure {
      problem: rows.LineProblem = match failure {
        rows.BadRow(bad) => :bad_row(bad)
        Overlap(overlap) => :overlap(overlap)
      }

      return :stopped_at(BadLine { source: input.name(), number: line_number, problem })
    }

    input.skip(size)
  }

  :finished(lines)
}

// Whether the log has the row on every line that has been read so far.
pub spec fn has_lines_read(log: HeatLog) -> Bool {
  every read_input(_, _) returned lines { meaning.has_lines(log, lines) }
}
