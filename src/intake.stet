// Reads the rows of pack's inputs into a run.
import crc
import io
import ./heat_log { HeatLog, Overlap }
import ./meaning
import ./rows { BadLine }

// The lines that an input had, with their endings. They're only for claims, and take no memory.
pub type Lines = ProofOnly<List<List<u8>>>

fn note(edit lines: Lines, line: [u8]) { lines = proof_only(lines + [line]) }

// Reads the rows of a file, or of standard input if there's no path.
pub fn read_input(edit run: HeatLog, path: Path?) -> Lines {
  claim if succeeds { meaning.has_lines(run, result) and run.extends(old run) }

  // It opens the file that it was given, and reads its rows once.
  claim if succeeds and path is some(named) { io.open(named) returned _ }
  claim if succeeds {
    read_rows.calls.size == 1 and any read_rows(_, _, _) returned found { found == result }
  }

  var seen = Fingerprint { start: 0 }
  opened = if path is some(named) { io.open(named) } else { io.open_stdin() }
  file = opened else return read_rows(edit run, io.stdin(), edit seen)
  stat = file.stat()
  if stat.kind != :file { return read_rows(edit run, file.reader(), edit seen) }

  // A reader stops at the size that the file had when it was made. If a longer export came just
  // after that, its start would pass for a file that was added to. So both ends are read first.
  head = fingerprint(file, 0, sample_size)
  tail = fingerprint(file, max(stat.size - sample_size, 0), sample_size)
  lines = read_rows(edit run, file.reader(), edit seen) catch BadLine(bad) {
    // A mix of two exports may have a bad row that's in neither.
    check_not_overwritten(file, [head, tail, seen])
    fail bad
  }

  check_not_overwritten(file, [head, tail, seen])
  lines
}

const sample_size = 4096

// Stands for the bytes that were read from one stretch of a file.
data Fingerprint { start: Size, size: Size = 0, checksum: u64 = 0 }

fn Fingerprint.add(edit self, bytes: [u8]) {
  @size += bytes.size
  @checksum = crc.crc64(@checksum, bytes)
}

fn fingerprint(file: io.File, start: Size, max_bytes: Size) -> Fingerprint {
  var found = Fingerprint { start }
  file.read_with(at: start, max_bytes: max_bytes, chunk => found.add(chunk))
  found
}

// Fails unless the file still has the bytes that were read. Its size and time can't tell, since
// adding to it changes those too, and an overwrite may keep both.
fn check_not_overwritten(file: io.File, stretches: [Fingerprint]) {
  for before in stretches {
    if fingerprint(file, before.start, before.size) != before { fail file.error(:changed) }
  }
}

// `seen` gains every byte that's read, even if a line is refused.
fn read_rows(edit run: HeatLog, take input: io.Reader, edit seen: Fingerprint) -> Lines {
  claim if succeeds { meaning.has_lines(run, result) and run.extends(old run) }

  // It doesn't stop before the input's end.
  claim if succeeds { last io.Reader.fill(_, wanted) returned 0 and wanted > 0 }

  var line_number = 0
  var lines: Lines = proof_only([])
  while buffer_line(edit input) is some(size) {
    invariant meaning.has_lines(run, lines) and run.extends(old run)

    // A checksum is much faster a buffer at a time than a line at a time.
    fresh = input.buffered()[seen.size - input.position()..]
    if not fresh.is_empty() { seen.add(fresh) }

    line = input.buffered()[..size]
    note(edit lines, line)
    line_number += 1
    rows.add_raw_line(edit run, line) catch failure {
      problem: rows.LineProblem = match failure {
        rows.BadRow(bad) => :bad_row(bad)
        Overlap(overlap) => :overlap(overlap)
      }

      fail BadLine { source: input.name, number: line_number, problem }
    }

    input.skip(size)
  }

  lines
}

// Buffers the next line, and returns its size with its ending, or none at the input's end.
// io.Reader.each_line drops the endings, so it can't show whether the last line had one.
fn buffer_line(edit input: io.Reader) -> Size? {
  // It's just one line, and has its LF unless the input ended first.
  claim if succeeds and result is some(size) {
    0 < size <= input.buffered().size
      and not input.buffered()[..size - 1].has('\n')
      and (input.buffered()[size - 1] == '\n'
        or last io.Reader.fill(_, wanted) returned got and got == size and got < wanted)
  }

  var searched: Size = 0
  while input.fill(searched + 1) > searched {
    invariant searched <= input.buffered().size and not input.buffered()[..searched].has('\n')

    if input.buffered()[searched..].find('\n') is some(at) { return searched + at + 1 }
    searched = input.buffered().size
  }

  if searched > 0 { searched } else { none }
}

// Whether the log has the row on every line that has been read so far.
pub spec fn has_lines_read(log: HeatLog) -> Bool {
  every read_input(_, _) returned lines { meaning.has_lines(log, lines) }
}
