// trayheat packs cable tray temperatures into a log, and reports the segments that ran too hot.
import cli
import crc
import io
import system
import ./heat_log { HeatLog, Overlap }
import ./log_format
import ./meaning
import ./messages
import ./period
import ./report
import ./rows { BadLine }
import ./storage { SaveInDoubt, Saved }
import ./survey
import ./timestamp { Seconds }
import ./trimming { HiddenExcursion }

// Packs cable tray temperatures into a log, and reports the segments to derate.
data Options { command: Command }

type Command =
  // add CSV rows of time,segment,temperature,limit
  | pack(log: cli.File, files: List<cli.FileOrDash>, PackOptions)
  // list the segments that went over their limits, and when
  | report(log: cli.File)
  // list a period's segments to derate, worst first, and its gaps
  | survey(log: cli.File, SurveyOptions)
  // print every packed reading as CSV
  | dump(log: cli.File)

Options is cli.Cli { command as "COMMAND" }

fn Command.log_file(self) -> cli.File {
  match self {
    :pack(log, _, _) | :report(log) | :survey(log, _) | :dump(log) => log
  }
}

data PackOptions {
  skip_old: Bool,  // skip the rows that aren't later than their segment's last in the log
}

data SurveyOptions {
  from: Time?,             // start here, and not at the earliest reading
  to: Time?,               // stop just before this, and not at the latest reading
  join: JoinMinutes = 30,  // join excursions that are at most this far apart
  gap: GapMinutes = 5,     // list the stretches with no reading that are longer than this
} where period.are_in_order(from?.seconds, to?.seconds), "--from has to be before --to"

SurveyOptions is cli.Cli {
  from as "--from TIME", to as "--to TIME", join as "--join MINUTES", gap as "--gap MINUTES"
}

const max_minutes = 100_000

type JoinMinutes = Int where 0 <= it <= max_minutes
type GapMinutes = Int where 1 <= it <= max_minutes

// A time on the command line, which is read just as a row's is.
data Time { seconds: Seconds }

Time is Shown {
  fn text(self) -> Text { timestamp.text(@seconds) }
}

Time is FromText {
  misfit = "has to be a time with a zone, such as 2027-01-07T09:30:00Z"

  fn read(text: Str) -> Time? { Time { seconds: try timestamp.parse(text) } }
}

// A survey's period is wholly before or after the log's readings, or the log has none.
type EmptyPeriod {}

// The run is in the log, but the line that says so couldn't be printed.
type SummaryLost { cause: io.Error }

// No other code can change a file.
claim never uses files except [files.read, storage.save]

// All of the input is read before the log is touched, so a bad row changes nothing, and a slow pipe
// doesn't hold up other runs.
fn pack(log_file: cli.File, files: [cli.FileOrDash], options: PackOptions) {
  // The log is only saved once every file has been opened and its rows have been read.
  claim before storage.save(_, _, _) {
    read_input.calls.size == max(files.size, 1)
      and read_input never failed
      and every file in files {
        any read_input(_, path) returned _ { path == file.path() }
      }
  }

  // The run has the row on every line that was read, and no line was bad or cut short.
  claim before storage.save(saved_to, saved, _) {
    saved_to == log_file.path() and has_lines_read(saved)
  }

  claim before storage.save(_, _, skips_old) { skips_old == options.skip_old }
  claim if succeeds { storage.save returned _ }

  var run = HeatLog.new()
  if files.is_empty() { _ = read_input(edit run, none) }
  for file in files {
    invariant has_lines_read(run)

    _ = read_input(edit run, file.path())
  }

  Saved { added, total, losses } = storage.save(log_file.path(), run, options.skip_old)
  for loss in losses { warn("{log_file}: {messages.for_loss(loss)}") }

  skipped = if options.skip_old { run.record_count() - added } else { none }
  io.write_stdout(messages.summary(added, skipped, total)) catch cause {
    fail SummaryLost { cause }
  }
}

// The lines that an input had, with their endings. They're only for claims, and take no memory.
type Lines = ProofOnly<List<List<u8>>>

fn note(edit lines: Lines, line: [u8]) { lines = proof_only(lines + [line]) }

// Reads the rows of a file, or of standard input if there's no path.
fn read_input(edit run: HeatLog, path: Path?) -> Lines {
  claim if succeeds { meaning.has_lines(run, result) and run.extends(old run) }

  // It opens the file that it was given, and reads its rows once.
  claim if succeeds and path is some(named) { io.open(named) returned _ }
  claim if succeeds {
    read_rows.calls.size == 1 and any read_rows(_, _, _) returned found { found == result }
  }

  var seen = Fingerprint { start: 0 }
  opened = if path is some(named) { io.open(named) } else { io.open_stdin() }
  file = opened else return read_rows(edit run, io.stdin(), edit seen)
  stat = file.stat()
  if stat.kind != :file { return read_rows(edit run, file.reader(), edit seen) }

  // A reader stops at the size that the file had when it was made. If a longer export came just
  // after that, its start would pass for a file that was added to. So both ends are read first.
  head = fingerprint(file, 0, sample_size)
  tail = fingerprint(file, max(stat.size - sample_size, 0), sample_size)
  lines = read_rows(edit run, file.reader(), edit seen) catch BadLine(bad) {
    // A mix of two exports may have a bad row that's in neither.
    check_not_overwritten(file, [head, tail, seen])
    fail bad
  }

  check_not_overwritten(file, [head, tail, seen])
  lines
}

const sample_size = 4096

// Stands for the bytes that were read from one stretch of a file.
data Fingerprint { start: Size, size: Size = 0, checksum: u64 = 0 }

fn Fingerprint.add(edit self, bytes: [u8]) {
  @size += bytes.size
  @checksum = crc.crc64(@checksum, bytes)
}

fn fingerprint(file: io.File, start: Size, max_bytes: Size) -> Fingerprint {
  var found = Fingerprint { start }
  file.read_with(at: start, max_bytes: max_bytes, chunk => found.add(chunk))
  found
}

// Fails unless the file still has the bytes that were read. Its size and time can't tell, since
// adding to it changes those too, and an overwrite may keep both.
fn check_not_overwritten(file: io.File, stretches: [Fingerprint]) {
  for before in stretches {
    if fingerprint(file, before.start, before.size) != before { fail file.error(:changed) }
  }
}

// `seen` gains every byte that's read, even if a line is refused.
fn read_rows(edit run: HeatLog, take input: io.Reader, edit seen: Fingerprint) -> Lines {
  claim if succeeds { meaning.has_lines(run, result) and run.extends(old run) }

  // It doesn't stop before the input's end.
  claim if succeeds { last io.Reader.fill(_, wanted) returned 0 and wanted > 0 }

  var line_number = 0
  var lines: Lines = proof_only([])
  while buffer_line(edit input) is some(size) {
    invariant meaning.has_lines(run, lines) and run.extends(old run)

    // A checksum is much faster a buffer at a time than a line at a time.
    fresh = input.buffered()[seen.size - input.position()..]
    if not fresh.is_empty() { seen.add(fresh) }

    line = input.buffered()[..size]
    note(edit lines, line)
    line_number += 1
    rows.add_raw_line(edit run, line) catch failure {
      problem: rows.LineProblem = match failure {
        rows.BadRow(bad) => :bad_row(bad)
        Overlap(overlap) => :overlap(overlap)
      }

      fail BadLine { source: input.name, number: line_number, problem }
    }

    input.skip(size)
  }

  lines
}

// Buffers the next line, and returns its size with its ending, or none at the input's end.
// io.Reader.each_line drops the endings, so it can't show whether the last line had one.
fn buffer_line(edit input: io.Reader) -> Size? {
  // It's just one line, and has its LF unless the input ended first.
  claim if succeeds and result is some(size) {
    0 < size <= input.buffered().size
      and not input.buffered()[..size - 1].has('\n')
      and (input.buffered()[size - 1] == '\n'
        or last io.Reader.fill(_, wanted) returned got and got == size and got < wanted)
  }

  var searched: Size = 0
  while input.fill(searched + 1) > searched {
    invariant searched <= input.buffered().size and not input.buffered()[..searched].has('\n')

    if input.buffered()[searched..].find('\n') is some(at) { return searched + at + 1 }
    searched = input.buffered().size
  }

  if searched > 0 { searched } else { none }
}

// Whether the log has the row on every line that has been read so far.
spec fn has_lines_read(log: HeatLog) -> Bool {
  every read_input(_, _) returned lines { meaning.has_lines(log, lines) }
}

fn print_report(log_file: cli.File) {
  // What's printed is the whole report, and that's of the log that the file holds.
  claim if succeeds {
    any report.text(log) returned page {
      io.printed() == page and storage.was_loaded(log, log_file.path())
    }
  }

  // Nothing is printed for a damaged file.
  claim before io.write_stdout(_) { storage.last_read_was_sealed() }
  claim never uses Console except [io.write_stdout]

  io.write_stdout(report.text(storage.load(log_file.path())))
}

fn print_survey(log_file: cli.File, options: SurveyOptions) {
  // What's printed is the whole survey that was asked for, of the log that the file holds.
  claim if succeeds {
    any survey.text(log, chosen, tolerance) returned page {
      io.printed() == page
        and period.choose(log, options.from?.seconds, options.to?.seconds) == chosen
        and tolerance.gap_seconds == 60 * options.gap
        and storage.was_loaded(log, log_file.path())
    }
  }

  // Nothing is printed for a damaged file.
  claim before io.write_stdout(_) { storage.last_read_was_sealed() }
  claim never uses Console except [io.write_stdout]

  log = storage.load(log_file.path())
  chosen = period.choose(log, options.from?.seconds, options.to?.seconds) else fail EmptyPeriod {}
  tolerance = survey.Tolerance { join_seconds: 60 * options.join, gap_seconds: 60 * options.gap }
  io.write_stdout(survey.text(log, chosen, tolerance))
}

fn dispatch(command: Command) {
  // Console can't tell its caller that output was lost, so the user would get a panic's exit code.
  claim never uses Console except [io.write_stdout, io.with_stdout]

  match command {
    :pack(log_file, files, options) => pack(log_file, files, options)
    :report(log_file) => print_report(log_file)
    :survey(log_file, options) => print_survey(log_file, options)
    :dump(log_file) => {
      log = storage.load(log_file.path())
      io.with_stdout(add => rows.write(log, add))
    }
  }
}

fn warn(message: Str) { Log.line("trayheat: {system.unquoted_line(message)}") }

fn complain(exit_code: u8, message: Str) -> u8 {
  warn(message)
  exit_code
}

fn main() -> u8 {
  options = cli.read<Options>("trayheat") catch e { return cli.report(e) }
  dispatch(options.command) catch failure {
    log_file = options.command.log_file()
    return match failure {
      BadLine(line) => complain(1, messages.for_bad_line(line))
      log_format.Unreadable(problem) => complain(1, "{log_file}: {problem.message}")
      Overlap(overlap) => complain(1, "{log_file}: {messages.for_overlap(overlap)}")
      HiddenExcursion(hidden) => complain(1, "{log_file}: {messages.for_hidden_excursion(hidden)}")
      EmptyPeriod(_) => complain(1, "{log_file}: {messages.for_empty_period}")
      io.Error(e) => complain(2, e.unquoted())
      SaveInDoubt(doubt) => complain(2, messages.for_save_in_doubt(doubt.cause))
      SummaryLost(lost) => complain(2, messages.for_lost_summary(lost.cause))
    }
  }

  0
}
