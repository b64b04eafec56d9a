// trayheat packs cable tray temperatures into a log, and reports the segments that ran too hot.
import cli
import io
import system
import ./heat_log { HeatLog, Overlap }
import ./intake { has_lines_read, read_input }
import ./log_format
import ./messages
import ./period
import ./report
import ./rows { BadLine }
import ./storage { SaveInDoubt, Saved }
import ./survey
import ./timestamp { Seconds }
import ./trimming { HiddenExcursion }

// Packs cable tray temperatures into a log, and reports the segments to derate.
data Options { command: Command }

type Command =
  // add CSV rows of time,segment,temperature,limit
  | pack(log: cli.File, files: List<cli.FileOrDash>, PackOptions)
  // list the segments that went over their limits, and when
  | report(log: cli.File)
  // list a period's segments to derate, worst first, and its gaps
  | survey(log: cli.File, SurveyOptions)
  // print every packed reading as CSV
  | dump(log: cli.File)

Options is cli.Cli { command as "COMMAND" }

fn Command.log_file(self) -> cli.File {
  match self {
    :pack(log, _, _) | :report(log) | :survey(log, _) | :dump(log) => log
  }
}

data PackOptions {
  skip_old: Bool,  // skip the rows that aren't later than their segment's last in the log
}

data SurveyOptions {
  from: Time?,             // start here, and not at the earliest reading
  to: Time?,               // stop just before this, and not at the latest reading
  join: JoinMinutes = 30,  // join excursions that are at most this far apart
  gap: GapMinutes = 5,     // list the stretches with no reading that are longer than this
} where period.starts_before_end(from?.seconds, to?.seconds), "--from has to be before --to"

SurveyOptions is cli.Cli {
  from as "--from TIME", to as "--to TIME", join as "--join MINUTES", gap as "--gap MINUTES"
}

const max_minutes = 100_000

type JoinMinutes = Int where 0 <= it <= max_minutes
type GapMinutes = Int where 1 <= it <= max_minutes

// A time on the command line, which is read just as a row's is.
data Time { seconds: Seconds }

Time is Shown {
  fn text(self) -> Text { timestamp.text(@seconds) }
}

Time is FromText {
  misfit = "has to be a time with a zone, such as 2027-01-07T09:30:00Z"

  fn read(text: Str) -> Time? { Time { seconds: try timestamp.parse(text) } }
}

// A survey's period is wholly before or after the log's readings, or the log has none.
type EmptyPeriod {}

// The run is in the log, but the line that says so couldn't be printed.
type SummaryLost { cause: io.Error }

// No other code can change a file.
claim never uses files except [files.read, storage.save]

// All of the input is read before the log is touched, so a bad row changes nothing, and a slow pipe
// doesn't hold up other runs.
fn pack(log_file: cli.File, files: [cli.FileOrDash], options: PackOptions) {
  // The log is only saved once every file has been opened and its rows have been read.
  claim before storage.save(_, _, _) {
    read_input.calls.size == max(files.size, 1)
      and read_input never failed
      and every file in files {
        any read_input(_, path) returned _ { path == file.path() }
      }
  }

  // The run has the row on every line that was read, and no line was bad or cut short.
  claim before storage.save(saved_to, saved, _) {
    saved_to == log_file.path() and has_lines_read(saved)
  }

  claim before storage.save(_, _, skips_old) { skips_old == options.skip_old }
  claim if succeeds { storage.save returned _ }

  var run = HeatLog.new()
  if files.is_empty() { _ = read_input(edit run, none) }
  for file in files {
    invariant has_lines_read(run)

    _ = read_input(edit run, file.path())
  }

  Saved { added, total, losses } = storage.save(log_file.path(), run, options.skip_old)
  for loss in losses { warn("{log_file}: {messages.for_loss(loss)}") }

  skipped = if options.skip_old { run.record_count() - added } else { none }
  io.write_stdout(messages.summary(added, skipped, total)) catch cause {
    fail SummaryLost { cause }
  }
}

fn print_report(log_file: cli.File) {
  // What's printed is the whole report, and that's of the log that the file holds.
  claim if succeeds {
    any report.text(log) returned page {
      io.printed() == page and storage.was_loaded(log, log_file.path())
    }
  }

  // Nothing is printed for a damaged file.
  claim before io.write_stdout(_) { storage.last_read_was_sealed() }
  claim never uses Console except [io.write_stdout]

  io.write_stdout(report.text(storage.load(log_file.path())))
}

fn print_survey(log_file: cli.File, options: SurveyOptions) {
  // What's printed is the whole survey that was asked for, of the log that the file holds.
  claim if succeeds {
    any survey.text(log, chosen, tolerance) returned page {
      io.printed() == page
        and period.choose(log, options.from?.seconds, options.to?.seconds) == chosen
        and tolerance.gap_seconds == 60 * options.gap
        and storage.was_loaded(log, log_file.path())
    }
  }

  // Nothing is printed for a damaged file.
  claim before io.write_stdout(_) { storage.last_read_was_sealed() }
  claim never uses Console except [io.write_stdout]

  log = storage.load(log_file.path())
  chosen = period.choose(log, options.from?.seconds, options.to?.seconds) else fail EmptyPeriod {}
  tolerance = survey.Tolerance { join_seconds: 60 * options.join, gap_seconds: 60 * options.gap }
  io.write_stdout(survey.text(log, chosen, tolerance))
}

fn dispatch(command: Command) {
  // Console can't tell its caller that output was lost, so the user would get a panic's exit code.
  claim never uses Console except [io.write_stdout, io.with_stdout]

  match command {
    :pack(log_file, files, options) => pack(log_file, files, options)
    :report(log_file) => print_report(log_file)
    :survey(log_file, options) => print_survey(log_file, options)
    :dump(log_file) => {
      log = storage.load(log_file.path())
      io.with_stdout(add => rows.write(log, add))
    }
  }
}

fn warn(message: Str) { Log.line("trayheat: {system.unquoted_line(message)}") }

fn complain(exit_code: u8, message: Str) -> u8 {
  warn(message)
  exit_code
}

fn main() -> u8 {
  options = cli.read<Options>("trayheat") catch e { return cli.report(e) }
  dispatch(options.command) catch failure {
    log_file = options.command.log_file()
    return match failure {
      BadLine(line) => complain(1, messages.for_bad_line(line))
      log_format.Unreadable(problem) => complain(1, "{log_file}: {problem.message}")
      Overlap(overlap) => complain(1, "{log_file}: {messages.for_overlap(overlap)}")
      HiddenExcursion(hidden) => complain(1, "{log_file}: {messages.for_hidden_excursion(hidden)}")
      EmptyPeriod(_) => complain(1, "{log_file}: {messages.for_empty_period}")
      io.Error(e) => complain(2, e.unquoted())
      SaveInDoubt(doubt) => complain(2, messages.for_save_in_doubt(doubt.cause))
      SummaryLost(lost) => complain(2, messages.for_lost_summary(lost.cause))
    }
  }

  0
}
