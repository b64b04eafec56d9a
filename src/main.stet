// trayheat packs cable tray temperatures into a log, and reports the segments that ran too hot.
// This is the only module that reads or writes anything.
import cli
import io
import system
import ./heat_log { HeatLog, Overlap }
import ./log_format
import ./report
import ./rows
import ./timestamp

// Packs cable tray temperatures into a log, and reports the segments to derate.
data Options { command: Command }

type Command =
  // add CSV rows of time,segment,temperature,limit
  | pack(log: cli.File, files: List<cli.FileOrDash>)
  // list the segments that went over their limits, and when
  | report(log: cli.File)
  // print every packed reading as CSV
  | dump(log: cli.File)

Options is cli.Cli { command as "COMMAND" }

// The readings or the log can't be used as they are.
type Refused { message: Text }

// All of the input is read before the log is touched, so a bad row changes nothing, and a slow pipe
// doesn't hold up other runs.
fn pack(log_file: cli.File, files: [cli.FileOrDash]) {
  // The log is only saved once every file has been opened and its rows have been read.
  claim before io.update(_, _, _, _) {
    read_rows.calls.size == max(files.size, 1) and read_rows never failed and every file in files {
      any read_file(_, named) returned _ { named == file }
    }
  }

  var run = HeatLog.new()
  if files.is_empty() { read_rows(edit run, io.stdin()) }
  for file in files { read_file(edit run, file) }

  // The file is replaced in one step, so its header and its records can never disagree.
  var total = 0
  io.update(log_file.path(), contents => {
    var log = if contents is some(bytes) { decode(log_file, bytes) } else { HeatLog.new() }
    log.append(run) catch overlap { fail Refused { message: "{log_file}: {describe(overlap)}" } }
    total = log.record_count()
    log_format.encode(log)
  })

  added = run.record_count().with_noun("reading", "readings")
  Console.print("packed {added}, and the log has {total.with_commas()}")
}

fn read_file(edit run: HeatLog, file: cli.FileOrDash) {
  read_rows(edit run, io.reader_or_stdin(file.path()))
}

fn read_rows(edit run: HeatLog, take input: io.Reader) {
  source = input.name
  var line_number = 0
  input.each_line(line => {
    line_number += 1
    rows.add_line(edit run, line) catch problem {
      reason = match problem {
        rows.BadRow(bad) => "{bad.message}"
        Overlap(overlap) => describe(overlap)
      }

      fail Refused { message: "{source}: line {line_number}: {reason}" }
    }
  })
}

fn load(log_file: cli.File) -> HeatLog { decode(log_file, io.read(log_file.path())) }

fn decode(log_file: cli.File, bytes: [u8]) -> HeatLog {
  log_format.decode(bytes) catch problem {
    fail Refused { message: "{log_file}: {problem.message}" }
  }
}

fn describe(overlap: Overlap) -> Text {
  (time, last_time) = (timestamp.text(overlap.cause.time), timestamp.text(overlap.cause.last_time))
  "segment {overlap.name}: the reading at {time} isn't later than the one at {last_time}"
}

fn dispatch(command: Command) {
  match command {
    :pack(log_file, files) => pack(log_file, files)
    :report(log_file) => io.write_stdout(report.text(load(log_file)))
    :dump(log_file) => {
      log = load(log_file)
      io.with_stdout(add => rows.write(log, add))
    }
  }
}

fn complain(exit_code: u8, message: Str) -> u8 {
  io.report(exit_code, "trayheat: {system.unquoted_line(message)}")
}

fn main() -> u8 {
  options = cli.read<Options>("trayheat") catch e { return cli.report(e) }
  dispatch(options.command) catch failure {
    return match failure {
      Refused(refused) => complain(1, refused.message)
      io.Error(e) => complain(2, e.unquoted())
    }
  }

  0
}
