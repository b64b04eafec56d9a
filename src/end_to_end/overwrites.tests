// Exports that change while pack reads them.
import io
import sim
import server/scenarios { CommandResult, read_file_bytes, remove_file, run_command, write_file }
import ../main { with_tool }
import ../model { Row }
import ../timestamp

// Packs export.csv into `log`. The export holds `before` until just before that file operation, and
// then `after`, which is written in place unless `is_renamed_over`.
fn pack_changing_export(
  before: Str,
  after: Str,
  operation: Int,
  command: Str = "pack log export.csv",
  is_renamed_over: Bool = false,
) -> CommandResult {
  write_file("export.csv", before)
  (outcome, _) = sim.pause_at_file_operation(
    operation,
    1m,
    () => run_command(command),
    _ => if is_renamed_over {
      write_file("next.csv", after)
      io.rename("next.csv", "export.csv")
    } else {
      write_file("export.csv", after)
    },
  )

  outcome
}

// Three hours of one segment, which is over its limit for the first minute of hour 2. It takes
// `pack` more than one read.
fn hours_from(first: Int) -> List<Row> {
  List.filled_by(180, i => Row {
    seconds: 3600 * first + 60 * i,
    name: "T-07",
    measured: if 60 * first + i == 120 { 9500 } else { 4100 },
    limit: 7000,
  })
}

test "an export that's overwritten during pack isn't reported as all clear" with scenarios {
  operation = each(1..=12)
  with_tool(() => {
    outcome = pack_changing_export(model.csv(hours_from(0)), model.csv(hours_from(2)), operation)
    if outcome.exit_code == 0 {
      expect run_command("report log").stdout.ends_with("1 of 1 segment to derate\n")
    } else {
      expect outcome.exit_code == 2 and outcome.stderr.starts_with("trayheat: export.csv: ")
      expect read_file_bytes("log") is none
    }
  })
}

// What another program may do to an export while it's being packed.
type Meddling =
  | overwrite(row_count: Size)  // with a later export
  | revise                      // the same rows, with other temperatures in the first half
  | add_to
  | rename_over

// Has a row for each of these minutes. They're wide, so that a few take several reads.
fn wide_rows(first: Int, count: Size, measured: fn(Int) -> Int) -> Text {
  List
    .filled_by(
      count,
      i => "{timestamp.text(60 * (first + i))},a,{measured(i)},70\n".pad_start(1024),
    )
    .join("")
}

test "whenever an export is changed, pack takes one version whole, or refuses an overwrite"
    with scenarios {
  meddling: Meddling = each(:overwrite(each(0, 2, 6, 10, 14)), :revise, :add_to, :rename_over)
  (count, skips_old) = (each(0, 2, 10), each(false, true))
  top = each("", "\n")  // A blank line makes the reads end within a row.
  before = top + wide_rows(5, count, _ => 41)
  after = match meddling {
    // If it starts earlier, a mix of the two is out of order.
    :overwrite(row_count) => wide_rows(each(0, 10), row_count, _ => 95)
    :revise => top + wide_rows(5, count, i => if i < count / 2 { 95 } else { 41 })
    :add_to => before + wide_rows(5 + count, 3, _ => 95)
    :rename_over => wide_rows(10, 6, _ => 95)
  }

  command = if skips_old { "pack --skip-old log export.csv" } else { "pack log export.csv" }
  with_tool(() => {
    expect run_command("pack log elsewhere").exit_code == 0
    had = read_file_bytes("log") else panic("it was just packed")
    undisturbed = [before, after].map(contents => {
      write_file("log", had)
      write_file("export.csv", contents)
      (run_command(command), read_file_bytes("log"))
    })

    for operation in 1..=30 {
      write_file("log", had)
      outcome = pack_changing_export(before, after, operation, command, meddling is :rename_over)
      if outcome.exit_code == 2 and meddling is :overwrite(_) | :revise {
        expect operation < 30  // By then it has been read, so no read was left out.
        expect outcome.stdout == "" and outcome.stderr.starts_with("trayheat: export.csv: ")
        expect read_file_bytes("log") == had
      } else {
        expect undisturbed.has((outcome, read_file_bytes("log")))
      }
    }
  })
}

// Returns the log that's made if export.csv changes to `after` just before that file operation.
fn log_if_changed(before: Str, after: Str, operation: Int) -> List<u8>? {
  if read_file_bytes("log") is not none { remove_file("log") }
  _ = pack_changing_export(before, after, operation)
  read_file_bytes("log")
}

test "once pack has read anything, it notices an overwrite that stalls halfway" with scenarios {
  (before, after) = (wide_rows(0, 10, _ => 41), wide_rows(0, 10, _ => 95))
  halfway = after[..5120] + before[5120..]
  operation = each(1..=30)
  with_tool(() => {
    has_read = log_if_changed(before, after, operation) != log_if_changed(after, after, operation)
    if has_read and log_if_changed(before, halfway, operation) is some(log) {
      expect log == log_if_changed(before, before, operation)
    }
  })
}
