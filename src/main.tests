// These tests run the real main on a simulated machine.
import server/scenarios { CommandResult, read_file_bytes, run_command, write_file }
import ./model { Row }
import ./samples { Excess, Interval, PlantLimit, Tray }

pub const monday = """
  time,segment,temperature,limit
  2027-01-04T09:00:00Z,T-02,69.5,70
  2027-01-04T09:00:00Z,T-01,41.2,70
  2027-01-04T09:01:00Z,T-02,70.01,70

  """

pub const tuesday = """
  2027-01-05T09:00:00Z,T-02,68,70
  2027-01-05T09:00:00Z,T-03,90.5,90

  """

pub const elsewhere = "2027-01-04T09:00:00Z,Riser,20,70\n"

// Runs a test's commands on a machine that starts with these files.
pub fn with_tool(scene: fn()) {
  scenarios.run(
    main,
    autostart: false,
    files: [("monday", monday), ("tuesday", tuesday), ("elsewhere", elsewhere)],
    scene,
  )
}

// The same, once these rows have been packed into the file `log`.
pub fn with_log(csv: Str, scene: fn()) {
  with_tool(() => {
    expect run_command("pack log", input: csv).exit_code == 0
    scene()
  })
}

pub fn printed(stdout: Str) -> CommandResult { CommandResult { stdout } }

pub fn refused(message: Str) -> CommandResult {
  CommandResult { exit_code: 1, stderr: "trayheat: {message}\n" }
}

// The rows have a Windows file's marks, a quoted name, a leap second and the extreme readings.
test "every command in turn, on one log" with scenarios {
  riser = `"Riser, 12"" tray"`
  windows = "\u{feff}Time,Segment,Temperature,Limit\r\n"
    + "2016-12-31T23:59:00Z,{riser},70.01,70\r\n"
    + "2016-12-31T23:59:60Z , {riser} , 71 , 60\r\n"
    + "2017-01-01T01:00:00+01:00,freezer,-17.99,-18\r\n"
  piped = """
    2017-01-02T02:05:09Z,{riser},59,60
    2017-01-01T00:00:00Z,T-10,70.29,70.3
    2017-01-01T00:01:00Z,T-10,-65504,70.3
    2017-01-01T00:02:00Z,T-10,65473,70.3
    2017-01-01T00:00:00Z,T-2,70,70
    2017-01-01T00:10:00Z,freezer,-18,-18

    """

  riser_section = """
    Riser, 12" tray: 2 excursions, 26:06:09 in all
      2016-12-31T23:59:00Z to 2017-01-01T00:00:00Z  0:01:00  peak 70.0625, limit 70 (until the limit changed)
      2017-01-01T00:00:00Z to 2017-01-02T02:05:09Z  26:05:09  peak 71, limit 60

    """

  t10_section = """
    T-10: 2 excursions, 0:01:00 in all
      2017-01-01T00:00:00Z to 2017-01-01T00:01:00Z  0:01:00  peak 70.3125, limit 70.3 (within rounding of the limit)
      2017-01-01T00:02:00Z to 2017-01-01T00:02:00Z  0:00:00  peak 65504, limit 70.3 (still over at the last reading)

    """

  freezer_section = """
    freezer: 1 excursion, 0:10:00 in all
      2017-01-01T00:00:00Z to 2017-01-01T00:10:00Z  0:10:00  peak -17.984375, limit -18

    """

  with_tool(() => {
    write_file("windows.csv", windows)
    expect run_command("pack log windows.csv -", input: piped)
      == printed("packed 9 readings, and the log has 9\n")
    expect run_command("report log")
      == printed("{riser_section}\n{t10_section}\n{freezer_section}\n3 of 4 segments to derate\n")
    expect run_command("survey log --join 0 --gap 100000") == printed("""
      Survey from 2016-12-31T23:59:00Z to 2017-01-02T02:05:09Z

      {riser_section}
      {freezer_section}
      {t10_section}
      3 of 4 segments to derate, 0 with gaps

      """)

    good_row = "2017-01-03T00:00:00Z,T-2,41,70\n"
    expect run_command("pack log", input: "{good_row}2017-01-03T00:01:00Z,T-2,41,7e1\n")
      == refused("standard input: line 2: the limit must be a decimal number from -65504 to 65504")
    old_rows = "2017-01-01T00:00:00Z,T-2,20,90\n2017-01-01T00:00:00Z,freezer,-30,-18\n"
    expect run_command("pack --skip-old log", input: old_rows)
      == printed("packed 0 readings, skipped 2, and the log has 9\n")
    expect run_command("dump log") == printed("""
      time,segment,temperature,limit
      2016-12-31T23:59:00Z,{riser},70.0625,70
      2017-01-01T00:00:00Z,{riser},71,60
      2017-01-02T02:05:09Z,{riser},59,60
      2017-01-01T00:00:00Z,freezer,-17.984375,-18
      2017-01-01T00:10:00Z,freezer,-18,-18
      2017-01-01T00:00:00Z,T-10,70.3125,70.3
      2017-01-01T00:01:00Z,T-10,-65504,70.3
      2017-01-01T00:02:00Z,T-10,65504,70.3
      2017-01-01T00:00:00Z,T-2,70,70

      """)

    expect run_command("pack windows.csv", input: good_row)
      == refused("windows.csv: it isn't a tray heat log")
    expect run_command("report absent.thl")
      == CommandResult { exit_code: 2, stderr: "trayheat: absent.thl: no such file or folder\n" }
  })
}

test "later runs are added to the log, which is the same as if they'd come at once" with scenarios {
  with_tool(() => {
    expect run_command("pack log monday") == printed("packed 3 readings, and the log has 3\n")
    expect run_command("pack log", input: tuesday)
      == printed("packed 2 readings, and the log has 5\n")
    expect run_command("pack log") == printed("packed 0 readings, and the log has 5\n")
    expect run_command("pack whole monday -", input: tuesday).exit_code == 0
    expect read_file_bytes("log") == read_file_bytes("whole")
  })
}

test "every file is read, however many there are" with scenarios {
  count = each(3, 4, 366)  // A year has a file for each day.
  with_tool(() => {
    var arguments = "pack log"
    for i in 0..count {
      write_file("day{i}", "2027-01-04T09:00:00Z,T{i},70.01,70\n")
      arguments.add(" day{i}")
    }

    expect run_command("{arguments} absent").exit_code == 2
    expect run_command(arguments) == printed("packed {count} readings, and the log has {count}\n")
    report = run_command("report log").stdout
    for i in 0..count { expect report.contains("T{i}: 1 excursion") }
  })
}

test "a run that's refused leaves the log as it was" with scenarios {
  with_tool(() => {
    expect run_command("pack log monday").exit_code == 0
    before = read_file_bytes("log")
    expect run_command("pack log elsewhere monday") == refused(
      "log: segment T-02: the reading at 2027-01-04T09:00:00Z isn't later than the one at 2027-01-04T09:01:00Z"
    )
    expect run_command("pack log tuesday tuesday") == refused(
      "tuesday: line 1: segment T-02: the reading at 2027-01-05T09:00:00Z isn't later than the one at 2027-01-05T09:00:00Z"
    )
    expect run_command("pack log", input: tuesday + "2027-01-05T09:01:00Z,T-02,hot,70\n")
      == refused(
        "standard input: line 3: the temperature must be a decimal number from -65504 to 65504"
      )
    expect run_command("pack log tuesday absent")
      == CommandResult { exit_code: 2, stderr: "trayheat: absent: no such file or folder\n" }
    expect read_file_bytes("log") == before
  })
}

test "a file that isn't a log is never overwritten" with scenarios {
  with_tool(() => {
    expect run_command("pack monday tuesday") == refused("monday: it isn't a tray heat log")
    expect read_file_bytes("monday") == monday.bytes
  })
}

test "the report comes from the log alone, and an excursion may span two runs" with scenarios {
  with_tool(() => {
    expect run_command("pack log", input: monday).exit_code == 0
    expect run_command("pack log", input: tuesday).exit_code == 0
    expect run_command("report log") == printed("""
      T-02: 1 excursion, 23:59:00 in all
        2027-01-04T09:01:00Z to 2027-01-05T09:00:00Z  23:59:00  peak 70.0625, limit 70

      T-03: 1 excursion, 0:00:00 in all
        2027-01-05T09:00:00Z to 2027-01-05T09:00:00Z  0:00:00  peak 90.5, limit 90 (still over at the last reading)

      2 of 3 segments to derate

      """)
  })
}

test "a dump shows what each reading was rounded up to" with scenarios {
  with_tool(() => {
    expect run_command("pack log monday").exit_code == 0
    expect run_command("dump log") == printed("""
      time,segment,temperature,limit
      2027-01-04T09:00:00Z,T-02,69.5,70
      2027-01-04T09:01:00Z,T-02,70.0625,70
      2027-01-04T09:00:00Z,T-01,41.21875,70

      """)
  })
}

test "a missing or damaged log gets no report" with scenarios {
  with_tool(() => {
    expect run_command("report log")
      == CommandResult { exit_code: 2, stderr: "trayheat: log: no such file or folder\n" }
    expect run_command("pack log monday").exit_code == 0
    whole = read_file_bytes("log") else panic("it was just packed")
    write_file("log", whole[..whole.size - 2])
    expect run_command(each("report log", "survey log", "dump log", "pack log tuesday"))
      == refused("log: the log is damaged or incomplete: its checksum is wrong")
  })
}

// A limit in tenths of a degree, of any size or sign.
type Tenths = Int where -655_000 <= it <= 655_000

// Writes tenths + excess / 10^18 degrees.
fn degrees_text(tenths: Int, excess: u8) -> Text {
  units = i128(tenths) * 100_000_000_000_000_000 + i128(excess)
  digits = "{if units < 0 { -units } else { units }}".pad_start(19, '0')
  "{if units < 0 { "-" } else { "" }}{digits[..digits.size - 18]}.{digits[digits.size - 18..]}"
}

test "a segment that was over by the least amount is still flagged after a later run" (
  limits: List<Tenths>,
) with scenarios {
  var first = "", second = ""
  for i, limit in limits {
    first.add("2027-01-04T09:00:00Z,T{i},{degrees_text(limit, 1)},{degrees_text(limit, 0)}\n")
    second.add("2027-01-04T09:01:00Z,T{i},-65504,{degrees_text(limit, 0)}\n")
  }

  with_tool(() => {
    expect run_command("pack log", input: first).exit_code == 0
    expect run_command("pack log", input: second).exit_code == 0
    lines = run_command("report log").stdout.lines().map(line => Text(line))
    for i in 0..limits.size { expect lines.has("T{i}: 1 excursion, 0:01:00 in all") }
  })
}

// Packs each run's files with one command, and compares the report and the dump with the model's.
fn check_against_model(runs: [List<List<Row>>]) {
  with_tool(() => {
    var all = List<Row>()
    for files in runs {
      var arguments = "pack log"
      for i, file in files {
        write_file("file{i}", model.csv(file))
        arguments.add(" file{i}")
        all.extend(file)
      }

      added = files.sum(file => file.size).with_noun("reading")
      expect run_command(arguments)
        == printed("packed {added}, and the log has {all.size.with_commas()}\n")
    }

    expect run_command("report log") == printed(model.report(all))
    expect run_command("dump log") == printed(model.dump(all))
  })
}

type Step = row(Tray, Interval, PlantLimit, Excess) | repeat(Excess) | next_file | next_run

test "the report and the dump match a plain model, however the rows are split up" (
  steps: List<Step>,
) with scenarios {
  var runs: List<List<List<Row>>> = [[[]]]
  var row = Row { seconds: -86_400, name: "b", measured: 7000, limit: 7000 }
  for step in steps {
    edit files = runs[runs.size - 1]
    match step {
      :row(tray, interval, limit, excess) => {
        row = Row {
          seconds: row.seconds + interval.seconds,
          name: tray.name,
          measured: limit.hundredths + excess,
          limit: limit.hundredths,
        }

        files[files.size - 1].push(row)
      }
      :repeat(excess) => {
        row = Row { ..row, seconds: row.seconds + 60, measured: row.limit + excess }
        files[files.size - 1].push(row)
      }
      :next_file => files.push([])
      :next_run => runs.push([[]])
    }
  }

  check_against_model(runs)
}

test "a plant with over a thousand segments has every one reported and dumped" with scenarios {
  rows = List.filled_by(1100, i => Row {
    seconds: 0,
    name: "T{i}",
    measured: if i % 20 == 0 { 7000 } else { 7001 },
    limit: 7000,
  })

  expect model.report(rows).ends_with("1,045 of 1,100 segments to derate\n")
  check_against_model([[rows]])
}

test "a segment that hovers at its limit has every excursion listed" with scenarios {
  rows = List.filled_by(2200, i => Row {
    seconds: 60 * i,
    name: "a",
    measured: if i % 2 == 0 { 7001 + i } else { 7000 },
    limit: 7000,
  })

  expect model.report(rows).starts_with("a: 1,100 excursions, 18:20:00 in all\n")
  check_against_model([[copy rows[..999]], [copy rows[999..]]])
}
