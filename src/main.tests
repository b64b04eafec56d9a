// These tests run the real main on a simulated machine. They cover adding runs to a log, and files
// that aren't sound logs. Each other topic has a file in end_to_end/, which uses the helpers here.
import server/scenarios { CommandResult, read_file_bytes, run_command, write_file }

pub const monday = """
  time,segment,temperature,limit
  2027-01-04T09:00:00Z,T-02,69.5,70
  2027-01-04T09:00:00Z,T-01,41.2,70
  2027-01-04T09:01:00Z,T-02,70.01,70

  """

pub const tuesday = """
  2027-01-05T09:00:00Z,T-02,68,70
  2027-01-05T09:00:00Z,T-03,90.5,90

  """

pub const elsewhere = "2027-01-04T09:00:00Z,Riser,20,70\n"

// Runs a test's commands on a machine that starts with these files.
pub fn with_tool(scene: fn()) {
  scenarios.run(
    main,
    autostart: false,
    files: [("monday", monday), ("tuesday", tuesday), ("elsewhere", elsewhere)],
    scene,
  )
}

// The same, once these rows have been packed into the file `log`.
pub fn with_log(csv: Str, scene: fn()) {
  with_tool(() => {
    expect run_command("pack log", input: csv).exit_code == 0
    scene()
  })
}

pub fn printed(stdout: Str) -> CommandResult { CommandResult { stdout } }

pub fn refused(message: Str) -> CommandResult {
  CommandResult { exit_code: 1, stderr: "trayheat: {message}\n" }
}

// The rows have a Windows file's marks, a quoted name, a leap second and the extreme readings.
test "every command in turn, on one log" with scenarios {
  riser = `"Riser, 12"" tray"`
  windows = "\u{feff}Time,Segment,Temperature,Limit\r\n"
    + "2016-12-31T23:59:00Z,{riser},70.01,70\r\n"
    + "2016-12-31T23:59:60Z , {riser} , 71 , 60\r\n"
    + "2017-01-01T01:00:00+01:00,freezer,-17.99,-18\r\n"
  piped = """
    2017-01-02T02:05:09Z,{riser},59,60
    2017-01-01T00:00:00Z,T-10,70.29,70.3
    2017-01-01T00:01:00Z,T-10,-65504,70.3
    2017-01-01T00:02:00Z,T-10,65473,70.3
    2017-01-01T00:00:00Z,T-2,70,70
    2017-01-01T00:10:00Z,freezer,-18,-18

    """

  riser_section = """
    Riser, 12" tray: 2 excursions, 26:06:09 in all
      2016-12-31T23:59:00Z to 2017-01-01T00:00:00Z  0:01:00  peak 70.0625, limit 70 (until the limit changed)
      2017-01-01T00:00:00Z to 2017-01-02T02:05:09Z  26:05:09  peak 71, limit 60

    """

  t10_section = """
    T-10: 2 excursions, 0:01:00 in all
      2017-01-01T00:00:00Z to 2017-01-01T00:01:00Z  0:01:00  peak 70.3125, limit 70.3 (within rounding of the limit)
      2017-01-01T00:02:00Z to 2017-01-01T00:02:00Z  0:00:00  peak 65504, limit 70.3 (still over at the last reading)

    """

  freezer_section = """
    freezer: 1 excursion, 0:10:00 in all
      2017-01-01T00:00:00Z to 2017-01-01T00:10:00Z  0:10:00  peak -17.984375, limit -18

    """

  with_tool(() => {
    write_file("windows.csv", windows)
    expect run_command("pack log windows.csv -", input: piped)
      == printed("packed 9 readings, and the log has 9\n")
    expect run_command("report log")
      == printed("{riser_section}\n{t10_section}\n{freezer_section}\n3 of 4 segments to derate\n")
    expect run_command("survey log --join 0 --gap 100000") == printed("""
      Survey from 2016-12-31T23:59:00Z to 2017-01-02T02:05:09Z

      {riser_section}
      {freezer_section}
      {t10_section}
      3 of 4 segments to derate, 0 with gaps

      """)

    good_row = "2017-01-03T00:00:00Z,T-2,41,70\n"
    expect run_command("pack log", input: "{good_row}2017-01-03T00:01:00Z,T-2,41,7e1\n")
      == refused("standard input: line 2: the limit must be a decimal number from -65504 to 65504")
    old_rows = "2017-01-01T00:00:00Z,T-2,20,90\n2017-01-01T00:00:00Z,freezer,-30,-18\n"
    expect run_command("pack --skip-old log", input: old_rows)
      == printed("packed 0 readings, skipped 2, and the log has 9\n")
    expect run_command("dump log") == printed("""
      time,segment,temperature,limit
      2016-12-31T23:59:00Z,{riser},70.0625,70
      2017-01-01T00:00:00Z,{riser},71,60
      2017-01-02T02:05:09Z,{riser},59,60
      2017-01-01T00:00:00Z,freezer,-17.984375,-18
      2017-01-01T00:10:00Z,freezer,-18,-18
      2017-01-01T00:00:00Z,T-10,70.3125,70.3
      2017-01-01T00:01:00Z,T-10,-65504,70.3
      2017-01-01T00:02:00Z,T-10,65504,70.3
      2017-01-01T00:00:00Z,T-2,70,70

      """)

    expect run_command("pack windows.csv", input: good_row)
      == refused("windows.csv: it isn't a tray heat log")
    expect run_command("report absent.thl")
      == CommandResult { exit_code: 2, stderr: "trayheat: absent.thl: no such file or folder\n" }
  })
}

test "later runs are added to the log, which is the same as if they'd come at once" with scenarios {
  with_tool(() => {
    expect run_command("pack log monday") == printed("packed 3 readings, and the log has 3\n")
    expect run_command("pack log", input: tuesday)
      == printed("packed 2 readings, and the log has 5\n")
    expect run_command("pack log") == printed("packed 0 readings, and the log has 5\n")
    expect run_command("pack whole monday -", input: tuesday).exit_code == 0
    expect read_file_bytes("log") == read_file_bytes("whole")
  })
}

test "every file is read, however many there are" with scenarios {
  count = each(3, 4, 366)  // A year has a file for each day.
  with_tool(() => {
    var arguments = "pack log"
    for i in 0..count {
      write_file("day{i}", "2027-01-04T09:00:00Z,T{i},70.01,70\n")
      arguments.add(" day{i}")
    }

    expect run_command("{arguments} absent").exit_code == 2
    expect run_command(arguments) == printed("packed {count} readings, and the log has {count}\n")
    report = run_command("report log").stdout
    for i in 0..count { expect report.contains("T{i}: 1 excursion") }
  })
}

test "a run that's refused leaves the log as it was" with scenarios {
  with_tool(() => {
    expect run_command("pack log monday").exit_code == 0
    before = read_file_bytes("log")
    expect run_command("pack log elsewhere monday") == refused(
      "log: segment T-02: the reading at 2027-01-04T09:00:00Z isn't later than the one at 2027-01-04T09:01:00Z"
    )
    expect run_command("pack log tuesday tuesday") == refused(
      "tuesday: line 1: segment T-02: the reading at 2027-01-05T09:00:00Z isn't later than the one at 2027-01-05T09:00:00Z"
    )
    expect run_command("pack log", input: tuesday + "2027-01-05T09:01:00Z,T-02,hot,70\n")
      == refused(
        "standard input: line 3: the temperature must be a decimal number from -65504 to 65504"
      )
    expect run_command("pack log tuesday absent")
      == CommandResult { exit_code: 2, stderr: "trayheat: absent: no such file or folder\n" }
    expect read_file_bytes("log") == before
  })
}

test "a file that isn't a log is never overwritten" with scenarios {
  with_tool(() => {
    expect run_command("pack monday tuesday") == refused("monday: it isn't a tray heat log")
    expect read_file_bytes("monday") == monday.bytes
  })
}

test "a missing or damaged log gets no report" with scenarios {
  with_tool(() => {
    expect run_command("report log")
      == CommandResult { exit_code: 2, stderr: "trayheat: log: no such file or folder\n" }
    expect run_command("pack log monday").exit_code == 0
    whole = read_file_bytes("log") else panic("it was just packed")
    write_file("log", whole[..whole.size - 2])
    expect run_command(each("report log", "survey log", "dump log", "pack log tuesday"))
      == refused("log: the log is damaged or incomplete: its checksum is wrong")
  })
}
