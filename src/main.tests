// These tests run the real main on a simulated machine.
import server/scenarios {
  CommandResult, check_all_or_nothing, check_concurrent, read_file_bytes, run_command, write_file,
}

const monday = """
  time,segment,temperature,limit
  2027-01-04T09:00:00Z,T-02,69.5,70
  2027-01-04T09:00:00Z,T-01,41.2,70
  2027-01-04T09:01:00Z,T-02,70.01,70

  """

const tuesday = """
  2027-01-05T09:00:00Z,T-02,68,70
  2027-01-05T09:00:00Z,T-03,90.5,90

  """

const elsewhere = "2027-01-04T09:00:00Z,Riser,20,70\n"

// Runs a test's commands on a machine that starts with these files.
fn with_tool(scene: fn()) {
  scenarios.run(
    main,
    autostart: false,
    files: [("monday", monday), ("tuesday", tuesday), ("elsewhere", elsewhere)],
    scene,
  )
}

fn printed(stdout: Str) -> CommandResult { CommandResult { stdout } }

fn refused(message: Str) -> CommandResult {
  CommandResult { exit_code: 1, stderr: "trayheat: {message}\n" }
}

test "later runs are added to the log, which is the same as if they'd come at once" with scenarios {
  with_tool(() => {
    expect run_command("pack log monday") == printed("packed 3 readings, and the log has 3\n")
    expect run_command("pack log", input: tuesday)
      == printed("packed 2 readings, and the log has 5\n")
    expect run_command("pack log") == printed("packed 0 readings, and the log has 5\n")
    expect run_command("pack whole monday -", input: tuesday).exit_code == 0
    expect read_file_bytes("log") == read_file_bytes("whole")
  })
}

test "a run that's refused leaves the log as it was" with scenarios {
  with_tool(() => {
    expect run_command("pack log monday").exit_code == 0
    before = read_file_bytes("log")
    expect run_command("pack log elsewhere monday") == refused(
      "log: segment T-02: the reading at 2027-01-04T09:00:00Z isn't later than the one at 2027-01-04T09:01:00Z"
    )
    expect run_command("pack log tuesday tuesday") == refused(
      "tuesday: line 1: segment T-02: the reading at 2027-01-05T09:00:00Z isn't later than the one at 2027-01-05T09:00:00Z"
    )
    expect run_command("pack log", input: tuesday + "2027-01-05T09:01:00Z,T-02,hot,70") == refused(
      "standard input: line 3: the temperature must be a decimal number from -65504 to 65504"
    )
    expect run_command("pack log tuesday absent")
      == CommandResult { exit_code: 2, stderr: "trayheat: absent: no such file or folder\n" }
    expect read_file_bytes("log") == before
  })
}

test "a file that isn't a log is never overwritten" with scenarios {
  with_tool(() => {
    expect run_command("pack monday tuesday") == refused("monday: it isn't a tray heat log")
    expect read_file_bytes("monday") == monday.bytes
  })
}

test "a file from Windows is read the same" with scenarios {
  with_tool(() => {
    write_file("windows", "\u{feff}" + monday.replace("\n", "\r\n"))
    expect run_command("pack a monday") == run_command("pack b windows")
    expect read_file_bytes("a") == read_file_bytes("b")
  })
}

test "after a kill, a power cut or a disk error, a run is all there or not at all" (has_log: Bool)
    with scenarios {
  with_tool(() => {
    if has_log { expect run_command("pack log monday").exit_code == 0 }
    check_all_or_nothing("pack log tuesday")
  })
}

table Concurrent | arguments: Str {
  pack_monday    | "pack log monday"
  pack_tuesday   | "pack log tuesday"
  pack_elsewhere | "pack log elsewhere"
}

test "two commands at once act as if one ran after the other" (
  first: Concurrent,
  second: Concurrent,
) with scenarios {
  with_tool(() => check_concurrent(first.arguments, second.arguments))
}
