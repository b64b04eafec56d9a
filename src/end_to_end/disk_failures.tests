// What a kill, a power cut or a failing disk does to a save, and what pack says of it.
import server/scenarios {
  CommandResult, check_all_or_nothing, main_host, read_file_bytes, run_command, set_disk_fault,
}
import ../main { with_tool }

test "after a kill, a power cut or a disk error, a run is all there or not at all" (has_log: Bool)
    with scenarios {
  with_tool(() => {
    if has_log { expect run_command("pack log monday").exit_code == 0 }
    check_all_or_nothing("pack log tuesday")
  })
}

test "a run with --skip-old has all of its new rows saved, or none" (has_log: Bool) with scenarios {
  with_tool(() => {
    if has_log { expect run_command("pack log monday").exit_code == 0 }
    check_all_or_nothing("pack --skip-old log monday tuesday")
  })
}

test "if a save's last sync fails, pack says that the run may have been saved" with scenarios {
  with_tool(() => {
    expect run_command("pack log monday").exit_code == 0
    set_disk_fault(:error_after(1))
    outcome = run_command("pack log tuesday")
    set_disk_fault(:ok)
    expect run_command("dump log").stdout.contains("T-03")
    expect outcome == CommandResult {
      exit_code: 2,
      stderr: "trayheat: log: the system reported an error, and the run may have been saved\n",
    }
  })
}

test "whichever call to the disk fails, pack never changes the log without saying so"
    with scenarios {
  (has_log, call) = (each(false, true), each(0..=60))
  command = each("pack log tuesday", "pack --skip-old log monday tuesday")
  with_tool(() => {
    if has_log { expect run_command("pack log monday").exit_code == 0 }
    before = read_file_bytes("log")
    main_host().edit_disk(disk => { disk.failing_calls = [call] })
    outcome = run_command(command)
    not_reached = main_host().edit_disk(disk => replace(edit disk.failing_calls, []))
    if call == 60 { expect not not_reached.is_empty() }  // So no call was left out.

    if outcome.exit_code != 0 and read_file_bytes("log") != before {
      expect outcome.exit_code == 2 and outcome.stdout == ""
      expect outcome.stderr.starts_with("trayheat: log: ")
      expect outcome.stderr.contains("the run may have been saved")
    }
  })
}

test "a save that can't have happened doesn't say that it may have" with scenarios {
  with_tool(() => {
    expect run_command("pack absent/log monday")
      == CommandResult { exit_code: 2, stderr: "trayheat: absent/log: no such file or folder\n" }
    set_disk_fault(:full)
    expect run_command("pack log monday")
      == CommandResult { exit_code: 2, stderr: "trayheat: log: the disk is full\n" }
  })
}
