// Packing an export that overlaps the log, with --skip-old.
import server/scenarios { CommandResult, read_file_bytes, run_command, write_file }
import ../main { printed, refused, with_log, with_tool }
import ../model { Row }
import ../samples { Taken, rows_of }

const first_export = """
  time,segment,temperature,limit
  2027-01-04T09:00:00Z,T-01,41.2,70
  2027-01-04T09:00:00Z,T-02,69.5,70
  2027-01-04T09:01:00Z,T-01,41.3,70
  2027-01-04T09:01:00Z,T-02,70.01,70
  2027-01-04T09:02:00Z,T-01,41.5,70

  """

const second_export = """
  time,segment,temperature,limit
  2027-01-04T09:01:00Z,T-01,41.3,70
  2027-01-04T09:01:00Z,T-02,70.01,70
  2027-01-04T09:01:00Z,T-03,38,70

  2027-01-04T10:02:00.5+01:00,T-01,41.5,70
  2027-01-04T09:02:00Z,T-02,73.4,70
  2027-01-04T09:03:00Z,T-01,42,70
  2027-01-04T09:03:00Z,T-02,68,70

  """

test "--skip-old packs just the rows of an export that are later than the log's" with scenarios {
  with_tool(() => {
    write_file("first", first_export)
    write_file("second", second_export)
    expect run_command("pack --skip-old log first")
      == printed("packed 5 readings, skipped 0, and the log has 5\n")
    expect run_command("pack log second") == refused(
      "log: segment T-01: the reading at 2027-01-04T09:01:00Z isn't later than the one at 2027-01-04T09:02:00Z"
    )
    expect run_command("pack --skip-old log second")
      == printed("packed 4 readings, skipped 3, and the log has 9\n")
    expect run_command("pack --skip-old log", input: second_export)
      == printed("packed 0 readings, skipped 7, and the log has 9\n")
    expect run_command("dump log") == printed("""
      time,segment,temperature,limit
      2027-01-04T09:00:00Z,T-01,41.21875,70
      2027-01-04T09:01:00Z,T-01,41.3125,70
      2027-01-04T09:02:00Z,T-01,41.5,70
      2027-01-04T09:03:00Z,T-01,42,70
      2027-01-04T09:00:00Z,T-02,69.5,70
      2027-01-04T09:01:00Z,T-02,70.0625,70
      2027-01-04T09:02:00Z,T-02,73.4375,70
      2027-01-04T09:03:00Z,T-02,68,70
      2027-01-04T09:01:00Z,T-03,38,70

      """)
  })
}

test "the count of skipped rows has commas" with scenarios {
  rows = List.filled_by(2200, i => Row { seconds: 60 * i, name: "a", measured: 7001, limit: 7000 })
  with_log(model.csv(rows[..1100]), () => {
    expect run_command("pack --skip-old log", input: model.csv(rows))
      == printed("packed 1,100 readings, skipped 1,100, and the log has 2,200\n")
  })
}

test "pack's help lists --skip-old, and no other command takes it" with scenarios {
  with_tool(() => {
    expect run_command("pack --help").stdout.contains("--skip-old")
    expect run_command("pack log monday").exit_code == 0
    expect run_command("{each("report", "survey", "dump")} --skip-old log").exit_code == 2
  })
}

// Packs the export with --skip-old into `log`, which has the rows `had`. That has to give the same
// file as packing it into `by_hand` once it's trimmed, and to warn of every row that's lost.
fn check_skipping(export: [Row], edit had: List<Row>) {
  (fresh, stderr) = (model.trimmed(export, had), model.warnings(export, had))
  had.extend(fresh)
  (added, skipped) = (fresh.size.with_noun("reading"), (export.size - fresh.size).with_commas())
  stdout = "packed {added}, skipped {skipped}, and the log has {had.size.with_commas()}\n"
  expect run_command("pack --skip-old log", input: model.csv(export))
    == CommandResult { stdout, stderr }
  expect run_command("pack by_hand", input: model.csv(fresh)).exit_code == 0
  expect read_file_bytes("log") == read_file_bytes("by_hand")
}

test "a logger's overlapping exports give the same log as if they were trimmed by hand" (
  days: List<(List<Taken>, u8)>,
) with scenarios {
  rows = rows_of(days.flat_map(day => day.0))
  with_tool(() => {
    var had = List<Row>(), end = 0
    for (readings, reach) in days.first_items(5) {
      start = end - Int(reach) % (end + 1)
      end += readings.size
      check_skipping(rows[start..end], edit had)
      expect run_command("dump log") == printed(model.dump(rows[..end]))
    }
  })
}

// Packs the input into a log that has both exports, and checks that this leaves the log as it was.
fn check_nothing_added(input: Str, expected: CommandResult) {
  with_tool(() => {
    expect run_command("pack --skip-old log", input: first_export).exit_code == 0
    expect run_command("pack --skip-old log", input: second_export).exit_code == 0
    before = read_file_bytes("log")
    expect run_command("pack --skip-old log", input: input) == expected
    expect read_file_bytes("log") == before
  })
}

test "an old row that's bad, cut short, repeated or out of order refuses the run" with scenarios {
  (input, message) = each(
    (
      "2027-01-04T09:03:00Z,T-01,42C,70\n2027-01-04T09:04:00Z,T-01,43,70\n",
      "line 1: the temperature must be a decimal number from -65504 to 65504",
    ),
    (
      "2027-01-04T09:04:00Z,T-01,43,70\n2027-01-04T09:03:00Z,T-02,68,70",
      "line 2: the last line has no line ending, so it may be cut short",
    ),
    (
      "2027-01-04T09:03:00Z,T-01,42,70\n2027-01-04T09:03:00Z,T-01,42,70\n2027-01-04T09:04:00Z,T-01,43,70\n",
      "line 2: segment T-01: the reading at 2027-01-04T09:03:00Z isn't later than the one at 2027-01-04T09:03:00Z",
    ),
    (
      "2027-01-04T09:04:00Z,T-01,43,70\n2027-01-04T09:03:00Z,T-01,42,70\n",
      "line 2: segment T-01: the reading at 2027-01-04T09:03:00Z isn't later than the one at 2027-01-04T09:04:00Z",
    ),
  )

  check_nothing_added(input, refused("standard input: {message}"))
}

test "with --skip-old, a run's files can't overlap each other" with scenarios {
  with_tool(() => {
    expect run_command("pack --skip-old log tuesday tuesday")
      == run_command("pack log tuesday tuesday")
    expect read_file_bytes("log") is none
  })
}

test "an old row is skipped though the log has other values, or no reading then" with scenarios {
  (input, lost_from) = each(
    ("2027-01-04T08:00:00Z,T-01,20,70\n", "T-01"),
    ("2027-01-04T09:01:00Z,T-01,50,60\n", ""),
    ("2027-01-04T09:01:00Z,T-02,20,70\n", ""),
    ("2027-01-04T09:02:30Z,T-02,73.43,71\n", "T-02"),
  )

  warning = "trayheat: log: segment {lost_from}: skipped 1 row that the log doesn't have, before its reading at 2027-01-04T09:03:00Z\n"
  check_nothing_added(input, CommandResult {
    stdout: "packed 0 readings, skipped 1, and the log has 9\n",
    stderr: if lost_from == "" { "" } else { warning },
  })
}

test "a row dated far ahead doesn't let --skip-old hide its segment's excursions" with scenarios {
  with_tool(() => {
    expect run_command("pack log", input: "2072-01-04T09:00:00Z,T-02,41,70\n").exit_code == 0
    before = read_file_bytes("log")
    expect run_command("pack --skip-old log elsewhere monday") == refused(
      "log: segment T-02: the reading at 2027-01-04T09:01:00Z isn't later than the one at 2072-01-04T09:00:00Z, and skipping it would hide an excursion"
    )
    expect read_file_bytes("log") == before
  })
}

const barely_over = """
  2027-01-04T09:00:00Z,A,70.29,70.3
  2027-01-06T09:00:00Z,A,60,70.3
  2027-01-04T09:00:00Z,B,40,70
  2072-01-04T09:01:00Z,B,40,70

  """

test "an old row that's hotter than the log's reading, or has a lower limit, refuses the run"
    with scenarios {
  late = each(
    "2027-01-05T09:00:00Z,A,150,70.3\n2027-01-07T09:00:00Z,A,61,70.3\n",
    "2027-01-05T09:00:00Z,A,70.29,60\n",
  )

  with_tool(() => {
    expect run_command("pack log", input: barely_over)
      == printed("packed 4 readings, and the log has 4\n")
    before = read_file_bytes("log")
    expect run_command("pack --skip-old log", input: late) == refused(
      "log: segment A: the reading at 2027-01-05T09:00:00Z isn't later than the one at 2027-01-06T09:00:00Z, and skipping it would hide an excursion"
    )
    expect read_file_bytes("log") == before
  })
}

test "an export that disagrees with the log is trimmed, unless that would hide an excursion" (
  first: List<Taken>,
  second: List<Taken>,
) with scenarios {
  export = rows_of(second)
  with_tool(() => {
    var had = List<Row>()
    check_skipping(rows_of(first), edit had)
    by_hand = had + model.trimmed(export, had)
    if export.any(row => model.would_hide(by_hand, row)) {
      outcome = run_command("pack --skip-old log", input: model.csv(export))
      expect outcome.exit_code == 1 and outcome.stdout == ""
      expect outcome.stderr.ends_with("skipping it would hide an excursion\n")
      expect outcome.stderr.lines().size == 1
      expect read_file_bytes("log") == read_file_bytes("by_hand")
    } else {
      check_skipping(export, edit had)
    }
  })
}

test "--skip-old names each segment that lost rows which the log doesn't have" with scenarios {
  late = """
    2027-01-04T09:00:00Z,A,70.29,70.3
    2027-01-05T09:00:00Z,A,70.31,70.3
    2027-01-06T09:00:00Z,A,60,70.3
    2027-01-07T09:00:00Z,A,61,70.3

    """

  stuck = """
    2027-01-04T09:00:00Z,B,40,70
    2027-01-05T09:00:00Z,B,45,70
    2027-01-05T09:00:00Z,C,45,70
    2027-01-06T09:00:00Z,B,46,70

    """

  with_tool(() => {
    expect run_command("pack log", input: barely_over).exit_code == 0
    expect run_command("pack --skip-old log", input: late) == CommandResult {
      stdout: "packed 1 reading, skipped 3, and the log has 5\n",
      stderr: "trayheat: log: segment A: skipped 1 row that the log doesn't have, before its reading at 2027-01-06T09:00:00Z\n",
    }

    expect run_command("pack --skip-old log", input: stuck) == CommandResult {
      stdout: "packed 1 reading, skipped 3, and the log has 6\n",
      stderr: "trayheat: log: segment B: skipped 2 rows that the log doesn't have, before its reading at 2072-01-04T09:01:00Z\n",
    }
  })
}

test "every cool row of an export is in the log afterward, or is warned of" (
  first: List<Taken>,
  second: List<Taken>,
) with scenarios {
  with_tool(() => {
    var had = List<Row>()
    check_skipping(rows_of(first), edit had)
    check_skipping(rows_of(second).map(row => Row { ..row, measured: row.limit - 1000 }), edit had)
  })
}

test "warnings have commas, go by name, and may be over a thousand" with scenarios {
  cool = Row { seconds: 0, name: "a", measured: 4000, limit: 7000 }
  others = List.filled_by(1100, i => Row { ..cool, name: "T{i}" })
  export = List.filled_by(1100, i => Row { ..cool, seconds: 60 * i }) + others
  ahead = ([cool] + others).map(row => Row { ..row, seconds: 1_000_000 })
  expect model.warnings(export, ahead).contains("segment a: skipped 1,100 rows")
  with_tool(() => {
    var had = List<Row>()
    check_skipping(ahead, edit had)
    check_skipping(export, edit had)
  })
}
