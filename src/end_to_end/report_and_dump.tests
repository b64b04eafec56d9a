// What the report and the dump show of the rows that were packed.
import server/scenarios { run_command, write_file }
import ../main { monday, printed, tuesday, with_tool }
import ../model { Row }
import ../samples { Excess, Interval, PlantLimit, SegmentName }

test "the report comes from the log alone, and an excursion may span two runs" with scenarios {
  with_tool(() => {
    expect run_command("pack log", input: monday).exit_code == 0
    expect run_command("pack log", input: tuesday).exit_code == 0
    expect run_command("report log") == printed("""
      T-02: 1 excursion, 23:59:00 in all
        2027-01-04T09:01:00Z to 2027-01-05T09:00:00Z  23:59:00  peak 70.0625, limit 70

      T-03: 1 excursion, 0:00:00 in all
        2027-01-05T09:00:00Z to 2027-01-05T09:00:00Z  0:00:00  peak 90.5, limit 90 (still over at the last reading)

      2 of 3 segments to derate

      """)
  })
}

test "a dump shows what each reading was rounded up to" with scenarios {
  with_tool(() => {
    expect run_command("pack log monday").exit_code == 0
    expect run_command("dump log") == printed("""
      time,segment,temperature,limit
      2027-01-04T09:00:00Z,T-02,69.5,70
      2027-01-04T09:01:00Z,T-02,70.0625,70
      2027-01-04T09:00:00Z,T-01,41.21875,70

      """)
  })
}

// A limit in tenths of a degree, of any size or sign.
type Tenths = Int where -655_000 <= it <= 655_000

// Writes tenths + excess / 10^18 degrees.
fn degrees_text(tenths: Int, excess: u8) -> Text {
  units = i128(tenths) * 100_000_000_000_000_000 + i128(excess)
  digits = "{if units < 0 { -units } else { units }}".pad_start(19, '0')
  "{if units < 0 { "-" } else { "" }}{digits[..digits.size - 18]}.{digits[digits.size - 18..]}"
}

test "a segment that was over by the least amount is still flagged after a later run" (
  limits: List<Tenths>,
) with scenarios {
  var first = "", second = ""
  for i, limit in limits {
    first.add("2027-01-04T09:00:00Z,T{i},{degrees_text(limit, 1)},{degrees_text(limit, 0)}\n")
    second.add("2027-01-04T09:01:00Z,T{i},-65504,{degrees_text(limit, 0)}\n")
  }

  with_tool(() => {
    expect run_command("pack log", input: first).exit_code == 0
    expect run_command("pack log", input: second).exit_code == 0
    lines = run_command("report log").stdout.lines().map(line => Text(line))
    for i in 0..limits.size { expect lines.has("T{i}: 1 excursion, 0:01:00 in all") }
  })
}

// Packs each run's files with one command, and compares the report and the dump with the model's.
fn check_against_model(runs: [List<List<Row>>]) {
  with_tool(() => {
    var all = List<Row>()
    for files in runs {
      var arguments = "pack log"
      for i, file in files {
        write_file("file{i}", model.csv(file))
        arguments.add(" file{i}")
        all.extend(file)
      }

      added = files.sum(file => file.size).with_noun("reading")
      expect run_command(arguments)
        == printed("packed {added}, and the log has {all.size.with_commas()}\n")
    }

    expect run_command("report log") == printed(model.report(all))
    expect run_command("dump log") == printed(model.dump(all))
  })
}

type Step = row(SegmentName, Interval, PlantLimit, Excess) | repeat(Excess) | next_file | next_run

test "the report and the dump match a plain model, however the rows are split up" (
  steps: List<Step>,
) with scenarios {
  var runs: List<List<List<Row>>> = [[[]]]
  var row = Row { seconds: -86_400, name: "b", measured: 7000, limit: 7000 }
  for step in steps {
    edit files = runs[runs.size - 1]
    match step {
      :row(segment, interval, limit, excess) => {
        row = Row {
          seconds: row.seconds + interval.seconds,
          name: segment.name,
          measured: limit.hundredths + excess,
          limit: limit.hundredths,
        }

        files[files.size - 1].push(row)
      }
      :repeat(excess) => {
        row = Row { ..row, seconds: row.seconds + 60, measured: row.limit + excess }
        files[files.size - 1].push(row)
      }
      :next_file => files.push([])
      :next_run => runs.push([[]])
    }
  }

  check_against_model(runs)
}

test "a plant with over a thousand segments has every one reported and dumped" with scenarios {
  rows = List.filled_by(1100, i => Row {
    seconds: 0,
    name: "T{i}",
    measured: if i % 20 == 0 { 7000 } else { 7001 },
    limit: 7000,
  })

  expect model.report(rows).ends_with("1,045 of 1,100 segments to derate\n")
  check_against_model([[rows]])
}

test "a segment that hovers at its limit has every excursion listed" with scenarios {
  rows = List.filled_by(2200, i => Row {
    seconds: 60 * i,
    name: "a",
    measured: if i % 2 == 0 { 7001 + i } else { 7000 },
    limit: 7000,
  })

  expect model.report(rows).starts_with("a: 1,100 excursions, 18:20:00 in all\n")
  check_against_model([[copy rows[..999]], [copy rows[999..]]])
}
