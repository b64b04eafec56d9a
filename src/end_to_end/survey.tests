// Surveying a period.
import server/scenarios { run_command }
import ../main { printed, refused, with_log, with_tool }
import ../model { Row }
import ../samples { Code, Taken, rows_of }
import ../timestamp

const busy_hour = """
  time,segment,temperature,limit
  2027-01-04T09:00:00Z,T-04,70.3,70.3
  2027-01-04T09:00:00Z,T-01,65,70
  2027-01-04T09:00:00Z,T-03,40,70
  2027-01-04T09:00:00Z,T-02,60,70
  2027-01-04T09:05:00Z,T-04,66,60
  2027-01-04T09:05:00Z,T-01,75,70
  2027-01-04T09:05:00Z,T-03,40,70
  2027-01-04T09:05:00Z,T-02,60,70
  2027-01-04T09:10:00Z,T-04,70.3,70.3
  2027-01-04T09:10:00Z,T-01,72,70
  2027-01-04T09:10:00Z,T-02,80,70
  2027-01-04T09:15:00Z,T-04,65,70.3
  2027-01-04T09:15:00Z,T-01,71,70
  2027-01-04T09:20:00Z,T-04,71,70.3
  2027-01-04T09:20:00Z,T-01,68,70
  2027-01-04T09:25:00Z,T-04,65,70.3
  2027-01-04T09:25:00Z,T-01,73,70
  2027-01-04T09:30:00Z,T-04,65,70.3
  2027-01-04T09:30:00Z,T-01,69,70
  2027-01-04T09:35:00Z,T-04,65,70.3
  2027-01-04T09:35:00Z,T-01,69,70
  2027-01-04T09:40:00Z,T-04,65,70.3
  2027-01-04T09:40:00Z,T-01,69,70
  2027-01-04T09:40:00Z,T-02,60,70
  2027-01-04T09:45:00Z,T-04,65,70.3
  2027-01-04T09:45:00Z,T-01,69,70
  2027-01-04T09:45:00Z,T-02,60,70
  2027-01-04T09:50:00Z,T-04,65,70.3
  2027-01-04T09:50:00Z,T-01,69,70
  2027-01-04T09:50:00Z,T-02,60,70
  2027-01-04T09:55:00Z,T-04,65,70.3
  2027-01-04T09:55:00Z,T-01,69,70
  2027-01-04T09:55:00Z,T-02,60,70
  2027-01-04T10:00:00Z,T-01,74,70
  2027-01-04T10:00:00Z,T-02,60,70

  """

test "a survey covers the whole log, with the worst segment first" with scenarios {
  with_log(busy_hour, () => {
    expect run_command("survey log") == printed("""
      Survey from 2027-01-04T09:00:00Z to 2027-01-04T10:00:00Z

      T-02: 1 excursion, 0:30:00 in all
        2027-01-04T09:10:00Z to 2027-01-04T09:40:00Z  0:30:00  peak 80, limit 70 (has a gap)

      T-01: 1 excursion, 0:20:00 in all
        2027-01-04T09:05:00Z to 2027-01-04T10:00:00Z  0:20:00  peak 75, limit 70 (3 joined) (still over at the last reading)

      T-04: 3 excursions, 0:20:00 in all
        2027-01-04T09:00:00Z to 2027-01-04T09:05:00Z  0:05:00  peak 70.3125, limit 70.3 (within rounding of the limit) (until the limit changed)
        2027-01-04T09:05:00Z to 2027-01-04T09:10:00Z  0:05:00  peak 66, limit 60 (until the limit changed)
        2027-01-04T09:10:00Z to 2027-01-04T09:25:00Z  0:10:00  peak 71, limit 70.3 (2 joined)

      T-02: no readings from 2027-01-04T09:10:00Z to 2027-01-04T09:40:00Z  0:30:00
      T-03: no readings from 2027-01-04T09:05:00Z to 2027-01-04T10:00:00Z  0:55:00

      3 of 4 segments to derate, 2 with gaps

      """)
  })
}

test "a survey cuts excursions and gaps to its period" with scenarios {
  options = "--from 2027-01-04T10:12:00+01:00 --to 2027-01-04T09:27:00Z --join 4"
  with_log(busy_hour, () => {
    expect run_command("survey log {options}") == printed("""
      Survey from 2027-01-04T09:12:00Z to 2027-01-04T09:27:00Z

      T-02: 1 excursion, 0:15:00 in all
        2027-01-04T09:12:00Z to 2027-01-04T09:27:00Z  0:15:00  peak 80, limit 70 (began earlier) (has a gap) (went on later)

      T-01: 2 excursions, 0:10:00 in all
        2027-01-04T09:12:00Z to 2027-01-04T09:20:00Z  0:08:00  peak 72, limit 70 (began earlier)
        2027-01-04T09:25:00Z to 2027-01-04T09:27:00Z  0:02:00  peak 73, limit 70 (went on later)

      T-04: 2 excursions, 0:08:00 in all
        2027-01-04T09:12:00Z to 2027-01-04T09:15:00Z  0:03:00  peak 70.3125, limit 70.3 (began earlier) (within rounding of the limit)
        2027-01-04T09:20:00Z to 2027-01-04T09:25:00Z  0:05:00  peak 71, limit 70.3

      T-02: no readings from 2027-01-04T09:12:00Z to 2027-01-04T09:27:00Z  0:15:00
      T-03: no readings from 2027-01-04T09:12:00Z to 2027-01-04T09:27:00Z  0:15:00

      3 of 4 segments to derate, 2 with gaps

      """)
  })
}

test "a survey leaves out the readings at --to" with scenarios {
  with_log(busy_hour, () => {
    expect run_command("survey log --to 2027-01-04T09:05:00Z") == printed("""
      Survey from 2027-01-04T09:00:00Z to 2027-01-04T09:05:00Z

      T-04: 1 excursion, 0:05:00 in all
        2027-01-04T09:00:00Z to 2027-01-04T09:05:00Z  0:05:00  peak 70.3125, limit 70.3 (within rounding of the limit) (until the limit changed)

      1 of 4 segments to derate, 0 with gaps

      """)
  })
}

test "a survey may find nothing" with scenarios {
  options = "--from 2027-01-04T09:40:00Z --to 2027-01-04T10:00:00Z --gap 20"
  with_log(busy_hour, () => {
    expect run_command("survey log {options}") == printed("""
      Survey from 2027-01-04T09:40:00Z to 2027-01-04T10:00:00Z

      0 of 4 segments to derate, 0 with gaps

      """)
  })
}

test "a survey may go past the last reading" with scenarios {
  options = "--from 2027-01-04T10:00:00Z --to 2027-01-04T10:06:00Z"
  with_log(busy_hour, () => {
    expect run_command("survey log {options}") == printed("""
      Survey from 2027-01-04T10:00:00Z to 2027-01-04T10:06:00Z

      T-01: 1 excursion, 0:00:00 in all
        2027-01-04T10:00:00Z to 2027-01-04T10:00:00Z  0:00:00  peak 74, limit 70 (still over at the last reading)

      T-01: no readings from 2027-01-04T10:00:00Z to 2027-01-04T10:06:00Z  0:06:00
      T-02: no readings from 2027-01-04T10:00:00Z to 2027-01-04T10:06:00Z  0:06:00
      T-03: no readings from 2027-01-04T10:00:00Z to 2027-01-04T10:06:00Z  0:06:00
      T-04: no readings from 2027-01-04T10:00:00Z to 2027-01-04T10:06:00Z  0:06:00

      1 of 4 segments to derate, 4 with gaps

      """)
  })
}

test "an empty log, or a period outside the log, gets no survey" with scenarios {
  (rows, options) = each(
    (busy_hour, "--from 2027-01-04T10:00:01Z"),
    (busy_hour, "--to 2027-01-04T09:00:00Z"),
    ("", ""),
  )

  with_log(rows, () => {
    expect run_command("survey log {options}".trim()) == refused("log: no readings in that period")
  })
}

test "a bad option is refused before the log is read" with scenarios {
  (options, culprit) = each(
    ("--from 2027-01-04T09:30:00Z --to 2027-01-04T10:30:00+01:00", "--from"),
    ("--from 2027-01-04T09:30:00.1Z --to 2027-01-04T09:30:00.9Z", "--from"),
    ("--from 2027-01-05T00:00:00Z --to 2027-01-04T00:00:00Z", "--from"),
    ("--from 2027-01-04T09:30:00", "--from"),
    ("--from 0000-01-01T00:00:00+01:00", "--from"),
    ("--to 2027-01-04", "--to"),
    ("--join -1", "--join"),
    ("--join 100001", "--join"),
    ("--join 1.5", "--join"),
    ("--gap 0", "--gap"),
    ("--gap 100001", "--gap"),
    ("--gap", "--gap"),
    ("--month 1", "--month"),
  )

  with_tool(() => {
    outcome = run_command("survey monday {options}")  // It isn't a log, which would exit with 1.
    expect outcome.exit_code == 2 and outcome.stdout == ""
    expect outcome.stderr.contains(culprit)
  })
}

test "by default, excursions 30 minutes apart are joined, and a gap is over 5 minutes"
    with scenarios {
  seconds = [0, 300, 2100, 2401, 4202]
  rows = List.filled_by(5, i => Row {
    seconds: seconds[i],
    name: "a",
    measured: 7001 - i % 2,
    limit: 7000,
  })

  page = model.survey(rows, model.Options {}) else panic("it has readings")
  expect page.contains("a: 2 excursions") and page.count("no readings") == 3
  with_log(model.csv(rows), () => { expect run_command("survey log") == printed(page) })
}

// Compares the survey of the file `log`, which has these rows, with the model's, and returns it.
fn survey_against_model(rows: [Row], options: model.Options) -> Text {
  var arguments = "survey log --join {options.join} --gap {options.gap}"
  if options.from is some(time) { arguments.add(" --from {model.time_text(time)}") }
  if options.to is some(time) { arguments.add(" --to {model.time_text(time)}") }
  outcome = run_command(arguments)
  expect outcome == match model.survey(rows, options) {
    some(page) => printed(page)
    none => refused("log: no readings in that period")
  }

  outcome.stdout
}

// These are small, so that readings, periods and options often meet to the second.
type Minutes = Int where 0 <= it <= 3

// A time at one of the rows, or near it.
data Instant { row: u8, offset: Offset }

table Offset  | seconds: Int {
  exact       | 0
  just_before | -1
  just_after  | 1
  well_before | -120
  well_after  | 120
}

fn Instant.among(self, rows: [Row]) -> Int {
  (if rows.is_empty() { 0 } else { rows[Int(@row) % rows.size].seconds }) + @offset.seconds
}

// Reads each segment's time over its limit, in seconds, from the headings of a report or a survey.
fn totals_in(page: Str) -> Map<Text, Int> {
  var totals = Map<Text, Int>()
  for line in page.lines() {
    heading = line.strip_suffix(" in all") else continue
    [name, _, _, duration] = heading.words().list() else panic("a heading has four words")
    [hours, minutes, seconds] = duration.split(':').filter_map(part => part.to_int())
      else panic("a duration has three numbers")
    totals[name.trim_suffix(":")] = 3600 * hours + 60 * minutes + seconds
  }

  totals
}

test "surveys of adjoining periods match a plain model, and add up to the report" (
  readings: List<Taken>,
  cuts: List<(Instant, Minutes, Minutes)>,
) with scenarios {
  rows = rows_of(readings)
  with_log(model.csv(rows), () => {
    var totals = Map<Text, Int>(), options = model.Options {}, pages = List<Text>()
    for (instant, join, gap) in cuts.first_items(4).sorted_by(cut => cut.0.among(rows)) {
      to = instant.among(rows)
      if options.from == to { continue }
      pages.push(survey_against_model(rows, model.Options { ..options, to }))
      options = model.Options { from: to, join, gap: gap + 1 }
    }

    pages.push(survey_against_model(rows, options))
    for page in pages {
      for name, seconds in totals_in(page) { totals.get_or_insert(name, 0) += seconds }
    }

    expect totals == totals_in(run_command("report log").stdout)
  })
}

test "every period of a log with each kind of excursion matches the model" with scenarios {
  // Each is a minute, a temperature and a limit.
  readings = [
    (0, 7500, 7030),
    (1, 7029, 7030),
    (2, 6000, 7030),
    (3, 7030, 7030),
    (5, 7030, 6000),
    (6, 5000, 6000),
    (8, 7100, 6000),
    (9, 7200, 6000),
  ]

  rows = readings.map(((minute, measured, limit)) => Row {
    seconds: 60 * minute,
    name: "a",
    measured,
    limit,
  })

  (from, join) = (30 * each(-1..20), each(0, 1, 2))
  with_log(model.csv(rows), () => {
    options = model.Options { from, join, gap: 1 }
    _ = survey_against_model(rows, options)
    for to in from + 30..=600 by 30 {
      _ = survey_against_model(rows, model.Options { ..options, to })
    }
  })
}

test "a survey may span all time, with the largest options" with scenarios {
  rows = [timestamp.earliest, 0, 6_000_000, 12_000_000, timestamp.latest].map(seconds => Row {
    seconds,
    name: "a",
    measured: if seconds == 6_000_000 { 7000 } else { 7100 },
    limit: 7000,
  })

  with_log(model.csv(rows), () => {
    page = survey_against_model(rows, model.Options { join: 100_000, gap: 100_000 })
    expect page.contains("(2 joined)") and page.count("no readings") == 2
    _ = survey_against_model(rows, model.Options { to: timestamp.earliest })
    _ = survey_against_model(rows, model.Options { from: timestamp.latest })
  })
}

test "a survey has every one of over a thousand segments, lines or gaps" with scenarios {
  rows = List.filled_by(2200, i => Row {
    seconds: 120 * i,
    name: "a",
    measured: 7001 - i % 2,
    limit: 7000,
  }) + List.filled_by(1100, i => Row { seconds: 0, name: "T{i}", measured: 7001, limit: 7000 })

  with_log(model.csv(rows), () => {
    page = survey_against_model(rows, model.Options {})
    expect page.contains("(1,100 joined)")
    expect page.ends_with("1,101 of 1,101 segments to derate, 1,100 with gaps\n")
    expect survey_against_model(rows, model.Options { join: 0, gap: 1 })
      .contains("a: 1,100 excursions")
  })
}

const dead_sensors = """
  time,segment,temperature,limit
  2027-01-04T09:00:00Z,T-01,75,70
  2027-01-04T09:00:00Z,T-02,-999,70
  2027-01-04T09:00:00Z,T-03,-459.9,70
  2027-01-04T09:01:00Z,T-01,-999,70
  2027-01-04T09:05:00Z,T-01,-999,70
  2027-01-04T09:05:00Z,T-02,-460,70
  2027-01-04T09:05:00Z,T-03,-459.9,70
  2027-01-04T09:10:00Z,T-01,-999,70
  2027-01-04T09:10:00Z,T-02,-9999,70
  2027-01-04T09:10:00Z,T-03,-127,70
  2027-01-04T09:12:00Z,T-01,75,70
  2027-01-04T09:13:00Z,T-01,60,70
  2027-01-04T09:15:00Z,T-01,60,70
  2027-01-04T09:15:00Z,T-02,-999,70
  2027-01-04T09:15:00Z,T-03,-40,70
  2027-01-04T09:20:00Z,T-02,-999,70

  """

test "a sensor that sends a failure code has a gap, and its readings are still packed"
    with scenarios {
  with_tool(() => {
    expect run_command("pack log", input: dead_sensors)
      == printed("packed 16 readings, and the log has 16\n")
    expect run_command("survey log") == printed("""
      Survey from 2027-01-04T09:00:00Z to 2027-01-04T09:20:00Z

      T-01: 1 excursion, 0:02:00 in all
        2027-01-04T09:00:00Z to 2027-01-04T09:13:00Z  0:02:00  peak 75, limit 70 (2 joined) (has a gap)

      T-01: no readings from 2027-01-04T09:00:00Z to 2027-01-04T09:12:00Z  0:12:00
      T-02: no readings from 2027-01-04T09:00:00Z to 2027-01-04T09:20:00Z  0:20:00

      1 of 3 segments to derate, 2 with gaps

      """)
    expect run_command("report log") == printed("""
      T-01: 2 excursions, 0:02:00 in all
        2027-01-04T09:00:00Z to 2027-01-04T09:01:00Z  0:01:00  peak 75, limit 70
        2027-01-04T09:12:00Z to 2027-01-04T09:13:00Z  0:01:00  peak 75, limit 70

      1 of 3 segments to derate

      """)
    expect run_command("dump log").stdout.contains("2027-01-04T09:20:00Z,T-02,-999,70\n")
  })
}

test "an hour of failure codes is a gap" with scenarios {
  rows = List.filled_by(61, i => "{timestamp.text(60 * i)},a,-999,70\n").join("")
  with_log(rows, () => {
    expect run_command("survey log") == printed("""
      Survey from 1970-01-01T00:00:00Z to 1970-01-01T01:00:00Z

      a: no readings from 1970-01-01T00:00:00Z to 1970-01-01T01:00:00Z  1:00:00

      0 of 1 segment to derate, 1 with gaps

      """)
  })
}

test "every period of a log with failure codes matches the model" with scenarios {
  code = each(Code.all).hundredths
  measured = [code, code, 7500, code, code, 7500, 6000, code]
  rows =
    List.filled_by(8, i => Row { seconds: 60 * i, name: "a", measured: measured[i], limit: 7000 })
  from = 60 * each(-1..9)
  with_log(model.csv(rows), () => {
    options = model.Options { from, gap: 1 }
    _ = survey_against_model(rows, options)
    for to in from + 60..=540 by 60 {
      _ = survey_against_model(rows, model.Options { ..options, to })
    }
  })
}
