// A slow, plain model of what the tool prints. It shares no code with the tool: it rounds with
// 64-bit floats, which are exact enough for readings that have two places.
import time

// The temperature and the limit are in hundredths of a degree, and the temperature isn't 0.
pub data Row { seconds: Int, name: Text, measured: Int, limit: Int }

pub fn csv(rows: [Row]) -> Text {
  rows.map(row => line(row, degrees(row.measured).to_fixed(2))).join("")
}

pub fn dump(rows: [Row]) -> Text {
  var text = "time,segment,temperature,limit\n"
  for name in names_in(rows) {
    for row in rows.filter(row => row.name == name) {
      text.add(line(row, "{packed(row.measured)}"))
    }
  }

  text
}

pub fn report(rows: [Row]) -> Text {
  names = names_in(rows).sorted()
  var text = "", flagged = 0
  for name in names {
    own = rows.filter(row => row.name == name)
    var lines = "", count = 0, total = 0
    for first, row in own {
      if not is_over(row) or (first > 0 and continues(row, own[first - 1])) { continue }
      var next = first + 1
      while next < own.size and continues(row, own[next]) { next += 1 }
      end = own[min(next, own.size - 1)].seconds
      lines.add(excursion(own[first..next], end, own.get(next)?.limit))
      count += 1
      total += end - row.seconds
    }

    if count == 0 { continue }
    text.add("{name}: {count.with_noun("excursion")}, {duration(total)} in all\n{lines}\n")
    flagged += 1
  }

  text + "{flagged.with_commas()} of {names.size.with_noun("segment")} to derate\n"
}

fn excursion(rows: [Row], end: Int, next_limit: Int?) -> Text {
  (start, limit) = (rows[0].seconds, rows[0].limit)
  peak = packed(rows.map(row => row.measured).max() else panic("it has its first row"))
  doubt = if peak == packed(limit) { " (within rounding of the limit)" } else { "" }
  "  {time_text(start)} to {time_text(end)}  {duration(end - start)}"
    + "  peak {peak}, limit {degrees(limit)}{doubt}{ending_mark(limit, next_limit)}\n"
}

fn ending_mark(limit: Int, next_limit: Int?) -> Text {
  match next_limit {
    none => " (still over at the last reading)"
    some(next) => if next == limit { "" } else { " (until the limit changed)" }
  }
}

// The export as it would be trimmed by hand, for a log that has the rows `had`.
pub fn trimmed(export: [Row], had: [Row]) -> List<Row> {
  export.filter(row => not had.any(kept => kept.name == row.name and kept.seconds >= row.seconds))
}

// The warnings for packing the export into the file `log`, which has the rows `had`. Every row has
// to end up with a reading at its second, or else be counted here.
pub fn warnings(export: [Row], had: [Row]) -> Text {
  kept = Set.of((had + trimmed(export, had)).map(row => (row.name, row.seconds)))
  var text = ""
  for name in names_in(export).sorted() {
    count = export.count(row => row.name == name and not kept.has((name, row.seconds)))
    if count == 0 { continue }
    last = had.last_where(row => row.name == name) else panic("a new segment loses nothing")
    text.add("trayheat: log: segment {name}: skipped {count.with_noun("row")} ")
    text.add("that the log doesn't have, before its reading at {time_text(last.seconds)}\n")
  }

  text
}

// Whether the row is over its limit, and a survey of just its second, in a log with these rows,
// would miss that, or show a lower peak or a higher limit.
pub fn would_hide(rows: [Row], row: Row) -> Bool {
  own = rows.filter(other => other.name == row.name)
  shown = cut_lines(own, row.seconds, row.seconds + 1, false).flat_map(each => each.rows)
  is_over(row)
    and not shown.any(
      kept => packed(kept.measured) >= packed(row.measured) and kept.limit <= row.limit
    )
}

// A survey's options, with the times in seconds and the others in minutes.
pub data Options { from: Int? = none, to: Int? = none, join: Int = 30, gap: Int = 5 }

// A line of a survey. `rows` are those over the limit that stand in the period.
data Line {
  start: Int,
  end: Int,
  over: Int,
  rows: List<Row>,
  count: Int,
  began: Text,
  ending: Text,
}

// Returns none if there are no readings in the period.
pub fn survey(rows: [Row], options: Options) -> Text? {
  times = rows.map(row => row.seconds)
  (earliest, latest) = (try times.min(), try times.max())
  (from, to) = (options.from else earliest, options.to else latest)
  if from > latest or (options.to is not none and to <= earliest) { return none }

  names = names_in(rows).sorted()
  var sections = List<(Int, Text, Text)>(), unread = "", with_gaps = 0
  for name in names {
    own = rows.filter(row => row.name == name)
    heard = own.filter(row => row.measured > -46_000).map(row => row.seconds)
    stops = [from] + heard.filter(time => from <= time <= to) + [to]
    gaps = List
      .filled_by(stops.size - 1, i => (stops[i], stops[i + 1]))
      .filter(((start, end)) => end - start > 60 * options.gap)
    if not gaps.is_empty() { with_gaps += 1 }
    for (start, end) in gaps {
      unread.add("{name}: no readings from {time_text(start)} to {time_text(end)}")
      unread.add("  {duration(end - start)}\n")
    }

    lines = joined(cut_lines(own, from, to, options.to is none), 60 * options.join)
    if lines.is_empty() { continue }
    total = lines.sum(each => each.over)
    heading = "{name}: {lines.size.with_noun("excursion")}, {duration(total)} in all\n"
    sections.push((-total, name, heading + lines.map(each => each.text(gaps)).join("") + "\n"))
  }

  "Survey from {time_text(from)} to {time_text(to)}\n\n"
    + sections.sorted().map(section => section.2).join("")
    + (if with_gaps > 0 { "{unread}\n" } else { "" })
    + "{sections.size.with_commas()} of {names.size.with_noun("segment")} to derate, "
    + "{with_gaps.with_commas()} with gaps\n"
}

fn cut_lines(own: [Row], from: Int, to: Int, includes_to: Bool) -> List<Line> {
  var lines = List<Line>()
  for first, row in own {
    if not is_over(row) or (first > 0 and continues(row, own[first - 1])) { continue }
    var next = first, standing = List<Row>()
    while next < own.size and continues(row, own[next]) {
      time = own[next].seconds
      lasts_until_from = if own.get(next + 1) is some(later) {
        later.seconds > from
      } else {
        time >= from
      }

      if lasts_until_from and (includes_to or time < to) { standing.push(own[next]) }
      next += 1
    }

    if standing.is_empty() { continue }
    uncut_end = own[min(next, own.size - 1)].seconds
    (start, end) = (max(row.seconds, from), min(uncut_end, to))
    began = if row.seconds < from { " (began earlier)" } else { "" }
    ending = if uncut_end > to {
      " (went on later)"
    } else {
      ending_mark(row.limit, own.get(next)?.limit)
    }

    lines.push(Line { start, end, over: end - start, rows: standing, count: 1, began, ending })
  }

  lines
}

fn joined(lines: [Line], seconds: Int) -> List<Line> {
  var all = List<Line>()
  for i, next in lines {
    if i == 0
        or lines[i - 1].rows[0].limit != next.rows[0].limit
        or next.start > lines[i - 1].end + seconds {
      all.push(next)
      continue
    }

    edit last = all[all.size - 1]
    last.end = next.end
    last.over += next.over
    last.rows.extend(next.rows)
    last.count += 1
    last.ending = next.ending
  }

  all
}

fn Line.text(self, gaps: [(Int, Int)]) -> Text {
  limit = @rows[0].limit
  peak = packed(@rows.map(row => row.measured).max() else panic("it has a row"))
  has_gap = gaps.any(((start, end)) => min(end, @end) - max(start, @start) > 0)
  "  {time_text(@start)} to {time_text(@end)}  {duration(@over)}  peak {peak}, limit {degrees(limit)}"
    + (if @count > 1 { " ({@count.with_commas()} joined)" } else { "" })
    + @began
    + (if has_gap { " (has a gap)" } else { "" })
    + (if peak == packed(limit) { " (within rounding of the limit)" } else { "" })
    + "{@ending}\n"
}

fn is_over(row: Row) -> Bool { packed(row.measured) > degrees(row.limit) }

fn continues(row: Row, other: Row) -> Bool { is_over(other) and other.limit == row.limit }

// A 16-bit float has 1,024 steps from each power of two to the next.
fn packed(hundredths: Int) -> F64 {
  var step = 32.0
  while step * 1024.0 > degrees(hundredths).abs() { step /= 2.0 }
  (degrees(hundredths) / step).ceil() * step
}

fn degrees(hundredths: Int) -> F64 { F64(hundredths) / 100.0 }

fn names_in(rows: [Row]) -> List<Text> { Set.of(rows.map(row => row.name)).keys() }

fn line(row: Row, temperature: Str) -> Text {
  "{time_text(row.seconds)},{row.name},{temperature},{degrees(row.limit)}\n"
}

pub fn time_text(seconds: Int) -> Text { time.format(Moment.from_seconds(seconds))[..19] + "Z" }

fn duration(seconds: Int) -> Text {
  "{seconds / 3600}:{(seconds % 3600 / 60).zero_pad(2)}:{(seconds % 60).zero_pad(2)}"
}
