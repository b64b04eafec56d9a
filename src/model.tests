// A slow, plain model of what the tool prints. It shares no code with the tool: it rounds with
// 64-bit floats, which are exact enough for readings that have two places.
import time

// The temperature and the limit are in hundredths of a degree, and the temperature isn't 0.
pub data Row { seconds: Int, name: Text, measured: Int, limit: Int }

pub fn csv(rows: [Row]) -> Text {
  rows.map(row => line(row, degrees(row.measured).to_fixed(2))).join("")
}

pub fn dump(rows: [Row]) -> Text {
  var text = "time,segment,temperature,limit\n"
  for name in names_in(rows) {
    for row in rows.filter(row => row.name == name) {
      text.add(line(row, "{packed(row.measured)}"))
    }
  }

  text
}

pub fn report(rows: [Row]) -> Text {
  names = names_in(rows).sorted()
  var text = "", flagged = 0
  for name in names {
    own = rows.filter(row => row.name == name)
    var lines = "", count = 0, total = 0
    for first, row in own {
      if not is_over(row) or (first > 0 and continues(row, own[first - 1])) { continue }
      var next = first + 1
      while next < own.size and continues(row, own[next]) { next += 1 }
      end = own[min(next, own.size - 1)].seconds
      lines.add(excursion(own[first..next], end, own.get(next)?.limit))
      count += 1
      total += end - row.seconds
    }

    if count == 0 { continue }
    text.add("{name}: {count.with_noun("excursion")}, {duration(total)} in all\n{lines}\n")
    flagged += 1
  }

  text + "{flagged.with_commas()} of {names.size.with_noun("segment")} to derate\n"
}

fn excursion(rows: [Row], end: Int, next_limit: Int?) -> Text {
  (start, limit) = (rows[0].seconds, rows[0].limit)
  peak = packed(rows.map(row => row.measured).max() else panic("it has its first row"))
  doubt = if peak == packed(limit) { " (within rounding of the limit)" } else { "" }
  ending = match next_limit {
    none => " (still over at the last reading)"
    some(next) => if next == limit { "" } else { " (until the limit changed)" }
  }

  "  {time_text(start)} to {time_text(end)}  {duration(end - start)}"
    + "  peak {peak}, limit {degrees(limit)}{doubt}{ending}\n"
}

fn is_over(row: Row) -> Bool { packed(row.measured) > degrees(row.limit) }

fn continues(row: Row, other: Row) -> Bool { is_over(other) and other.limit == row.limit }

// A 16-bit float has 1,024 steps from each power of two to the next.
fn packed(hundredths: Int) -> F64 {
  var step = 32.0
  while step * 1024.0 > degrees(hundredths).abs() { step /= 2.0 }
  (degrees(hundredths) / step).ceil() * step
}

fn degrees(hundredths: Int) -> F64 { F64(hundredths) / 100.0 }

fn names_in(rows: [Row]) -> List<Text> { Set.of(rows.map(row => row.name)).keys() }

fn line(row: Row, temperature: Str) -> Text {
  "{time_text(row.seconds)},{row.name},{temperature},{degrees(row.limit)}\n"
}

fn time_text(seconds: Int) -> Text { time.format(Moment.from_seconds(seconds))[..19] + "Z" }

fn duration(seconds: Int) -> Text {
  "{seconds / 3600}:{(seconds % 3600 / 60).zero_pad(2)}:{(seconds % 60).zero_pad(2)}"
}
