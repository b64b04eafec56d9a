// Readings as rows of CSV, with the columns time, segment, temperature and limit.
import csv
import ./heat_log { BadName, HeatLog, Overlap }
import ./packing
import ./segment { Reading }
import ./temperature { Bounds }
import ./timestamp { Seconds }

const columns: [Str; 4] = ["time", "segment", "temperature", "limit"]

pub table BadRow  | message: Str {
  not_utf8        | "the line isn't UTF-8"
  bad_quotes      | "a quote is misplaced or isn't closed"
  wrong_cells     | "expected four cells: time,segment,temperature,limit"
  bad_time        | "expected a time with a zone, such as 2027-01-07T09:30:00Z"
  bad_name        | "the segment's name is blank or has a control character"
  bad_temperature | "the temperature must be a decimal number from -65504 to 65504"
  bad_limit       | "the limit must be a decimal number from -65504 to 65504"
}

// Packs the line's reading into the log. A blank line or a row of column names adds nothing.
pub fn add_line(edit log: HeatLog, line: [u8]) fails BadRow | Overlap {
  text = line.utf8() else fail BadRow.not_utf8
  if text.has('"') {
    rows = csv.rows(text, ',') catch _ { fail BadRow.bad_quotes }
    [[time, name, measured, limit]] = rows else fail BadRow.wrong_cells
    return add_cells(edit log, [time.trim(), name.trim(), measured.trim(), limit.trim()])
  }

  // Loggers seldom quote, and a line without quotes can be split with no copying.
  (time, some(after_time)) = text.cut(',') else {
    if text.is_blank() { return }
    fail BadRow.wrong_cells
  }

  (name, some(after_name)) = after_time.cut(',') else fail BadRow.wrong_cells
  (measured, some(limit)) = after_name.cut(',') else fail BadRow.wrong_cells
  if limit.has(',') { fail BadRow.wrong_cells }
  add_cells(edit log, [time.trim(), name.trim(), measured.trim(), limit.trim()])
}

fn add_cells(edit log: HeatLog, cells: [Str; 4]) fails BadRow | Overlap {
  [time_text, name, measured_text, limit_text] = cells
  time = timestamp.parse(time_text) else {
    if every i in 0..4 { cells[i].equals_no_case_ascii(columns[i]) } { return }
    fail BadRow.bad_time
  }

  measured = temperature.parse(measured_text) else fail BadRow.bad_temperature
  limit = temperature.parse(limit_text) else fail BadRow.bad_limit
  log.add(name, reading_of(time, measured, limit)) catch BadName(_) { fail BadRow.bad_name }
}

// The temperature is rounded up and the limit down, so that neither can hide an excursion.
fn reading_of(time: Seconds, measured: Bounds, limit: Bounds) -> Reading {
  claim packing.decode(result.packed) >= measured.above and result.limit <= limit.below

  Reading { time, packed: packing.round_up(measured.above), limit: limit.below }
}

// Passes `add` the whole log as CSV, a segment at a time. Packing that gives the same log again.
pub fn write<E>(log: HeatLog, add: fn([u8]) fails E) {
  add("{columns.join(",")}\n")
  for name, each in log.segments {
    name_cell = cell_text(name)
    for reading in each.readings() {
      time = timestamp.text(reading.time)
      packed = temperature.exact_text(packing.decode(reading.packed))
      add("{time},{name_cell},{packed},{temperature.limit_text(reading.limit)}\n")
    }
  }
}

fn cell_text(name: Str) -> Text {
  if name.has(',') or name.has('"') { "\"{name.replace("\"", "\"\"")}\"" } else { name }
}
