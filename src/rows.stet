// Readings as rows of CSV, with the columns time, segment, temperature and limit.
import csv
import ./heat_log { BadName, HeatLog, Overlap }
import ./meaning
import ./packing
import ./segment { Reading }
import ./temperature { Bounds }
import ./timestamp { Seconds }

const columns: [Str; 4] = ["time", "segment", "temperature", "limit"]

pub table BadRow  | message: Str {
  cut_short       | "the last line has no line ending, so it may be cut short"
  not_utf8        | "the line isn't UTF-8"
  bad_quotes      | "a quote is misplaced or isn't closed"
  wrong_cells     | "expected four cells: time,segment,temperature,limit"
  bad_time        | "expected a time with a zone, such as 2027-01-07T09:30:00Z"
  bad_name        | "the segment's name is blank or has a control character"
  bad_temperature | "the temperature must be a decimal number from -65504 to 65504"
  bad_limit       | "the limit must be a decimal number from -65504 to 65504"
}

// Which line of which input was refused, and why. Lines are numbered from 1.
pub data BadLine { source: Text, number: Int, problem: LineProblem }

pub type LineProblem = bad_row(BadRow) | overlap(Overlap)

// Takes a line as the input has it, with its LF or CR LF. Only that shows that the line is whole.
pub fn add_raw_line(edit log: HeatLog, raw: [u8]) fails BadRow | Overlap {
  // Nothing is packed from a line with no ending, and it's refused unless it would be skipped.
  claim if not raw.ends_with("\n") {
    succeeds == meaning.is_skipped(raw) and identical(log, old log)
  }

  // A line that has its ending is judged by what comes before that.
  claim if meaning.whole_line(raw) is some(line) {
    succeeds == match meaning.row_in(line) {
      some(row) => row.can_follow(old log)
      none => meaning.is_skipped(line)
    }
  }

  claim if succeeds { meaning.has_raw_line(log, raw) and log.extends(old log) }

  before_lf = raw.strip_suffix("\n") else {
    if is_skipped(raw) { return }
    fail BadRow.cut_short
  }

  whole = before_lf.strip_suffix("\r") else before_lf
  prove meaning.whole_line(raw) == whole
  add_line(edit log, whole)
}

// Tries the line on an empty log, where a line that's skipped is accepted and adds nothing.
fn is_skipped(line: [u8]) -> Bool {
  claim result == meaning.is_skipped(line)

  var trial = HeatLog.new()
  add_line(edit trial, line) catch _ { return false }
  trial.segments.is_empty()
}

// Packs the line's reading into the log. A blank line or a row of column names adds nothing.
fn add_line(edit log: HeatLog, line: [u8]) fails BadRow | Overlap {
  // A row is accepted unless its name is bad or it's out of order, and is then in the log.
  claim if meaning.row_in(line) is some(row) {
    succeeds == row.can_follow(old log) and if succeeds { row.was_added(old log, log) }
  }

  // A line that's blank or has the column names is skipped, and any other is refused.
  claim if meaning.row_in(line) is none {
    succeeds == meaning.is_skipped(line) and identical(log, old log)
  }

  claim if succeeds { meaning.has_line(log, line) and log.extends(old log) }

  // A caller's claims need this to speak of can_follow, since a proof's text has no size limit.
  claim if meaning.row_in(line) is some(row) { row.name.size <= Size.max_items() }

  text = without_marks(line).utf8() else fail BadRow.not_utf8
  if text.has('"') {
    [[time, name, measured, limit]] = quoted_rows(text) else fail BadRow.wrong_cells
    cells = [time.trim(), name.trim(), measured.trim(), limit.trim()]
    prove meaning.cells_in(line) == bytes_of(cells)
    return add_cells(edit log, cells)
  }

  // Loggers seldom quote, and a line without quotes can be split with no copying.
  (time, some(after_time)) = text.cut(',') else {
    if text.is_blank() { return }
    fail BadRow.wrong_cells
  }

  proof parts_after_cut(text)
  proof parts_after_cut(after_time)
  (name, some(after_name)) = after_time.cut(',') else fail BadRow.wrong_cells
  proof parts_after_cut(after_name)
  (measured, some(limit)) = after_name.cut(',') else fail BadRow.wrong_cells
  proof parts_after_cut(limit)
  if limit.has(',') { fail BadRow.wrong_cells }
  cells = [time.trim(), name.trim(), measured.trim(), limit.trim()]
  prove meaning.cells_in(line) == bytes_of(cells)
  add_cells(edit log, cells)
}

// A file may start with a byte-order mark, so where files were joined, any line may. It has more
// than one after a file that had nothing else.
fn without_marks(line: [u8]) -> [u8] {
  claim result == meaning.unmarked(line)

  var rest = line
  while rest.strip_prefix("\u{feff}") is some(after_mark) { rest = after_mark }
  rest
}

// Strict CSV allows no spaces outside a cell's quotes, so a line that has some is repaired.
fn quoted_rows(text: Str) -> List<List<Text>> fails BadRow {
  csv.rows(text, ',') catch _ {
    repaired = csv.repair(text.trim(), ',', csv.Leniency { trim_around_quotes: true })
    csv.rows(repaired, ',') catch _ { fail BadRow.bad_quotes }
  }
}

proof fn parts_after_cut(text: [u8]) {
  claim if text.cut(',') is (first, some(rest)) { text.parts(',') == [first] + rest.parts(',') }
  claim text.has(',') == (text.parts(',').size > 1)
  claim if not text.has(',') { text.parts(',') == [text] }
}

fn add_cells(edit log: HeatLog, cells: [Str; 4]) fails BadRow | Overlap {
  spec spelled = bytes_of(cells)
  claim if meaning.row_of(spelled) is some(row) {
    succeeds == row.can_follow(old log) and if succeeds { row.was_added(old log, log) }
  }

  claim if meaning.row_of(spelled) is none {
    succeeds == meaning.are_column_names(spelled) and identical(log, old log)
  }

  [time_text, name, measured_text, limit_text] = cells
  time = timestamp.parse(time_text) else {
    if every i in 0..4 { cells[i].equals_no_case_ascii(columns[i]) } {
      prove cells[1].equals_no_case_ascii(columns[1])
        and cells[2].equals_no_case_ascii(columns[2])
        and cells[3].equals_no_case_ascii(columns[3])
      return
    }

    fail BadRow.bad_time
  }

  measured = temperature.parse(measured_text) else fail BadRow.bad_temperature
  limit = temperature.parse(limit_text) else fail BadRow.bad_limit
  reading = reading_of(time, measured, limit)
  prove meaning.row_of(spelled) is some(row) and row.name == name and row.is_packed_as(reading)
  log.add(name, reading) catch BadName(_) { fail BadRow.bad_name }
  prove log.history(name) == (old log).history(name) + [reading]
}

spec fn bytes_of(cells: [Str; 4]) -> List<List<u8>> {
  [cells[0].bytes, cells[1].bytes, cells[2].bytes, cells[3].bytes]
}

// The temperature is rounded up and the limit down, so that neither can hide an excursion.
fn reading_of(time: Seconds, measured: Bounds, limit: Bounds) -> Reading {
  claim packing.value_of(result.packed) >= measured.above and result.limit == limit.below
  claim if packing.step_down(result.packed) is some(lower) {
    packing.value_of(lower) < measured.above
  }

  Reading { time, packed: packing.round_up(measured.above), limit: limit.below }
}

// Passes `add` the whole log as CSV, a segment at a time. Packing that gives the same log again.
pub fn write<E>(log: HeatLog, add: fn([u8]) fails E) {
  add("{columns.join(",")}\n")
  for name, segment in log.segments {
    name_cell = cell_text(name)
    for reading in segment.readings() {
      time = timestamp.text(reading.time)
      packed = temperature.exact_text(packing.decode(reading.packed))
      add("{time},{name_cell},{packed},{temperature.limit_text(reading.limit)}\n")
    }
  }
}

fn cell_text(name: Str) -> Text {
  if name.has(',') or name.has('"') { "\"{name.replace("\"", "\"\"")}\"" } else { name }
}
