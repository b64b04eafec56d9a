// What a line of CSV says, and what it takes for a log to hold it. This is only for claims. It
// calls nothing in rows.stet, but like that reader it trusts csv.repair with spaces outside quotes.
import csv
import system
import time
import ./heat_log { HeatLog, Name }
import ./packing
import ./segment { Reading }
import ./temperature { Number }

// A row just as it was written, before any rounding.
pub spec data Row { time: Int, name: Text, measured: Number, limit: Number }

// The line without the byte-order marks that it starts with.
pub spec fn unmarked(line: [u8]) -> [u8] {
  if line.starts_with("\u{feff}") { unmarked(line[3..]) } else { line }
}

// The line's cells, without the spaces around them. A line that isn't valid CSV has none.
pub spec fn cells_in(line: [u8]) -> List<List<u8>> {
  opaque

  text = unmarked(line).utf8() else return []
  if not text.has('"') { return text.bytes.parts(',').map(cell => cell.trim()) }
  if is_strict(text) { return strict_cells_in(text) }
  if text.size > Size.max_items() { return [] }  // No real line is that long.
  strict_cells_in(csv.repair(text.trim(), ',', csv.Leniency { trim_around_quotes: true }))
}

spec fn is_strict(line: [u8]) -> Bool {
  csv.is_table(csv.without_bom(line, true), ',', system.no_limit)
}

spec fn strict_cells_in(line: [u8]) -> List<List<u8>> {
  rows = csv.table_of(csv.without_bom(line, true), ',')
  if not is_strict(line) or rows.size != 1 { return [] }
  rows[0].map(cell => cell.trim())
}

// The row that the cells spell, if they're a time, a name and two numbers in range.
pub spec fn row_of(cells: [List<u8>]) -> Row? {
  if cells.size != 4 or not time.is_valid_timestamp(cells[0]) { return none }
  (seconds, _, _) = try time.parsed_timestamp(cells[0])
  name = try cells[1].utf8()
  measured = try temperature.exact_value(cells[2])
  limit = try temperature.exact_value(cells[3])
  if not (measured.is_in_range() and limit.is_in_range()) { return none }
  Row { time: seconds, name, measured, limit }
}

pub spec fn row_in(line: [u8]) -> Row? { row_of(cells_in(line)) }

// Whether the line is blank or has the column names.
pub spec fn is_skipped(line: [u8]) -> Bool {
  text = unmarked(line).utf8() else return false
  are_column_names(cells_in(line)) or every char in utf8_chars(text) { is_blank_char(char) }
}

pub spec fn are_column_names(cells: [List<u8>]) -> Bool {
  cells.size == 4
    and cells[0].equals_no_case_ascii("time")
    and cells[1].equals_no_case_ascii("segment")
    and cells[2].equals_no_case_ascii("temperature")
    and cells[3].equals_no_case_ascii("limit")
}

// Whether the reading has the row's time, the first 16-bit float at or above its temperature, and
// the last tick at or below its limit.
pub spec fn Row.is_packed_as(self, reading: Reading) -> Bool {
  reading.time == @time
    and @measured.is_at_most(packing.value_of(reading.packed))
    and (if packing.step_down(reading.packed) is some(lower) {
      not @measured.is_at_most(packing.value_of(lower))
    })
    and @limit.is_at_least(reading.limit)
    and not @limit.is_at_least(reading.limit + 1)
}

// Whether the row's segment may have that name, and has no reading at or after the row's time.
pub spec fn Row.can_follow(self, log: HeatLog) -> Bool {
  Name.of(@name) is not none and every earlier in log.history(@name) { earlier.time < @time }
}

// Whether `after` is `before` with this row packed into it, and no other change.
pub spec fn Row.was_added(self, before: HeatLog, after: HeatLog) -> Bool {
  after.history(@name).last() is some(reading)
    and @is_packed_as(reading)
    and after.is_after_adding(before, @name, reading)
}

// Whether the log has the row that's on this line. A line with no row must be one that's skipped.
pub spec fn has_line(log: HeatLog, line: [u8]) -> Bool {
  if row_in(line) is some(row) {
    any reading in log.history(row.name) { row.is_packed_as(reading) }
  } else {
    is_skipped(line)
  }
}

// The line without its LF or CR LF, if it has one.
pub spec fn whole_line(raw: [u8]) -> [u8]? {
  if raw.ends_with("\r\n") { return raw[..raw.size - 2] }
  if raw.ends_with("\n") { raw[..raw.size - 1] } else { none }
}

// The same as has_line, for a line as the input has it. If it has no ending, it must be skipped.
pub spec fn has_raw_line(log: HeatLog, raw: [u8]) -> Bool {
  if whole_line(raw) is some(line) { has_line(log, line) } else { is_skipped(raw) }
}

pub spec fn has_lines(log: HeatLog, lines: [List<u8>]) -> Bool {
  every raw in lines { has_raw_line(log, raw) }
}

// However little a row was over its limit, it's still over once it's packed.
pub proof fn stays_over(row: Row, reading: Reading) {
  require row.measured.scale > 0, row.limit.scale > 0
  require row.measured.is_above(row.limit), row.is_packed_as(reading)
  claim packing.value_of(reading.packed) > reading.limit
}
