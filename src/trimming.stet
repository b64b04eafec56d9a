// Trims a run that overlaps the log, so that the rest of it can be appended.
import ./heat_log { HeatLog, Overlap }
import ./packing
import ./segment { OutOfOrder, Reading, Segment }
import ./timestamp { Seconds }

// An old reading is over its limit, at a time when the log doesn't have its segment as over. It
// can't be added, and without it the report or a survey would miss the segment.
pub data HiddenExcursion { overlap: Overlap }

// Returns the run without its old readings, which are those that aren't later than the last that
// their segment has in the log.
pub fn without_old(run: HeatLog, log: HeatLog) -> HeatLog fails HiddenExcursion {
  var trimmed = HeatLog.new()
  for name, tray in run.segments {
    fresh = if log.segments.get(name) is some(kept) {
      trim(tray, kept) catch cause { fail HiddenExcursion { overlap: Overlap { name, cause } } }
    } else {
      tray
    }

    trimmed.insert(name, fresh)
  }

  trimmed
}

fn trim(tray: Segment, kept: Segment) -> Segment fails OutOfOrder {
  (_, last_time) = kept.time_range() else return tray
  readings = tray.readings()
  old_count = readings.partition_point(reading => reading.time <= last_time)
  if first_hidden(readings[..old_count], kept) is some(hidden) {
    fail OutOfOrder { time: hidden.time, last_time }
  }

  var trimmed = Segment.new()
  for reading in readings[old_count..] { trimmed.add(reading) }
  trimmed
}

// Returns the first of these readings that's over its limit at a time when `kept` isn't.
fn first_hidden(readings: [Reading], kept: Segment) -> Reading? {
  // This is the usual case, and saves unpacking months of readings.
  if not readings.any(is_over) { return none }

  history = kept.readings()
  for reading in readings {
    if is_over(reading) and not is_over_at(history, reading.time) { return reading }
  }

  none
}

fn is_over_at(history: [Reading], time: Seconds) -> Bool {
  taken = history.partition_point(reading => reading.time <= time)
  taken > 0 and is_over(history[taken - 1])
}

fn is_over(reading: Reading) -> Bool { packing.decode(reading.packed) > reading.limit }
