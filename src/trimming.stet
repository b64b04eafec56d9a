// Trims a run that overlaps the log, so that the rest of it can be appended.
import ./heat_log { HeatLog }
import ./segment { Segment }

// Returns the run without its old readings, which are those that aren't later than the last that
// their segment has in the log.
pub fn without_old(run: HeatLog, log: HeatLog) -> HeatLog {
  var trimmed = HeatLog.new()
  for name, tray in run.segments {
    trimmed.insert(name, if log.segments.get(name) is some(kept) { trim(tray, kept) } else { tray })
  }

  trimmed
}

fn trim(tray: Segment, kept: Segment) -> Segment {
  (_, last_time) = kept.time_range() else return tray
  var trimmed = Segment.new()
  for reading in tray.readings() {
    if reading.time > last_time { trimmed.add(reading) }
  }

  trimmed
}
