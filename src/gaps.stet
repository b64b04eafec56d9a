// Finds the stretches of a period in which a segment wasn't read.
import ./period { Period }
import ./segment { Reading }
import ./timestamp { Seconds }

// It runs from a reading, or the period's start, to the next reading, or the period's end.
pub data Gap { start: Seconds, end: Seconds }

// Returns the gaps that last more than `allowed` seconds, in order.
pub fn find(readings: [Reading], period: Period, allowed: Size) -> List<Gap> {
  var found = List<Gap>(), since = period.start
  for reading in readings {
    if reading.time <= period.start { continue }
    if reading.time >= period.end { break }
    if reading.time - since > allowed { found.push(Gap { start: since, end: reading.time }) }
    since = reading.time
  }

  if period.end - since > allowed { found.push(Gap { start: since, end: period.end }) }
  found
}

// Whether any of the gaps, which are in order, shares more than an instant with this stretch.
pub fn overlap(gaps: [Gap], start: Seconds, end: Seconds) -> Bool {
  next = gaps.get(gaps.partition_point(gap => gap.end <= start)) else return false
  max(next.start, start) < min(next.end, end)
}
