// Finds the stretches of a period in which a segment wasn't read.
import ./packing
import ./period { Period }
import ./segment { Reading }
import ./temperature { ticks_per_degree }
import ./timestamp { Seconds }

// A reading this low is under absolute zero in any unit, so it's a failure code and doesn't count.
const warmest_code = -460 * ticks_per_degree

// It lasts from a reading, or the period's start, to the next reading, or the period's end. Failure
// codes don't count as readings here, so a gap may have some in it.
pub data Gap { start: Seconds, end: Seconds }

// Returns the gaps that last more than `allowed` seconds, in order.
pub fn find(readings: [Reading], period: Period, allowed: Size) -> List<Gap> {
  proved require segment.times_increase(readings)

  claim account_for(result, readings, period, allowed)

  var found = List<Gap>(), since = period.start
  for at, reading in readings {
    invariant period.start <= since <= period.end
    invariant every earlier in readings[..at] { earlier.time <= since or is_failure_code(earlier) }
    invariant every start: Int {
      every end: Int {
        if is_silence(start, end, readings, period, allowed) and start < since {
          any gap in found { gap.start <= start and end <= gap.end }
        }
      }
    }

    if reading.time <= period.start { continue }
    if reading.time >= period.end { break }
    if packing.decode(reading.packed) <= warmest_code { continue }
    if reading.time - since > allowed { found.push(Gap { start: since, end: reading.time }) }
    since = reading.time
  }

  if period.end - since > allowed { found.push(Gap { start: since, end: period.end }) }
  found
}

// Whether every silence lies within one of the gaps, and every gap is a silence.
pub spec fn account_for(found: [Gap], readings: [Reading], period: Period, allowed: Int) -> Bool {
  opaque

  (every gap in found { is_silence(gap.start, gap.end, readings, period, allowed) })
    and every start: Int {
      every end: Int {
        if is_silence(start, end, readings, period, allowed) {
          any gap in found { gap.start <= start and end <= gap.end }
        }
      }
    }
}

// Whether these times are in the period, more than `allowed` apart, and have no reading above -460
// between them.
spec fn is_silence(
  start: Int,
  end: Int,
  readings: [Reading],
  period: Period,
  allowed: Int,
) -> Bool {
  period.start <= start
    and end <= period.end
    and end - start > allowed
    and every reading in readings { is_failure_code(reading) or not start < reading.time < end }
}

spec fn is_failure_code(reading: Reading) -> Bool {
  packing.value_of(reading.packed) <= -460 * ticks_per_degree
}

// Whether any of the gaps, which are in order, shares more than an instant with this stretch.
pub fn any_during(gaps: [Gap], start: Seconds, end: Seconds) -> Bool {
  next = gaps.get(gaps.partition_point(gap => gap.end <= start)) else return false
  max(next.start, start) < min(next.end, end)
}
