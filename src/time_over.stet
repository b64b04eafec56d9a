// How long a segment was over its limit, going by its readings alone. This is only for claims. The
// report and the survey each claim to give this time, which is why their totals agree.
import ./excursions { Excursion }
import ./segment { Reading }

// Each reading that's over its limit counts until the next one.
pub spec fn in_all(readings: [Reading]) -> Int {
  if readings.size < 2 { return 0 }
  (before, last) = (readings[readings.size - 2], readings[readings.size - 1])
  in_all(readings[..readings.size - 1])
    + if excursions.is_over(before) { last.time - before.time } else { 0 }
}

// The part of that time that's between `start` and `end`.
pub spec fn between(readings: [Reading], start: Int, end: Int) -> Int {
  if readings.size < 2 { return 0 }
  (before, last) = (readings[readings.size - 2], readings[readings.size - 1])
  between(readings[..readings.size - 1], start, end)
    + if excursions.is_over(before) { shared(before.time, last.time, start, end) } else { 0 }
}

// How many seconds two stretches of time have in common.
pub spec fn shared(start: Int, end: Int, other_start: Int, other_end: Int) -> Int {
  max(min(end, other_end) - max(start, other_start), 0)
}

pub spec fn total_of(found: [Excursion]) -> Int {
  found.sum(excursion => excursion.end - excursion.start)
}

pub spec fn in_excursions(found: [Excursion], start: Int, end: Int) -> Int {
  found.sum(excursion => shared(excursion.start, excursion.end, start, end))
}

// Whether the excursions last just as long as the readings were over, in all and in any period.
pub spec fn is_all_in(found: [Excursion], readings: [Reading]) -> Bool {
  opaque

  total_of(found) == in_all(readings) and every start: Int {
    every end: Int {
      in_excursions(found, start, end) == between(readings, start, end)
    }
  }
}

// If the periods between these times cover the readings, their shares add up to the whole.
pub proof fn periods_add_up(readings: [Reading], times: [Int]) {
  require times.size > 0, every i in 1..times.size { times[i - 1] <= times[i] }
  require segment.times_increase(readings)
  require every reading in readings { times[0] <= reading.time <= times[times.size - 1] }
  claim range_list(1, times.size).sum(i => between(readings, times[i - 1], times[i]))
    == in_all(readings)

  prove every n in 1..times.size + 1 {
    times[0] <= times[n - 1]
      and range_list(1, n).sum(i => between(readings, times[i - 1], times[i]))
        == between(readings, times[0], times[n - 1])
  } by {
    if n > 1 { two_add_up(readings, times[0], times[n - 2], times[n - 1]) }
  }

  one_has_all(readings, times[0], times[times.size - 1])
}

proof fn two_add_up(readings: [Reading], start: Int, middle: Int, end: Int) {
  claim if start <= middle <= end {
    between(readings, start, middle) + between(readings, middle, end)
      == between(readings, start, end)
  }
}

proof fn one_has_all(readings: [Reading], start: Int, end: Int) {
  require segment.times_increase(readings)
  require every reading in readings { start <= reading.time <= end }
  claim between(readings, start, end) == in_all(readings)
}
