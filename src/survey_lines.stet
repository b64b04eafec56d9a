// Turns a segment's excursions into a survey's lines, by cutting them to the period and joining
// those that are close together.
import ./excursions { Excursion }
import ./packing
import ./period { Period }
import ./segment { Reading }
import ./temperature { Temperature }
import ./time_over
import ./timestamp { Seconds }

// One or more excursions, as far as they're in the period.
pub data Line {
  // It has the first's start, the last's end and ending, and their highest peak.
  outline: Excursion,
  seconds_over: Int,  // This leaves out the cool time between them.
  count: Int = 1,
  began_earlier: Bool = false,
  went_on_later: Bool = false,
}

// Excursions are joined if they're at most `join` seconds apart.
pub fn find(readings: [Reading], period: Period, join: Size) -> List<Line> {
  proved require segment.times_increase(readings)

  // No reading that's over its limit in the period is left out.
  claim every reading in readings {
    if excursions.is_over(reading) and period.has(reading.time) { not result.is_empty() }
  }

  // The lines have all of the period's time over the limit, just once.
  claim result.sum(line => line.seconds_over)
    == time_over.between(readings, period.start, period.end)

  var lines = List<Line>()
  found = excursions.find(readings)
  for at, excursion in found {
    invariant every earlier in found[..at] {
      if stands_in(earlier, period) { not lines.is_empty() }
    }

    invariant lines.sum(line => line.seconds_over)
      == time_over.in_excursions(found[..at], period.start, period.end)

    next = cut(excursion, readings, period) else continue
    if lines.last() is some(last) and last.reaches(next, join) {
      lines[lines.size - 1] = last.joined_to(next)
    } else {
      lines.push(next)
    }
  }

  lines
}

spec fn stands_in(excursion: Excursion, period: Period) -> Bool {
  first = max(excursion.start, period.start)
  period.has(first)
    and (first < excursion.end or (first == excursion.end and excursion.ending is :ongoing))
}

// Returns none unless one of the excursion's readings over the limit stands in the period.
fn cut(excursion: Excursion, readings: [Reading], period: Period) -> Line? {
  proved require segment.times_increase(readings)
  claim (result is not none) == stands_in(excursion, period)
  claim (result?.seconds_over else 0)
    == time_over.shared(excursion.start, excursion.end, period.start, period.end)

  // The reading that ends an excursion isn't part of it, unless it's the last and is still over.
  last_over = if excursion.ending is :ongoing { excursion.end } else { excursion.end - 1 }
  (start, last) = (max(excursion.start, period.start), min(last_over, period.last_second()))
  if start > last { return none }

  is_whole = start == excursion.start and last == last_over
  peak = if is_whole { excursion.peak } else { highest(readings, start, last) }
  end = min(excursion.end, period.end)
  Line {
    outline: Excursion { ..excursion, start, end, peak },
    seconds_over: end - start,
    began_earlier: excursion.start < start,
    went_on_later: excursion.end > end,
  }
}

// Returns the highest reading that stands at any time from `start` to `last`, inclusive.
fn highest(readings: [Reading], start: Seconds, last: Seconds) -> Temperature {
  proved require segment.times_increase(readings)

  (some(from), some(to)) = (
    segment.find_standing(readings, start),
    segment.find_standing(readings, last),
  ) else panic("an excursion starts at a reading")
  var peak = packing.decode(readings[from].packed)
  for reading in readings[from..to + 1] { peak = max(peak, packing.decode(reading.packed)) }
  peak
}

fn Line.reaches(self, next: Line, join: Size) -> Bool {
  next.outline.limit == @outline.limit and next.outline.start - @outline.end <= join
}

fn Line.joined_to(self, next: Line) -> Line {
  peak = max(@outline.peak, next.outline.peak)
  Line {
    outline: Excursion { ..next.outline, start: @outline.start, peak },
    seconds_over: @seconds_over + next.seconds_over,
    count: @count + next.count,
    began_earlier: @began_earlier,
    went_on_later: next.went_on_later,
  }
}
