// The readings of one tray segment, in the order of their times.
import ./packing { Packed }
import ./temperature { Temperature }
import ./timestamp { Seconds }

// The first reading's interval is counted from here, so that it's positive like any other.
const origin = timestamp.earliest - 1

// No interval is longer than this, and no segment has more readings.
pub type Span = Int where 1 <= it <= timestamp.latest - origin

pub data Reading { time: Seconds, packed: Packed, limit: Temperature }

pub fn Reading.is_over_limit(self) -> Bool { packing.decode(@packed) > @limit }

// A reading stands from its time until the next one's. Returns the position of the latest reading
// at or before that time, or none if they're all later.
pub fn find_standing(readings: [Reading], time: Seconds) -> Size? {
  proved require times_increase(readings)

  Size.of(readings.partition_point(reading => reading.time <= time) - 1)
}

// Whether each reading is later than all those before it.
pub spec fn times_increase(readings: [Reading]) -> Bool {
  every j in 0..readings.size {
    every i in 0..j { readings[i].time < readings[j].time }
  }
}

// A streak is `count` readings under one limit, each taken `interval` seconds after the reading
// before it. A logger that keeps its pace needs only one streak for all of its readings after the
// first.
pub data Streak { interval: Span, count: Span, limit: Temperature }

pub type Segment {
  pub readonly streaks: List<Streak> = [],
  pub readonly packed: List<Packed> = [],
  last_time: Int = origin,
} where origin <= last_time <= timestamp.latest
  claim @packed.size == times_of(@streaks).size
  claim @last_time == end_of(@streaks)

// A reading came at `time`, when its segment already had one at `last_time`.
pub data OutOfOrder { time: Seconds, last_time: Seconds }

// The readings that the segment stands for, oldest first.
pub spec fn Segment.history(self) -> [Reading] {
  claim result.size == @packed.size
  claim every i, reading in result {
    reading.time == times_of(@streaks)[i]
      and reading.limit == limits_of(@streaks)[i]
      and reading.packed == @packed[i]
  }

  claim times_increase(result)

  range_list(0, @packed.size).map(i => Reading {
    time: times_of(@streaks)[i],
    packed: @packed[i],
    limit: limits_of(@streaks)[i],
  })
}

pub fn Segment.new() -> Segment {
  claim result.history() == []

  Segment {}
}

// Returns the times of the first and the last reading, or none if there are no readings.
pub fn Segment.time_range(self) -> (Seconds, Seconds)? {
  claim (result is none) == @history().is_empty()
  claim if result is some((first, last)) {
    first == @history()[0].time and last == @history()[@history().size - 1].time
  }

  first = try @streaks.first()
  (origin + first.interval, @last_time)
}

// Rebuilds a segment from its parts. Returns none unless the streaks stand for just that many
// readings, and end by the year 9999.
pub fn Segment.of_streaks(take streaks: List<Streak>, take packed: List<Packed>) -> Segment? {
  claim if result is some(built) { built.streaks == old streaks and built.packed == old packed }
  claim every whole: Segment {
    if whole.streaks == old streaks and whole.packed == old packed { result == whole }
  }

  var count = 0, last_time = origin
  for at, streak in streaks {
    invariant count == times_of(streaks[..at]).size and last_time == end_of(streaks[..at])

    prove end_of(streaks[..at + 1]) <= end_of(streaks)
    length = try streak.interval.checked_mul(streak.count)
    if length > timestamp.latest - last_time { return none }
    last_time += length
    count += streak.count
  }

  if count != packed.size { return none }
  Segment { streaks, packed, last_time }
}

pub fn Segment.add(edit self, reading: Reading) {
  // A reading is refused just when it isn't later than all the others, and then nothing changes.
  claim succeeds == every earlier in (old self).history() { earlier.time < reading.time }
  claim if fails { identical(self, old self) }

  // Otherwise it goes at the end, and the others stay as they were.
  claim if succeeds { @history() == (old self).history() + [reading] }

  if reading.time <= @last_time {
    fail OutOfOrder { time: reading.time, last_time: @last_time }
  }

  interval = reading.time - @last_time
  if @streaks.last() is some(streak)
      and streak.interval == interval
      and streak.limit == reading.limit {
    @streaks[@streaks.size - 1].count += 1
  } else {
    @streaks.push(Streak { interval, count: 1, limit: reading.limit })
  }

  @packed.push(reading.packed)
  @last_time = reading.time
  prove times_of(@streaks) == times_of(old @streaks) + [reading.time]
  prove limits_of(@streaks) == limits_of(old @streaks) + [reading.limit]
}

// Adds the readings of a later run. If it fails, some may have been added.
pub fn Segment.append(edit self, later: Segment) {
  claim succeeds == all_before((old self).history(), later.history())
  claim if succeeds { @history() == (old self).history() + later.history() }

  for at, reading in later.readings() {
    invariant @history() == (old self).history() + later.history()[..at]

    @add(reading)
  }
}

pub spec fn all_before(earlier: [Reading], later: [Reading]) -> Bool {
  every first in earlier {
    every second in later { first.time < second.time }
  }
}

pub fn Segment.readings(self) -> List<Reading> {
  claim result == @history()
  claim times_increase(result)

  var readings = List<Reading>(), time = origin
  readings.reserve(@packed.size)
  for at, streak in @streaks {
    spec done = @streaks[..at]

    invariant time == end_of(done) and readings.size == times_of(done).size
    invariant every i, reading in readings {
      reading.time == times_of(done)[i] and reading.limit == limits_of(done)[i]
    }

    invariant every i, reading in readings { reading.packed == @packed[i] and reading.time <= time }

    spec with_streak = @streaks[..at + 1]
    prove with_streak[..at] == done
    for taken in 0..streak.count {
      invariant time == end_of(done) + taken * streak.interval
        and readings.size == times_of(done).size + taken
      invariant every i, reading in readings {
        reading.time == times_of(with_streak)[i] and reading.limit == limits_of(with_streak)[i]
      }

      invariant every i, reading in readings {
        reading.packed == @packed[i] and reading.time <= time
      }

      time += streak.interval
      readings.push(Reading { time, packed: @packed[readings.size], limit: streak.limit })
    }
  }

  readings
}

// Counts those of `others` that come before the segment's last reading, at a second for which it
// has none. It goes back through the streaks only as far as it must, and unpacks none of them.
pub fn Segment.count_missed(self, others: Segment) -> Size {
  claim result == others.history().count(other => @misses(other.time))

  readings = others.readings()
  var missed = 0, left = readings.size, end = @last_time
  for at, streak in reverse @streaks {
    invariant end == end_of(@streaks[..at])
    invariant missed == readings[left..].count(other => @misses(other.time))
    invariant if at < @streaks.size {
      every other in readings[..left] { other.time <= end }
    }

    if left == 0 { break }
    start = end - streak.interval * streak.count
    prove start == end_of(@streaks[..at])
    while left > 0 and readings[left - 1].time > start {
      invariant missed == readings[left..].count(other => @misses(other.time))
      invariant if at + 1 < @streaks.size {
        every other in readings[..left] { other.time <= end }
      }

      left -= 1
      time = readings[left].time
      proof times_in_streak(@streaks, at, time)
      prove @misses(time) == (time < end and (time - start) % streak.interval != 0)
      if time < end and (time - start) % streak.interval != 0 { missed += 1 }
    }

    end = start
  }

  // Any that are left come after a segment that has no readings.
  prove left == 0 or @history().is_empty()
  missed
}

// Whether the segment has a reading after that time, but none at it.
pub spec fn Segment.misses(self, time: Int) -> Bool {
  (any later in @history() { time < later.time })
    and every reading in @history() { reading.time != time }
}

// Within one streak, the readings are at the multiples of its interval.
proof fn times_in_streak(streaks: [Streak], at: Int, time: Int) {
  require 0 <= at < streaks.size
  claim end_of(streaks[..at + 1]) <= end_of(streaks)
  claim times_of(streaks).has(end_of(streaks[..at + 1]))
  claim if end_of(streaks[..at]) < time <= end_of(streaks[..at + 1]) {
    times_of(streaks).has(time) == ((time - end_of(streaks[..at])) % streaks[at].interval == 0)
  }

  before = streaks[..streaks.size - 1]
  if at < before.size {
    times_in_streak(before, at, time)
  } else {
    steps = (time - end_of(before)) / streaks[at].interval
    prove if 1 <= steps <= streaks[at].count {
      times_of(streaks)[times_of(before).size + steps - 1]
        == end_of(before) + steps * streaks[at].interval
    }
  }
}

// The time of each reading that the streaks stand for.
pub spec fn times_of(streaks: [Streak]) -> [Int] {
  claim every time in result { origin < time <= end_of(streaks) }
  claim every j in 0..result.size {
    every i in 0..j { result[i] < result[j] }
  }

  last = streaks.last() else return []
  before = streaks[..streaks.size - 1]
  times_of(before) + range_list(0, last.count).map(i => end_of(before) + (i + 1) * last.interval)
}

// The limit of each reading that the streaks stand for.
pub spec fn limits_of(streaks: [Streak]) -> [Int] {
  claim result.size == times_of(streaks).size
  claim every limit in result { limit.abs() <= temperature.max_ticks }

  last = streaks.last() else return []
  limits_of(streaks[..streaks.size - 1]) + range_list(0, last.count).map(_ => Int(last.limit))
}

// The time of the last reading that the streaks stand for.
spec fn end_of(streaks: [Streak]) -> Int {
  origin + streaks.sum(streak => streak.interval * streak.count)
}
