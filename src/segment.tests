fn reading_at(time: Seconds, limit: Temperature = 0) -> Reading {
  Reading { time, packed: packing.round_up(time % 1000), limit }
}

test "a reading stands from its time until the next one's" {
  readings = [reading_at(10), reading_at(20)]
  expect find_standing(readings, 9) is none and find_standing([], 10) is none
  expect find_standing(readings, each(10, 19)) == 0 and find_standing(readings, each(20, 99)) == 1
}

test "evenly spaced readings share a streak until the limit changes" {
  var segment = Segment.new()
  for minute in 0..5 {
    segment.add(reading_at(60 * minute, limit: if minute < 4 { 7 } else { 8 }))
  }

  expect segment.streaks == [
    Streak { interval: -origin, count: 1, limit: 7 },
    Streak { interval: 60, count: 3, limit: 7 },
    Streak { interval: 60, count: 1, limit: 8 },
  ]
}

test "a time that's repeated or earlier is refused" {
  var segment = Segment.new()
  segment.add(reading_at(60))
  time = each(60, 59, timestamp.earliest)
  expect segment.add(reading_at(time)) fails problem
    and problem == OutOfOrder { time, last_time: 60 }
  expect segment.readings() == [reading_at(60)]
}

test "the earliest and latest times fit in one segment" {
  var segment = Segment.new()
  readings = [reading_at(timestamp.earliest), reading_at(timestamp.latest)]
  for reading in readings { segment.add(reading) }
  expect segment.readings() == readings
}

type Step = Int where -1 <= it <= 3

test "a segment gives back the readings that it accepted" (steps: List<(Step, Bool)>) {
  var segment = Segment.new(), accepted = List<Reading>(), time = 0
  for (step, is_strict) in steps {
    time += step
    reading = reading_at(time, limit: Int(is_strict))
    if accepted.all(earlier => earlier.time < time) {
      segment.add(reading)
      accepted.push(reading)
    } else {
      expect segment.add(reading) fails OutOfOrder { .. }
    }
  }

  expect segment.readings() == accepted
}

test "streaks have to match their readings, and end in time" {
  two = [packing.round_up(0), packing.round_up(1)]
  longest = timestamp.latest - origin
  expect Segment.of_streaks([Streak { interval: 1, count: 2, limit: 0 }], two) is not none
  expect Segment.of_streaks([Streak { interval: 1, count: each(1, 3), limit: 0 }], two) is none
  expect Segment.of_streaks([Streak { interval: longest, count: each(2, longest), limit: 0 }], two)
    is none
}

fn segment_of(steps: [Step]) -> Segment {
  var segment = Segment.new(), time = 0
  for step in steps {
    time += step + 2
    segment.add(reading_at(time))
  }

  segment
}

test "a reading is missed if it's before the last, and at a second that has none" (
  first: List<Step>,
  second: List<Step>,
) {
  (kept, others) = (segment_of(first), segment_of(second))
  times = kept.readings().map(reading => reading.time)
  expect kept.count_missed(others) == others.readings()
    .count(other => not times.has(other.time) and times.any(time => time > other.time))
}
