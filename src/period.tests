import ./samples { Sample }

// Segment b is read at 60, a at 120 and 240, and c at 180.
fn four_minutes() -> HeatLog {
  segments: [samples.SegmentName] = [:b, :a, :c, :a]
  samples.log_of(segments.map(segment => Sample {
    segment,
    interval: :minute,
    measured: 0,
    limit: :zero,
  }))
}

test "a period runs from the earliest reading of any segment, and includes the latest" {
  log = four_minutes()
  expect choose(log, none, none) == Period { start: 60, end: 240, includes_end: true }
  expect choose(log, 240, none) == Period { start: 240, end: 240, includes_end: true }
  expect choose(log, none, none)?.last_second() == 240
}

test "an end that was chosen is left out" {
  log = four_minutes()
  expect choose(log, none, 61) == Period { start: 60, end: 61, includes_end: false }
  expect choose(log, none, 240)?.last_second() == 239
}

test "a period may reach past the readings, or fall between two" {
  (start, end) = each((0, 300), (240, 300), (61, 62))
  expect choose(four_minutes(), start, end) == Period { start, end, includes_end: false }
}

test "there's no period wholly before or after the readings, or in an empty log" {
  log = four_minutes()
  expect choose(log, none, 60) is none and choose(log, 0, 60) is none
  expect choose(log, 241, none) is none and choose(log, 241, 300) is none
  expect choose(HeatLog.new(), none, none) is none and choose(HeatLog.new(), 0, 60) is none
}
