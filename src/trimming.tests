import ./samples { Sample, log_of }

// Each row is a segment, a time and a temperature in ticks. Every limit is 0.
fn log_with(rows: [(Str, Int, Int)]) -> HeatLog {
  var log = HeatLog.new()
  for (name, time, ticks) in rows {
    log.add(name, Reading { time, packed: packing.round_up(ticks), limit: 0 })
  }

  log
}

test "each segment is trimmed by its own last reading, and a new one isn't trimmed" {
  log = log_with([("a", 10, 0), ("a", 20, 0), ("b", 10, 0)])
  run = log_with([("a", 19, 0), ("a", 20, 0), ("a", 21, 0), ("b", 11, 0), ("c", 0, 0)])
  expect without_old(run, log) == log_with([("a", 21, 0), ("b", 11, 0), ("c", 0, 0)])
}

test "a segment with no readings yet has no old ones" {
  var log = HeatLog.new()
  log.insert("a", Segment.new())
  run = log_with([("a", 0, 1)])
  expect without_old(run, log) == run
}

test "a run that repeats the end of the log adds only what follows" (
  first: List<Sample>,
  repeated: List<Sample>,
  fresh: List<Sample>,
) {
  var log = log_of(first + repeated)
  run = log_of(repeated + fresh, start: first.sum(sample => sample.interval.seconds))
  trimmed = without_old(run, log)
  expect trimmed.record_count() == fresh.size
  log.append(trimmed)
  expect log.segments.entry_list() == log_of(first + repeated + fresh).segments.entry_list()
}

// It's over its limit from 10 until 20, and again from 30.
fn twice_over() -> HeatLog {
  log_with([("a", 10, 5), ("a", 20, 0), ("a", 30, 5), ("a", 40, 9)])
}

test "an old reading is skipped if it isn't over its limit, or if the log is as hot then" {
  (time, ticks) = each((9, 0), (10, 0), (25, 0), (10, 5), (19, 5), (30, 5), (40, 5), (40, 9))
  expect without_old(log_with([("a", time, ticks)]), twice_over()).record_count() == 0
}

test "an old reading over its limit is refused if the log is cooler then" {
  (time, ticks) = each((9, 1), (20, 1), (29, 1), (10, 6), (19, 6), (39, 6), (40, 10))
  run = log_with([("b", 0, 1), ("a", 0, 0), ("a", time, ticks), ("a", 41, 1)])
  expect without_old(run, twice_over()) fails hidden
    and hidden.overlap == Overlap { name: "a", cause: OutOfOrder { time, last_time: 40 } }
}
