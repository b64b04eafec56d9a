// Trims a run that overlaps the log, so that the rest of it can be appended.
import ./excursions
import ./heat_log { HeatLog, Overlap }
import ./packing
import ./segment { OutOfOrder, Reading, Segment }
import ./timestamp { Seconds }

// An old reading is over its limit, at a time when the log has its segment as cooler, or under a
// higher limit. It can't be added, and without it the report or a survey would understate the heat.
pub data HiddenExcursion { overlap: Overlap }

// `count` of a segment's old readings are at seconds for which the log has none. `last_time` is
// that of its last reading in the log.
pub data Loss { name: Text, count: Size, last_time: Seconds }

// Adds the run's readings to the log, apart from the old ones, and returns what that lost.
pub fn append_new(edit log: HeatLog, run: HeatLog) -> List<Loss> {
  claim if succeeds { is_after_skipping(log, old log, run) }

  // Losses are counted against the log as it was, since appending moves each segment's last time.
  claim if succeeds { are_losses(result, run, old log) }

  // No excursion is lost with the readings that are skipped, or looks any cooler.
  claim if succeeds { shows_excursions(log, run) }

  // An overlap is refused only if the log would look cooler than an old reading over its limit.
  claim succeeds == every name: Text { hides_nothing(run.history(name), (old log).history(name)) }

  spec before = log
  lost = losses(run, log)
  log.append(without_old(run, log))
  proof no_excursion_is_lost(log, before, run)
  lost
}

// Returns what skipping the run's old readings would lose, in the order of the segments' names.
fn losses(run: HeatLog, log: HeatLog) -> List<Loss> {
  claim are_losses(result, run, log)

  var all = List<Loss>()
  for name, segment in run.segments {
    kept = log.segments.get(name) else continue
    (_, last_time) = kept.time_range() else continue
    count = kept.count_missed(segment)
    if count > 0 { all.push(Loss { name, count, last_time }) }
  }

  all.sort_by(loss => loss.name[..])
  all
}

// Whether each segment that would lose readings is there, with their count, and no other is.
spec fn are_losses(found: [Loss], run: HeatLog, log: HeatLog) -> Bool {
  (every name, _ in run.segments {
    if missed_count(run, log, name) > 0 {
      any loss in found { loss.name == name }
    }
  })
    and every loss in found {
      loss.count > 0 and loss.count == missed_count(run, log, loss.name)
    }
}

spec fn missed_count(run: HeatLog, log: HeatLog, name: Text) -> Int {
  kept = log.segments.get(name) else return 0
  run.history(name).count(reading => kept.misses(reading.time))
}

// Returns the run without its old readings, which are those that aren't later than the last that
// their segment has in the log.
fn without_old(run: HeatLog, log: HeatLog) -> HeatLog fails HiddenExcursion {
  claim if succeeds {
    every name: Text {
      result.history(name) == new_in(run.history(name), log.history(name))
    }
  }

  claim succeeds == every name: Text { hides_nothing(run.history(name), log.history(name)) }

  var trimmed = HeatLog.new()
  for name, segment in run.segments {
    invariant every other: Text {
      trimmed.segments.has(other) == (run.segments.has(other) and not _rest.has(other))
    }

    invariant every other: Text {
      if trimmed.segments.has(other) {
        trimmed.history(other) == new_in(run.history(other), log.history(other))
          and hides_nothing(run.history(other), log.history(other))
      }
    }

    fresh = if log.segments.get(name) is some(kept) {
      trim(segment, kept) catch cause { fail HiddenExcursion { overlap: Overlap { name, cause } } }
    } else {
      segment
    }

    trimmed.insert(name, fresh)
  }

  trimmed
}

fn trim(segment: Segment, kept: Segment) -> Segment fails OutOfOrder {
  claim if succeeds {
    result.history() == new_in(segment.history(), kept.history())
  }

  claim succeeds == hides_nothing(segment.history(), kept.history())

  (_, last_time) = kept.time_range() else return segment
  readings = segment.readings()
  old_count = readings.partition_point(reading => reading.time <= last_time)
  if first_hidden(readings[..old_count], kept) is some(hidden) {
    fail OutOfOrder { time: hidden.time, last_time }
  }

  var trimmed = Segment.new()
  for at in old_count..readings.size {
    invariant trimmed.history() == readings[old_count..at]

    trimmed.add(readings[at])
  }

  trimmed
}

// Returns the first of these readings that's over its limit, and that `kept` doesn't cover.
fn first_hidden(readings: [Reading], kept: Segment) -> Reading? {
  claim (result is none) == every reading in readings { is_shown(reading, kept.history()) }

  // This is the usual case, and saves unpacking months of readings.
  if not readings.any(reading => reading.is_over_limit()) { return none }

  history = kept.readings()
  for reading in readings {
    if reading.is_over_limit() and not is_covered(reading, history) { return reading }
  }

  none
}

// Whether the one of `history` that stands at the reading's time is at least as hot, and has a
// limit that's no higher.
fn is_covered(reading: Reading, history: [Reading]) -> Bool {
  proved require segment.times_increase(history)
  claim if excursions.is_over(reading) { result == is_shown(reading, history) }

  at = segment.find_standing(history, reading.time) else return false
  latest = history[at]
  packing.decode(latest.packed) >= packing.decode(reading.packed) and latest.limit <= reading.limit
}

spec fn is_new(reading: Reading, had: [Reading]) -> Bool {
  every earlier in had { earlier.time < reading.time }
}

// What's left of one segment's run when it's trimmed by hand.
spec fn new_in(run: [Reading], had: [Reading]) -> [Reading] {
  run.filter(reading => is_new(reading, had))
}

// Whether the reading at `i` is the latest at or before that time.
spec fn stands_at(history: [Reading], i: Int, time: Int) -> Bool {
  0 <= i < history.size
    and history[i].time <= time
    and (i + 1 == history.size or time < history[i + 1].time)
}

// If the reading is over its limit, then at its time the history is at least as hot, under a limit
// that's no higher.
spec fn is_shown(reading: Reading, history: [Reading]) -> Bool {
  not excursions.is_over(reading) or any i in 0..history.size {
    stands_at(history, i, reading.time)
      and packing.value_of(history[i].packed) >= packing.value_of(reading.packed)
      and history[i].limit <= reading.limit
  }
}

spec fn hides_nothing(run: [Reading], had: [Reading]) -> Bool {
  every reading in run { is_new(reading, had) or is_shown(reading, had) }
}

// Whether every segment has all that it had before, then the run's new readings, and no others.
pub spec fn is_after_skipping(now: HeatLog, before: HeatLog, run: HeatLog) -> Bool {
  every name: Text {
    now.history(name) == before.history(name) + new_in(run.history(name), before.history(name))
  }
}

// Whether the log has each segment as over its limit, by no less, whenever one of the run's
// readings was.
pub spec fn shows_excursions(log: HeatLog, run: HeatLog) -> Bool {
  every name: Text {
    every reading in run.history(name) { is_shown(reading, log.history(name)) }
  }
}

proof fn no_excursion_is_lost(now: HeatLog, before: HeatLog, run: HeatLog) {
  require is_after_skipping(now, before, run)
  require every name: Text { hides_nothing(run.history(name), before.history(name)) }
  claim shows_excursions(now, run)
}

// The log has a logger's readings up to `packed`, and its next export starts among those. That's
// never refused, and leaves the log with each reading just once.
pub proof fn exports_join_up(logged: [Reading], start: Int, packed: Int) {
  require segment.times_increase(logged), 0 <= start <= packed <= logged.size
  claim hides_nothing(logged[start..], logged[..packed])
  claim logged[..packed] + new_in(logged[start..], logged[..packed]) == logged
}
