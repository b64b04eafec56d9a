import ./samples { Sample, log_of }

test "two runs make the same log as one" (first: List<Sample>, second: List<Sample>) {
  var log = log_of(first)
  log.append(log_of(second, start: first.sum(sample => sample.interval.seconds)))
  expect log.segments.entry_list() == log_of(first + second).segments.entry_list()
  expect log.record_count() == first.size + second.size
}

test "the same run can't be added twice" (sample: Sample, others: List<Sample>) {
  run = log_of([sample] + others)
  var log = copy run
  expect log.append(run) fails overlap and overlap.name == sample.segment.name
}

test "a run is refused if any of its segments overlaps, even after others that don't" {
  sample = Sample { segment: :a, interval: :second, measured: 0, limit: :zero }
  var log = log_of([Sample { ..sample, segment: :c }], start: 2)
  run = log_of([sample, Sample { ..sample, segment: :b }, Sample { ..sample, segment: :c }])
  expect log.append(run) fails overlap
    and overlap == Overlap { name: "c", cause: OutOfOrder { time: 3, last_time: 3 } }
}

test "a name has something to print, and nothing that would control a terminal" {
  expect Name.of(each("T-01", "Riser 2, north", "Büro")) is not none
  expect Name.of(each("", " ", "a\nb", "\u{1b}[2J")) is none
}
