import ./samples { Sample, log_of }

test "two runs make the same log as one" (first: List<Sample>, second: List<Sample>) {
  var log = log_of(first)
  log.append(log_of(second, start: first.sum(sample => sample.gap.seconds)))
  expect log.segments.entry_list() == log_of(first + second).segments.entry_list()
  expect log.record_count() == first.size + second.size
}

test "the same run can't be added twice" (sample: Sample, others: List<Sample>) {
  run = log_of([sample] + others)
  var log = copy run
  expect log.append(run) fails overlap and overlap.name == sample.tray.name
}

test "a name has something to print, and nothing that would control a terminal" {
  expect Name.of(each("T-01", "Riser 2, north", "Büro")) is not none
  expect Name.of(each("", " ", "a\nb", "\u{1b}[2J")) is none
}
