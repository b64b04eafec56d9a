import ./packing

// Returns the gaps of over 5 seconds in the period from 100 to 120.
fn gaps_among(times: [Seconds]) -> List<(Int, Int)> {
  readings = times.map(time => Reading { time, packed: packing.round_up(0), limit: 0 })
  find(readings, Period { start: 100, end: 120, includes_end: each(false, true) }, 5)
    .map(gap => (Int(gap.start), Int(gap.end)))
}

test "a gap is longer than what's allowed" {
  expect gaps_among([105, 110, 115]) == []
  expect gaps_among([100, 105, 111, 115, 120]) == [(105, 111)]
}

test "a gap may start or end with the period" {
  expect gaps_among([106, 110, 114]) == [(100, 106), (114, 120)]
}

test "only the time in the period counts" { expect gaps_among([0, 105, 110, 115, 200]) == [] }

test "a segment with no reading in the period has one gap" {
  expect gaps_among([]) == [(100, 120)]
  expect gaps_among([0]) == [(100, 120)] and gaps_among([200]) == [(100, 120)]
  expect gaps_among([0, 200]) == [(100, 120)]
}

test "a gap is during a stretch only if they share more than an instant" {
  gaps = [Gap { start: 10, end: 20 }, Gap { start: 20, end: 30 }, Gap { start: 40, end: 50 }]
  (start, end) = each((0, 11), (12, 13), (20, 21), (29, 40), (30, 41), (35, 60))
  expect any_during(gaps, start, end)
  expect not any_during(gaps, 0, 10)
    and not any_during(gaps, 30, 40)
    and not any_during(gaps, 50, 60)
  expect not any_during(gaps, 15, 15) and not any_during([], 0, 60)
}
