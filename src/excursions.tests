import ./samples { readings_every }
import ./temperature { ticks_per_degree }

fn excursion(start: Seconds, end: Seconds, limit: Int, peak: Int, ending: Ending) -> Excursion {
  Excursion { start, end, limit: limit * ticks_per_degree, peak: peak * ticks_per_degree, ending }
}

test "a reading at its limit isn't over it" {
  expect find([]) == []
  expect find(readings_every(60, [(69, 70), (70, 70)])) == []
}

test "an excursion lasts until the segment has cooled, or the log ends" {
  expect find(readings_every(60, [(71, 70), (75, 70), (72, 70), (70, 70), (71, 70)]))
    == [excursion(0, 180, 70, 75, :cooled), excursion(240, 240, 70, 71, :ongoing)]
}

test "each reading is judged by its own limit" {
  expect find(readings_every(60, [(71, 70), (71, 60), (71, 90)]))
    == [excursion(0, 60, 70, 71, :limit_changed), excursion(60, 120, 60, 71, :limit_changed)]
}

test "only the step that holds the limit is in doubt" {
  limit = 70 * ticks_per_degree + 1
  step = ticks_per_degree / 16
  doubtful = Excursion { start: 0, end: 0, limit, peak: limit - 1 + step, ending: :ongoing }
  expect doubtful.may_be_rounding()
  expect not Excursion { ..doubtful, peak: doubtful.peak + step }.may_be_rounding()
  expect not Excursion { ..doubtful, limit: limit - 1 }.may_be_rounding()
}

type Degrees = Int where -1 <= it <= 2

test "matches a plain search from each start" (degrees: List<(Degrees, Bool)>) {
  pairs = degrees.map(((value, is_high)) => (Int(value), Int(is_high)))
  var expected = List<Excursion>()
  for first, (value, limit) in pairs {
    if value <= limit { continue }
    if first > 0 and pairs[first - 1].1 == limit and pairs[first - 1].0 > limit { continue }
    size = pairs[first..].find_where(pair => pair.1 != limit or pair.0 <= limit)
    next = first + (size else pairs.size - first)
    peak = pairs[first..next].map(pair => pair.0).max() else panic("it has its first reading")
    ending: Ending = match pairs.get(next) {
      none => :ongoing
      some(pair) => if pair.1 == limit { :cooled } else { :limit_changed }
    }

    expected.push(excursion(60 * first, 60 * min(next, pairs.size - 1), limit, peak, ending))
  }

  expect find(readings_every(60, pairs)) == expected
}
