import ./excursions { Ending }
import ./samples { readings_every }
import ./temperature { ticks_per_degree }

// Finds the lines from `start` until `end`. There's a reading every 10 seconds from 0, and each is
// a temperature and a limit in whole degrees.
fn lines_of(degrees: [(Int, Int)], start: Seconds, end: Seconds, join: Size = 0) -> List<Line> {
  find(readings_every(10, degrees), Period { start, end, includes_end: false }, join)
}

fn line(start: Seconds, end: Seconds, peak: Int, ending: Ending = :cooled) -> Line {
  limit = 70 * ticks_per_degree
  Line {
    outline: Excursion { start, end, limit, peak: peak * ticks_per_degree, ending },
    seconds_over: end - start,
  }
}

const hump = [(60, 70), (79, 70), (72, 70), (75, 70), (60, 70)]

test "an excursion that just fits the period isn't cut" {
  expect lines_of(hump, 10, 40) == [line(10, 40, 79)]
}

test "an excursion that only touches the period isn't listed" {
  expect lines_of(hump, 0, 10) == [] and lines_of(hump, 40, 50) == []
}

test "the peak of a cut excursion is the highest reading that stands in the period" {
  expect lines_of(hump, 19, 50) == [Line { ..line(19, 40, 79), began_earlier: true }]
  expect lines_of(hump, 20, 50) == [Line { ..line(20, 40, 75), began_earlier: true }]
  expect lines_of(hump, 0, 11) == [Line { ..line(10, 11, 79), went_on_later: true }]
  expect lines_of(hump, 21, 30)
    == [Line { ..line(21, 30, 72), began_earlier: true, went_on_later: true }]
}

test "the last reading stands only at its own time" {
  rising = [(71, 70), (75, 70)]
  expect lines_of(rising, 0, 10) == [line(0, 10, 71, :ongoing)]
  expect lines_of(rising, 10, 20) == [Line { ..line(10, 10, 75, :ongoing), began_earlier: true }]
  expect lines_of(rising, 11, 20) == []
}

test "excursions are joined up to the given time apart, and the cool time isn't counted" {
  noisy = [(71, 70), (60, 70), (75, 70), (60, 70), (72, 70), (72, 70)]
  expect lines_of(noisy, 0, 60, join: 9)
    == [line(0, 10, 71), line(20, 30, 75), line(40, 50, 72, :ongoing)]
  expect lines_of(noisy, 0, 60, join: 10)
    == [Line { ..line(0, 50, 75, :ongoing), seconds_over: 30, count: 3 }]
  expect lines_of(noisy, 5, 25, join: 10) == [
    Line {
      ..line(5, 25, 75),
      seconds_over: 10,
      count: 2,
      began_earlier: true,
      went_on_later: true,
    },
  ]
}

test "an excursion outside the period isn't joined to one inside it" {
  expect lines_of([(79, 70), (60, 70), (71, 70), (60, 70)], 10, 40, join: 60) == [line(20, 30, 71)]
}

test "excursions aren't joined across one with another limit" {
  expect lines_of([(71, 70), (71, 60), (71, 70)], 0, 30, join: 60).size == 3
  expect lines_of([(71, 70), (71, 90), (71, 70)], 0, 30, join: 60).size == 1
}
