import ./rows
import ./temperature { Temperature, exact_text }

fn report_of(lines: [Str]) -> Text {
  var log = HeatLog.new()
  for line in lines { rows.add_raw_line(edit log, "{line}\n") }
  text(log)
}

test "nothing is flagged in an empty log, or at the limit" {
  expect report_of([]) == "0 of 0 segments to derate\n"
  expect report_of(["2027-01-04T09:00:00Z,a,70,70"]) == "0 of 1 segment to derate\n"
}

test "one tick over the limit is enough" (limit: Temperature) {
  if limit < temperature.max_ticks {
    row = "2027-01-04T09:00:00Z,a,{exact_text(limit + 1)},{exact_text(limit)}"
    expect report_of([row]).starts_with("a: 1 excursion")
  }
}

test "every kind of excursion, with the segments in order" {
  lines = [
    "2027-01-04T09:00:00Z,c,70.3,70.3",
    "2027-01-04T09:00:00Z,b,20,70",
    "2027-01-04T09:00:00Z,a,75.5,70",
    "2027-01-05T11:05:09Z,a,69,70",
    "2027-01-06T09:00:00Z,a,71,70",
    "2027-01-06T09:01:00Z,a,71,90",
  ]

  expect report_of(lines) == """
    a: 2 excursions, 26:06:09 in all
      2027-01-04T09:00:00Z to 2027-01-05T11:05:09Z  26:05:09  peak 75.5, limit 70
      2027-01-06T09:00:00Z to 2027-01-06T09:01:00Z  0:01:00  peak 71, limit 70 (until the limit changed)

    c: 1 excursion, 0:00:00 in all
      2027-01-04T09:00:00Z to 2027-01-04T09:00:00Z  0:00:00  peak 70.3125, limit 70.3 (within rounding of the limit) (still over at the last reading)

    2 of 3 segments to derate

    """
}
