#!/bin/sh
# Packs half a year of readings from 20 segments, a month at a time, and checks the log's size, every
# packed reading and the report against what awk works out for itself, and surveys against the report.
# It also packs the same readings as overlapping exports.
set -eu

segments=20
minutes=264960  # July to December.

# Segment s peaks at 55.01 + s degrees. So T15 goes just 0.01 over the limit of 70, and T14 stays under.
measured='function measured(s, minute) { return (2000 + s * 100 + (minute * 37) % 3502) / 100 }'

first_minute=0
: > last_month.csv
for month_and_days in 7:31 8:31 9:30 10:31 11:30 12:31; do
  days=${month_and_days#*:}
  awk -v month="${month_and_days%:*}" -v days="$days" -v first="$first_minute" -v n="$segments" "$measured"'
    BEGIN {
      for (m = 0; m < days * 1440; m++) {
        time = sprintf("2026-%02d-%02dT%02d:%02d:00Z", month, 1 + int(m / 1440), int(m / 60) % 24, m % 60)
        for (s = 0; s < n; s++) printf "%s,T%02d,%.2f,70\n", time, s, measured(s, first + m)
      }
    }' > this_month.csv
  "$PROGRAM" pack trays.thl this_month.csv > out

  # An export of the last two months gives the same log.
  "$PROGRAM" pack --skip-old overlapped.thl last_month.csv this_month.csv > overlapped_out
  cmp trays.thl overlapped.thl
  mv this_month.csv last_month.csv
  first_minute=$((first_minute + days * 1440))
done

records=$((segments * minutes))
grep -qF 'the log has 5,299,200' out
[ "$(cat overlapped_out)" = 'packed 892,800 readings, skipped 864,000, and the log has 5,299,200' ]

# The header has the count, and a reading takes two bytes.
[ "$(od -An -tu4 -j4 -N4 trays.thl | tr -d ' ')" = "$records" ]
[ "$(wc -c < trays.thl)" -lt $((2 * records + 1000)) ]

"$PROGRAM" dump trays.thl | awk -F, -v minutes="$minutes" -v records="$records" "$measured"'
  NR > 1 {
    minute = (NR - 2) % minutes
    raw = measured(int((NR - 2) / minutes), minute)
    step = raw < 32 ? 1 / 64 : raw < 64 ? 1 / 32 : 1 / 16
    if ($3 < raw || $3 >= raw + step || (minute > 0 && $1 <= last_time)) {
      print "measured " raw ", but the log has " $0
      exit 1
    }
    last_time = $1
  }
  END { if (NR - 1 != records) exit 1 }'

"$PROGRAM" report trays.thl > report
[ "$(grep -o '^T[0-9]*' report | tr '\n' ' ')" = 'T15 T16 T17 T18 T19 ' ]
[ "$(tail -n 1 report)" = '5 of 20 segments to derate' ]

# Every excursion is listed, with its times and its duration.
awk -v n="$segments" -v minutes="$minutes" "$measured"'
  function time(minute,  day, month) {
    day = int(minute / 1440)
    for (month = 7; day >= days[month - 6]; month++) day -= days[month - 6]
    return sprintf("2026-%02d-%02dT%02d:%02d:00Z", month, day + 1, int(minute / 60) % 24, minute % 60)
  }
  BEGIN {
    split("31 31 30 31 30 31", days)
    for (s = 0; s < n; s++) {
      for (m = 0; m < minutes; m++) {
        if (measured(s, m) <= 70) continue
        for (start = m; m < minutes - 1 && measured(s, m) > 70; m++) {}
        printf "T%02d: %s %s 0:%02d:00\n", s, time(start), time(m), m - start
      }
    }
  }' > expected
[ "$(wc -l < expected)" -gt 10000 ]
awk '/^T/ { name = $1 } /^ / { print name, $1, $3, $4 }' report | cmp - expected

# With no joining, a survey of the whole log has the report's lines.
"$PROGRAM" survey trays.thl --join 0 > survey
[ "$(grep -o '^T[0-9]*' survey | tr '\n' ' ')" = 'T19 T18 T17 T16 T15 ' ]
[ "$(tail -n 1 survey)" = '5 of 20 segments to derate, 0 with gaps' ]
grep '^[T ]' report | sort > expected
grep '^[T ]' survey | sort | cmp - expected

# Monthly surveys add up to the report, though they join excursions, and cut some at half past midnight.
totals() {
  awk '/ in all$/ { split($4, t, ":"); over[$1] += 3600 * t[1] + 60 * t[2] + t[3] }
    END { for (name in over) print name, over[name] }' "$1" | sort
}

from=2026-06
for to in 2026-07 2026-08 2026-09 2026-10 2026-11 2026-12 2027-01; do
  "$PROGRAM" survey trays.thl --from "$from-01T00:30:00Z" --to "$to-01T00:30:00Z" --join 90
  from=$to
done > months
grep -q 'joined) (began earlier)' months
totals report > expected
[ "$(wc -l < expected)" = 5 ]
totals months | cmp - expected
