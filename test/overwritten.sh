#!/bin/sh
# Changes an export while the built program is packing it. This covers `< export.csv`, which the
# simulated machine doesn't have. The checks hold wherever the pause lands.
set -eu

# Prints that many minutes of 100 segments, from that day of January. T-07 is hot early on the 5th.
export_from() {
  awk -v first="$1" -v minutes="$2" 'BEGIN {
    for (m = 0; m < minutes; m++) for (s = 0; s < 100; s++) {
      day = first + int(m / 1440)
      is_hot = day == 5 && m % 1440 < 60 && s == 7
      printf "2027-01-%02dT%02d:%02d:00Z,T-%02d,%d,70\n", day, m / 60 % 24, m % 60, s, is_hot ? 95 : 41
    }
  }'
}

export_from 4 2880 > first.csv
export_from 5 2880 > same_size.csv
export_from 5 3000 > longer.csv
export_from 5 2000 > shorter.csv
export_from 6 10 > more.csv
cat first.csv more.csv > added_to.csv
for name in first same_size longer shorter added_to; do "$PROGRAM" pack $name.thl $name.csv > out; done

# Packs export.csv, and runs the command during a pause. `input` says how the file is given.
pack_during() {
  rm -f trays.thl
  cp first.csv export.csv
  if [ "$input" = export.csv ]; then
    "$PROGRAM" pack --skip-old trays.thl export.csv > out 2> err &
  else
    "$PROGRAM" pack trays.thl < export.csv > out 2> err &
  fi

  sleep 0.01
  kill -STOP $! 2> /dev/null || true
  "$@"
  kill -CONT $! 2> /dev/null || true
  code=0
  wait $! || code=$?
}

expect_packed_whole() {
  [ $code = 0 ] && { cmp -s trays.thl first.thl || cmp -s trays.thl "$1.thl"; } ||
    { echo "$input, changed to $1.csv: exit code $code: $(cat out err)"; exit 1; }
}

add_more() { cat more.csv >> export.csv; }
rename_over() { cp longer.csv next.csv && mv next.csv export.csv; }

for input in 'standard input' export.csv; do
  for name in same_size longer shorter; do
    pack_during cp $name.csv export.csv
    if [ $code = 2 ]; then
      grep -q "^trayheat: $input: " err
      [ ! -e trays.thl ]
    else
      expect_packed_whole $name
    fi
  done

  pack_during add_more
  expect_packed_whole added_to
  pack_during rename_over
  expect_packed_whole longer
done
