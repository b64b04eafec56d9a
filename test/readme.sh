#!/bin/sh
# Runs the commands that README.md shows, in order, and checks that they print what it says.
set -eu

mkdir bin
ln -s "$PROGRAM" bin/trayheat

# A command starts with $, and goes on after && or to the END of its text. The rest is its output.
awk '
  !sub(/^    /, "") { next }
  in_text || goes_on || sub(/^\$ /, "") {
    print > "commands"
    in_text = /<<END$/ || (in_text && $0 != "END")
    goes_on = /&&$/
    next
  }
  { print > "expected" }' "$(dirname "$0")/../README.md"

PATH="$PWD/bin:$PATH" sh commands 2>&1 | grep -v '^$' | diff expected -

# The rebuilt log has all that it had, with the wrong row put right.
sed 's/^2072/2027/' all.csv > corrected.csv
"$PROGRAM" dump trays.thl | diff corrected.csv -
