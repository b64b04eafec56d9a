# Notes

## Open questions about the spec
None.

## Rules that must always hold
1. A packed reading is never lower than what was measured, and is less than one 16-bit step higher.
2. A reading that was over its limit is still over it after packing.
3. Every segment that went over its limit is in the report.
4. A segment's timestamps strictly increase through the log.
5. The record count in the header always matches the records present.
6. A run is added whole or not at all, apart from the old rows that `--skip-old` skips, and never costs
   me a reading that was already in the log.
7. A damaged log is refused, and is never reported as all clear.
8. No reading is ever packed from a line that has no line ending, wherever the input was cut.
9. A refused run leaves the log exactly as it was, and creates none.
10. A survey lists every segment with a reading over its limit in the period to derate, whatever
    `--join` and `--gap` are.
11. No time over a limit is lost or counted twice: surveys of adjoining periods that cover the log
    add up to each segment's total in `report`.
12. A survey always names a segment that sent nothing above -460 in the period for longer than `--gap`.
13. Packing a logger's overlapping exports in turn with `--skip-old` gives the same readings as
    trimming each by hand and packing it.
14. Without `--skip-old`, no row of readings is ever skipped.
15. `pack` never saves a mix of two exports from one file, within the limit that README.md gives.
16. Skipping an old row never makes an excursion look cooler than that row was.

## Other rules
- Times are kept to the second and printed in UTC. A fraction of a second is dropped, so a segment
  can't have two readings in one second. A leap second counts as the second after it.
- A time far in the future is accepted, since this computer's clock isn't trusted.
- Without `--skip-old`, a run that overlaps the log is refused whole, with no guess at which readings
  are repeats.
- A sensor's failure code, such as -999, is taken as a temperature everywhere but in a survey's gaps.
  An empty temperature refuses the run.
- Every row has its own limit, and is judged by it. A change of limit ends an excursion, and starts a
  new one if the segment is still over.
- An excursion that's still going at the segment's last reading ends there, and is marked so. Its
  duration may be 0:00:00.
- Time that the logger was off during an excursion counts toward it.
- A limit isn't rounded to 16 bits. It's kept to 2^-24 of a degree, rounded down.
- A reading at or just under its limit may be flagged, which errs toward derating. A limit such as
  70.3 lies between two 16-bit floats, so 70.29, 70.3 and 70.31 are all packed as 70.3125, and all
  are flagged. An excursion whose peak is no higher is marked "within rounding of the limit". Two
  cases get no mark:
  - Such readings may lengthen a real excursion. A minute at 75 and then ten hours at 70.26 are shown
    as over 70.3 for all of that time.
  - A limit less than 2^-24 above a float, such as 70.00000001, is kept as that float. So a reading
    of 70.00000001 is shown as over 70.
- The columns' order is fixed. Blank lines and rows of column names are skipped wherever they are.
  Cells may be quoted but can't span lines, and spaces around them are dropped. A byte-order mark is
  skipped at the start of any line, so files can be joined.
- A last line with no line ending is called cut short, whatever else is wrong with it. A bad line
  before it is still the one that's reported.
- A number with an exponent, such as 1e3, is refused.
- Segment names are compared exactly, and can't be blank or have control characters. Only ASCII
  spaces are dropped, so a no-break space makes another name. The report sorts names by their bytes,
  and a dump has them in the order in which they were first seen.
- `pack` replaces the whole file, so it needs room for a second copy, and another hard link to the
  log keeps the old readings. It refuses an existing file that isn't a log, even an empty one.
- An overwritten input is reported ahead of any bad row in it, which may be in neither export. Touching
  the file, or writing the same bytes in place, doesn't count as an overwrite.
- "The run may have been saved" is said of any disk error in writing the new log that the system gives
  no reason for, since one just before it takes the old log's place looks the same as one just after.
- If `pack` can't print its summary, it exits with 2 and says that the run was saved.

### Skipping old rows
- A row is old if it isn't later than the last reading that its own segment had in the log before this
  run, to the second. If runs take turns, that's the log as the run before left it.
- An old row needn't match the log. One with other values, or one that would fill a gap, is skipped
  too, and the log keeps what it had.
- But an old row that would be packed as over its limit, even within rounding, refuses the run unless
  the log's latest reading of that segment at or before that time is at least as hot, and has a limit
  that's no higher. They're compared as packed. The whole run is refused, with its other segments.
- The warning of skipped rows leaves out one whose second has a reading in the log, even with other
  values or a failure code. It comes before the summary, and isn't printed if the save fails.
- Old rows are checked like any others, so a bad one, one with no line ending, or one that's out of
  order within the run refuses it.
- With the option, the summary always has "skipped", even for 0. It counts rows of readings, and has
  commas.

### Surveys
- A fraction of a second is dropped from `--from` and `--to`, as in a row, before they're compared.
- A reading stands from its time until its segment's next, and the last stands only at its own time.
  An excursion is listed if any of its readings over the limit stands in the period, and its peak is
  the highest of those.
- An excursion that ends exactly at `--to` isn't cut, and keeps its own ending's mark. That's so even
  if it ends at a last reading that's still over, though that reading doesn't count toward the peak.
- Excursions are joined after they're cut, and never across one with another limit. A joined line has
  their highest peak and the last's ending, and that peak decides "within rounding".
- A gap runs from a reading, or the period's start, to the next reading, or the period's end. Only
  the part that's in the period is measured against `--gap`. Every segment in the log is checked, even
  one that was first read after the period.
- A line is marked "has a gap" if it shares more than an instant with one of its segment's gaps, even
  in the cool time between excursions that were joined.
- Marks come in this order: joined, began earlier, has a gap, within rounding, the ending. "Went on
  later" takes the place of the ending's mark.
- A section's heading counts its lines. Segments with the same time over go by name, and gaps go by
  name and then time. The last line always has both parts, and counts all the log's segments. Counts
  have commas, as in "(1,100 joined)".
- A survey is refused if the log is empty, or if the period is wholly before the log's earliest
  reading or after its latest. A period that falls between two readings is surveyed.
