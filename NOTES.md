# Notes

## Rules that must always hold
1. A packed reading is never lower than what was measured, and is less than one 16-bit step higher.
2. A reading that was over its limit is still over it after packing, and its segment is in the report.
3. A segment's timestamps strictly increase through the log.
4. The record count in the header always matches the records present.
5. A run is added whole, apart from the old rows that `--skip-old` skips, or else it leaves the log
   exactly as it was and creates none. It never costs me a reading that was already in the log.
6. A damaged log is refused, and is never reported as all clear.
7. No reading is ever packed from a line that has no line ending, wherever the input was cut.
8. `pack` never saves a mix of two exports from one file, within the limits that README.md gives.
9. Packing a logger's overlapping exports in turn with `--skip-old` gives the same readings as
   trimming each by hand and packing it.
10. Skipping an old row never makes an excursion look cooler than that row was.
11. A survey lists to derate every segment with a reading over its limit in the period, whatever
    `--join` and `--gap` are.
12. A survey always names a segment that sent nothing above -460 in the period for longer than `--gap`.
13. No time over a limit is lost or counted twice: surveys of adjoining periods that cover the log
    add up to each segment's total in `report`.

## Other rules
### Rows
- Times are kept to the second and printed in UTC. A fraction of a second is dropped, so a segment
  can't have two readings in one second. A leap second counts as the second after it. `--from` and
  `--to` are read the same way, before they're compared.
- The columns' order is fixed. Blank lines and rows of column names are skipped wherever they are.
  Cells may be quoted but can't span lines, and spaces around them are dropped. A byte-order mark is
  skipped at the start of any line.
- An empty temperature is refused, and so is a number with an exponent, such as 1e3.
- Segment names are compared exactly, and can't be blank or have control characters. Only ASCII
  spaces are dropped, so a no-break space makes another name.
- A last line with no line ending is called cut short, whatever else is wrong with it. A bad line
  before it is still the one that's reported.
- An overwritten input is reported ahead of any bad row in it, which may be in neither export. Touching
  the file, or writing the same bytes in place, doesn't count as an overwrite.

### Saving
- `pack` replaces the whole file, so it needs room for a second copy, and another hard link to the
  log keeps the old readings. It refuses an existing file that isn't a log, even an empty one.
- "The run may have been saved" is said of any disk error in writing the new log that the system gives
  no reason for, since one just before it takes the old log's place looks the same as one just after.
- If `pack` can't print its summary, it exits with 2 and says that the run was saved.

### Skipping old rows
- If runs take turns, a row is old or new by the log as the run before left it.
- An old row is compared with its limit, and with the log's reading, as it would be packed. So one
  that's over its limit only by rounding can refuse the run.
- A row whose second has a reading in the log gets no warning, even if that reading has other values
  or is a failure code. Warnings come before the summary, and aren't printed if the save fails.
- With `--skip-old`, the summary has "skipped" even for 0. It counts only rows of readings.

### Excursions
- Every row is judged by its own limit. A change of limit ends an excursion, and starts a new one if
  the segment is still over.
- An excursion that's still going at the segment's last reading is marked so. Its duration may be
  0:00:00.
- A reading at or just under its limit may be flagged, which errs toward derating. A limit such as
  70.3 lies between two 16-bit floats, so 70.29, 70.3 and 70.31 are all packed as 70.3125, and all
  are flagged. An excursion whose peak is no higher is marked "within rounding of the limit". Two
  cases get no mark:
  - Such readings may lengthen a real excursion. A minute at 75 and then ten hours at 70.26 are shown
    as over 70.3 for all of that time.
  - A limit is kept to 2^-24 of a degree, so one that's less than that above a float, such as
    70.00000001, is kept as that float. A reading of 70.00000001 is then shown as over 70.

### Surveys
- A survey is refused if the log is empty, or if the period is wholly before the log's earliest
  reading or after its latest. A period that falls between two readings is surveyed.
- A reading stands from its time until its segment's next, and the last stands only at its own time.
  An excursion is listed if any of its readings over the limit stands in the period, and its peak is
  the highest of those.
- An excursion that ends exactly at `--to` isn't cut, and keeps its own ending's mark. That's so even
  if it ends at a last reading that's still over, though that reading doesn't count toward the peak.
- Excursions are joined after they're cut, and never across one with another limit. A joined line has
  their highest peak and the last's ending, and that peak decides "within rounding".
- A gap is cut to the period before it's measured against `--gap`. Every segment in the log is checked,
  even one that was first read after the period.
- A line is marked "has a gap" if it shares more than an instant with one of its segment's gaps, even
  in the cool time between excursions that were joined.
- Marks come in this order: joined, began earlier, has a gap, within rounding, the ending. "Went on
  later" takes the place of the ending's mark.
- A section's heading counts its lines. The last line always has both parts, and counts all the log's
  segments.

### Order and counts
- The report sorts names by their bytes, and a dump has them in the order in which they were first
  seen. In a survey, segments with the same time over go by name, and gaps go by name and then time.
- Counts have commas, as in "skipped 1,100" and "(1,100 joined)".
