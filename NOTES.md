# Notes

## Open questions about the spec
- **May a reading that is at its limit, or just under it, be flagged?** The spec only forbids missing
  one that is over. A limit such as 70.3 lies between two 16-bit floats, so 70.29, 70.3 and 70.31 are
  all packed as 70.3125. We flag all three, and the report says when rounding may be the cause.
- **How long is an excursion if the logger was off during it?** We count the gap, since nothing shows
  that the segment cooled.
- **What if a run overlaps what the log already has?** We refuse the whole run, rather than guess
  which readings are repeats.

## Rules that must always hold
1. A packed reading is never lower than what was measured, and is less than one 16-bit step higher.
2. A reading that was over its limit is still over it after packing.
3. Every segment that went over its limit is in the report.
4. A segment's timestamps strictly increase through the log.
5. The record count in the header always matches the records present.
6. A run is added whole or not at all, and never costs me a reading that was already in the log.
7. A damaged log is refused, and is never reported as all clear.
