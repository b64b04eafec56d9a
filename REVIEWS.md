# Reviews

## 2027-01-07, at be7c40a
**No bug found.** All of this was tried on the built program:
- An exact model, written apart from the code, on 500 random logs of four overlapping runs each, with
  and without `--skip-old`. Every exit code, summary, dump and report matched, as did 5,856 surveys.
- Numbers and times at their edges, stray quotes, odd names, CR endings, and a line of 200 MB.
- A log cut or changed at each byte, or joined to itself. Symbolic links, pipes, a dump piped into its
  own log, 40 packs at once, 100 kills around a save, and a limit on the file's size.
- 26 million readings at an even and a wavering pace, 300,000 segments, and 2.5 million excursions.
  No command took over about 6 seconds.

### For the owner to decide
Each of these follows README.md or NOTES.md, but could hurt a user. The worst is first.

1. **`--skip-old` drops a far hotter reading with no warning, if the log's reading before it is over
   at all.** Pack `2027-01-04T09:00:00Z,A,70.29,70.3` and `2027-01-06T09:00:00Z,A,60,70.3`. Then pack
   a late export, `2027-01-05T09:00:00Z,A,150,70.3`, with `--skip-old`. It exits with 0. The report
   flags A, but says "peak 70.3125, limit 70.3 (within rounding of the limit)", which invites leaving
   it alone. The same happens to every later row of a segment that was over just before a row dated
   2072: no run is ever refused for it. Should a row that's hotter than the log's peak refuse the run?
2. **After a row dated 2072, a daily `--skip-old` loses that segment's cool rows, and exits with 0.**
   Only the "skipped" count and a survey's gap show it, and the logger keeps just 48 hours.
3. **One old row over its limit holds up every segment, where the ticket would skip it.** This is the
   open question in NOTES.md. With A stuck at 2072, an export with A at 95 and B at 99 exits with 1,
   and the report says "0 of 2 segments to derate" until that's put right. A row that's under its
   limit can do it too: an old 70.29 with a limit of 70.3 is refused as hiding an excursion.
4. **A sensor that sends a failure code looks all clear.** An hour of -999 surveys as "0 of 1 segment
   to derate, 0 with gaps". You ruled that -999 is a temperature before there were surveys, whose
   gaps are there to show a dead sensor.
5. **Joining files before `pack` can hide a cut row.** If a.csv ends in `…,F,-12,-1`, cut from a limit
   of -18, and b.csv starts with a blank line, `cat a.csv b.csv | trayheat pack LOG` packs the limit
   -1, and F isn't flagged. Naming the files checks each one's ending.
6. **A survey can miss an outage.** One from 23:56 to 00:04 is in neither of the surveys that meet at
   midnight. A period wholly after the logger stopped exits with 1, and names no segment.
7. **A log with two names can split in two.** After `pack`, another hard link still reports the old
   all clear. If trays.thl is a symbolic link, the `mv` in "Removing a wrong row" replaces the link,
   and the real log keeps the wrong row and gets no later runs.

### What README.md called proved
Three slips, planted in a scratch copy, all passed `stet prove`: refusing every run that has
`--skip-old`, printing each report line with its limit as its peak and no duration, and printing each
gap's start as its end. The program has none of these faults, but README.md should say that they're
ruled out only by tests.
