# Reviews

## 2027-01-07, at be7c40a
**No bug found.** All of this was tried on the built program:
- An exact model, written apart from the code, on 500 random logs of four overlapping runs each, with
  and without `--skip-old`. Every exit code, summary, dump and report matched, as did 5,856 surveys.
- Numbers and times at their edges, stray quotes, odd names, CR endings, and a line of 200 MB.
- A log cut or changed at each byte, or joined to itself. Symbolic links, pipes, a dump piped into its
  own log, 40 packs at once, 100 kills around a save, and a limit on the file's size.
- 26 million readings at an even and a wavering pace, 300,000 segments, and 2.5 million excursions.
  No command took over about 6 seconds.

### For the owner to decide
Each of these follows README.md or NOTES.md, but could hurt a user. The worst is first.

1. **`--skip-old` drops a far hotter reading with no warning, if the log's reading before it is over
   at all.** Pack `2027-01-04T09:00:00Z,A,70.29,70.3` and `2027-01-06T09:00:00Z,A,60,70.3`. Then pack
   a late export, `2027-01-05T09:00:00Z,A,150,70.3`, with `--skip-old`. It exits with 0. The report
   flags A, but says "peak 70.3125, limit 70.3 (within rounding of the limit)", which invites leaving
   it alone. The same happens to every later row of a segment that was over just before a row dated
   2072: no run is ever refused for it. Should a row that's hotter than the log's peak refuse the run?
2. **After a row dated 2072, a daily `--skip-old` loses that segment's cool rows, and exits with 0.**
   Only the "skipped" count and a survey's gap show it, and the logger keeps just 48 hours.
3. **One old row over its limit holds up every segment, where the ticket would skip it.** This is the
   open question in NOTES.md. With A stuck at 2072, an export with A at 95 and B at 99 exits with 1,
   and the report says "0 of 2 segments to derate" until that's put right. A row that's under its
   limit can do it too: an old 70.29 with a limit of 70.3 is refused as hiding an excursion.
4. **A sensor that sends a failure code looks all clear.** An hour of -999 surveys as "0 of 1 segment
   to derate, 0 with gaps". You ruled that -999 is a temperature before there were surveys, whose
   gaps are there to show a dead sensor.
5. **Joining files before `pack` can hide a cut row.** If a.csv ends in `…,F,-12,-1`, cut from a limit
   of -18, and b.csv starts with a blank line, `cat a.csv b.csv | trayheat pack LOG` packs the limit
   -1, and F isn't flagged. Naming the files checks each one's ending.
6. **A survey can miss an outage.** One from 23:56 to 00:04 is in neither of the surveys that meet at
   midnight. A period wholly after the logger stopped exits with 1, and names no segment.
7. **A log with two names can split in two.** After `pack`, another hard link still reports the old
   all clear. If trays.thl is a symbolic link, the `mv` in "Removing a wrong row" replaces the link,
   and the real log keeps the wrong row and gets no later runs.

### What README.md called proved
Three slips, planted in a scratch copy, all passed `stet prove`: refusing every run that has
`--skip-old`, printing each report line with its limit as its peak and no duration, and printing each
gap's start as its end. The program has none of these faults, but README.md should say that they're
ruled out only by tests.

## 2027-01-07, at d016a95
**One bug found.** This review looked where the one above didn't, on the built program:
- An export that's cut, added to, removed, renamed over or overwritten while `pack` reads it.
- Odd command lines and file names, 20,000 files, a terminal, slow pipes, a reset socket and closed streams.
- The log's owner, mode and ACL. Disk errors and kills at the steps of a save, running out of memory, a
  log replaced during a save, and 240 packs at once through four names for one log.
- 6,000 oddly quoted rows and every finite 16-bit float, through `dump` and back. 3,000 altered logs with
  true checksums, through each command.
- Two years of 100 segments (105 million readings). A day's pack, a report or a survey took under 5 seconds.

### Bug: an export that's overwritten while `pack` reads it loses readings, and can report all clear
The logger writes its next 48 hours over the file that's being packed. Both exports have T-07 at 95,
with a limit of 70, for the first hour of January 5. The pause only makes the timing repeatable: this
script gave the same answer in 20 runs of 20.

    export_from() { awk -v d="$1" 'BEGIN { for (m = 0; m < 2880; m++) for (s = 0; s < 100; s++) {
      day = d + int(m / 1440); hot = day == 5 && m % 1440 < 60 && s == 7
      printf "2027-01-%02dT%02d:%02d:00Z,T-%02d,%d,70\n", day, m / 60 % 24, m % 60, s, hot ? 95 : 41 } }'; }
    export_from 4 > export.csv; export_from 5 > next.csv
    trayheat pack trays.thl export.csv &
    sleep 0.01; kill -STOP $!; cp next.csv export.csv; kill -CONT $!; wait $!
    trayheat report trays.thl

**The right answer** is to pack either export whole, which gives "1 of 100 segments to derate", or to
refuse the run, as `pack` does if it finds that the file has become shorter. SPEC.md says that every
segment that goes over its limit is flagged, and NOTES.md's rule 6 that a run is added whole or not at all.

**What it did:** `pack` printed "packed 288,000 readings, and the log has 288,000" and exited with 0.
The report was "0 of 100 segments to derate". The log has the start of one export and the end of the
other, and lacks the 24 hours between. A survey shows that gap, but packing either export again can't
fill it. It's the same with `--skip-old`, and with `< export.csv`.
- It can also pack a reading that's in neither export. With varied temperatures, and 0 to 31 blank lines
  first, 18 runs of 32 did so. One stored 37 for a row that had 68, with a limit of 70.
- It needs no pause, though the write has to land in the few hundredths of a second that the read takes.
  With the writer started within 30 ms of `pack`, a plain `cp` gave a mixed log in 39 runs of 100 on one
  core, and in none on four. `dd conv=notrunc` gave one in 89 of 100 on four. Renaming a new export over
  the old one never did.

### For the owner to decide
The seven cases above still stand. These two also follow the written rules.

1. **One row dated 2072 distorts the figures, and not just later packs.** After A at 75 with a limit of
   70, a cool row dated 2072 makes a survey put A first, with 394464:00:00 over its limit, ahead of a
   segment that was at 99 for three hours. Without `--to`, every other segment gets a gap of 45 years.
2. **A failed `pack` may have saved its run without saying so.** If the disk fails at the save's last
   sync, `pack` exits with 2 and "the system reported an error", but the log has the whole run. Packing
   it again without `--skip-old` is then an overlap.
