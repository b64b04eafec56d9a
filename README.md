# trayheat

trayheat is for electricians who log the temperature along cable trays. It packs months of readings
into a small file, and reports the segments that went over their limits, whose cable fill must be
derated. Readings are stored as 16-bit floats and always rounded upward, so packing can't hide an
excursion.

## The daily job
Build the program with `stet build -o tmp/trayheat`, and put that file on your PATH.

### Pack each day's export
An export is a CSV file with a row for each reading. Times are RFC 3339, with a zone. Temperatures and
limits are decimals from -65504 to 65504, both in the same unit.

    $ cat > monday.csv <<END
    time,segment,temperature,limit
    2027-01-04T09:00:00Z,T-01,41.2,70
    2027-01-04T09:00:00Z,T-02,69.5,70
    2027-01-04T09:01:00Z,T-02,70.01,70
    2027-01-04T09:02:00Z,T-02,73.4,70
    END
    $ trayheat pack trays.thl monday.csv
    packed 4 readings, and the log has 4

`pack LOG [FILES...]` adds the rows of the files, or of standard input, and creates the log if it's
missing. The rows that one `pack` reads are called a run, and a run is added whole or not at all.

A row is old if it isn't later than its segment's last reading in the log. If each export repeats the
end of the one before, add `--skip-old`, which skips the old rows and packs the rest. Pack one export
at a time, oldest first.

    $ cat > tuesday.csv <<END
    2027-01-04T09:02:00Z,T-02,73.4,70
    2027-01-04T09:03:00Z,T-02,68,70
    2027-01-04T09:10:00Z,T-02,72,70
    2027-01-04T09:15:00Z,T-02,66,70
    2027-01-05T09:00:00Z,T-01,41.5,70
    END
    $ trayheat pack --skip-old trays.thl tuesday.csv
    packed 4 readings, skipped 1, and the log has 8

### Read the report
`report LOG` lists each excursion, from its first reading over the limit to the next that isn't. To see
the readings themselves, `dump LOG` prints them as CSV.

    $ trayheat report trays.thl
    T-02: 2 excursions, 0:07:00 in all
      2027-01-04T09:01:00Z to 2027-01-04T09:03:00Z  0:02:00  peak 73.4375, limit 70
      2027-01-04T09:10:00Z to 2027-01-04T09:15:00Z  0:05:00  peak 72, limit 70

    1 of 2 segments to derate

### Or survey a period
`survey LOG [--from TIME] [--to TIME] [--join MINUTES] [--gap MINUTES]` lists the segments to derate
in a period, starting with the one that was over its limit longest. Then it lists the gaps in which a
segment wasn't read, so that a dead sensor doesn't look all clear.

    $ trayheat survey trays.thl --from 2027-01-04T09:02:00Z --to 2027-01-04T09:20:00Z --gap 10
    Survey from 2027-01-04T09:02:00Z to 2027-01-04T09:20:00Z

    T-02: 1 excursion, 0:06:00 in all
      2027-01-04T09:02:00Z to 2027-01-04T09:15:00Z  0:06:00  peak 73.4375, limit 70 (2 joined) (began earlier)

    T-01: no readings from 2027-01-04T09:02:00Z to 2027-01-04T09:20:00Z  0:18:00

    1 of 2 segments to derate, 1 with gaps

- The period includes `--from` and excludes `--to`. Without them, it starts at the log's earliest
  reading, and ends at the latest, which it includes. So give `--to` to see whether the whole logger
  has stopped. An excursion that crosses either end is cut there, and marked `(began earlier)` or
  `(went on later)`.
- Successive excursions with the same limit share a line if they're at most `--join` minutes apart.
  That's from 0 to 100000, and 30 by default. The cool time between them isn't counted.
- A gap is longer than `--gap` minutes. That's from 1 to 100000, and 5 by default. A gap still counts
  toward an excursion, whose line is then marked `(has a gap)`.
- For gaps, a reading of -460 or below counts as none, since it can only be a sensor's failure code,
  such as -999. Everywhere else it's taken as a temperature. Warmer codes, such as -127, aren't
  recognized.

## When something goes wrong
The exit code is 1 if the readings, the log or a survey's period are refused, and 2 for a wrong command
line or a file that can't be read or written. Otherwise it's 0, even if segments are flagged.

### A row is refused
A bad row refuses the whole run, and so does one that isn't later than its segment's last. With
`--skip-old`, each segment's rows must still be in order within the run, with no repeats, and old rows
are checked like the others. Mend the row that the message names, and pack the export again.

Every row needs a line ending, which is LF or CR LF. If an input's last line has none, the logger may
still be writing it, so the run is refused, unless that line is blank or has the column names. If you
know that the file is whole, add the ending.

    $ printf 2027-01-05T09:01:00Z,T-01,41.3,70 > whole.csv
    $ trayheat pack trays.thl whole.csv
    trayheat: whole.csv: line 1: the last line has no line ending, so it may be cut short
    $ echo >> whole.csv && trayheat pack trays.thl whole.csv
    packed 1 reading, and the log has 9

Joining files with `cat` can hide a cut row, since the next file may supply its ending. Name the files
instead, so that `pack` checks the end of each.

### An old row isn't in the log
An old row needn't match the log, which keeps what it had. But if `--skip-old` skips rows at seconds
for which their segment has no reading, it saves the run, exits with 0 and warns on standard error.
Each such segment gets a line, in the report's order.

    $ echo 2027-01-04T09:01:00Z,T-01,41.4,70 | trayheat pack --skip-old trays.thl
    trayheat: trays.thl: segment T-01: skipped 1 row that the log doesn't have, before its reading at 2027-01-05T09:01:00Z
    packed 0 readings, skipped 1, and the log has 9

An old row that's over its limit refuses the run, unless the log's latest reading of its segment, at or
before that time, is at least as hot and has a limit that's no higher. A repeat of a packed row always
passes that test.

    $ echo 2027-01-04T09:01:00Z,T-01,95,70 | trayheat pack --skip-old trays.thl
    trayheat: trays.thl: segment T-01: the reading at 2027-01-04T09:01:00Z isn't later than the one at 2027-01-05T09:01:00Z, and skipping it would hide an excursion

Both messages give the time of the segment's last reading before this run. If that's wrong, remove its
row as shown next, and pack the export again. If it's right and the run was refused, take note of the
excursion, and delete its rows from the export.

### Removing a wrong row
Times aren't checked against this computer's clock. So a row dated 2072 for 2027 is packed, and makes
all of its segment's later rows old. They're then refused or skipped as above, and a survey shows a gap.

To rebuild the log without the wrong row, name it by its segment and its time in UTC, as `dump` prints
them. No other `pack` may be running, and rebuilt.thl mustn't exist yet. If the log is a symbolic link,
this `mv` replaces the link and not the log behind it, so give `mv` the real log's path.

    $ echo 2072-01-05T09:02:00Z,T-01,41.4,70 | trayheat pack trays.thl
    packed 1 reading, and the log has 10
    $ trayheat dump trays.thl > all.csv &&
        grep -v '^2072-01-05T09:02:00Z,T-01,' all.csv > kept.csv &&
        trayheat pack rebuilt.thl kept.csv &&
        mv rebuilt.thl trays.thl
    packed 9 readings, and the log has 9
    $ echo 2027-01-05T09:02:00Z,T-01,41.4,70 | trayheat pack trays.thl
    packed 1 reading, and the log has 10

### A save fails
If a failed save may have left the run in the log, the message says "the run may have been saved". Once
the disk works, pack the run again with `--skip-old`, which is right either way.

### An export changes during `pack`
It's safest to have the logger write a new file, and rename it over the old one. `pack` then takes the
file as it was. A file that's added to is packed as far as it went when `pack` began on it.

If a file is overwritten, `pack` takes one export whole, or else names the file, saves nothing and exits
with 2, so run it again. That goes for `< export.csv` too. To tell, it reads the file a second time and
compares 64-bit checksums. It can't notice an overwrite in these cases:
- The overwrite is already under way when `pack` first reads the file. If the file was emptied first,
  just its start is packed, which may be "0 readings". If it wasn't, and the writer stalls, a mix may be
  packed, or refused with 1 for a row that's bad or out of order.
- The overwrite leaves the first and last 4 KB as they were, and all that `pack` has read so far. The
  file is packed as `pack` finds it, up to its old size.
- The file is behind a pipe, as in `cat export.csv | trayheat pack LOG`, or behind a standard input
  that's partly read already or is open for writing too.

### Space or memory runs short
A reading takes 2 bytes if the logger keeps an even pace, and about 3 if it wavers
([src/log_format.stet](src/log_format.stet) has the format). Half a year of 100 segments is 26 million
readings, or 1.1 GB of CSV. It packs into 53 MB in about 6 seconds, with or without `--skip-old`, and a
report, a survey or a further run then takes about 0.2 seconds.

That needs 220 MB of memory, or about 1.8 GB if the pace wavers at every reading (2.1 GB to pack all of
that at once with `--skip-old`). A report also needs about 120 bytes for each excursion, and a survey
100 to 200 bytes for each line.

## What's proved
These rules hold whenever the code returns. They rest on a few things that are only tested, which the
next section lists. [src/meaning.stet](src/meaning.stet) says what a line of CSV means.

- **Line endings.** A line is read up to its ending. No reading is packed from a line that has none,
  and such a line refuses the run unless it's blank or has the column names.
- **Reading a row.** A whole line that has a time, a name and two numbers in range is accepted, unless
  the name is bad or the time isn't later than its segment's last in the run. A line that's blank or has
  the column names is skipped, and any other is refused. A number is read exactly, with its sign and any
  number of places.
- **Rounding.** A reading is packed as the lowest 16-bit float that isn't below it. The limit is rounded
  down, by less than 2^-24. So a reading that's over its limit by any amount is still over.
- **Packing.** `pack` opens every file that it's given. It saves the run only if no line that it read
  was bad, and the run has every row that it read.
- **Appending.** Without `--skip-old`, each segment keeps all that it had, and gains just the run's
  readings. A run overlaps the log only if one of its rows is old. The file is replaced in one update,
  and no other code changes a file.
- **Skipping old rows.** With `--skip-old`, each segment keeps all that it had, and gains just the run's
  later readings, so an export that repeats the end of the log leaves it with each reading once. If a
  skipped row was over its limit, the log shows its segment at that time as at least as hot, with a
  limit that's no higher. The check for an overlap refuses a run only to keep that true. The segments
  that lose rows which the log doesn't have are found, each with the right count.
- **The file.** Whatever log is written reads back with the same names, times, readings and limits. A
  segment's timestamps strictly increase. The header's record count matches the records in every file
  that's written or accepted. Writing readings in pairs gives the same bytes as writing them one by one.
- **Damage.** A file with a wrong signature, version or checksum is never reported on, surveyed or
  replaced.
- **Excursions.** Each packed reading over its limit lies in an excursion. Each excursion starts at such
  a reading, and its peak is its highest packed reading. It ends at the first reading that has cooled or
  has another limit, or else at the segment's last.
- **The report.** Every segment that had a row over its limit gets a section, with a line for each
  excursion. A section's total adds up the time from each packed reading over the limit to the segment's
  next. The last line counts the segments that have such a reading.
- **The survey.** Its period has every reading from `--from` until `--to`. Whatever `--join` and `--gap`
  are, a segment gets a section if it has a packed reading over its limit in the period, or any time over
  its limit there. The section's total is just that time, so adjoining periods that cover the log add up
  to the report. If a segment has no packed reading above -460 in the period for longer than `--gap`, a
  gap that covers that stretch gets a line under its name.

## What's only tested
The tests of whole commands are in src/main.tests and, by topic, in src/end_to_end/. The scripts in
test/ try the built program on half a year of readings, on overwritten exports and on this page's
examples.

- **Accepting a good run.** Tests show that `pack` as a whole accepts a good run, reads all of a file's
  lines and makes up no reading. They also cover reading the command line, dropping spaces outside a
  cell's quotes, and which names are bad.
- **16-bit floats.** Each float's value, and which is the next one down, are tested on every finite
  float. It's also only tested that -460 is packed as itself.
- **What's printed.** The whole text of `report`, `survey` and `dump`, and `pack`'s summary and warnings,
  are compared with a plain model ([src/model.tests](src/model.tests)). That's what checks each line's
  times, duration, peak, limit and marks, the order of the lines, and that nothing else is printed. It
  also checks how a survey's lines cut and join excursions, and its last line. Nothing is proved of `dump`.
- **Overlapping exports.** With `--skip-old`, they give the same file, byte for byte, as when they're
  trimmed by hand.
- **Changing and cut inputs.** An export that's overwritten, added to or renamed over, before any of
  `pack`'s file operations, is packed whole or refused. An input that's cut at any byte leaves the log as
  it was, or has just its whole lines packed if the rest would be skipped.
- **Failures.** After a kill, a power cut or a disk error, a run is all there or not at all. If it's
  there after a disk error, `pack` has said that it may be. Runs at the same time take turns.
- **Damage.** Each flipped bit and each cut of a small log fails the check that's made whenever a log is
  read. A file that has a true checksum, but that `pack` didn't write, is refused or gives a sound log.
- **Messages.** The messages and exit codes are only tested, and so is that the code never panics or
  loops forever.
