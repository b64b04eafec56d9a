# trayheat

Packs the temperatures along cable tray segments into a small binary log, and reports the segments
that went over their limits, whose cable fill must be derated. Readings are stored as 16-bit floats
and always rounded upward, so packing can't hide an excursion.

## Running it
Build it with `stet build -o tmp/trayheat`, and put that file on your PATH.

    $ cat > monday.csv <<END
    time,segment,temperature,limit
    2027-01-04T09:00:00Z,T-01,41.2,70
    2027-01-04T09:00:00Z,T-02,69.5,70
    2027-01-04T09:01:00Z,T-02,70.01,70
    2027-01-04T09:02:00Z,T-02,73.4,70
    END
    $ trayheat pack trays.thl monday.csv
    packed 4 readings, and the log has 4
    $ echo 2027-01-04T09:03:00Z,T-02,68,70 | trayheat pack trays.thl
    packed 1 reading, and the log has 5
    $ trayheat report trays.thl
    T-02: 1 excursion, 0:02:00 in all
      2027-01-04T09:01:00Z to 2027-01-04T09:03:00Z  0:02:00  peak 73.4375, limit 70

    1 of 2 segments to derate

- `pack LOG [FILES...]` adds the rows of the files, or of standard input, and creates the log if it's
  missing. A bad row, or one that isn't later than its segment's last, refuses the whole run. With
  `--skip-old`, it skips the rows that are too old for the log. See below.
- `report LOG` lists each excursion, from its first reading over the limit to the next that isn't.
- `survey LOG` lists a period's segments to derate, and those that went unread. See below.
- `dump LOG` prints the packed readings as CSV.

Every row needs a line ending, which is LF or CR LF. If the last line of a file or of standard input
has none, the logger may still be writing it, so `pack` refuses the whole run. Only a line that's
blank or has the column names may go without. If you know that a file is whole, add the ending:

    $ printf 2027-01-04T09:04:00Z,T-01,41.3,70 > whole.csv
    $ trayheat pack trays.thl whole.csv
    trayheat: whole.csv: line 1: the last line has no line ending, so it may be cut short
    $ { cat whole.csv && echo; } | trayheat pack trays.thl
    packed 1 reading, and the log has 6

Times are RFC 3339, with a zone. Temperatures and limits are decimals from -65504 to 65504, both in
the same unit. The exit code is 1 if the readings, the log or a survey's period are refused, 2 for a
wrong command line or a file that can't be read or written, and otherwise 0, even if segments are
flagged. If a failed save may have left the run in the log, the message says "the run may have been
saved". Once the disk works, pack the run again with `--skip-old`, which is right either way.

A reading takes 2 bytes if the logger keeps an even pace, and about 3 if it wavers. Half a year of
100 segments (26 million readings, 1.1 GB of CSV) packs into 53 MB in about 6 seconds, and a report
or a further run then takes 0.2 seconds. That needs 220 MB of memory, or about 1.8 GB if the pace
wavers at every reading (2.1 GB to pack all of that at once with `--skip-old`). A report also needs
about 120 bytes for each excursion. A survey is about as fast as a report, and needs 100 to 200 bytes
for each line that it prints.
The file's format is at the top of [src/log_format.stet](src/log_format.stet).

## If an export changes during `pack`
A file that's added to is packed as far as it went when `pack` began on it, and one that's renamed over
is packed as it was. If it's overwritten, `pack` takes one export whole, or else names the file, saves
nothing and exits with 2, so run it again. That goes for `< export.csv` too. To tell, it reads the file
a second time, and compares 64-bit checksums. These overwrites can't be noticed:
- One that's already under way when `pack` first reads the file. If the file was emptied first, it looks
  like one that's being added to, and just its start is packed, which may be "0 readings". If it wasn't,
  and the writer stalls, a mix may be packed, or refused with 1 for a row that's bad or out of order.
- One that leaves the first and last 4 KB as they were, and all that `pack` has read so far. The file
  is packed as `pack` finds it, up to its old size.
- Any behind a pipe, as in `cat export.csv | trayheat pack LOG`, or behind a standard input that's
  partly read already, or is open for writing too.

So it's safest to have the logger write a new file, and rename it over the old one.

## Packing an export that overlaps the log
A row is old if it isn't later than the last reading that its own segment has in the log.
`pack --skip-old` skips the old rows, and packs the rest. It's about as fast as `pack` without it.

    $ trayheat pack --skip-old daily.thl monday.csv
    packed 4 readings, skipped 0, and the log has 4
    $ cat > tuesday.csv <<END
    2027-01-04T09:01:00Z,T-02,70.01,70
    2027-01-04T09:02:00Z,T-01,41.5,70
    2027-01-04T09:02:00Z,T-02,73.4,70
    2027-01-05T09:00:00Z,T-02,68,70
    END
    $ trayheat pack --skip-old daily.thl tuesday.csv
    packed 2 readings, skipped 2, and the log has 6

Pack one export at a time, oldest first. Within a run, each segment's rows must still be in order with
no repeats, and a row that's bad or cut short still refuses the run, even if it's old.

An old row needn't match the log. But one that's over its limit is skipped only if the log's latest
reading of its segment, at or before that time, is at least as hot and has a limit that's no higher.
Otherwise the run is refused, since the report or a survey would miss that excursion, or make it look
cooler. A repeat of a packed row is never such a row. If the later time in the message is wrong, see
"Removing a wrong row". Otherwise take note of the excursion, and delete its rows from the export.

    $ echo 2027-01-04T09:01:00Z,T-01,95,70 | trayheat pack --skip-old daily.thl
    trayheat: daily.thl: segment T-01: the reading at 2027-01-04T09:01:00Z isn't later than the one at 2027-01-04T09:02:00Z, and skipping it would hide an excursion

Once a run is saved, each segment that had rows skipped at seconds for which the log has no reading of
it gets a line on standard error, in the report's order. The time is the segment's last before this
run. If that's wrong, remove its row and pack the export again. The exit code is still 0.

    $ echo 2027-01-04T09:01:00Z,T-01,41.4,70 | trayheat pack --skip-old daily.thl
    trayheat: daily.thl: segment T-01: skipped 1 row that the log doesn't have, before its reading at 2027-01-04T09:02:00Z
    packed 0 readings, skipped 1, and the log has 6

## Surveying a period
`survey LOG [--from TIME] [--to TIME] [--join MINUTES] [--gap MINUTES]` lists the segments to derate
in a period, starting with the one that was over its limit longest. Then it lists the gaps in which a
segment wasn't read, so that a dead sensor doesn't look all clear.

    $ cat > hour.csv <<END
    2027-01-04T08:50:00Z,T-01,75,70
    2027-01-04T09:10:00Z,T-01,68,70
    2027-01-04T09:25:00Z,T-01,73,70
    2027-01-04T09:30:00Z,T-01,69,70
    2027-01-04T09:45:00Z,T-01,66,70
    2027-01-04T09:05:00Z,T-03,40,70
    END
    $ trayheat pack hour.thl hour.csv
    packed 6 readings, and the log has 6
    $ trayheat survey hour.thl --from 2027-01-04T09:00:00Z --to 2027-01-04T10:00:00Z --gap 15
    Survey from 2027-01-04T09:00:00Z to 2027-01-04T10:00:00Z

    T-01: 1 excursion, 0:15:00 in all
      2027-01-04T09:00:00Z to 2027-01-04T09:30:00Z  0:15:00  peak 75, limit 70 (2 joined) (began earlier)

    T-03: no readings from 2027-01-04T09:05:00Z to 2027-01-04T10:00:00Z  0:55:00

    1 of 2 segments to derate, 1 with gaps

- The period includes `--from` and excludes `--to`. Without them, it starts at the log's earliest
  reading, and ends at the latest, which it includes. So give `--to` to see whether the whole logger
  has stopped. An excursion that crosses either end is cut there, and marked `(began earlier)` or
  `(went on later)`.
- Successive excursions with the same limit share a line if they're at most `--join` minutes apart.
  That's from 0 to 100000, and 30 by default. The cool time between them isn't counted.
- A gap is longer than `--gap` minutes. That's from 1 to 100000, and 5 by default. A gap still counts
  toward an excursion, whose line is then marked `(has a gap)`.
- For gaps alone, a reading of -460 or below counts as no reading. That's under absolute zero in any
  unit, so it's a sensor's failure code, such as -999. It's still packed and dumped, ends an excursion,
  and counts in choosing or refusing a period. Warmer codes, such as -127, aren't recognized.

## Removing a wrong row
Times aren't checked against this computer's clock. So a row dated 2072 for 2027 is packed, and then
every run that has its segment is refused. With `--skip-old`, that segment's rows are all skipped
instead, with a warning, and a survey shows a gap. A row over its limit then refuses the run, unless
the segment's last true reading was at least as hot, with a limit that's no higher.

To rebuild the log without the wrong row, name it by its segment and its time in UTC, as `dump` prints
them. No other `pack` may be running, and rebuilt.thl mustn't exist yet.

    $ echo 2072-01-04T09:05:00Z,T-01,41.4,70 | trayheat pack trays.thl
    packed 1 reading, and the log has 7
    $ trayheat dump trays.thl > all.csv &&
        grep -v '^2072-01-04T09:05:00Z,T-01,' all.csv > kept.csv &&
        trayheat pack rebuilt.thl kept.csv &&
        mv rebuilt.thl trays.thl
    packed 6 readings, and the log has 6
    $ echo 2027-01-04T09:05:00Z,T-01,41.4,70 | trayheat pack trays.thl
    packed 1 reading, and the log has 7

## What's proved
These hold whenever the code returns. They follow a reading from its line of CSV, through the file, to
the report or the survey. [src/meaning.stet](src/meaning.stet) says what a line means.

Two things are only tested throughout:
- **That a good run is accepted.** It's proved of each row, and of the check for an overlap, but not of
  the `pack` command as a whole.
- **What's printed on each line.** The rules below say what's found, and what gets a section or a line.
  That a line shows the right times, durations, peak, limit and marks is only tested. So are the order
  of the lines, that nothing else is printed, and the counts in `pack`'s summary.

The rules:
- **Line endings.** No reading is packed from a line with no ending. Such a line refuses the run,
  unless it's blank or has the column names. A line is read up to its ending, if it has one.
- **Reading a row.** A whole line that has a time, a name and two numbers in range is accepted,
  unless the name is bad or the time isn't later than its segment's last in the run. A line that's
  blank or has the column names is skipped, and any other is refused. A number is read exactly, with
  its sign and any number of places. That spaces outside a cell's quotes are dropped is only tested.
- **Rounding.** A reading is packed as the lowest 16-bit float that isn't below it. The limit is
  rounded down, by less than 2^-24. So a reading that's over its limit by any amount is still over.
  Each float's value, and which is the next one down, are only tested, on every finite 16-bit float.
- **Packing.** `pack` opens every file that it's given. It saves the run only if no line that it read
  was bad, and the run has every row that it read. It's only tested that it reads all of a file's
  lines, that it makes up no reading, and that it reads its command line correctly.
- **Appending.** Without `--skip-old`, each segment keeps all that it had, and gains just the run's
  readings. A run overlaps the log only if one of its readings isn't later than its segment's last.
  The file is replaced in one update, and no other code changes a file.
- **Skipping old rows.** With `--skip-old`, each segment keeps all that it had, and gains just the
  run's readings that are later. So if an export repeats the end of the log and goes on from there,
  the log has each reading once. If a skipped row was over its limit, the log shows its segment at that
  time as at least as hot, with a limit that's no higher. The check for an overlap refuses a run only to
  keep that true. The segments that would lose rows which the log doesn't have are found, each with the
  right count. That each then gets its warning is only tested.
- **The file.** Whatever log is written is accepted, and reads back with the same names, times,
  readings and limits. A segment's timestamps strictly increase. The header's record count matches
  the records in every file that's written, and in every file that's accepted. Writing readings in
  pairs gives the same bytes as writing them one by one.
- **Damage.** A file with a wrong signature, version or checksum is never reported on, surveyed or
  replaced.
- **Excursions.** Each packed reading over its limit lies in an excursion. Each excursion starts at
  such a reading, and its peak is its highest packed reading. It ends at the first reading that has
  cooled or has another limit, or else at the segment's last.
- **The report.** Every segment that had a row over its limit gets a section, with a line for each of
  its excursions. A section's total adds up the time from each packed reading over the limit to the
  segment's next. The last line counts the segments that have such a reading.
- **The survey.** Its period has every reading from `--from` until `--to`. Whatever `--join` and
  `--gap` are, a segment gets a section if it has a packed reading over its limit in the period, or any
  time over its limit there. The section's total is just that time, so the totals of adjoining periods
  that cover the log add up to the report's. If a segment has no packed reading above -460 in the
  period for longer than `--gap`, a gap that covers that stretch gets a line under its name. That -460
  is packed as itself is only tested. So are the lines within a section, which cut and join its
  excursions, the last line and reading the options.

## What's only tested
- The whole text of `report` and `dump`, against a plain model ([src/model.tests](src/model.tests)),
  with the rows split over files and runs, and with over a thousand segments or excursions. Nothing
  is proved of `dump`. A script checks every reading and excursion of half a year, on the built program.
- The whole text of `survey`, against the same model, on generated logs and periods, and on every
  half-minute period of a small log. A script checks surveys of half a year against the report.
- That overlapping exports give the same file, byte for byte, with `--skip-old` as when they're trimmed
  by hand, on generated exports and on half a year of them. The warnings are compared with the model's.
- That an export which is overwritten, added to or renamed over, before any of `pack`'s file operations,
  is packed whole or refused. A script tries that on the built program, and with `< export.csv`.
- After a kill, a power cut or a disk error, a run is all there or not at all. If it's there after a
  disk error, `pack` has said that it may be. Runs at the same time take turns.
- That damage changes the checksum, for each flipped bit and each cut of a small log. The checksum is
  checked each time that a log is read. A file that has a true checksum, but that `pack` didn't
  write, is tested to be refused or to give a sound log.
- That an input which is cut at any byte leaves the log as it was, or packs just its whole lines if
  the rest is skipped. A script runs the commands on this page, and checks what they print.
- Which names are bad, the messages and the exit codes, and that the code never panics or loops forever.
