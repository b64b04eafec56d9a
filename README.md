# trayheat

Packs the temperatures along cable tray segments into a small binary log, and reports the segments
that went over their limits, whose cable fill must be derated. Readings are stored as 16-bit floats
and always rounded upward, so packing can't hide an excursion.

## Running it
Build it with `stet build -o tmp/trayheat`, and put that file on your PATH.

    $ cat > monday.csv <<END
    time,segment,temperature,limit
    2027-01-04T09:00:00Z,T-01,41.2,70
    2027-01-04T09:00:00Z,T-02,69.5,70
    2027-01-04T09:01:00Z,T-02,70.01,70
    2027-01-04T09:02:00Z,T-02,73.4,70
    END
    $ trayheat pack trays.thl monday.csv
    packed 4 readings, and the log has 4
    $ echo 2027-01-04T09:03:00Z,T-02,68,70 | trayheat pack trays.thl
    packed 1 reading, and the log has 5
    $ trayheat report trays.thl
    T-02: 1 excursion, 0:02:00 in all
      2027-01-04T09:01:00Z to 2027-01-04T09:03:00Z  0:02:00  peak 73.4375, limit 70

    1 of 2 segments to derate

- `pack LOG [FILES...]` adds the rows of the files, or of standard input, and creates the log if it's
  missing. A bad row, or one that isn't later than its segment's last, refuses the whole run.
- `report LOG` lists each excursion, from its first reading over the limit to the next that isn't.
- `dump LOG` prints the packed readings as CSV.

Times are RFC 3339, with a zone. Temperatures and limits are decimals from -65504 to 65504, both in
the same unit. The exit code is 1 if the readings or the log are refused, 2 for a wrong command line
or a file that can't be read or written, and otherwise 0, even if segments are flagged.

A reading takes 2 bytes if the logger keeps an even pace, and about 3 if it wavers. Half a year of
100 segments (26 million readings, 1.1 GB of CSV) packs into 53 MB in about 6 seconds, and a report
or a further run then takes 0.2 seconds. That needs 220 MB of memory, or up to 1.5 GB if the pace
wavers. The file's format is at the top of [src/log_format.stet](src/log_format.stet).

## What's proved
These hold whenever the code returns. That it never panics is only tested.
- However many decimal places a number has, reading it gives the nearest multiples of 2^-24 on each
  side. Its sign and whole part, which numbers are accepted, and splitting a row are only tested.
- A packed reading decodes to no less than the reading, and the float one step down decodes to less.
  Decoding and stepping are tested, on every finite 16-bit float.
- Writing packed readings in pairs gives the same bytes as writing them one by one.
- A reading over its limit is still over once it's packed and added to its segment, and a segment
  with such a reading is in the list that the report prints. Each such reading lies in an excursion
  whose peak is at least as high. Just where an excursion ends, and the report's text, are only tested.
- A segment's timestamps strictly increase, and it refuses only a reading that would break that.
- The header's record count matches the records in every file that's written, and in every file
  that's accepted.

## What's only tested
- A log reads back as it was written, and appending a run keeps all that the log had.
- After a kill, a power cut or a disk error, a run is all there or not at all. Runs at the same time
  take turns.
- A damaged log is refused. Its checksum is checked each time that it's read.
