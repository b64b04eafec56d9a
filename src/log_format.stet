// The log's file format. Numbers of a fixed size are little-endian, and varints are LEB128.
//
//   4 bytes    "THL" and the format's version, which is 1
//   8 bytes    the number of records
//   8 bytes    the size of the directory in bytes
//   directory  an entry for each segment
//   records    a 16-bit float for each reading, segment by segment in the directory's order
//   4 bytes    the CRC-32C of all that comes before
//
// An entry has the size of the segment's name, the name in UTF-8, its number of records, its number
// of streaks, and then each streak (see segment.Streak):
//
//   varint   twice its interval in seconds, plus 1 if the next line follows. Else its count is 1
//   varint   twice its count, plus 1 if the next line follows. Else its limit is unchanged
//   varint   its limit in ticks, zigzag-encoded. The limit before a segment's first streak is 0
//
// A segment's first interval is counted from one second before the year 0.
part log_layout

import crc
import cursor { Cursor }
import leb128
import ./heat_log { HeatLog, Name }
import ./packing
import ./segment { Streak, Segment, Span }
import ./temperature { Temperature }

const signature: [u8] = "THL"
const version: u8 = 1
const record_count_at = 4
const directory_size_at = 12
const header_size = 20
const checksum_size = 4

pub table Unreadable | message: Str {
  not_a_log          | "it isn't a tray heat log"
  unknown_version    | "it's in a version of the format that this program doesn't know"
  bad_checksum       | "the log is damaged or incomplete: its checksum is wrong"
  wrong_count        | "the log is damaged: its record count doesn't match its records"
  bad_directory      | "the log is damaged: its list of segments is invalid"
  bad_record         | "the log is damaged: a reading isn't a finite number"
}

// Whether the header's record count is `count`, and the file has just that many records.
spec fn has_records(file: [u8], count: Int) -> Bool {
  file.size >= header_size
    and file.load_le64(record_count_at) == count
    and file.size == header_size + file.load_le64(directory_size_at) + 2 * count + checksum_size
}

pub fn encode(log: HeatLog) -> List<u8> {
  claim has_records(result, log.reading_count())
  claim is_file_of(result, log)

  directory = directory_of(log)
  record_count = log.record_count()
  var file = List<u8>()
  file.reserve(header_size + directory.size + 2 * record_count + checksum_size)
  file.extend(signature)
  file.push(version)
  file.put_le64(u64(record_count))
  file.put_le64(u64(directory.size))
  file.extend(directory)
  put_records(edit file, log)
  file.put_le32(crc.crc32c(0, file))
  file
}

fn directory_of(log: HeatLog) -> List<u8> {
  claim result == directory_bytes(log.entries())

  var directory = List<u8>()
  for name, segment in log.segments { put_entry(edit directory, name, segment) }
  directory
}

fn put_records(edit out: List<u8>, log: HeatLog) {
  claim out.size == old out.size + 2 * log.reading_count()
  claim out == old out + records_bytes(log.entries())

  for _, segment in log.segments { packing.put_in_pairs(edit out, segment.packed) }
}

fn put_entry(edit out: List<u8>, name: Str, segment: Segment) {
  claim out == old out + entry_bytes(name, segment)

  cursor.put_length_prefixed(edit out, name)
  leb128.put(edit out, u64(segment.packed.size))
  put_streaks(edit out, segment.streaks)
}

fn put_streaks(edit out: List<u8>, streaks: [Streak]) {
  claim out == old out + leb128.encoding(streaks.size) + streaks_bytes(streaks)

  leb128.put(edit out, u64(streaks.size))
  var limit: Temperature = 0
  for at, streak in streaks {
    invariant limit == last_limit(streaks[..at])

    put_streak(edit out, streak, limit)
    limit = streak.limit
  }
}

fn put_streak(edit out: List<u8>, streak: Streak, limit_before: Temperature) {
  claim out == old out + streak_bytes(streak, limit_before)

  has_limit = streak.limit != limit_before
  has_count = has_limit or streak.count > 1
  leb128.put(edit out, u64(2 * streak.interval + Int(has_count)))
  if has_count { leb128.put(edit out, u64(2 * streak.count + Int(has_limit))) }
  if has_limit { leb128.put_zigzag(edit out, streak.limit) }
}

pub fn decode(file: [u8]) -> HeatLog fails Unreadable {
  claim if succeeds {
    is_sealed(file) and has_records(file, result.reading_count())
  }

  // A log's file is always accepted, and gives back that log.
  claim every written: HeatLog {
    if is_file_of(file, written) { succeeds and result.entries() == written.entries() }
  }

  check_envelope(file)
  body = file[header_size..file.size - checksum_size]
  directory_size = Size.of(file.load_le64(directory_size_at)) else fail :bad_directory
  if directory_size > body.size { fail :bad_directory }

  log = read_segments(body[..directory_size], body[directory_size..])
  if file.load_le64(record_count_at) != u64(log.record_count()) { fail :wrong_count }
  log
}

// Checks the signature, the version and the checksum.
fn check_envelope(file: [u8]) fails Unreadable {
  claim succeeds == is_sealed(file)

  if not file.starts_with(signature) { fail :not_a_log }
  if file.get(signature.size) is some(found) and found != version { fail :unknown_version }
  end = file.size - checksum_size
  if end < header_size or file.load_le32(end) != crc.crc32c(0, file[..end]) { fail :bad_checksum }
}

fn read_segments(all_entries: [u8], all_records: [u8]) -> HeatLog fails Unreadable {
  claim if succeeds { all_records.size == 2 * result.reading_count() }
  claim every written: HeatLog {
    if are_parts_of(all_entries, all_records, written.entries()) {
      succeeds and result.entries() == written.entries()
    }
  }

  var log = HeatLog.new(), directory = cursor.new(all_entries), records = all_records
  while not directory.is_at_end() {
    invariant all_records.size == 2 * log.reading_count() + records.size
    invariant every written: HeatLog {
      if are_parts_of(all_entries, all_records, written.entries()) {
        log.segments.size <= written.segments.size
          and log.entries() == written.entries()[..log.segments.size]
          and are_parts_of(directory.rest, records, written.entries()[log.segments.size..])
      }
    }

    prove every written: HeatLog {
      if are_parts_of(all_entries, all_records, written.entries()) {
        written.entries().get(log.segments.size) is some(next)
          and Name.of(next.key) is not none
          and not log.segments.has(next.key)
          and directory.rest
            == entry_bytes(next.key, next.value)
              + directory_bytes(written.entries()[log.segments.size + 1..])
          and records
            == packing.records_of(next.value.packed)
              + records_bytes(written.entries()[log.segments.size + 1..])
      }
    } by {
      first_segment(written.entries()[log.segments.size..])
    }

    (name, count, streaks) = read_entry(edit directory) catch _ { fail :bad_directory }
    if log.segments.has(name) { fail :bad_directory }
    if count > records.size / 2 { fail :wrong_count }
    packed = packing.read_all(records[..2 * count]) else fail :bad_record
    segment = Segment.of_streaks(streaks, packed) else fail :bad_directory
    log.insert(name, segment)
    records = records[2 * count..]
  }

  if not records.is_empty() { fail :wrong_count }
  log
}

// Returns a segment's name, its number of records and its streaks.
fn read_entry(edit directory: Cursor) -> (Name, Size, List<Streak>) {
  claim every name: Name {
    every segment: Segment {
      if (old directory.rest).starts_with(entry_bytes(name, segment)) {
        succeeds
          and result.0 == name
          and result.1 == segment.packed.size
          and result.2 == segment.streaks
          and old directory.rest == entry_bytes(name, segment) + directory.rest
      }
    }
  }

  text = directory.length_prefixed().utf8() else fail Unreadable.bad_directory
  name = Name.of(text) else fail Unreadable.bad_directory
  record_count = directory.varint_size()
  (name, record_count, read_streaks(edit directory))
}

fn read_streaks(edit directory: Cursor) -> List<Streak> {
  claim every written: List<Streak> {
    if (old directory.rest).starts_with(leb128.encoding(written.size) + streaks_bytes(written)) {
      succeeds
        and result == written
        and old directory.rest
          == leb128.encoding(written.size) + streaks_bytes(written) + directory.rest
    }
  }

  count = directory.varint_size()
  var streaks = List<Streak>(), limit: Temperature = 0
  for at in 0..count {
    invariant limit == last_limit(streaks)
    invariant every written: List<Streak> {
      if (old directory.rest).starts_with(leb128.encoding(written.size) + streaks_bytes(written)) {
        count == written.size
          and streaks == written[..at]
          and old directory.rest
            == leb128.encoding(count) + streaks_bytes(written[..at]) + directory.rest
      }
    }

    prove every written: List<Streak> {
      if (old directory.rest).starts_with(leb128.encoding(written.size) + streaks_bytes(written)) {
        directory.rest.starts_with(streak_bytes(written[at], limit))
          and streaks_bytes(written[..at + 1])
            == streaks_bytes(streaks) + streak_bytes(written[at], limit)
      }
    } by {
      next_streak(written, at)
    }

    streak = read_streak(edit directory, limit)
    limit = streak.limit
    streaks.push(streak)
  }

  streaks
}

fn read_streak(edit directory: Cursor, limit_before: Temperature) -> Streak {
  claim every streak: Streak {
    if (old directory.rest).starts_with(streak_bytes(streak, limit_before)) {
      succeeds
        and result == streak
        and old directory.rest == streak_bytes(streak, limit_before) + directory.rest
    }
  }

  (interval, has_count) = read_flagged(edit directory)
  (count, has_limit) = if has_count { read_flagged(edit directory) } else { (1, false) }
  if not has_limit { return Streak { interval, count, limit: limit_before } }
  limit = Temperature.of(directory.zigzag_varint()) else fail Unreadable.bad_directory
  Streak { interval, count, limit }
}

// Reads a number that has a flag in its lowest bit.
fn read_flagged(edit directory: Cursor) -> (Span, Bool) {
  claim every number: Span {
    every flag: Bool {
      if (old directory.rest).starts_with(flagged_bytes(number, flag)) {
        succeeds
          and result == (number, flag)
          and old directory.rest == flagged_bytes(number, flag) + directory.rest
      }
    }
  }

  word = directory.varint()
  number = Span.of(word / 2) else fail Unreadable.bad_directory
  (number, word % 2 == 1)
}
