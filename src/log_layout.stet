// The bytes of each part of a log's file, for claims. A part's writer claims to append them,
// and its reader claims that if they come next, it gives that part back and moves past them.
part of log_format

// Whether the file is the one that stands for the log.
pub spec fn is_file_of(file: [u8], log: HeatLog) -> Bool {
  directory = directory_bytes(log.entries())
  is_sealed(file)
    and file.load_le64(record_count_at) == log.reading_count()
    and file.load_le64(directory_size_at) == directory.size
    and file[header_size..file.size - checksum_size] == directory + records_bytes(log.entries())
}

// Whether the file starts as a log of this version does, and ends with the checksum of the rest.
pub spec fn is_sealed(file: [u8]) -> Bool {
  file.size >= 24
    and file[..4] == ['T', 'H', 'L', 1]
    and file.load_le32(file.size - 4) == crc.crc32c_of(0, file[..file.size - 4])
}

spec fn are_parts_of(directory: [u8], records: [u8], entries: [MapEntry<Text, Segment>]) -> Bool {
  directory == directory_bytes(entries) and records == records_bytes(entries)
}

spec fn records_bytes(entries: [MapEntry<Text, Segment>]) -> List<u8> {
  entries.flat_map(entry => packing.records_of(entry.value.packed))
}

spec fn directory_bytes(entries: [MapEntry<Text, Segment>]) -> List<u8> {
  entries.flat_map(entry => entry_bytes(entry.key, entry.value))
}

spec fn entry_bytes(name: Str, segment: Segment) -> List<u8> {
  leb128.encoding(name.size)
    + name.bytes
    + leb128.encoding(segment.packed.size)
    + leb128.encoding(segment.streaks.size)
    + streaks_bytes(segment.streaks)
}

spec fn streaks_bytes(streaks: [Streak]) -> List<u8> {
  last = streaks.last() else return []
  before = streaks[..streaks.size - 1]
  streaks_bytes(before) + streak_bytes(last, last_limit(before))
}

spec fn last_limit(streaks: [Streak]) -> Temperature { streaks.last()?.limit else 0 }

spec fn streak_bytes(streak: Streak, limit_before: Temperature) -> List<u8> {
  if streak.limit != limit_before {
    flagged_bytes(streak.interval, true)
      + flagged_bytes(streak.count, true)
      + leb128.encoding(Int(leb128.zigzag(streak.limit)))
  } else if streak.count > 1 {
    flagged_bytes(streak.interval, true) + flagged_bytes(streak.count, false)
  } else {
    flagged_bytes(streak.interval, false)
  }
}

spec fn flagged_bytes(number: Span, flag: Bool) -> List<u8> {
  leb128.encoding(2 * number + Int(flag))
}

// The bytes of the streak at `at` come right after those of the streaks before it.
proof fn next_streak(streaks: [Streak], at: Int) {
  require 0 <= at < streaks.size
  claim streaks_bytes(streaks[..at + 1])
    == streaks_bytes(streaks[..at]) + streak_bytes(streaks[at], last_limit(streaks[..at]))
  claim streaks_bytes(streaks).starts_with(streaks_bytes(streaks[..at + 1]))

  if at + 1 < streaks.size { next_streak(streaks[..streaks.size - 1], at) }
}

// The first segment's entry and records come before all the others'.
proof fn first_segment(entries: [MapEntry<Text, Segment>]) {
  require entries.size > 0
  claim directory_bytes(entries)
    == entry_bytes(entries[0].key, entries[0].value) + directory_bytes(entries[1..])
  claim records_bytes(entries)
    == packing.records_of(entries[0].value.packed) + records_bytes(entries[1..])
}
