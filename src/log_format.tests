import ./samples { Sample, log_of }
import ./segment { Reading }
import ./timestamp

// Builds a file with a true checksum, so that the checks behind that one are reached.
fn file_of(record_count: u64, directory: [u8], records: [u8]) -> List<u8> {
  sealed(concat([
    "THL",
    [u8(1)],
    record_count.le_bytes(),
    u64(directory.size).le_bytes(),
    directory,
    records,
  ]))
}

fn sealed(contents: [u8]) -> List<u8> { concat([contents, crc.crc32c(0, contents).le_bytes()]) }

// The segment "a" has four records in three streaks.
const entry: [u8] = [
  1, 'a', 4, 3,
  3, 3, 10,  // One after 1 second, with a new limit of 5 ticks.
  121, 4,    // Two more, 60 seconds apart.
  122,       // One more after 61 seconds.
]

const four_records: [u8] = [0x00, 0x3c, 0x00, 0x40, 0x00, 0x42, 0x00, 0x44]  // 1, 2, 3 and 4

test "the format, worked by hand" {
  var segment = Segment.new()
  for i, seconds in [0, 60, 120, 181] {
    packed = packing.round_up((i + 1) * temperature.ticks_per_degree)
    segment.add(Reading { time: timestamp.earliest + seconds, packed, limit: 5 })
  }

  var log = HeatLog.new()
  log.insert("a", segment)
  expect encode(log) == file_of(4, entry, four_records)
  expect encode(HeatLog.new()) == file_of(0, [], [])
}

test "decoding undoes encoding" (readings: List<Sample>) {
  log = log_of(readings)
  expect decode(encode(log)).segments.entry_list() == log.segments.entry_list()
}

test "a log that's cut short, lengthened or has any bit flipped is refused" {
  file = file_of(4, entry, four_records)
  for size in 0..file.size { expect decode(file[..size]) fails :not_a_log | :bad_checksum }
  expect decode(file + [0, 0]) fails :bad_checksum
  for bit in 0..8 * file.size {
    var damaged = copy file
    damaged[bit / 8] ^= u8(1) << (bit % 8)
    expected: Unreadable = match bit / 8 {
      0..=2 => :not_a_log
      3 => :unknown_version
      else => :bad_checksum
    }

    expect decode(damaged) fails problem and problem == expected
  }
}

test "a true checksum doesn't excuse a wrong count or a bad record" {
  expect decode(
    file_of(each(u64(0), 3, 5, u64.max_value()), entry, four_records)
  ) fails :wrong_count
  expect decode(file_of(4, entry, four_records[..6])) fails :wrong_count
  expect decode(file_of(5, entry, four_records + [0, 0])) fails :wrong_count
  expect decode(file_of(1, [1, 'a', 1, 1, 2], [0x00, 0x7e])) fails :bad_record
}

test "a true checksum doesn't excuse a bad directory" {
  expect decode(file_of(1, [1, 'a', 1, 1, 2], [0, 0])).record_count() == 1
  expect decode(file_of(1, [1, 'a', 1, 1, 0], [0, 0])) fails :bad_directory  // Time stands still.
  expect decode(file_of(1, [1, 'a', 1, 1, 3, 4], [0, 0])) fails :bad_directory  // A streak of two.
  expect decode(file_of(1, [1, 'a', 1, 2, 2], [0, 0])) fails :bad_directory  // A streak is missing.
  expect decode(file_of(1, [1, 0x1b, 1, 1, 2], [0, 0])) fails :bad_directory  // The name is ESC.
  expect decode(file_of(8, entry + entry, four_records + four_records)) fails :bad_directory
}

test "whatever is accepted under a true checksum is a sound log" (changes: List<(u8, u8)>) {
  file = file_of(4, entry, four_records)
  var contents = copy file[..file.size - checksum_size]
  for (at, byte) in changes.first_items(3) { contents[Int(at) % contents.size] = byte }
  log = decode(sealed(contents)) catch _ { return }
  expect decode(encode(log)) == log
  expect log.segments.values().sum(segment => segment.readings().size) == log.record_count()
}
