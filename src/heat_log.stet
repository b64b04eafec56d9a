// The readings of every segment, as they're held in memory.
import ./segment { Segment }

// A name is printed as it is, so it can't have control characters.
pub type Name = Text where not it.is_blank() and not it.chars.any(c => c.is_unsafe_to_print())

// Segments are in the order in which they were first seen. A key is checked as a Name when it's
// added. If that were its type, every row's lookup would copy and check it again.
pub data HeatLog { segments: Map<Text, Segment> = Map() }

// The new readings of the segment `name` don't all come after those that it has.
pub data Overlap { name: Text, cause: segment.OutOfOrder }

pub spec fn HeatLog.reading_count(self) -> Int { @segments.values().sum(each => each.packed.size) }

// Each reading is one record of the file.
pub fn HeatLog.record_count(self) -> Size {
  claim result == @reading_count()

  var count = 0
  for _, each in @segments { count += each.packed.size }
  count
}

// Adds the readings of a later run. If it fails, some may have been added.
pub fn HeatLog.append(edit self, later: HeatLog) {
  for name, added in later.segments {
    edit kept = @segments.get_or_insert(name, Segment.new())
    for reading in added.readings() {
      kept.add(reading) catch cause { fail Overlap { name, cause } }
    }
  }
}
