// The readings of every segment, as they're held in memory.
import ./segment { OutOfOrder, Reading, Segment, all_before }
import ./timestamp { Seconds }

// A name is printed as it is, so it can't have control characters.
pub type Name = Text where not it.is_blank() and not it.chars.any(c => c.is_unsafe_to_print())

// Segments are in the order in which they were first seen. A key is checked as a Name when it's
// added. If that were its type, every row's lookup would copy and check it again.
pub type HeatLog { pub readonly segments: Map<Text, Segment> = Map() }
  // A file with any other name would be refused as damaged, along with all of its readings.
  claim every name, _ in @segments { Name.of(name) is not none }

// A new segment's name isn't a Name.
pub data BadName {}

// The new readings of the segment `name` don't all come after those that it has.
pub data Overlap { name: Text, cause: OutOfOrder }

pub spec fn HeatLog.reading_count(self) -> Int {
  @segments.values().sum(segment => segment.packed.size)
}

pub fn HeatLog.new() -> HeatLog { HeatLog {} }

pub spec fn HeatLog.entries(self) -> [MapEntry<Text, Segment>] { @segments.entry_list() }

// The readings of the segment `name`, oldest first. It has none if it isn't in the log.
pub spec fn HeatLog.history(self, name: Text) -> [Reading] {
  if @segments.get(name) is some(segment) { segment.history() } else { [] }
}

// Each reading is one record of the file.
pub fn HeatLog.record_count(self) -> Size {
  claim result == @reading_count()

  var count = 0
  for _, segment in @segments { count += segment.packed.size }
  count
}

// Returns the times of the earliest and the latest reading of any segment, or none if there are no
// readings.
pub fn HeatLog.time_range(self) -> (Seconds, Seconds)? {
  claim every _, segment in @segments {
    every reading in segment.history() {
      result is some((earliest, latest)) and earliest <= reading.time <= latest
    }
  }

  var range: (Seconds, Seconds)? = none
  for _, segment in @segments {
    (first, last) = segment.time_range() else continue
    (earliest, latest) = range else (first, last)
    range = (min(earliest, first), max(latest, last))
  }

  range
}

// Adds a reading to the segment `name`, which may be new.
pub fn HeatLog.add(edit self, name: Str, reading: Reading) fails BadName | Overlap {
  claim succeeds == (Name.of(name) is not none and all_before((old self).history(name), [reading]))
  claim if succeeds { @is_after_adding(old self, name, reading) }

  edit segment = @segments.get_or_insert_by(name, () => new_segment(name))
  segment.add(reading) catch cause { fail Overlap { name, cause } }
}

// Whether this is the log `before`, with just one more reading at the end of the segment `name`.
pub spec fn HeatLog.is_after_adding(self, before: HeatLog, name: [u8], reading: Reading) -> Bool {
  every other: Text {
    @history(other) == before.history(other) + if other == name { [reading] } else { [] }
  }
}

fn new_segment(name: Str) -> Segment {
  if Name.of(name) is none { fail BadName {} }
  Segment.new()
}

// Adds a whole segment that the log doesn't have yet.
pub fn HeatLog.insert(edit self, name: Name, take segment: Segment) {
  proved require not @segments.has(name)

  @segments[name] = segment
}

// Adds the readings of a later run. If it fails, some may have been added.
pub fn HeatLog.append(edit self, later: HeatLog) {
  claim if succeeds { @is_after_appending(old self, later) }

  // A run is refused just when one of its readings isn't later than one that its segment had.
  claim succeeds
    == every name, added in later.segments { all_before((old self).history(name), added.history()) }

  for name, added in later.segments {
    invariant every other: Text {
      @history(other)
        == (old self).history(other) + if _rest.has(other) { [] } else { later.history(other) }
    }

    invariant every other, segment in later.segments {
      _rest.has(other) or all_before((old self).history(other), segment.history())
    }

    edit kept = @segments.get_or_insert(name, Segment.new())
    kept.append(added) catch cause { fail Overlap { name, cause } }
  }
}

// Whether every segment has all that it had before, then all of the run's readings, and no others.
pub spec fn HeatLog.is_after_appending(self, before: HeatLog, run: HeatLog) -> Bool {
  every name: Text { @history(name) == before.history(name) + run.history(name) }
}

// Whether every segment still starts with all that it had before.
pub spec fn HeatLog.extends(self, before: HeatLog) -> Bool {
  every name: Text { before.history(name).is_prefix_of(@history(name)) }
}
