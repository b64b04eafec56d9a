// The report of the segments whose cable fill must be derated.
import ./excursions { Excursion }
import ./heat_log { HeatLog }
import ./meaning
import ./segment { Reading, Segment }
import ./time_over
import ./wording

data Flagged { name: Str, excursions: List<Excursion> }

// Returns the segments that went over their limits, in the order of their names.
fn flagged_in(log: HeatLog) -> List<Flagged> {
  claim every name, segment in log.segments {
    if went_over(segment.history()) {
      any flagged in result { flagged.is_about(name, segment.history()) }
    }
  }

  // No other segment is flagged, and none is flagged twice.
  claim result.size == over_count(log.entries())

  var all = List<Flagged>()
  spec var done = 0
  for name, segment in log.segments {
    invariant done == log.segments.size - _rest.size()
      and all.size == over_count(log.entries()[..done])

    found = excursions.find(segment.readings())
    if not found.is_empty() { all.push(Flagged { name, excursions: found }) }
    spec done += 1
  }

  all.sort_by(flagged => flagged.name)
  all
}

spec fn Flagged.is_about(self, name: Str, readings: [Reading]) -> Bool {
  @name == name
    and excursions.account_for(@excursions, readings)
    and time_over.is_all_in(@excursions, readings)
}

pub spec fn went_over(readings: [Reading]) -> Bool {
  any reading in readings { excursions.is_over(reading) }
}

spec fn over_count(entries: [MapEntry<Text, Segment>]) -> Int {
  entries.count(entry => went_over(entry.value.history()))
}

// Whether the page has a section under this name, with the excursions of these readings.
pub spec fn flags(page: [u8], name: Str, readings: [Reading]) -> Bool {
  any flagged: Flagged {
    flagged.is_about(name, readings) and has_section(page, flagged)
  }
}

// Whether the page flags the segment of each row in the log that was over its limit as it was
// written, before any rounding.
pub spec fn misses_nothing(page: [u8], log: HeatLog) -> Bool {
  every line: List<u8> {
    if meaning.row_in(line) is some(row)
        and row.measured.is_above(row.limit)
        and meaning.has_line(log, line) {
      flags(page, row.name, log.history(row.name))
    }
  }
}

pub fn text(log: HeatLog) -> Text {
  claim misses_nothing(result, log)
  claim every name, segment in log.segments {
    if went_over(segment.history()) { flags(result, name, segment.history()) }
  }

  // The last line says how many segments went over.
  claim result.ends_with(
    decimal_with_commas(over_count(log.entries()))
      + " of {log.segments.size.with_noun("segment", "segments")} to derate\n"
  )

  prove every line: List<u8> {
    if meaning.row_in(line) is some(row)
        and row.measured.is_above(row.limit)
        and meaning.has_line(log, line) {
      went_over(log.history(row.name))
    }
  } by {
    if meaning.row_in(line) is some(row) {
      prove every reading in log.history(row.name) {
        if row.is_packed_as(reading) { excursions.is_over(reading) }
      } by {
        meaning.stays_over(row, reading)
      }
    }
  }

  all = flagged_in(log)
  var out = ""
  for at, flagged in all {
    invariant every earlier in all[..at] { has_section(out, earlier) }

    out.add(section(flagged))
  }

  segments = log.segments.size.with_noun("segment", "segments")
  out.add("{all.size.with_commas()} of {segments} to derate\n")
  out
}

fn section(flagged: Flagged) -> Text {
  claim result.starts_with("{flagged.name}: ")
  claim result.starts_with(
    wording.heading(flagged.name, flagged.excursions.size, time_over.total_of(flagged.excursions))
  )

  claim every excursion in flagged.excursions { has_line(result, excursion) }

  total = flagged.excursions.sum(excursion => excursion.end - excursion.start)
  var out = wording.heading(flagged.name, flagged.excursions.size, total)
  for at, excursion in flagged.excursions {
    invariant every earlier in flagged.excursions[..at] { has_line(out, earlier) }

    out.add(excursion_line(excursion))
  }

  out.add("\n")
  out
}

fn excursion_line(excursion: Excursion) -> Text {
  var out = wording.figures(excursion, excursion.end - excursion.start)
  if excursion.may_be_rounding() { out.add(wording.rounding_mark) }
  out.add(wording.ending_mark(excursion.ending))
  out.add("\n")
  out
}

spec fn has_section(page: [u8], flagged: Flagged) -> Bool {
  section(flagged) returns _ and page.contains(section(flagged))
}

spec fn has_line(page: [u8], excursion: Excursion) -> Bool {
  excursion_line(excursion) returns _ and page.contains(excursion_line(excursion))
}
