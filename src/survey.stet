// The survey of a period: the segments to derate, worst first, and those that went unread.
import ./excursions
import ./gaps { Gap }
import ./heat_log { HeatLog }
import ./period { Period }
import ./segment { Reading }
import ./survey_lines { Line }
import ./time_over
import ./timestamp
import ./wording

// Excursions are joined if they're at most `join_seconds` apart. A gap is over `gap_seconds`.
pub data Tolerance { join_seconds: Size, gap_seconds: Size }

// What was found for one segment.
data Findings { name: Str, lines: List<Line>, seconds_over: Int, gaps: List<Gap> }

pub fn text(log: HeatLog, period: Period, tolerance: Tolerance) -> Text {
  claim every name, segment in log.segments {
    any found: Findings {
      found.is_about(name, segment.history(), period, tolerance) and shows(result, found)
    }
  }

  var all = findings_in(log, period, tolerance)
  var out = "Survey from {timestamp.text(period.start)} to {timestamp.text(period.end)}\n\n"
  all.sort_by(found => (-found.seconds_over, found.name))
  add_sections(edit out, all)
  all.sort_by(found => found.name)
  add_gaps(edit out, all)

  to_derate = all.count(found => not found.lines.is_empty()).with_commas()
  with_gaps = all.count(found => not found.gaps.is_empty()).with_commas()
  segments = log.segments.size.with_noun("segment", "segments")
  out.add("{to_derate} of {segments} to derate, {with_gaps} with gaps\n")
  out
}

fn findings_in(log: HeatLog, period: Period, tolerance: Tolerance) -> List<Findings> {
  claim every name, segment in log.segments {
    any found in result { found.is_about(name, segment.history(), period, tolerance) }
  }

  var all = List<Findings>()
  for name, segment in log.segments {
    readings = segment.readings()
    lines = survey_lines.find(readings, period, tolerance.join_seconds)
    all.push(Findings {
      name,
      seconds_over: lines.sum(line => line.seconds_over),
      lines,
      gaps: gaps.find(readings, period, tolerance.gap_seconds),
    })
  }

  all
}

// Whether there's a line if a reading in the period is over its limit, and the time over and the
// gaps are just those that the readings have.
spec fn Findings.is_about(
  self,
  name: Str,
  readings: [Reading],
  period: Period,
  tolerance: Tolerance,
) -> Bool {
  @name == name
    and (every reading in readings {
      if excursions.is_over(reading) and period.has(reading.time) { not @lines.is_empty() }
    })
    and @seconds_over == time_over.between(readings, period.start, period.end)
    and (@seconds_over == 0 or not @lines.is_empty())
    and gaps.account_for(@gaps, readings, period, tolerance.gap_seconds)
}

spec fn shows(page: [u8], found: Findings) -> Bool {
  has_section(page, found) and has_gaps(page, found)
}

spec fn has_section(page: [u8], found: Findings) -> Bool {
  found.lines.is_empty() or (section(found) returns _ and page.contains(section(found)))
}

spec fn has_gaps(page: [u8], found: Findings) -> Bool {
  every gap in found.gaps { has_gap(page, found.name, gap) }
}

spec fn has_gap(page: [u8], name: Str, gap: Gap) -> Bool {
  gap_line(name, gap) returns _ and page.contains(gap_line(name, gap))
}

fn add_sections(edit out: Text, all: [Findings]) {
  claim every found in all { has_section(out, found) }

  for found in all {
    if not found.lines.is_empty() { out.add(section(found)) }
  }
}

fn section(found: Findings) -> Text {
  claim result.starts_with(wording.heading(found.name, found.lines.size, found.seconds_over))

  var out = wording.heading(found.name, found.lines.size, found.seconds_over)
  for line in found.lines { out.add(excursion_line(line, found.gaps)) }
  out.add("\n")
  out
}

fn excursion_line(line: Line, unread: [Gap]) -> Text {
  outline = line.outline
  var out = wording.figures(outline, line.seconds_over)
  if line.count > 1 { out.add(" ({line.count.with_commas()} joined)") }
  if line.began_earlier { out.add(" (began earlier)") }
  if gaps.any_during(unread, outline.start, outline.end) { out.add(" (has a gap)") }
  if outline.may_be_rounding() { out.add(wording.rounding_mark) }
  out.add(if line.went_on_later { " (went on later)" } else { wording.ending_mark(outline.ending) })
  out.add("\n")
  out
}

fn add_gaps(edit out: Text, all: [Findings]) {
  claim out.starts_with(old out)
  claim every found in all { has_gaps(out, found) }

  for at, found in all {
    invariant out.starts_with(old out) and every earlier in all[..at] { has_gaps(out, earlier) }

    for gap in found.gaps { out.add(gap_line(found.name, gap)) }
  }

  if all.any(found => not found.gaps.is_empty()) { out.add("\n") }
}

fn gap_line(name: Str, gap: Gap) -> Text {
  claim result.starts_with("{name}: no readings from ")

  (start, end) = (timestamp.text(gap.start), timestamp.text(gap.end))
  "{name}: no readings from {start} to {end}  {wording.duration(gap.end - gap.start)}\n"
}
