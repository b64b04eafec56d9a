// The survey of a period: the segments to derate, worst first, and those that went unread.
import ./gaps { Gap }
import ./heat_log { HeatLog }
import ./period { Period }
import ./survey_lines { Line }
import ./timestamp
import ./wording

// Excursions are joined if they're at most `join` apart. A gap is longer than `gap`.
pub data Tolerance { join_seconds: Size, gap_seconds: Size }

// What was found for one segment.
data Findings { name: Str, lines: List<Line>, seconds_over: Int, gaps: List<Gap> }

pub fn text(log: HeatLog, period: Period, tolerance: Tolerance) -> Text {
  var all = findings_in(log, period, tolerance)
  var out = "Survey from {timestamp.text(period.start)} to {timestamp.text(period.end)}\n\n"
  all.sort_by(found => (-found.seconds_over, found.name))
  add_sections(edit out, all)
  all.sort_by(found => found.name)
  add_gaps(edit out, all)

  to_derate = all.count(found => not found.lines.is_empty()).with_commas()
  with_gaps = all.count(found => not found.gaps.is_empty()).with_commas()
  segments = log.segments.size.with_noun("segment", "segments")
  out.add("{to_derate} of {segments} to derate, {with_gaps} with gaps\n")
  out
}

fn findings_in(log: HeatLog, period: Period, tolerance: Tolerance) -> List<Findings> {
  var all = List<Findings>()
  for name, each in log.segments {
    readings = each.readings()
    lines = survey_lines.find(readings, period, tolerance.join_seconds)
    all.push(Findings {
      name,
      seconds_over: lines.sum(line => line.seconds_over),
      lines,
      gaps: gaps.find(readings, period, tolerance.gap_seconds),
    })
  }

  all
}

fn add_sections(edit out: Text, all: [Findings]) {
  for found in all {
    if not found.lines.is_empty() { out.add(section(found)) }
  }
}

fn section(found: Findings) -> Text {
  var out = wording.heading(found.name, found.lines.size, found.seconds_over)
  for line in found.lines { out.add(excursion_line(line, found.gaps)) }
  out.add("\n")
  out
}

fn excursion_line(line: Line, unread: [Gap]) -> Text {
  outline = line.outline
  var out = wording.figures(outline, line.seconds_over)
  if line.count > 1 { out.add(" ({line.count.with_commas()} joined)") }
  if line.began_earlier { out.add(" (began earlier)") }
  if gaps.overlap(unread, outline.start, outline.end) { out.add(" (has a gap)") }
  if outline.may_be_rounding() { out.add(wording.rounding_mark) }
  out.add(if line.went_on_later { " (went on later)" } else { wording.ending_mark(outline.ending) })
  out.add("\n")
  out
}

fn add_gaps(edit out: Text, all: [Findings]) {
  for found in all {
    for gap in found.gaps { out.add(gap_line(found.name, gap)) }
  }

  if all.any(found => not found.gaps.is_empty()) { out.add("\n") }
}

fn gap_line(name: Str, gap: Gap) -> Text {
  (start, end) = (timestamp.text(gap.start), timestamp.text(gap.end))
  "{name}: no readings from {start} to {end}  {wording.duration(gap.end - gap.start)}\n"
}
