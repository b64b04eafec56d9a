// The report of the segments whose cable fill must be derated.
import ./excursions { Excursion }
import ./heat_log { HeatLog }
import ./packing
import ./segment { Segment }
import ./temperature
import ./timestamp

data Flagged { name: Str, excursions: List<Excursion> }

// Returns the segments that went over their limits, in the order of their names.
fn flagged_in(log: HeatLog) -> List<Flagged> {
  claim every name, each in log.segments {
    if went_over(each) {
      any flagged in result { flagged.name == name }
    }
  }

  var all = List<Flagged>()
  for name, each in log.segments {
    found = excursions.find(each.readings())
    if not found.is_empty() { all.push(Flagged { name, excursions: found }) }
  }

  all.sort_by(flagged => flagged.name)
  all
}

spec fn went_over(tray: Segment) -> Bool {
  any i in 0..tray.packed.size {
    packing.decode(tray.packed[i]) > segment.limits_of(tray.runs)[i]
  }
}

pub fn text(log: HeatLog) -> Text {
  all = flagged_in(log)
  var out = ""
  for flagged in all {
    count = flagged.excursions.size.with_noun("excursion", "excursions")
    total = flagged.excursions.sum(excursion => excursion.end - excursion.start)
    out.add("{flagged.name}: {count}, {duration_text(total)} in all\n")
    for excursion in flagged.excursions { add_excursion(edit out, excursion) }
    out.add("\n")
  }

  segments = log.segments.size.with_noun("segment", "segments")
  out.add("{all.size.with_commas()} of {segments} to derate\n")
  out
}

fn add_excursion(edit out: Text, excursion: Excursion) {
  out.add("  {timestamp.text(excursion.start)} to {timestamp.text(excursion.end)}")
  out.add("  {duration_text(excursion.end - excursion.start)}")
  out.add("  peak {temperature.exact_text(excursion.peak)}")
  out.add(", limit {temperature.limit_text(excursion.limit)}")
  if excursion.may_be_rounding() { out.add(" (within rounding of the limit)") }
  out.add(match excursion.ending {
    :cooled => "\n"
    :limit_changed => " (until the limit changed)\n"
    :ongoing => " (still over at the last reading)\n"
  })
}

// Writes hours, minutes and seconds, as in 26:05:00.
fn duration_text(seconds: Int) -> Text {
  "{seconds / 3600}:{(seconds / 60 % 60).zero_pad(2)}:{(seconds % 60).zero_pad(2)}"
}
