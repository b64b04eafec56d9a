// The words that the report and the survey share.
import ./excursions { Ending, Excursion }
import ./temperature
import ./timestamp

// The first line of a segment's section.
pub fn heading(name: Str, count: Size, seconds_over: Int) -> Text {
  "{name}: {count.with_noun("excursion", "excursions")}, {duration(seconds_over)} in all\n"
}

// An excursion's line, up to its marks.
pub fn figures(excursion: Excursion, seconds_over: Int) -> Text {
  var out = ""
  out.add("  {timestamp.text(excursion.start)} to {timestamp.text(excursion.end)}")
  out.add("  {duration(seconds_over)}")
  out.add("  peak {temperature.exact_text(excursion.peak)}")
  out.add(", limit {temperature.limit_text(excursion.limit)}")
  out
}

pub const rounding_mark = " (within rounding of the limit)"

pub table ending_mark(ending: Ending) -> Str {
  :cooled        => ""
  :limit_changed => " (until the limit changed)"
  :ongoing       => " (still over at the last reading)"
}

// Writes hours, minutes and seconds, as in 26:05:00.
pub fn duration(seconds: Int) -> Text {
  "{seconds / 3600}:{(seconds / 60 % 60).zero_pad(2)}:{(seconds % 60).zero_pad(2)}"
}
