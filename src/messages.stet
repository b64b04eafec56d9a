// The wording of pack's summary, and of the warnings and errors.
import io
import ./heat_log { Overlap }
import ./rows { BadLine }
import ./timestamp
import ./trimming { HiddenExcursion, Loss }

// `skipped` is none unless old rows were to be skipped.
pub fn summary(added: Int, skipped: Int?, total: Size) -> Text {
  var out = "packed {added.with_noun("reading", "readings")}"
  if skipped is some(count) { out.add(", skipped {count.with_commas()}") }
  "{out}, and the log has {total.with_commas()}\n"
}

pub fn for_loss(loss: Loss) -> Text {
  (count, last_time) = (loss.count.with_noun("row", "rows"), timestamp.text(loss.last_time))
  "segment {loss.name}: skipped {count} that the log doesn't have, before its reading at {last_time}"
}

pub fn for_bad_line(line: BadLine) -> Text {
  reason = match line.problem {
    :bad_row(bad) => "{bad.message}"
    :overlap(overlap) => for_overlap(overlap)
  }

  "{line.source}: line {line.number}: {reason}"
}

pub fn for_overlap(overlap: Overlap) -> Text {
  (time, last_time) = (timestamp.text(overlap.cause.time), timestamp.text(overlap.cause.last_time))
  "segment {overlap.name}: the reading at {time} isn't later than the one at {last_time}"
}

pub fn for_hidden_excursion(hidden: HiddenExcursion) -> Text {
  "{for_overlap(hidden.overlap)}, and skipping it would hide an excursion"
}

pub const for_empty_period = "no readings in that period"

pub fn for_save_in_doubt(cause: io.Error) -> Text {
  "{cause.unquoted()}, and the run may have been saved"
}

pub fn for_lost_summary(cause: io.Error) -> Text {
  "the run was saved, but its summary was lost: {cause.unquoted()}"
}
