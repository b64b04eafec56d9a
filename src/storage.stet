// Loads the log from its file, and saves runs to it.
import io
import ./heat_log { HeatLog }
import ./log_format
import ./trimming { Loss }

// The save failed, but perhaps only after the new file had taken the log's place.
pub data SaveInDoubt { cause: io.Error }

pub fn load(path: Path) -> HeatLog { log_format.decode(io.read(path)) }

// Whether the file at this path has been read, and this is the log that it held.
pub spec fn was_loaded(log: HeatLog, path: Path) -> Bool {
  any io.read(source, _) returned file {
    source == path and every written: HeatLog {
      if log_format.is_file_of(file, written) { log.entries() == written.entries() }
    }
  }
}

// Whether the file that was read last has a true signature, version and checksum.
pub spec fn last_read_was_sealed() -> Bool {
  last io.read returned file and log_format.is_sealed(file)
}

// How many readings a run added, how many the log has now, and what was lost by skipping old ones.
pub data Saved { added: Int, total: Size, losses: List<Loss> }

// Adds the run to the log's file. The file is replaced in one step, so its header and its records
// can never disagree. Old rows are picked out in that step too, since another run may be adding
// more.
pub fn save(path: Path, run: HeatLog, skips_old: Bool) -> Saved {
  claim if succeeds {
    any io.update(updated, _, _, _) returned _ { updated == path }
  }

  // It's one update, so there's no moment at which only part of the run is saved.
  claim io.update.calls.size <= 1
  claim never uses files except [io.update]

  var saved: Saved? = none
  var may_have_written = false  // The update writes nothing until its function has returned.
  io.update(path, contents => {
    // A damaged file is never replaced.
    claim if succeeds and contents is some(bytes) { log_format.is_sealed(bytes) }

    // The new file holds all that the old one did, and then the whole run. If old readings are
    // skipped, it has all the others, and still shows each time that the run was over a limit.
    claim if succeeds {
      any now: HeatLog {
        log_format.is_file_of(result, now) and match contents {
          none => every name: Text { now.history(name) == run.history(name) }
          some(bytes) => every had: HeatLog {
            if log_format.is_file_of(bytes, had) {
              if skips_old {
                trimming.is_after_skipping(now, had, run) and trimming.shows_excursions(now, run)
              } else {
                now.is_after_appending(had, run)
              }
            }
          }
        }
      }
    }

    var log = if contents is some(bytes) { log_format.decode(bytes) } else { HeatLog.new() }
    saved = add_run(edit log, run, skips_old)
    may_have_written = true
    log_format.encode(log)
  }) catch io.Error(cause) {
    // A save that fails for any reason but `other` has changed nothing.
    if may_have_written and cause.reason is :other { fail SaveInDoubt { cause } }
    fail cause
  }

  saved else panic("an update that succeeds has called its function")
}

fn add_run(edit log: HeatLog, run: HeatLog, skips_old: Bool) -> Saved {
  count_before = log.record_count()
  var losses = List<Loss>()
  if skips_old { losses = trimming.append_new(edit log, run) } else { log.append(run) }
  total = log.record_count()
  Saved { added: total - count_before, total, losses }
}
