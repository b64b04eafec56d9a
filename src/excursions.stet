// Finds the stretches of time in which a segment was over its limit.
import ./packing
import ./segment { Reading }
import ./temperature { Temperature }
import ./time_over
import ./timestamp { Seconds }

// `ongoing` means that the segment's last reading is still over the limit.
pub type Ending = cooled | limit_changed | ongoing

// It starts at a reading that's over the limit. It ends at the next one that isn't, or that has
// another limit, or else at the segment's last reading.
pub data Excursion {
  start: Seconds,
  end: Seconds,
  limit: Temperature,
  peak: Temperature,
  ending: Ending,
}

pub fn find(readings: [Reading]) -> List<Excursion> {
  proved require segment.times_increase(readings)

  // A segment is flagged just when one of its packed readings is over its limit.
  claim result.is_empty() == every reading in readings { not is_over(reading) }
  claim account_for(result, readings)
  claim time_over.is_all_in(result, readings)

  var found = List<Excursion>()

  // For each reading that's over its limit, this is the position of its excursion.
  spec var owners = List<Int>()
  for at, reading in readings {
    invariant owners.size == at
    invariant if found.last() is some(last) { at > 0 and last.end <= readings[at - 1].time }
    invariant every excursion in found { excursion.start <= excursion.end }
    invariant every i in 0..at {
      if is_over(readings[i]) {
        0 <= owners[i] < found.size and covers(found[owners[i]], readings[i])
      }
    }

    invariant every excursion in found { happened(excursion, readings[..at]) }
    invariant follow_one_another(found)
    invariant every i in 1..found.size { found[i - 1].ending != :ongoing }
    invariant (found.last()?.ending == :ongoing) == (at > 0 and is_over(readings[at - 1]))
    invariant time_over.is_all_in(found, readings[..at])

    Reading { time, limit, .. } = reading
    (value, is_hot) = (packing.decode(reading.packed), reading.is_over_limit())
    if found.last() is some(last) and last.ending is :ongoing {
      edit open = found[found.size - 1]
      open.end = time
      if limit != open.limit {
        open.ending = :limit_changed
      } else if not is_hot {
        open.ending = :cooled
      } else {
        open.peak = max(open.peak, value)
        spec owners = owners + [found.size - 1]
        continue
      }
    }

    spec owners = owners + [found.size]
    if is_hot {
      found.push(Excursion { start: time, end: time, limit, peak: value, ending: :ongoing })
    }
  }

  found
}

// Whether these are just the excursions of the readings.
pub spec fn account_for(found: [Excursion], readings: [Reading]) -> Bool {
  opaque

  cover_all(found, readings)
    and follow_one_another(found)
    and every excursion in found { happened(excursion, readings) }
}

// Whether no reading over its limit is left out, or is hotter than the peak that's given for it.
spec fn cover_all(found: [Excursion], readings: [Reading]) -> Bool {
  every reading in readings {
    if is_over(reading) {
      any excursion in found { covers(excursion, reading) }
    }
  }
}

spec fn follow_one_another(found: [Excursion]) -> Bool {
  every i in 1..found.size {
    found[i - 1].end <= found[i].start and found[i - 1].start < found[i].start
  }
}

// Whether the excursion starts, peaks and ends at readings, and is over its limit until it ends.
spec fn happened(excursion: Excursion, readings: [Reading]) -> Bool {
  (any first in readings {
    first.time == excursion.start and is_part_of(excursion, first)
  })
    and (any top in readings {
      covers(excursion, top) and packing.value_of(top.packed) == excursion.peak
    })
    and (any at, last in readings {
      last.time == excursion.end and ends(excursion, last, at == readings.size - 1)
    })
    and every reading in readings {
      if excursion.start <= reading.time < excursion.end { is_part_of(excursion, reading) }
    }
}

spec fn ends(excursion: Excursion, reading: Reading, is_last: Bool) -> Bool {
  match excursion.ending {
    :cooled => reading.limit == excursion.limit and not is_over(reading)
    :limit_changed => reading.limit != excursion.limit
    :ongoing => is_last and is_part_of(excursion, reading)
  }
}

spec fn is_part_of(excursion: Excursion, reading: Reading) -> Bool {
  is_over(reading) and covers(excursion, reading)
}

pub spec fn is_over(reading: Reading) -> Bool { packing.value_of(reading.packed) > reading.limit }

spec fn covers(excursion: Excursion, reading: Reading) -> Bool {
  excursion.start <= reading.time <= excursion.end
    and excursion.limit == reading.limit
    and excursion.peak >= packing.value_of(reading.packed)
}

// Whether readings that were all within the limit could have been rounded up to this peak.
pub fn Excursion.may_be_rounding(self) -> Bool { @peak == packing.decode(packing.round_up(@limit)) }
