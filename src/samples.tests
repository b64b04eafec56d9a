// Builds readings and logs for the tests.
import ./heat_log { HeatLog }
import ./packing
import ./segment { Reading }
import ./temperature { Temperature, ticks_per_degree }

// There are only a few of each, so that readings often share a segment, a gap or a limit.
pub type Tray = a | b | c

pub table Gap | seconds: Int {
  second      | 1
  minute      | 60
  day         | 86_400
}

pub table Limit | ticks: Temperature {
  zero          | 0
  freezing      | -5
  hottest       | temperature.max_ticks
}

pub data Sample { tray: Tray, gap: Gap, measured: Temperature, limit: Limit }

// Each sample is taken its gap after the one before, and the first its gap after `start`.
pub fn log_of(samples: [Sample], start: Int = 0) -> HeatLog {
  var log = HeatLog.new(), time = start
  for sample in samples {
    time += sample.gap.seconds
    reading = Reading { time, packed: packing.round_up(sample.measured), limit: sample.limit.ticks }
    log.add(sample.tray.name, reading)
  }

  log
}

// Makes a reading every so many seconds from 0, from pairs of a temperature and a limit in whole
// degrees.
pub fn readings_every(seconds: Int, degrees: [(Int, Int)]) -> List<Reading> {
  List.filled_by(degrees.size, i => Reading {
    time: seconds * i,
    packed: packing.round_up(degrees[i].0 * ticks_per_degree),
    limit: degrees[i].1 * ticks_per_degree,
  })
}
