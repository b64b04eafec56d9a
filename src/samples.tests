// Builds readings, logs and rows for the tests.
import ./heat_log { HeatLog }
import ./model { Row }
import ./packing
import ./segment { Reading }
import ./temperature { Temperature, ticks_per_degree }

// There are only a few of each, so that readings often share a segment, an interval or a limit.
pub type SegmentName = a | b | c

pub table Interval | seconds: Int {
  minute           | 60
  second           | 1
  short            | 59
  long             | 120
  day              | 86_400
}

// With these, readings often meet a survey's period and options to the second.
pub type ShortInterval = Interval where it != :day

// Limits at the edges of what a log can hold.
pub table EdgeLimit | ticks: Temperature {
  zero              | 0
  freezing          | -5
  hottest           | temperature.max_ticks
}

// Limits as a plant would set them. These suit the model, which needs two places and no zero.
pub table PlantLimit | hundredths: Int {
  whole              | 7000
  between            | 7030
  frozen             | -1000
  thawing            | -30
  furnace            | 300_150
}

// How far a reading is above its limit, in hundredths of a degree.
pub type Excess = Int where -8 <= it <= 8

pub data Sample {
  segment: SegmentName,
  interval: Interval,
  measured: Temperature,
  limit: EdgeLimit,
}

// Each sample is taken its interval after the one before, and the first its interval after `start`.
pub fn log_of(samples: [Sample], start: Int = 0) -> HeatLog {
  var log = HeatLog.new(), time = start
  for sample in samples {
    time += sample.interval.seconds
    reading = Reading { time, packed: packing.round_up(sample.measured), limit: sample.limit.ticks }
    log.add(sample.segment.name, reading)
  }

  log
}

// What a sensor may send in place of a temperature.
pub table Code | hundredths: Int {
  usual        | -99_900
  just_below   | -46_001
  warmest      | -46_000
  just_above   | -45_999
}

// A segment's reading, which is taken `interval` after its last, and keeps its limit unless it has
// one.
pub data Taken {
  segment: SegmentName,
  interval: ShortInterval,
  excess: Excess,
  limit: PlantLimit?,
  code: Code?,
}

pub fn rows_of(readings: [Taken]) -> List<Row> {
  var rows = List<Row>()
  for Taken { segment, interval, excess, limit, code } in readings {
    last = rows.last_where(row => row.name == segment.name)
    hundredths = limit?.hundredths else last?.limit else 7030
    seconds = (last?.seconds else 0) + interval.seconds

    // A code only takes the place of a cool reading, so there are just as many excursions.
    measured = if code is some(sent) and excess <= 0 {
      sent.hundredths
    } else {
      hundredths + excess
    }

    rows.push(Row { seconds, name: segment.name, measured, limit: hundredths })
  }

  rows
}

// Makes a reading every so many seconds from 0, from pairs of a temperature and a limit in whole
// degrees.
pub fn readings_every(seconds: Int, degrees: [(Int, Int)]) -> List<Reading> {
  List.filled_by(degrees.size, i => Reading {
    time: seconds * i,
    packed: packing.round_up(degrees[i].0 * ticks_per_degree),
    limit: degrees[i].1 * ticks_per_degree,
  })
}
