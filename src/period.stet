// The stretch of time that a survey is about.
import ./heat_log { HeatLog }
import ./timestamp { Seconds }

// It includes `start`. It includes `end` only if that's the log's latest reading, and wasn't
// chosen.
pub data Period { start: Seconds, end: Seconds, includes_end: Bool }
  where start < end or (start == end and includes_end)

// Returns the period from `from` until just before `to`. Without those, it runs from the log's
// earliest reading to its latest. Returns none if it's wholly before or after the log's readings.
pub fn choose(log: HeatLog, from: Seconds?, to: Seconds?) -> Period? {
  require starts_before_end(from, to)
  claim if result is some(period) {
    (from is none or from == period.start) and (to is none or to == period.end)
  }

  // Every reading that was asked about is in the period.
  claim every _, segment in log.segments {
    every reading in segment.history() {
      if (from else reading.time) <= reading.time < (to else reading.time + 1) {
        result is some(period) and period.has(reading.time)
      }
    }
  }

  (earliest, latest) = try log.time_range()
  if from is some(start) and start > latest { return none }
  if to is some(end) and end <= earliest { return none }
  Period { start: from else earliest, end: to else latest, includes_end: to is none }
}

pub fn starts_before_end(from: Seconds?, to: Seconds?) -> Bool {
  if from is some(start) and to is some(end) { start < end } else { true }
}

pub spec fn Period.has(self, time: Int) -> Bool {
  @start <= time < @end or (time == @end and @includes_end)
}

// The last whole second that's in the period.
pub fn Period.last_second(self) -> Seconds {
  if @includes_end { @end } else { @end - 1 }
}
