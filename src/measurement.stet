// Times at least an hour of a room's warming.
import ./building { FineDegrees, Rate, hundredths }
import ./sample { Sample }

const min_length = 60m

// A coarse reading only says how warm its room is just after it has changed.
const max_reading_age = 10m

// `last_change` is the first sample that had the latest reading.
pub data Measurement { first: Sample, last_change: Sample }

pub fn Measurement.new(first: Sample) -> Measurement { Measurement { first, last_change: first } }

pub fn Measurement.after(self, latest: Sample) -> Measurement {
  claim result.first == @first and result.last_change.reading == latest.reading
  claim result.last_change.time
    == if latest.reading == @last_change.reading { @last_change.time } else { latest.time }

  if latest.reading == @last_change.reading {
    self
  } else {
    Measurement { ..self, last_change: latest }
  }
}

pub fn Measurement.is_over(self, now: MonotonicTime) -> Bool {
  now - @first.time >= min_length and now - @last_change.time <= max_reading_age
}

// Returns the gain per hour, rounded down, or none if that isn't above zero.
pub fn Measurement.value(self, last: Sample) -> Rate? {
  require @is_over(last.time)

  // The gain is in hundredths of a degree times the microseconds in an hour, which is what a rate's
  // units times the microseconds that have elapsed come to.
  spec gain = (last.reading - @first.reading).units * 10 * 3_600_000_000
  spec elapsed = (last.time - @first.time).micros()
  claim if result is some(rate) {
    rate.units * elapsed <= gain < (rate.units + 1) * elapsed
  } else {
    gain < elapsed
  }

  gained = hundredths(last.reading - @first.reading)
  Rate.of(FineDegrees.units(gained * 1h / (last.time - @first.time)))
}
