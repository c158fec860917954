// Times an hour of a room's warming.
import ./building { FineDegrees, Rate }
import ./wait { Sample }

const length = 60m

pub data Measurement { first: Sample }

pub fn Measurement.is_over(self, now: MonotonicTime) -> Bool { now - @first.time >= length }

// Returns the gain per hour, rounded down, or none if that isn't above zero.
pub fn Measurement.value(self, last: Sample) -> Rate? {
  require @is_over(last.time)

  spec gain = (last.reading - @first.reading).units * 10 * 3_600_000_000
  spec elapsed = (last.time - @first.time).micros()
  claim if result is some(rate) {
    rate.units * elapsed <= gain < (rate.units + 1) * elapsed
  } else {
    gain < elapsed
  }

  hundredths = (last.reading - @first.reading).units * 10
  Rate.of(FineDegrees.units(hundredths * 1h / (last.time - @first.time)))
}
