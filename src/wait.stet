// The level that a room keeps while it waits for its heater.
//
// The level never rises. If it followed the readings, each high one from a noisy sensor would be
// kept, and the room would creep up to comfort without a place on its heater. It's slow to fall,
// or each low one would be kept instead.
import ./building { Temperature, Tolerance }
import ./sample { Sample }

const window = 5m

pub type Wait {
  pub readonly level: Temperature,
  // The recent readings that no later one has matched, so a flood of requests can't make this long.
  peaks: List<Sample>,
}

pub spec fn Wait.remembers(self, sample: Sample) -> Bool { @peaks.has(sample) }

pub fn Wait.new(first: Sample) -> Wait { Wait { level: first.reading, peaks: [first] } }

// The first reading keeps the level up for as long as it's recent, which is the first five minutes.
pub fn Wait.after(self, latest: Sample, tolerance: Tolerance) -> Wait {
  claim result.remembers(latest)
  claim min(@level, latest.reading + tolerance) <= result.level <= @level
  claim every earlier: Sample {
    if @remembers(earlier) and latest.time - earlier.time < 5m {
      result.level >= min(@level, earlier.reading + tolerance)
    }
  }

  var peaks =
    @peaks.filter(peak => latest.time - peak.time < window and peak.reading > latest.reading)
  peaks.push(latest)
  highest = peaks.map(peak => peak.reading).max() else panic("one was just added")
  Wait { level: min(@level, highest + tolerance), peaks }
}
