// What's been learned of how fast one room warms.
import ./building { Building, Rate }

const max_measurements = 10
const measurements_needed = 3

pub type History {
  pub readonly stated: Rate,                   // as the building file gives it
  pub readonly measurements: List<Rate> = [],  // the oldest first
  pub readonly rate_in_use: Rate,
}

pub fn History.new(stated: Rate) -> History { History { stated, rate_in_use: stated } }

// A value far from the stated rate is ignored, as an open window or a bad sensor.
pub fn History.record(edit self, value: Rate) {
  if value * 4 < @stated or value > @stated * 4 { return }
  if @measurements.size == max_measurements { _ = @measurements.remove(0) }
  @measurements.push(value)

  // One wild reading ends one measurement and begins the next, so it can make one too slow and the
  // other too fast. The second slowest of three or more is neither of those extremes.
  if @measurements.size >= measurements_needed { @rate_in_use = @measurements.sorted()[1] }
}

// Returns a history for each of the building's rooms. One whose stated rate has changed starts
// afresh.
pub fn carry_over(earlier: Map<Text, History>, church: Building) -> Map<Text, History> {
  var histories = Map<Text, History>()
  for name, room in church.rooms {
    stated = room.degrees_per_hour
    histories[name] = if earlier.get(name) is some(kept) and kept.stated == stated {
      kept
    } else {
      History(stated)
    }
  }

  histories
}
