// What's been learned of how fast one room warms.
import ./building { Building, Rate }

const max_measurements = 10
const measurements_needed = 3

pub type History {
  pub readonly stated: Rate,                   // as the building file gives it
  pub readonly measurements: List<Rate> = [],  // the oldest first
  pub readonly rate_in_use: Rate,
}
  claim @measurements.size <= 10
  claim every value in @measurements { is_plausible(value, @stated) }
  claim if @measurements.size < 3 {
    @rate_in_use == @stated
  } else {
    is_second_slowest(@rate_in_use, @measurements)
  }

  claim is_plausible(@rate_in_use, @stated)

pub spec fn is_plausible(rate: Rate, stated: Rate) -> Bool {
  stated.units <= 4 * rate.units and rate.units <= 4 * stated.units
}

spec fn is_second_slowest(rate: Rate, values: [Rate]) -> Bool {
  values.has(rate)
    and values.count(value => value < rate) <= 1
    and values.count(value => value <= rate) >= 2
}

pub fn History.new(stated: Rate) -> History { History { stated, rate_in_use: stated } }

// A value far from the stated rate is ignored, as an open window or a bad sensor.
pub fn History.record(edit self, value: Rate) {
  claim @stated == old @stated
  claim @measurements
    == if is_plausible(value, @stated) {
      (old @measurements).last_items(9) + [value]
    } else {
      old @measurements
    }

  if value * 4 < @stated or value > @stated * 4 { return }
  if @measurements.size == max_measurements { _ = @measurements.remove(0) }
  @measurements.push(value)

  // One wild reading ends one measurement and begins the next, so it can make one too slow and the
  // other too fast. The second slowest of three or more is neither of those extremes.
  if @measurements.size >= measurements_needed { @rate_in_use = second_slowest(@measurements) }
}

fn second_slowest(values: [Rate]) -> Rate {
  require values.size >= 2

  claim is_second_slowest(result, values)

  in_order = values.sorted()
  second = in_order[1]
  prove in_order[1..].count(value => value < second) == 0
  proof count_join(in_order[..2], in_order[2..], value => value <= second)
  second
}

// One measurement that's too slow and one that's too fast can't take the rate outside the others.
pub proof fn outliers_are_not_used(own: History, slowest: Rate, fastest: Rate) {
  require own.measurements.size >= 3
  require own.measurements.count(value => value < slowest) <= 1
  require own.measurements.count(value => value > fastest) <= 1

  claim slowest <= own.rate_in_use <= fastest
}

// Returns a history for each of the building's rooms. One whose stated rate has changed starts
// afresh.
pub fn carry_over(earlier: Map<Text, History>, church: Building) -> Map<Text, History> {
  claim every name, _ in church.rooms { result.has(name) }
  claim every name, own in result {
    church.rooms.get(name)?.degrees_per_hour == own.stated
      and if earlier.get(name)?.stated == own.stated {
        earlier.get(name) == own
      } else {
        own.measurements.is_empty()
      }
  }

  var histories = Map<Text, History>()
  for name, room in church.rooms {
    stated = room.degrees_per_hour
    histories[name] = if earlier.get(name) is some(kept) and kept.stated == stated {
      kept
    } else {
      History(stated)
    }
  }

  histories
}
