// Tracks the time that a cold room has had on its heater, and so where it stands in the line.
//
// A room with an open window may never get warm, and mustn't keep the heater from the others. So
// once it has used up its allowance, it's stalled: it goes to the back of the line, and takes turns
// with any other rooms there.
import ./building { Building, Rate, Temperature }

const full_turn = 30m

// The lower standing goes first. All rooms that aren't stalled have the default one.
pub data Standing is Ordered {
  is_stalled: Bool = false,
  turn_is_up: Bool = false,
  is_interrupted: Bool = false,  // whether its turn has time left, but it isn't being warmed
  last_warmed: MonotonicTime = MonotonicTime.distant_past(),
  // Of rooms being warmed, the newest turn is interrupted first, so that turns end in the order
  // that they began. Once they're up, the oldest gives way first.
  distance_from_turn_end: Duration = 0s,
}

// This is all as of the room's latest request.
pub type HeaterTime {
  first_reading: Temperature,
  first_rate: Rate,
  goal: Temperature,
  allowance: Duration,       // how much more warming it can have before it's stalled
  turn_left: Duration = 0s,  // A room that has just stalled has had its turn.
  is_warming: Bool = false,
  last_warmed: MonotonicTime = MonotonicTime.distant_past(),
}

// Allows half as long again as the room should need, and a little for a slow sensor.
fn time_allowed(church: Building, rate: Rate, reading: Temperature, goal: Temperature) -> Duration {
  church.warming_time(rate, reading, goal) * 3 / 2 + 15m
}

pub fn HeaterTime.new(
  church: Building,
  rate: Rate,
  reading: Temperature,
  goal: Temperature,
) -> HeaterTime {
  allowance = time_allowed(church, rate, reading, goal)
  HeaterTime { first_reading: reading, first_rate: rate, goal, allowance }
}

// Returns none if the goal has risen, which gives it a fresh time. If it has fallen, the time that
// the higher one earned is taken back, since that may have been for a booking that's now canceled.
pub fn HeaterTime.toward(self, church: Building, goal: Temperature) -> HeaterTime? {
  if goal > @goal { return none }
  if goal == @goal { return self }
  excess = time_allowed(church, @first_rate, @first_reading, @goal)
    - time_allowed(church, @first_rate, @first_reading, goal)
  HeaterTime { ..self, goal, allowance: @allowance - excess }
}

fn HeaterTime.warming_since_request(self, now: MonotonicTime) -> Duration {
  if @is_warming { now - @last_warmed } else { 0s }
}

// Returns the room's time after a request, whose answer does or doesn't warm the room.
pub fn HeaterTime.after(self, is_warming: Bool, now: MonotonicTime) -> HeaterTime {
  used = @warming_since_request(now)
  begins_turn = is_warming and not @is_warming and @allowance <= 0s and @turn_left <= 0s
  HeaterTime {
    ..self,
    allowance: @allowance - used,
    turn_left: if begins_turn { full_turn } else { @turn_left - used },
    is_warming,
    last_warmed: if is_warming or @is_warming { now } else { @last_warmed },
  }
}

pub fn HeaterTime.standing(self, now: MonotonicTime) -> Standing {
  if @allowance > 0s { return Standing {} }
  turn_left = @turn_left - @warming_since_request(now)
  Standing {
    is_stalled: true,
    turn_is_up: turn_left <= 0s,
    is_interrupted: turn_left > 0s and not @is_warming,
    last_warmed: if @is_warming { now } else { @last_warmed },
    distance_from_turn_end: max(turn_left, -turn_left),
  }
}
