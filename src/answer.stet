// What a thermostat is told.
import ./building { Room, Temperature }

// `interval` is the longest that a thermostat is told to wait before it asks again.
pub table State | interval: Duration {
  idle          | 5m   // nothing is due
  protecting    | 1m   // below its minimum
  waiting       | 30s  // keeping its warmth until the heater has a place for it
  warming       | 1m
  holding       | 5m  // warm, and being kept so
}

// How long an answer stays in force after it's time to ask again, which leaves time for retries.
pub const grace = 30s
pub const warming_lifetime: Duration = State.warming.interval + grace

// `minimum` is what to aim for if this answer expires. `late` is how long after its meeting's
// start, or after now if that has passed, the room is expected to be warm.
pub data Answer {
  state: State,
  target: Temperature,
  minimum: Temperature,
  again: Duration,
  late: Duration,
}

pub fn State.target(self, room: Room, goal: Temperature, warmth: Temperature) -> Temperature {
  match self {
    :idle | :protecting => room.minimum
    // The plan counts on a waiting room keeping the warmth that it has.
    :waiting => min(max(warmth, room.minimum), goal)
    :warming | :holding => goal
  }
}
