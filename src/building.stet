// The rooms and their heaters, as the operator describes them in a JSON file.
import json { Json }
import tzdata

// The range is wide enough for either Celsius or Fahrenheit.
pub type Degrees = Decimal(1)
pub type Temperature = Degrees where -100 <= it <= 200

pub fn parse_temperature(text: Str) -> Temperature? {
  Temperature.of(try Degrees.from_float(try text.to_float(), :half_up))
}

pub type FineDegrees = Decimal(2)
pub type Rate = FineDegrees where 0 < it <= 1000

// A temperature's `units` are tenths of a degree, and a rate's are hundredths of a degree an hour.
const hundredths_per_tenth = 10
const seconds_per_hour = 3600

pub fn hundredths(degrees: Degrees) -> Int { degrees.units * hundredths_per_tenth }

// Returns how much a room gains in `time` at this rate, rounded down to a tenth.
pub fn gain_in(time: Duration, rate: Rate) -> Degrees {
  Degrees.units(time.seconds() * rate.units / (seconds_per_hour * hundredths_per_tenth))
}

const name_characters =
  ascii_set_where(c => c is 'a'..='z' | 'A'..='Z' | '0'..='9' | '-' | '_' | '.')

// A name has to be one word of a datagram.
pub fn is_name(text: Str) -> Bool {
  1 <= text.size <= 64 and text.bytes.all(byte => name_characters.has(byte))
}

pub type Capacity = Int where it >= 1
pub data Heater { rooms_at_once: Capacity }

pub data Room {
  heater: Text,
  minimum: Temperature,  // protects the pipes, the plaster or the organ
  comfort: Temperature,  // what a meeting needs, unless it asks for less
  degrees_per_hour: Rate,
} where minimum <= comfort, "must have a comfort temperature that's at least its minimum"

// Returns what to warm the room to, for a meeting that asks for this temperature or for none.
pub fn Room.goal(self, asked: Temperature?) -> Temperature {
  claim @minimum <= result <= @comfort
  claim match asked {
    none => result == @comfort
    some(low) if low < @minimum => result == @minimum
    some(high) if high > @comfort => result == @comfort
    some(own) => result == own
  }

  min(max(asked else @comfort, @minimum), @comfort)
}

pub type Tolerance = Degrees where 0 <= it <= 10
pub type Hours = Int where it >= 1
pub type Minutes = Int where 0 <= it <= 24 * 60

pub data Building {
  time_zone: Text,
  heaters: Map<Text, Heater>,
  rooms: Map<Text, Room>,
  bridge_minutes: Minutes = 60,  // the longest gap between meetings in which a room stays warm
  ready_minutes: Minutes = 15,   // how long before its meeting a room should be warm
  lookahead_hours: Hours = 72,   // how far ahead a booking can affect the plan
  tolerance: Tolerance = 0.5,    // how close to a temperature counts as being there
}

// Returns how long a room takes to warm from `reading` to within the tolerance of `goal`.
pub fn Building.warming_time(
  self,
  rate: Rate,
  reading: Temperature,
  goal: Temperature,
) -> Duration {
  claim (result > 0s) == (reading + @tolerance < goal)
  claim result >= 0s

  // At that rate, that's long enough, and a second less wouldn't be. Seconds times a rate's units
  // are 3600ths of a hundredth of a degree, so the shortfall is put in those too.
  spec shortfall = (goal - @tolerance - reading).units * 10 * 3600
  claim if result > 0s {
    (result.seconds() - 1) * rate.units < shortfall <= result.seconds() * rate.units
  }

  to_gain = max(hundredths(goal - @tolerance - reading), 0)
  (to_gain * seconds_per_hour).ceil_div(rate.units) * 1s
}

// Returns the least that a meeting may be held at, if one that needs `goal` comes `gap` after it.
pub fn Building.least_before(self, room: Room, goal: Temperature, gap: Duration) -> Degrees {
  // That's `goal`, less what the room gains at its stated rate, rounded up to a tenth. The gain is
  // in 3600ths of a hundredth of a degree, so 10 * 3600 of them make a tenth.
  spec gain = max(gap - @ready_minutes * 60s, 0s).seconds() * room.degrees_per_hour.units
  claim (goal - result).units * 10 * 3600 <= gain < ((goal - result).units + 1) * 10 * 3600

  goal - gain_in(max(gap - @ready_minutes * 1m, 0s), room.degrees_per_hour)
}

pub Building is Json

pub type BuildingError =
  | unknown_time_zone(Text)
  | bad_room_name(Text)
  | unknown_heater(room: Text, heater: Text)

pub BuildingError is Shown {
  fn text(self) -> LogLine {
    match self {
      :unknown_time_zone(name) => "there's no time zone named {name}"
      :bad_room_name(room) =>
        "the room name {room} must be 1 to 64 letters, digits, dots, hyphens or underscores"
      :unknown_heater(room, heater) => "the room {room} has the unknown heater {heater}"
    }
  }
}

pub fn parse(source: [u8]) -> Building {
  claim if succeeds {
    every _, room in result.rooms { result.heaters.has(room.heater) }
  }

  building = json.decode_strict<Building>(source)
  if tzdata.load(building.time_zone) is none {
    fail BuildingError.unknown_time_zone(building.time_zone)
  }

  for name, room in building.rooms {
    if not is_name(name) { fail BuildingError.bad_room_name(name) }
    if not building.heaters.has(room.heater) {
      fail BuildingError.unknown_heater(name, room.heater)
    }
  }

  building
}
