import ./building { Building, Rate, Temperature }
import ./calendar { Booking, Meeting }
import ./controller { Now }
import ./history { History }

// The hall and the library share a boiler that warms one of them at a time, and each takes two
// hours to go from its minimum to within half a degree of comfort. The organ is in the sanctuary.
pub const church_json: Text = [
  `{"time_zone": "UTC",`,
  `"heaters": {"boiler": {"rooms_at_once": 1}, "furnace": {"rooms_at_once": 1}},`,
  `"rooms": {`,
  `"hall": {"heater": "boiler", "minimum": 9.5, "comfort": 20, "degrees_per_hour": 5},`,
  `"library": {"heater": "boiler", "minimum": 9.5, "comfort": 20, "degrees_per_hour": 5},`,
  `"sanctuary": {"heater": "furnace", "minimum": 13, "comfort": 19, "degrees_per_hour": 0.5}`,
  `}}`,
].join("\n")

pub fn sample_church() -> Building { building.parse(church_json) }

pub fn minute(count: Int) -> Moment { Moment.epoch() + count * 1m }

pub fn after(elapsed: Duration) -> Now {
  Now { wall: minute(0) + elapsed, steady: MonotonicTime.distant_past() + elapsed }
}

pub fn meeting(start: Int, end: Int, temperature: Temperature? = none) -> Meeting {
  Meeting { start: minute(start), end: minute(end), temperature }
}

pub fn booked(room: Str, start: Int, end: Int, temperature: Temperature? = none) -> Booking {
  Booking { room, meeting: meeting(start, end, temperature), is_canceled: false }
}

pub fn history_of(stated: Rate, values: [Rate]) -> History {
  var learned = History(stated)
  for value in values { learned.record(value) }
  learned
}
