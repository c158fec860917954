// Simulated rooms, which warm and cool as their thermostats are told. The rules are checked from
// the rooms' side, with nothing but the answers and the list of bookings.
import random
import ./answer { Answer }
import ./building { Building, Degrees, FineDegrees, Heater, Room, Temperature }
import ./calendar { Booking, Calendar }
import ./controller { Controller }
import ./fixtures { after }

const tick = 10s

pub data Thermostat {
  name: Text,
  room: Room,
  temperature: F64,
  real_rate: F64,  // in degrees an hour
  target: Temperature,
  is_warming: Bool = false,
  next_ask: Duration = 0s,
  expiry: Duration = 0s,
  was_warned: Bool = false,
  was_cold: Bool = false,  // during a meeting
  time_above_minimum: Duration = 0s,
}

fn Thermostat.hear(edit self, told: Answer, reading: Temperature, time: Duration) {
  expect @room.minimum <= told.target <= @room.comfort and 1s <= told.again <= 5m
  @target = told.target
  @is_warming = told.target > @room.minimum and told.target > reading + 0.5
  @next_ask = time + told.again
  @expiry = @next_ask + 30s
  if told.late > 0s { @was_warned = true }
}

// An unheated room loses a degree an hour.
fn Thermostat.run(edit self, time: Duration) {
  if time >= @expiry {
    @target = @room.minimum
    @is_warming = false
  }

  hours = tick.float_seconds() / 3600.0
  @temperature =
    (F64(@target.units) / 10.0).clamp(@temperature - hours, @temperature + @real_rate * hours)
  if @target > @room.minimum { @time_above_minimum += tick }
}

// The rooms all share one heater, and are named by their position.
pub data Wing {
  thermostats: List<Thermostat>,
  capacity: Int,
  bookings: List<Booking>,
  server: Controller,
  loss_percent: Int = 0,
  rng: random.Rng = random.new(1),
  time: Duration = 0s,
}

pub fn Wing.new(rates: [Int], capacity: Int, bookings: [Booking]) -> Wing {
  thermostats = List.filled_by(rates.size, at => Thermostat {
    name: "{at}",
    room: Room {
      heater: "boiler",
      minimum: 10,
      comfort: 20,
      degrees_per_hour: FineDegrees.units(rates[at] * 100),
    },
    temperature: 10.0,
    real_rate: F64(rates[at]),
    target: 10,
  })

  church = Building {
    time_zone: "UTC",
    heaters: Map.of_pairs([("boiler", Heater { rooms_at_once: capacity })]),
    rooms: Map.of(thermostats, thermostat => (thermostat.name, thermostat.room)),
  }

  server = Controller(church, Calendar(bookings, 1h), after(0s).steady)
  Wing { thermostats, capacity, bookings, server }
}

pub fn Wing.run_for(edit self, length: Duration) {
  for _ in 0..length / tick {
    now = after(@time)
    for edit thermostat in @thermostats {
      if @time >= thermostat.next_ask {
        reading = Degrees.from_float(thermostat.temperature, :half_up) else panic("it's a number")
        told = @server.answer(thermostat.name, reading, now) else panic("the room exists")
        if @rng.below(100) >= @loss_percent { thermostat.hear(told, reading, @time) }
      }

      thermostat.run(@time)
      is_in_use = @bookings.any(
        booking => booking.spell.start <= now.wall < booking.spell.end
          and booking.room == thermostat.name
      )
      if is_in_use and thermostat.temperature < 19.4 { thermostat.was_cold = true }
    }

    expect @thermostats.count(thermostat => thermostat.is_warming) <= @capacity
    @time += tick
  }
}

pub fn Wing.reload(edit self) { @server.reload(Calendar(@bookings, 1h)) }

pub fn Wing.cold_rooms(self) -> List<Text> {
  @thermostats.filter(own => own.was_cold).map(own => own.name)
}

pub fn Wing.warned_rooms(self) -> List<Text> {
  @thermostats.filter(own => own.was_warned).map(own => own.name)
}
