// What one bad reading does to the warm-ups on its heater.
import random
import ./answer { State }
import ./building { Degrees, Rate, Temperature }
import ./controller { Controller }
import ./fixtures { after, booked }
import ./wing { Wing }

// Two to five rooms, most of which are booked within three days, and often at the same time.
fn quiet_wing(seed: Int) -> Wing {
  var rng = random.new(seed)
  rates = List.filled_by(2 + rng.below(4), _ => Rate(1 + rng.below(4)))
  first = 60 * (3 + rng.below([24, 66][rng.below(2)]))
  bookings = List.filled_by(rates.size - rng.below(2), at => {
    start = first + 60 * rng.below(3)
    booked("{at}", start, start + 60)
  })

  Wing { ..Wing(rates, [1 + rng.below(3)], bookings), rng }
}

// Has each room but the `silent` one ask, and returns the states that they're told.
fn Controller.ask_all(
  edit self,
  readings: [Temperature],
  time: Duration,
  silent: Int? = none,
) -> List<State?> {
  List.filled_by(readings.size, at => {
    if silent == at { none } else { @answer("{at}", readings[at], after(time))?.state }
  })
}

// The bad reading may be its room's first. The others ask five times before that room is heard from
// again, if it ever is.
test "after one bad reading, high or low, no room is heated that has over an hour to wait" {
  var wing = quiet_wing(each(0..1000))
  readings: List<Temperature> = wing.thermostats.map(_ => Degrees.units(100 + wing.rng.below(101)))
  faulty = wing.rng.below(readings.size)
  for _ in 0..wing.rng.below(3) { _ = wing.server.ask_all(readings, 0s) }
  var undisturbed = copy wing.server

  bad = Degrees.units([-100, -40, 0, 9, 10, 20, 200][wing.rng.below(7)] * 10)
  _ = wing.server.answer("{faulty}", bad, after(0s))
  _ = undisturbed.answer("{faulty}", readings[faulty], after(0s))
  for count in 0..5 {
    _ = wing.server.ask_all(readings, count * 10s, faulty)
    _ = undisturbed.ask_all(readings, count * 10s, faulty)
  }

  (time, silent) = each<(Duration, Int?)>((50s, none), (330s, faulty))
  if silent is none {
    _ = wing.server.answer("{faulty}", readings[faulty], after(time))
  }

  told = wing.server.ask_all(readings, time, silent)

  // An hour on, each room asks twice, since the plan only has the rooms whose answers are in force.
  next_hour = [0h, 1h, 1h].map(elapsed => undisturbed.ask_all(readings, time + elapsed))
  for at, state in told {
    if silent != at and next_hour.all(states => states[at] == :idle) { expect state == :idle }
  }
}

// True if the room was told `idle` between its first warming and the end of its only meeting.
fn Wing.was_let_go(self, room: Int) -> Bool {
  first = @thermostats[room].turns().first() else return false
  @told(room, first.start, @bookings[room].meeting.end - after(0s).wall).states.has(:idle)
}

test "rooms that are ahead of their rates carry on, whatever an unbooked neighbor reads" {
  var rng = random.new(each(0..30))
  bookings = List.filled_by(3, at => booked("{at}", 600 + 30 * rng.below(4), 720))
  var wing = Wing { ..Wing(List.filled_by(4, _ => Rate(2 + rng.below(4))), [2], bookings), rng }
  wing.noise = each(0.0, 0.2)
  for edit own in wing.thermostats {
    own.real_rate *= 4.0
    own.temperature += F64(wing.rng.below(10))
  }

  while wing.time < 12h {
    wing.run_for(11m)
    wing.misread_once(3, [9.5, 20.0, 200.0][wing.rng.below(3)])
  }

  for room in 0..3 { expect not wing.was_let_go(room) }
  expect wing.cold_rooms() == []
}
