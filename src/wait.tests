// What a room is told while it waits for its heater.
import random
import ./answer { Answer }
import ./building { Degrees, Rate, Temperature }
import ./fixtures { after, booked }
import ./wing { Wing }

// Room 0 needs the heater all day, so room 1 waits at 18 from the start.
fn waiting_pair() -> Wing {
  var wing = Wing([1, 3], [1], [booked("0", 0, 480), booked("1", 30, 480)], minimum: 8)
  wing.thermostats[1].temperature = 18.0
  wing
}

test "a waiting room that reads low once is told its level again at once" {
  var wing = waiting_pair()
  wing.run_for(1h)
  wing.misread_once(1, 10.0)
  expect wing.thermostats[1].target == 10.5

  wing.run_for(4h - wing.time)
  told = wing.told(1, 1h + 1s, 4h)
  expect told.states == [:waiting] and told.targets == [18]
  expect wing.thermostats[1].temperature == 18.0
}

test "a degree of noise doesn't walk a waiting room down, or up" {
  var wing = Wing { ..waiting_pair(), rng: random.new(each(0..20)) }
  wing.run_for(10m)
  while wing.time < 4h {
    wing.misread_once(1, wing.thermostats[1].temperature + wing.rng.float() * 2.0 - 1.0)
  }

  expect wing.told(1, 0s, wing.time).targets.all(target => target <= 18)
  expect wing.thermostats[1].temperature >= 17.5
}

test "low readings only stick if they last five minutes" {
  (length, afterward) = each((4m, Temperature(18)), (6m, Temperature(16.5)))
  var wing = waiting_pair()
  wing.run_for(1h)
  wing.thermostats[1].misreading = 16.0
  wing.run_for(length)
  wing.thermostats[1].misreading = 18.0
  wing.run_for(1h)
  expect wing.told(1, 1h, 1h + length).targets == [16.5]
  expect wing.told(1, 1h + length, 2h).targets == [afterward]
}

test "a reading below the minimum doesn't cost a waiting room its level" {
  var wing = waiting_pair()
  wing.run_for(1h + 30s)
  wing.misread_once(1, -40.0)
  wing.misread_once(1, 17.7)
  expect wing.thermostats[1].heard(1h + 30s, 2h).map(heard => (heard.told.state, heard.told.target))
    == [(:protecting, 8), (:waiting, 18)]
}

// With the low reading, room 0 would be due so soon that its heater isn't busy until then.
test "a low reading that sends a waiting room idle doesn't cost it its level" {
  bookings = List.filled_by(4, at => booked("{at}", [240, 240, 540, 120][at], 900))
  var server = Wing([4, 3, 1, 1], [3], bookings).server
  for (room, reading) in [("3", 11), ("2", 11), ("1", 12)] {
    _ = server.answer(room, Degrees.units(reading * 10), after(0s))
  }

  expect server.answer("0", 18, after(0s)) is some(Answer { state: :waiting, target: 18, .. })
  expect server.answer("0", 10, after(1s))?.state == :idle
  expect server.answer("0", 17.7, after(2s)) is some(Answer { state: :waiting, target: 18, .. })
}

// NOTES.md's rule, worked out from all of a wait's readings.
fn plain_target(readings: [(Duration, Temperature)]) -> Degrees {
  (began, first) = readings[0]
  var level: Degrees = first
  for at, (time, _) in readings {
    if time - began < 5m { continue }
    recent = readings[..=at].filter(((earlier, _)) => time - earlier < 5m)
    highest = recent.map(((_, reading)) => reading).max() else panic("this one is recent")
    level = min(level, highest + 0.5)
  }

  (_, present) = readings[readings.size - 1]
  min(max(min(level, present + 0.5), 8), 20)
}

test "a waiting room is told what the plain rule says, however its readings wander" (seed: Int) {
  var rng = random.new(seed), server = waiting_pair().server
  var readings = List<(Duration, Temperature)>(), time = 0s, tenths = 75 + rng.below(120)
  for _ in 0..100 {
    reading = Degrees.units(tenths)
    readings.push((time, reading))
    expect server.answer("0", 8, after(time))?.state == :warming
    told = server.answer("1", reading, after(time)) else panic("the room exists")
    expect told.state == :waiting and told.target == plain_target(readings)
    expect told.target <= max(min(readings[0].1, reading + 0.5), 8)

    time += [0s, 1s, 30s, 30s, 30s, 59s][rng.below(6)]
    tenths = (tenths + rng.below(21) - 11).clamp(75, 194)
  }
}

// Rooms that are cooling from earlier use, so that they have warmth to lose.
fn busy_wing(seed: Int) -> Wing {
  var rng = random.new(seed)
  rates = List.filled_by(6, _ => Rate(1 + rng.below(5)))
  bookings = List.filled_by(6, at => booked("{at}", 60 + 60 * rng.below(8), 600))
  var wing = Wing { ..Wing(rates, [1 + rng.below(2)], bookings), rng }
  for edit own in wing.thermostats { own.temperature = F64(11 + wing.rng.below(9)) }
  wing
}

test "whatever a low reading is answered with, a room that waits on is told as much as before" {
  var wing = busy_wing(each(0..40))
  while wing.time < 8h {
    wing.run_for(6m)
    room = wing.rng.below(6)
    if wing.last_answer(room).state != :waiting { continue }
    before = wing.thermostats[room].target
    wing.misread_once(room, wing.thermostats[room].temperature - F64(1 + wing.rng.below(12)))
    wing.misread_once(room, wing.thermostats[room].temperature)
    if wing.last_answer(room).state == :waiting { expect wing.thermostats[room].target >= before }
  }
}
