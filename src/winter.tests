// Runs whole cold days in simulated rooms.
import random
import ./building { Rate }
import ./days { crowded_wing, random_wing }
import ./fixtures { booked, minute }
import ./wing { Wing }

test "a room stays warm through a short gap, and rests in a long one" {
  var wing = Wing([5], [1], [booked("0", 300, 360), booked("0", 420, 480), booked("0", 900, 960)])
  wing.run_for(20h)
  expect wing.cold_rooms().is_empty()

  // That's four hours in use, about 114 and 63 minutes of warming, and two margins of 17.
  expect 445m <= wing.thermostats[0].time_above_minimum <= 455m
}

test "when the heater can't keep up, just the rooms that end up cold are warned" {
  var wing = Wing([5, 5, 5, 5, 5], [2], List.filled_by(5, at => booked("{at}", 270, 600)))
  wing.run_for(4h)
  expect wing.warned_rooms() == ["4"]

  wing.run_for(6h)
  expect wing.cold_rooms() == ["4"]
}

test "sixty rooms are ready for Sunday morning, even if each warms a little off its rate" {
  set_time_limit(120s)
  bookings = List.filled_by(60, at => booked("{at}", 1440 + at % 3 * 60, 1680))
  var wing = Wing(List.filled_by(60, at => Rate(1 + at % 7)), [12], bookings)
  for at, edit thermostat in wing.thermostats {
    thermostat.real_rate *= [0.99, 1.0, 1.1, 1.3][at % 4]
  }

  wing.run_for(28h)
  expect wing.cold_rooms() == [] and wing.warned_rooms() == []
}

test "with a night's notice, every meeting is warm and nobody is warned" {
  var wing = random_wing(each(0..60), 600)
  wing.run_for(20h)
  expect wing.cold_rooms() == [] and wing.warned_rooms() == []
}

// The first meetings are only half an hour into the day.
test "at short notice, each cold meeting was warned of well before it started" {
  seed = each(0..60)
  var wing = if each(false, true) { crowded_wing(seed) } else { random_wing(seed, 30) }
  wing.run_for(12h)
  for booking in wing.cold_meetings() { expect wing.notice(booking) >= 25m }
}

// A plan allows two minutes for each handover, which often takes less, so it errs on the late side.
test "late is within minutes of the truth, from half an hour before a meeting" {
  var wing = crowded_wing(each(0..60))
  wing.run_for(12h)
  errors = wing.errors(30m)
  expect errors.size > 100 and errors.all(error => -7m <= error <= 1m)
}

test "if each room has one meeting, late is within minutes of the truth all day" {
  var wing = crowded_wing(each(0..60))
  wing.bookings.truncate(6)
  wing.reload()
  wing.run_for(12h)
  errors = wing.errors(12h)
  expect errors.size > 100 and errors.all(error => -10m <= error <= 1m)
}

test "a warning about one meeting doesn't count for the next" {
  var wing = Wing([5], [1], [booked("0", 30, 60), booked("0", 600, 660)])
  wing.run_for(11h)
  expect wing.cold_meetings() == [wing.bookings[0]]
  expect wing.bookings.map(booking => wing.notice(booking)) == [30m, 0s]
}

test "constant edits to next year's bookings leave nobody cold today" {
  var wing = random_wing(each(0..20), 600)
  for day in 365..485 {
    wing.run_for(10m)
    wing.bookings.push(booked("0", day * 1440, day * 1440 + 60))
    wing.reload()
  }

  expect wing.cold_rooms() == []
}

test "the heater's limit holds while replies are lost and bookings come and go" {
  var wing = Wing { ..random_wing(each(0..40), 0), loss_percent: 40 }
  for step in 0..40 {
    wing.run_for(7m)
    wing.bookings[step].is_canceled = true
    start = step * 7 + wing.rng.below(60)
    wing.bookings.push(booked("{wing.rng.below(4)}", start, start + 30))
    wing.reload()
  }
}

test "a room that never gets warm doesn't keep the next one cold for its whole meeting" {
  var wing = Wing([10, 10], [1], [booked("0", 300, 900), booked("1", 600, 660)])
  wing.thermostats[0].real_rate = 0.0  // Someone has left a window open.
  wing.run_for(16h)
  expect wing.cold_rooms() == ["0"] and wing.notice(wing.bookings[0]) >= 55m
}

test "rooms that warm well below their stated rate are still warned before each cold meeting" {
  var wing = crowded_wing(each(0..60))
  for edit thermostat in wing.thermostats {
    thermostat.real_rate *= F64(30 + wing.rng.below(70)) / 100.0
  }

  wing.run_for(12h)
  expect not wing.cold_meetings().is_empty()
  for booking in wing.cold_meetings() { expect wing.notice(booking) >= 30s }
}

test "a room that levels off just short of warm is warned before its meeting" {
  var wing = Wing([each(3, 7, 14, 30)], [1], [booked("0", 300, 360)])
  wing.thermostats[0].ceiling = each(19.0, 19.3, 19.39)
  wing.run_for(6h)
  expect wing.cold_rooms() == ["0"] and wing.notice(wing.bookings[0]) >= 30s
}

// Sixty rooms on five heaters, each with a meeting in the four hours from the minute `first`.
fn whole_church(seed: Int, first: Int) -> Wing {
  var rng = random.new(seed)
  rates = List.filled_by(60, _ => Rate(5 + rng.below(10)))
  bookings = List.filled_by(60, at => {
    start = first + 30 * rng.below(8)
    booked("{at}", start, start + 30 + rng.below(90))
  })

  Wing { ..Wing(rates, [2, 2, 3, 4, 6], bookings), rng, noise: 0.2 }
}

test "with noisy sensors and a night's notice, five heaters have the whole church ready" {
  var wing = whole_church(each(0..6), 600)
  wing.run_for(16h)
  expect wing.cold_rooms() == [] and wing.warned_rooms() == []
}

test "with noisy sensors and short notice, cold meetings are warned of, and warm ones stay warm" {
  var wing = whole_church(each(0..6), 30)
  wing.run_for(7h)
  expect not wing.cold_meetings().is_empty() and wing.chilled_meetings() == []
  for booking in wing.cold_meetings() { expect wing.notice(booking) >= 15m }
}

test "a crowd on one heater doesn't hold up a room on another" {
  bookings = [
    booked("0", 30, 400),
    booked("2", 30, 400),
    booked("4", 30, 400),
    booked("1", 135, 200),
  ]
  var wing = Wing([5, 5, 5, 5, 5], [1, 1], bookings)
  wing.run_for(4h)
  expect wing.cold_rooms() == ["0", "2", "4"] and wing.warned_rooms() == ["0", "2", "4"]
}

test "a noisy sensor doesn't let a waiting room creep up without a place" {
  var wing = Wing { ..Wing([2, 10], [1], [booked("0", 0, 600), booked("1", 30, 600)]), noise: 0.2 }
  wing.thermostats[1].temperature = 12.0
  wing.run_for(4h)
  expect 11.8 <= wing.thermostats[1].temperature <= 12.2
}

test "with a night's notice, restarts leave nobody cold" {
  var wing = random_wing(each(0..60), 600)
  while wing.time < 20h {
    wing.run_for((60 + wing.rng.below(120)) * 1m)
    wing.restart()
  }

  expect wing.cold_rooms() == []
}

test "on a crowded day with restarts, cold meetings are warned of, and warm ones stay warm" {
  var wing = crowded_wing(each(0..60))
  while wing.time < 12h {
    wing.run_for((1 + wing.rng.below(360)) * 10s)
    wing.restart()
  }

  expect wing.chilled_meetings() == []
  for booking in wing.cold_meetings() { expect wing.notice(booking) >= 30s }
}

test "the heaters' limits hold through restarts, lost replies and noise together" {
  var wing = Wing { ..whole_church(each(0..4), 0), loss_percent: 40 }
  while wing.time < 3h {
    wing.run_for((1 + wing.rng.below(60)) * 10s)
    wing.restart()
  }

  // Each of the seventeen places has still been put to use.
  expect wing.thermostats.count(own => own.temperature > 15.0) >= 17
}

test "while the server is silent, rooms fall back to their minimum and no lower" {
  var wing = Wing([5, 5], [1], [booked("0", 0, 2000)])
  wing.run_for(3h)
  wing.loss_percent = 100
  wing.run_for(12h)
  expect wing.thermostats.all(own => own.temperature == 10.0 and own.history.min() == 10.0)

  wing.loss_percent = 0
  wing.restart()
  wing.run_for(2h)
  expect wing.thermostats[0].temperature >= 19.45
}

test "freezing rooms recover at their full rate, and bookings make way and are warned" {
  var wing = crowded_wing(each(0..60))
  wing.run_for(wing.rng.below(240) * 1m)

  // Three rooms lose their heat at once, which is more than the heater allows for.
  reported_by = minute(5) + wing.time
  for at in 0..3 { wing.thermostats[at].temperature = 6.0 }
  wing.run_for(80m)
  expect wing.thermostats.all(own => own.temperature >= 9.45)

  // An idle room takes up to five minutes to report it, and a warming one a minute to hear.
  wing.run_for(12h - wing.time)
  expect wing.time_overloaded <= 6m
  for booking in wing.cold_meetings() {
    if booking.meeting.start > reported_by { expect wing.notice(booking) >= 30s }
  }
}

// The plan has the three recover in turn, so it needs eleven hours to see that they'll be in time.
test "a room that starts below its minimum is still ready for its meeting" {
  var wing = Wing([4, 4, 4], [each(1, 2)], [booked("0", 660, 720), booked("1", 660, 720)])
  for edit thermostat in wing.thermostats { thermostat.temperature = 2.0 }
  wing.run_for(12h)
  expect wing.cold_rooms() == [] and wing.warned_rooms() == [] and wing.time_overloaded == 0s
  expect wing.thermostats[2].temperature == 10.0
}

test "rooms that are still warm from the morning are all ready for the evening" {
  var wing = Wing([2, 2, 2, 2], [1], List.filled_by(4, at => booked("{at}", 420, 480)))
  for edit thermostat in wing.thermostats { thermostat.temperature = 20.0 }
  wing.run_for(8h)
  expect wing.cold_rooms() == []
}

test "a warm room isn't left to cool while its heater is too busy to warm it again" {
  var wing = Wing([1, 5], [1], [booked("0", 0, 600), booked("1", 240, 300)])
  wing.thermostats[1].temperature = 20.0
  wing.run_for(5h)
  expect wing.cold_rooms() == ["0"]
}

// Rooms at any temperature, whose meetings are made to fit a timetable that's known to work: every
// room keeps the warmth that it has, and after four hours each place takes its rooms in turn.
fn feasible_wing(seed: Int) -> Wing {
  var rng = random.new(seed)
  rates = List.filled_by(4 + rng.below(12), _ => Rate(2 + rng.below(6)))
  spread = 1 + rng.below(11)
  shortfalls = rates.map(_ => rng.below(spread))
  var free_at = List.filled(1 + rng.below(3), 240)
  bookings = List.filled_by(rates.size, at => {
    place = at % free_at.size
    free_at[place] += shortfalls[at] * 60 / rates[at].to_int(:down) + 2
    start = free_at[place] + 15 + rng.below(60)
    booked("{at}", start, start + 30 + rng.below(90))
  })

  var wing = Wing { ..Wing(rates, [free_at.size], bookings), rng }
  for at, edit thermostat in wing.thermostats { thermostat.temperature = F64(20 - shortfalls[at]) }
  wing
}

test "whatever warmth the rooms begin with, all are ready if a plain timetable would manage it" {
  var wing = feasible_wing(each(0..60))
  wing.run_to_end()
  expect wing.cold_rooms() == []
}

test "with a day's notice, rooms that are used twice are ready both times" {
  var rng = random.new(each(0..30))
  rates = List.filled_by(4 + rng.below(8), _ => Rate(3 + rng.below(6)))
  bookings = List.filled_by(rates.size * 2, at => {
    start = 1200 + at / rates.size * 480 + 30 * rng.below(4)
    booked("{at % rates.size}", start, start + 30 + rng.below(90))
  })

  var wing = Wing(rates, [1 + rates.size / 6], bookings)
  wing.run_to_end()
  expect wing.cold_rooms() == []
}

test "a free place is used early, if an overdue room will still have the other one" {
  bookings = [booked("0", 0, 600), booked("1", 300, 360), booked("2", 300, 360)]
  var wing = Wing([1, 5, 5], [2], bookings)
  wing.run_to_end()
  expect wing.cold_rooms() == ["0"] and wing.warned_rooms() == ["0"]
}

// An idle room takes up to five minutes to ask, and as long again to hear what another has said.
test "no place stands free for long while a room is told that it will be late" {
  seed = each(0..60)
  var wing = if each(false, true) { crowded_wing(seed) } else { feasible_wing(seed) }
  wing.run_to_end()
  for own in wing.thermostats { expect own.longest_passed_over <= 10m }
}

test "on crowded days, late isn't much too low even hours ahead" {
  var wing = crowded_wing(each(0..60))
  wing.run_for(12h)
  errors = wing.errors(12h)
  expect errors.size > 100 and (errors.max() else 0s) <= 2m
}
