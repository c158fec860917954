// What learned rates do to the answers, in simulated rooms.
import random
import ./building { Degrees, FineDegrees, Rate }
import ./calendar { Booking }
import ./fixtures { booked, history_of, minute }
import ./wing { Thermostat, Wing, slow_room }

fn Wing.late_minutes(self, room: Int) -> Int { @last_answer(room).late.round_up(1m) / 1m }

// Every room has a stated rate of 3, and has learned `rate`.
fn Wing.start_from(edit self, rate: Rate) {
  @start_learning(Map.of(@thermostats, own => (own.name, history_of(3, [rate, rate, rate]))))
}

test "a learned rate applies from the next request on" {
  var wing = slow_room()
  wing.run_through(10h + 53m)
  expect wing.thermostats[0].turns()[0].start == 7h + 53m and wing.late_minutes(0) == 43

  // At 10:54 it has 5.5 degrees to go, which take until 13:39.
  wing.run_for(1m)
  expect wing.late_minutes(0) == 99
}

test "a slow room is ready on its second day, if rates are learned" {
  var wing = slow_room()
  wing.bookings.push(booked("0", 2160, 2220))
  wing.reload()
  wing.run_for(24h)
  wing.restart()
  expect wing.measurements(0).size == 5

  wing.run_to_end()
  expect wing.thermostats[0].turns()[1].start == 24h + 5h + 58m
  expect wing.told(0, 24h, 37h).lates == [0s]
  expect wing.told(0, 35h + 45m, 37h).states == [:holding]
  expect wing.cold_meetings() == [wing.bookings[0]]
}

// The wing checks the heater's limit at every tick.
test "rooms that share a heater are staggered by their learned rates" {
  var wing = Wing([3, 3], [1], [booked("0", 2160, 2220), booked("1", 2190, 2250)], minimum: 8)
  for edit own in wing.thermostats { own.real_rate = 2.0 }
  wing.start_from(2)
  wing.run_to_end()
  expect wing.cold_rooms() == [] and wing.warned_rooms() == []
}

test "late goes by the learned rates of the rooms ahead" {
  var wing = Wing([3, 3], [1], [booked("0", 0, 1440), booked("1", 60, 1440)], minimum: 8)
  wing.start_learning(Map.of_pairs([(copy "0", history_of(3, [1, 1, 1]))]))
  wing.run_through(0s)
  expect wing.late_minutes(1) == 690 + 230 + 2 - 60
}

// From 17, room 0 needs 50 minutes at its stated rate, and 150 or 25 at its learned one.
test "a room's time on its heater goes by its learned rate" {
  (rate, allowed) = each((Rate(1), 240m), (Rate(6), 53m))
  var wing = Wing([3, 3], [1], [booked("0", 0, 900), booked("1", 30, 900)], minimum: 8)
  wing.thermostats[0].misreading = 17.0
  wing.start_from(rate)
  wing.run_for(5h)
  expect allowed <= wing.thermostats[0].turns()[0].end <= allowed + 1m
}

// Room 0 is allowed six hours. Its rate changes after three, and then its sensor sticks.
test "a warm-up under way keeps the time that it was allowed" {
  var wing = Wing([3, 3], [1], [booked("0", 0, 900), booked("1", 30, 900)], minimum: 8)
  wing.thermostats[0].real_rate = each(1.0, 3.5)
  wing.start_learning()
  wing.run_through(3h)
  expect wing.server.histories["0"].rate_in_use != 3
  wing.thermostats[0].misreading = wing.thermostats[0].temperature
  wing.run_for(5h)
  expect 6h <= wing.thermostats[0].turns()[0].end <= 6h + 1m
}

// Room 0 has a stated rate of 1, but warms by 2 degrees an hour. This runs until 03:00, when it
// reads 14, and has just learned that rate if it `learns`.
fn fast_room(bookings: [Booking], rates: [Rate] = [1], learns: Bool = true) -> Wing {
  var wing = Wing(rates, [1], bookings, minimum: 8)
  wing.thermostats[0].real_rate = 2.0
  if learns { wing.start_learning() }
  wing.run_through(3h)
  expect wing.server.learned("0")?.rate_in_use == if learns { 2 } else { 1 }
  wing
}

// At its new rate, it wouldn't be due until 04:58.
test "a room that has begun warming isn't left to cool because its rate rose" {
  var wing = fast_room([booked("0", 480, 540)])
  wing.run_to_end()
  expect wing.told(0, 0s, 9h).targets == [20]
}

test "a room whose rate rose isn't left to cool when the calendar changes" {
  var wing = fast_room([booked("0", 480, 540)])
  change = each(booked("0", 9000, 9060), booked("0", 540, 600), booked("0", 470, 480))
  for _ in 0..2 {
    wing.bookings.push(change)
    wing.reload()
    wing.run_for(10m)
  }

  wing.run_through(8h)
  expect wing.told(0, 0s, 8h).targets == [20]
}

// The meeting moves at 03:10. Its row is changed, or else canceled and followed by a new one.
fn Wing.move_meeting(edit self, start: Int, end: Int, rebooks: Bool = false) {
  @run_through(3h + 10m)
  if rebooks { @bookings[0].is_canceled = true } else { @bookings.clear() }
  @bookings.push(booked("0", start, end))
  @reload()
}

test "a room whose rate rose isn't left to cool when its meeting is put back five minutes" {
  var wing = fast_room([booked("0", 420, 480)])
  wing.move_meeting(425, 490, rebooks: each(false, true))
  expect wing.server.histories["0"].rate_in_use == 2
  wing.run_to_end()
  [turn] = wing.thermostats[0].turns() else panic("it had one turn")
  expect turn.start == 0s and 5h + 43m <= turn.end <= 5h + 45m
  expect wing.told(0, 0s, 8h + 10m).targets == [20]
}

test "a room whose rate rose is idle at once if its meeting moves to the next day" {
  var wing = fast_room([booked("0", 420, 480)])
  wing.move_meeting(1440 + 420, 1440 + 480)
  wing.run_for(1m)
  expect wing.last_answer(0).state == :idle
}

test "wherever its meeting moves, a room whose rate rose carries on just if it would have anyway" {
  start = 195 + 15 * each(0..30)
  length = each(15, 120)
  targets = [true, false].map(learns => {
    var wing = fast_room([booked("0", 420, 480)], learns: learns)
    wing.move_meeting(start, start + length)
    wing.run_for(1m)
    wing.thermostats[0].target
  })

  expect targets[0] == targets[1]
}

// By a rate of 1, room 0 would be due from 04:45 by itself, but it has to make way for room 1. By a
// rate of 2 it isn't due until 03:48 even so.
test "a room whose rate rose carries on early for another's sake, unless that booking is canceled" {
  var wing = fast_room([booked("0", 630, 700), booked("1", 640, 700)], rates: [1, 3])
  is_canceled = each(false, true)
  wing.bookings[1].is_canceled = is_canceled
  wing.bookings.push(booked("0", 9000, 9060))
  wing.reload()
  wing.run_for(1m)
  expect wing.last_answer(0).state == if is_canceled { :idle } else { :warming }
}

// By a rate of 1, the room would be due at once for the meeting that's left. By a rate of 2, it
// can cool until just after 04:30.
test "the rate that a room began with doesn't outlast its canceled booking" {
  var wing = fast_room([booked("0", 300, 360), booked("0", 500, 560)])
  wing.bookings[0].is_canceled = true
  wing.reload()
  wing.run_through(4h + 30m)
  expect wing.told(0, 3h + 1m, 4h + 30m).states == [:idle]
}

test "the rate that a room began with doesn't outlast a meeting that's over" {
  var wing = fast_room([booked("0", 0, 181)])
  wing.bookings.push(booked("0", 500, 560))
  wing.reload()
  wing.run_through(4h + 30m)
  expect wing.told(0, 3h + 1m, 4h + 30m).states == [:idle]
}

// Four rooms, which warm at between 0.2 and 5 times their stated rate of 1 or 2.
fn misjudged_wing(seed: Int) -> Wing {
  var rng = random.new(seed)
  rates = List.filled_by(4, _ => Rate(1 + rng.below(2)))
  bookings = List.filled_by(12, at => {
    start = at / 4 * 720 + 30 * rng.below(16)
    booked("{at % 4}", start, start + 60 + rng.below(240))
  })

  var wing = Wing { ..Wing(rates, [1 + rng.below(3)], bookings, minimum: 0), rng }
  for edit own in wing.thermostats {
    own.real_rate *= [0.2, 0.5, 0.9, 2.0, 5.0][wing.rng.below(5)]
  }

  wing.start_learning()
  wing
}

// A plain version of the rules, which goes by what the thermostat sent and heard. It's in
// hundredths.
fn Thermostat.plain_measurements(self) -> List<Int> {
  stated = @room.degrees_per_hour.units
  var values = List<Int>(), first = 0, changed_at = 0s
  for at, heard in @answers {
    continues = @answers.get(at - 1) is some(before)
      and before.told.state is :warming
      and heard.time < before.time + before.told.again + 30s
    if not continues or heard.told.state is not :warming { first = at }
    if @answers.get(at - 1)?.reading != heard.reading { changed_at = heard.time }

    seconds = (heard.time - @answers[first].time).seconds()
    if seconds < 3600 or heard.time - changed_at > 10m { continue }
    value = ((heard.reading.units - @answers[first].reading.units) * 36_000).floor_div(seconds)
    if stated <= 4 * value and value <= 4 * stated { values.push(value) }
    first = at
  }

  copy values.last_items(10)
}

test "the measurements match a plain version, through noisy, coarse, wild or late readings" {
  (noise, step) = each<(F64, Degrees)>((0.2, 0.1), (0.0, 1))
  var wing = Wing { ..misjudged_wing(each(0..20)), noise, step }
  while wing.time < 36h {
    wing.run_for(wing.rng.below(60) * 1m)
    room = wing.rng.below(4)
    if wing.rng.below(2) == 0 {
      wing.misread_once(room, F64(wing.rng.below(30) - 5))
    } else {
      wing.thermostats[room].next_ask += wing.rng.below(5) * 10s
    }
  }

  for at, own in wing.thermostats {
    expect wing.measurements(at).map(rate => rate.units) == own.plain_measurements()
  }

  expect wing.thermostats.any(own => not own.plain_measurements().is_empty())
}

// Each reading is rounded to a tenth, so an hour's gain can be that far off.
test "one wild reading never gives a room a rate outside its real hours'" {
  var rng = random.new(each(0..100))
  var wing = Wing([1], [1], [booked("0", 0, 900)], minimum: 0)
  wing.start_learning()
  real_rates = List.filled_by(6, _ => 0.5 + rng.float() * 2.0)
  wild_hour = rng.below(6)
  for hour, real_rate in real_rates {
    own_hours = real_rates[..hour]
    wing.thermostats[0].real_rate = real_rate
    if hour == wild_hour {
      error = [-100.0, -2.0, -0.4, 0.4, 2.0, 100.0][rng.below(6)]
      wing.misread_once(0, wing.thermostats[0].temperature + error)
    }

    wing.run_for((hour + 1) * 1h - wing.time)
    if wing.measurements(0).size < 3 { continue }
    rate = F64(wing.server.histories["0"].rate_in_use.units) / 100.0
    expect own_hours.any(real => real - 0.1 <= rate) and own_hours.any(real => rate <= real + 0.1)
  }

  expect wing.measurements(0).size >= 3
}

// The wing checks the limit at every tick, and each target as it's heard.
test "the heater's limit and the minimums hold whatever is learned, kept or lost" {
  var wing = Wing { ..misjudged_wing(each(0..20)), loss_percent: 15, noise: 0.2 }
  while wing.time < 36h {
    wing.run_for((60 + wing.rng.below(360)) * 1m)
    if wing.rng.below(4) == 0 { wing.start_learning() }  // The file is lost.
    wing.restart()
  }
}

// Six rooms on three places, each booked for an hour around noon on three days.
fn three_days(speed: F64, learns: Bool) -> Wing {
  bookings = List.filled_by(18, at => {
    start = 2040 + at / 6 * 1440 + at % 6 * 40
    booked("{at % 6}", start, start + 60)
  })

  var wing = Wing(List.filled(6, Rate(2)), [3], bookings, minimum: 8)
  for edit own in wing.thermostats { own.real_rate *= speed }
  if learns { wing.start_learning() }
  wing.run_to_end()
  wing
}

test "rooms a tenth slower than stated are cold each day, unless their rates are learned" {
  expect three_days(0.9, learns: false).cold_meetings().size >= 9
  expect three_days(0.9, learns: true)
    .cold_meetings()
    .all(booking => booking.meeting.start < minute(2880))
}

test "rooms twice as fast as stated are heated for less time, once their rates are learned" {
  before = three_days(2.0, learns: false)
  afterward = three_days(2.0, learns: true)
  expect afterward.cold_rooms() == []
  expect afterward.thermostats.sum(own => own.time_above_minimum / 1m) * 100
    <= before.thermostats.sum(own => own.time_above_minimum / 1m) * 90
}

// Like the example's sanctuary, it's warmed from 13 to 19, for two hours from 09:00 on each Sunday.
fn coarse_sanctuary(rate: Rate, step: Degrees) -> Wing {
  bookings = List.filled_by(4, week => {
    start = (week * 7 + 1) * 1440 + 540
    booked("0", start, start + 120, 19)
  })

  var wing = Wing { ..Wing([rate], [1], bookings, minimum: 13), step }
  wing.start_learning()
  wing
}

test "a slow room whose thermostat reports whole or half degrees is warm every week" {
  (rate, step) = each<(Rate, Degrees)>((0.75, 1), (0.3, 0.5))
  var wing = coarse_sanctuary(rate, step)
  wing.run_to_end()
  expect wing.cold_rooms() == []
  expect rate - 0.01 <= wing.server.histories["0"].rate_in_use <= rate
}

// The room begins anywhere between two of its thermostat's steps.
test "however coarse its readings, a room's learned rate is always within a fifth of its real one" {
  var rng = random.new(each(0..40))
  rate: Rate = FineDegrees.units(20 + rng.below(180))
  step: Degrees = each(0.1, 0.5, 1)
  var wing = Wing { ..Wing([rate], [1], [booked("0", 0, 6000)], minimum: 8), step }
  wing.thermostats[0].temperature += rng.float()
  wing.start_learning()
  while wing.thermostats[0].temperature < 19.0 {
    wing.run_for(1h)
    expect rate * 4 <= wing.server.histories["0"].rate_in_use * 5 <= rate * 6
  }

  expect wing.measurements(0).size >= 3
}
