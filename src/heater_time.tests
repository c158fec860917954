// What becomes of rooms that take much longer to warm than their rates say.
import random
import ./answer { Answer }
import ./building { Rate }
import ./fixtures { booked }
import ./wing { Thermostat, Wing }

// Room 0 has a window open, and stays at 17. Room 1 warms at a third of its stated rate. They go to
// the back of the line at about 01:30 and 04:35.
fn open_and_slow() -> Wing {
  var wing = Wing([3, 3], [1], [booked("0", 0, 900), booked("1", 30, 900)], minimum: 8)
  wing.thermostats[0].misreading = 17.0
  wing.thermostats[1].temperature = 14.0
  wing.thermostats[1].real_rate = 1.0
  wing
}

test "a room that can't get warm takes turns with a slow one, until that's warm" {
  var wing = open_and_slow()
  wing.run_to_end()
  open = wing.thermostats[0].turns()
  slow = wing.thermostats[1].turns()
  expect 90m <= open[0].end <= 92m and 4h + 30m <= slow[0].end <= 4h + 36m
  expect slow.size > 5 and open.size == slow.size + 1

  for at in 1..slow.size {
    expect open[at].end - open[at].start == 30m
    expect 0s < open[at].start - slow[at - 1].end <= 1m and 0s < slow[at].start - open[at].end <= 1m
    expect slow[at].end - slow[at].start == 30m or at == slow.size - 1
  }

  expect wing.told(1, 11h + 30m, 15h).states == [:holding]
  expect wing.told(0, 11h + 30m, 15h).states == [:warming]
}

// Room 0 is sound. The others never get warm, and are more than the heater has places for.
fn stuck_wing(seed: Int) -> Wing {
  var rng = random.new(seed)
  stuck = 2 + rng.below(4)
  rates = List.filled_by(1 + stuck, _ => Rate(10 + rng.below(10)))
  bookings = List.filled_by(1 + stuck, at => booked("{at}", 30 * rng.below(3), 1080))
  var wing = Wing { ..Wing(rates, [1 + rng.below(stuck - 1)], bookings), rng }
  for edit own in wing.thermostats[1..] { own.misreading = 17.0 }
  wing
}

// By then, each stuck room has used up its time.
const settled = 6h

fn Thermostat.warming_since(self, time: Duration) -> Duration {
  var total = 0s
  for turn in @turns() { total += max(turn.end - max(turn.start, time), 0s) }
  total
}

test "rooms at the back each get half an hour at a time, and none is passed over" {
  var wing = stuck_wing(each(0..30))
  wing.run_for(17h)
  stuck = wing.thermostats[1..]
  places = wing.church.heaters["0"].rooms_at_once
  longest_wait = (stuck.size - 1) / places * 32m + 2m
  for own in stuck {
    turns = own.turns().filter(turn => turn.start >= settled)
    expect turns.last() is some(last) and 17h - last.end <= longest_wait
    for at in 1..turns.size {
      expect 30m <= turns[at - 1].end - turns[at - 1].start <= 32m
      expect turns[at].start - turns[at - 1].end <= longest_wait
    }
  }
}

// If an interruption ended a turn, one room could get just the scraps, time after time.
test "rooms at the back give way to a sound one, and share what it leaves" {
  var wing = stuck_wing(each(0..30))
  wing.run_for(settled)
  period = (35 + wing.rng.below(60)) * 1m
  while wing.time < 16h {
    wing.thermostats[0].temperature = 16.0  // Someone has had the door open.
    wing.run_for(period)
    expect wing.thermostats[0].temperature == 20.0
  }

  for own in wing.thermostats[1..] {
    for other in wing.thermostats[1..] {
      expect own.warming_since(settled) <= other.warming_since(settled) + 1h
    }
  }
}

test "an interrupted turn is finished before the next begins" {
  var wing =
    Wing([10, 10, 10], [1], [booked("0", 0, 600), booked("1", 0, 600), booked("2", 0, 600)])
  wing.thermostats[0].temperature = 20.0
  for edit own in wing.thermostats[1..] { own.misreading = 17.0 }
  wing.run_for(85m)
  wing.thermostats[0].temperature = 16.0
  wing.run_for(2h)

  sound = wing.thermostats[0].turns()[0]
  [_, before, afterward, ..] = wing.thermostats[1].turns() else panic("it had three runs")
  expect before.end < sound.start <= 88m and sound.end < afterward.start
  expect 30m <= (before.end - before.start) + (afterward.end - afterward.start) <= 31m
  expect wing.thermostats[2].turns()[1].start > afterward.end
}

test "one warm reading is told comfort, but doesn't bring a room from the back of the line" {
  var wing = open_and_slow()
  wing.run_for(2h)
  wing.misread_once(0, 20.0)
  wing.run_for(3h)
  [warm, next, ..] = wing.thermostats[0].heard(2h, 3h) else panic("it asked twice")
  expect warm.told is Answer { state: :holding, target: 20, .. } and next.told.state == :waiting
  expect 4h + 30m <= wing.thermostats[1].turns()[0].end <= 4h + 36m
}

test "a reading below its minimum doesn't bring a room from the back of the line" {
  var wing = open_and_slow()
  wing.run_for(2h)
  wing.misread_once(0, -40.0)
  expect wing.last_answer(0).state == :protecting

  wing.run_for(3h)
  expect wing.told(1, 2h + 5m, 4h + 30m).states == [:warming]
}

test "two warm readings in a row renew a room's time" {
  var wing = open_and_slow()
  wing.run_for(2h)
  for _ in 0..2 { wing.misread_once(0, 20.0) }
  wing.run_for(3h)
  expect wing.told(0, 2h + 15m, 3h + 40m).states == [:warming]
  expect wing.told(1, 2h + 15m, 3h + 40m).states == [:waiting]
}

// Room 0 is allowed 90 minutes, and room 1 needs the heater all day. A reading below the minimum
// rightly wins room 0 a minute of it.
test "however many lone wild readings a stuck room sends, it only has the time that it's allowed" {
  var wing = Wing([3, 1], [1], [booked("0", 0, 900), booked("1", 30, 900)], minimum: 8)
  var rng = random.new(each(0..30)), freezing = 0
  wing.thermostats[0].misreading = 17.0
  while wing.time < 9h {
    wing.run_for((6 + rng.below(60)) * 1m)
    wild = [19.5, 20.0, 200.0, 7.4, -100.0][rng.below(5)]
    if wild < 8.0 { freezing += 1 }
    wing.misread_once(0, wild)
  }

  expect 90m <= wing.thermostats[0].warming_since(0s) <= 91m + freezing * 1m
}

test "a wild warm reading before a warm-up doesn't shorten its time" {
  var wing = open_and_slow()
  wing.misread_once(0, 20.0)
  wing.run_for(3h)
  first = wing.thermostats[0].turns()[0]
  expect 90m <= first.end - first.start <= 91m
}

// The later meetings are far enough off for room 0 to go idle, or to be only kept from freezing.
test "a room that has had nothing due starts its next warm-up afresh" {
  bookings = [booked("0", 0, 180), booked("0", 900, 1200), booked("1", 930, 1200)]
  var wing = Wing([3, 3], [1], bookings, minimum: 8)
  wing.thermostats[0].misreading = 17.0
  wing.run_for(3h)
  wing.thermostats[0].misreading = each(17.0, 7.0)
  wing.run_for(2h)
  wing.thermostats[0].misreading = 17.0
  wing.run_for(12h)
  second = wing.thermostats[0].turns()[1]
  expect 90m <= second.end - second.start <= 91m
}

// The wing checks the limit at every tick.
test "the heater's limit holds as turns change, while replies are lost" {
  var wing = Wing { ..stuck_wing(each(0..20)), loss_percent: 40 }
  wing.run_for(12h)
  for own in wing.thermostats[1..] { expect own.warming_since(settled) >= 30m }
}
