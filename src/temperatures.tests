// What a booking's temperature does to the answers, in simulated rooms.
import random
import ./answer { Answer }
import ./building { Degrees, FineDegrees, Rate, Temperature }
import ./calendar { Booking }
import ./days { crowded_wing, random_wing }
import ./fixtures { after, booked, history_of, minute }
import ./wing { Heard, Wing }

// Two rooms at their minimum of 8, which warm by 3 degrees an hour and share one place.
fn pair(bookings: [Booking]) -> Wing { Wing([3, 3], [1], bookings, minimum: 8) }

test "a room is warmed just in time for its booking's temperature, and held there" {
  (asked, target, start) =
    each<(Temperature?, Temperature, Duration)>((16, 16, 9h + 13m), (none, 20, 7h + 53m))
  var wing = pair([booked("0", 720, 780, asked)])
  wing.run_for(14h)
  expect wing.told(0, 0s, start).states == [:idle] and wing.thermostats[0].turns()[0].start == start
  expect wing.told(0, 0s, 14h).targets == [8, target, 8]
  expect wing.told(0, 0s, 14h).target_changes == [start, 13h] and wing.warned_rooms() == []
  expect wing.told(0, 11h + 45m, 13h).states == [:holding]
    and wing.told(0, 13h, 14h).states == [:idle]
}

test "a room that's far ahead of its rate carries on without a break" {
  var wing = pair([booked("0", 720, 780)])
  wing.thermostats[0].real_rate = 12.0
  wing.run_for(14h)
  [turn] = wing.thermostats[0].turns() else panic("it had one turn")
  expect turn.start == 7h + 53m and turn.end < 9h
  told = wing.told(0, 0s, 14h)
  expect told.targets == [8, 20, 8] and told.target_changes == [turn.start, 13h]
  expect wing.told(0, turn.end, 13h).states == [:holding]
}

test "a room is due by its learned rate and its booking's temperature" {
  var wing = pair([booked("0", 720, 780, 16)])
  wing.start_learning(Map.of_pairs([(copy "0", history_of(3, [2, 2, 2]))]))
  wing.run_for(14h)
  expect wing.thermostats[0].turns()[0].start == 7h + 58m
  told = wing.told(0, 0s, 14h)
  expect told.targets == [8, 16, 8] and told.target_changes == [7h + 58m, 13h]
}

test "rooms are staggered by their bookings' temperatures" {
  var wing = pair([booked("0", 720, 780, 14), booked("1", 720, 780, 16)])
  wing.run_for(14h)
  first = wing.thermostats[0].turns()[0]
  expect first.start == 7h + 21m and wing.thermostats[1].turns()[0].start >= first.end
  expect wing.told(0, first.end, 13h).states == [:holding]
    and wing.told(1, 11h + 45m, 13h).states == [:holding]
  expect wing.thermostats.map(own => own.heard(12h, 13h)[0].told.target) == [14, 16]
  expect wing.cold_rooms() == [] and wing.warned_rooms() == []
}

test "bridged meetings get the higher temperature, from their warm-up to the end of the last" {
  (first, second, target, start) = each<(Temperature, Temperature?, Temperature, Duration)>(
    (16, 18, 18, 8h + 33m),
    (18, 16, 18, 8h + 33m),
    (16, none, 20, 7h + 53m),
  )
  var wing = pair([booked("0", 720, 780, first), booked("0", 810, 870, second)])
  wing.run_for(15h)
  expect wing.told(0, 0s, start).states == [:idle]
  told = wing.told(0, 0s, 15h)
  expect told.targets == [8, target, 8] and told.target_changes == [start, 14h + 30m]
}

test "meetings with a long gap between them each get their own temperature" {
  var wing = pair([booked("0", 720, 780, 16), booked("0", 870, 930, 18)])
  wing.run_for(16h)
  expect wing.told(0, 0s, 9h + 13m).states == [:idle]
  told = wing.told(0, 0s, 13h + 1s)
  expect told.targets == [8, 16, 8] and told.target_changes == [9h + 13m, 13h]
  expect wing.told(0, 14h + 15m, 15h + 30m).targets == [18]
  expect wing.cold_rooms() == []
}

// Room 1 needs 232 minutes with its handover, and starts while room 0 is still in use. After that,
// room 0 may need as long again for a meeting at 20, but only 72 minutes for one at 12.
test "time is set aside for a later meeting by its own temperature" {
  (first, second, start) = each<(Temperature, Temperature, Duration)>(
    (12, 20, 19h + 45m - 232m - 232m),
    (20, 12, 19h + 45m - 72m - 232m),
  )
  var wing =
    pair([booked("0", 300, 900, first), booked("0", 1200, 1260, second), booked("1", 1190, 1260)])
  wing.run_to_end()
  expect wing.thermostats[1].turns()[0].start == start
  expect wing.cold_rooms() == [] and wing.warned_rooms() == []
}

// The day begins on Monday. Room 0 needs some of room 1's turn to get from 16 to comfort.
const saturday = 5 * 1440

fn saturday_pair(first: Temperature?) -> Wing {
  var wing = pair([
    booked("0", saturday + 540, saturday + 720, first),
    booked("0", saturday + 930, saturday + 990),
    booked("1", saturday + 960, saturday + 1020),
  ])
  wing.run_to_end()
  wing
}

test "a cool booking doesn't have another room heated days early" {
  (first, start) = each<(Temperature?, Duration)>((16, 0s), (none, 11h + 53m))
  wing = saturday_pair(first)
  expect wing.told(1, 0s, saturday * 1m + start).states == [:idle]
  expect first == 16 or wing.thermostats[1].turns()[0].start == saturday * 1m + start
  expect wing.cold_rooms() == [] and wing.warned_rooms() == []
}

// Room 0 is booked from 09:00 to 12:00 at 12, and again from the minute `start` at comfort.
fn cool_then_warm(start: Int) -> Wing { pair([booked("0", 540, 720, 12), booked("0", start, 960)]) }

test "a cool meeting is kept warm enough for the next one to be warm in time" {
  (second, target, start) = each<(Int, Temperature, Duration)>(
    (795, 17, 5h + 53m),
    (800, 16.8, 5h + 57m),
    (885, 12.5, 7h + 23m),
    (900, 12, 7h + 33m),
  )
  var wing = cool_then_warm(second)
  wing.run_to_end()
  expect wing.told(0, 0s, start).states == [:idle] and wing.thermostats[0].turns()[0].start == start
  expect wing.told(0, start, 12h).targets == [target]
  expect wing.told(0, 0s, 12h + 1s).target_changes == [start, 12h]
  expect wing.told(0, 8h + 45m, 12h).states == [:holding]
  expect wing.cold_rooms() == [] and wing.warned_rooms() == []
}

test "a cool meeting gets its own temperature once the next one is canceled" {
  var wing = cool_then_warm(795)
  wing.run_for(10h)
  expect wing.thermostats[0].target == 17

  wing.bookings[1].is_canceled = true
  wing.reload()
  wing.run_for(2h)
  expect wing.told(0, 10h, 12h).targets == [12]
}

fn Wing.set_temperature(edit self, booking: Int, temperature: Temperature?) {
  @bookings[booking].meeting.temperature = temperature
  @reload()
}

// At 12, room 0 was allowed two hours.
test "a warm-up whose temperature rises keeps its heater until it's warm" {
  var wing = pair([booked("0", 720, 1080, 12)])
  wing.run_through(11h)
  wing.bookings.push(booked("1", 780, 1080))
  wing.set_temperature(0, none)
  wing.run_to_end()
  heard = wing.thermostats[0].heard(11h + 1m, 11h + 2m)[0]
  expect heard.reading == 9.4 and heard.told is Answer { target: 20, late: 143m, .. }

  turn = wing.thermostats[0].turns()[0]
  expect turn.start == 10h + 33m and 14h + 22m <= turn.end <= 14h + 23m
  expect wing.told(0, turn.end, 18h).states == [:holding]
    and wing.told(1, 11h + 5m, turn.end).states == [:waiting]
}

// Room 0 is stuck at 10, so it's allowed 60 minutes for 12, 180 for 16 and 300 for 20. Room 1 needs
// the heater all day.
fn stuck_at(temperature: Temperature?) -> Wing {
  var wing = Wing([3, 1], [1], [booked("0", 0, 900, temperature), booked("1", 30, 900)], minimum: 8)
  wing.thermostats[0].misreading = 10.0
  wing
}

fn Wing.has_turn(self, index: Int, start: Duration, end: Duration) -> Bool {
  turn = @thermostats[0].turns()[index]
  start <= turn.start <= start + 2m and end <= turn.end <= end + 3m
}

test "a room's time on its heater goes by its booking's temperature" {
  (asked, allowed) = each<(Temperature?, Duration)>((12, 60m), (16, 180m), (none, 300m))
  var wing = stuck_at(asked)
  wing.run_for(6h)
  expect wing.has_turn(0, 0s, allowed)
}

test "a rise gives a fresh time just once, and brings a room from the back of the line" {
  (time, turn, start) = each((30m, 0, 0s), (2h, 1, 2h))
  var wing = stuck_at(12)
  wing.run_for(time)
  wing.set_temperature(0, 16)
  wing.run_for(8h)
  expect wing.has_turn(turn, start, time + 180m) and wing.thermostats[0].turns().size == turn + 1
}

test "other rooms hear of a fresh time at the reload, before its own room has asked" {
  var wing = stuck_at(12)
  wing.run_for(2h)
  expect wing.thermostats[1].is_warming
  wing.set_temperature(0, 16)
  expect wing.server.answer("1", 9, after(wing.time))?.state == :waiting
}

test "a fall leaves a warm-up the time that it would have had, by the reading that began it" {
  var wing = stuck_at(none)
  wing.run_for(1h)
  wing.thermostats[0].misreading = 13.0
  wing.bookings[0].is_canceled = true
  wing.bookings.push(booked("0", 0, 900, 16))
  wing.reload()
  wing.run_for(6h)
  expect wing.has_turn(0, 0s, 180m)
}

test "a fall doesn't bring a room from the back of the line, but a rise after it does" {
  var wing = stuck_at(16)
  wing.run_for(4h)
  wing.set_temperature(0, 12)
  wing.run_for(1h)
  expect wing.told(0, 4h, 5h).states == [:waiting]

  wing.set_temperature(0, 16)
  wing.run_for(4h)
  expect wing.has_turn(1, 5h, 5h + 180m)
}

test "a rise beyond comfort isn't a rise" {
  var wing = stuck_at(20)
  wing.run_for(1h)
  wing.set_temperature(0, 25)
  wing.run_for(5h)
  expect wing.has_turn(0, 0s, 300m)
}

// Runs a crowded day whose bookings come and go, and returns each room's answers. Every other
// booking has the temperature `asked`, and the rest are blank.
fn changing_day(seed: Int, asked: Temperature?) -> List<List<Heard>> {
  var wing = Wing { ..crowded_wing(seed), loss_percent: seed % 2 * 10, noise: 0.2 }
  for edit own in wing.thermostats { own.real_rate *= [0.2, 0.6, 1.0, 1.5][wing.rng.below(4)] }
  if seed % 3 == 0 { wing.start_learning() }
  for hour in 0..10 {
    for at in 0..wing.bookings.size by 2 { wing.bookings[at].meeting.temperature = asked }
    wing.reload()
    wing.run_for(1h)
    wing.bookings[wing.rng.below(12)].is_canceled = true
    start = hour * 60 + wing.rng.below(600)
    wing.bookings.push(booked("{wing.rng.below(6)}", start, start + 60))
  }

  wing.thermostats.map(own => own.answers)
}

test "a blank temperature and the room's comfort temperature get the same answers" {
  seed = each(0..12)
  expect changing_day(seed, 20) == changing_day(seed, none)
}

// A quarter of the bookings are left at comfort, and the rest ask for 10 to 21.
fn with_temperatures(take wing: Wing) -> Wing {
  for edit booking in wing.bookings {
    degrees = 10 + wing.rng.below(16)
    booking.meeting.temperature = if degrees < 22 { Degrees.units(degrees * 10) } else { none }
  }

  wing.reload()
  wing
}

test "with a night's notice, every meeting is warm by its own temperature" {
  var wing = with_temperatures(random_wing(each(0..60), 600))
  wing.run_for(20h)
  expect wing.cold_rooms() == [] and wing.warned_rooms() == []
}

test "with notice and a heater to itself, a room is warm for each meeting, whatever came before" {
  var rng = random.new(each(0..60)), end = 900
  bookings = List.filled_by(2 + rng.below(4), _ => {
    start = end + 30 + rng.below(150)
    end = start + 1 + rng.below([10, 120][rng.below(2)])
    booked("0", start, end)
  })

  rate: Rate = FineDegrees.units(75 + rng.below([100, 600][rng.below(2)]))
  var wing = with_temperatures(Wing { ..Wing([rate], [1], bookings, minimum: 10), rng })
  wing.run_to_end()
  expect wing.cold_rooms() == [] and wing.warned_rooms() == []
}

test "on crowded days with temperatures, cold meetings are warned of, and warm ones stay warm" {
  var wing = with_temperatures(crowded_wing(each(0..60)))
  wing.run_for(12h)
  expect wing.chilled_meetings() == []
  for booking in wing.cold_meetings() { expect wing.notice(booking) >= 25m }
  for own in wing.thermostats { expect own.longest_passed_over <= 10m }

  errors = wing.errors(30m)
  expect errors.size > 100 and errors.all(error => -7m <= error <= 1m)
}

// `late` can't foresee ties, so here no two meetings start together.
test "on crowded days with temperatures, late isn't much too low even hours ahead" {
  var wing = crowded_wing(each(0..60))
  for at, edit booking in wing.bookings { booking.meeting.start += at * 1m }
  wing = with_temperatures(wing)
  wing.run_for(12h)
  errors = wing.errors(12h)
  expect errors.size > 100 and (errors.max() else 0s) <= 2m
}

// The wing checks the limit at every tick, and each target as it's heard.
test "the heater's limit holds while temperatures change, replies are lost and the server restarts" {
  var wing = Wing { ..crowded_wing(each(0..30)), loss_percent: 30, noise: 0.2 }
  while wing.time < 10h {
    wing = with_temperatures(wing)
    wing.run_for((1 + wing.rng.below(240)) * 10s)
    if wing.rng.below(5) == 0 { wing.restart() }
  }
}

// Returns how long no room was warmed at all, from the first that was until `end`.
fn Wing.rest_before(self, end: Duration) -> Duration {
  turns = @thermostats.flat_map(own => own.turns()).sorted_by(turn => turn.start)
  var rest = 0s, busy_until = turns.first()?.start else end
  for turn in turns {
    rest += max(min(turn.start, end) - busy_until, 0s)
    busy_until = max(busy_until, turn.end)
  }

  rest + max(end - busy_until, 0s)
}

// Each room has a meeting on the second afternoon, and some have a cool one that morning too.
fn cool_mornings(seed: Int) -> Wing {
  var rng = random.new(seed), bookings = List<Booking>()
  rates = List.filled_by(2 + rng.below(4), _ => Rate(3 + rng.below(4)))
  for at in 0..rates.size {
    start = 2340 + 30 * rng.below(6)
    bookings.push(booked("{at}", start, start + 60))
    if rng.below(2) == 0 {
      bookings.push(booked("{at}", 1980, 2160, Degrees.units(100 + rng.below(90))))
    }
  }

  Wing(rates, [1 + rates.size / 4], bookings)
}

// If the heater rests for hours before anyone comes, its first room could have waited that long.
test "with any notice, no room is heated while that could wait for hours" {
  var wing = cool_mornings(each(0..40))
  first =
    wing.bookings.map(booking => booking.meeting.start).min() else panic("something is booked")
  wing.run_through(first - minute(0))
  expect wing.rest_before(first - minute(0)) <= 90m
}
