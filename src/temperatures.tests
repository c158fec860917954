// What a booking's temperature does to the answers, in simulated rooms.
import ./answer { Answer }
import ./building { Temperature }
import ./calendar { Booking }
import ./fixtures { after, booked, history_of }
import ./wing { Wing }

// Two rooms at their minimum of 8, which warm by 3 degrees an hour and share one place.
fn pair(bookings: [Booking]) -> Wing { Wing([3, 3], [1], bookings, minimum: 8) }

test "a room is warmed just in time for its booking's temperature, and held there" {
  (asked, target, start) =
    each<(Temperature?, Temperature, Duration)>((16, 16, 9h + 13m), (none, 20, 7h + 53m))
  var wing = pair([booked("0", 720, 780, asked)])
  wing.run_for(14h)
  expect wing.told(0, 0s, start).states == [:idle] and wing.thermostats[0].turns()[0].start == start
  expect wing.told(0, 0s, 14h).targets == [8, target, 8]
  expect wing.told(0, 0s, 14h).target_changes == [start, 13h] and wing.warned_rooms() == []
  expect wing.told(0, 11h + 45m, 13h).states == [:holding]
    and wing.told(0, 13h, 14h).states == [:idle]
}

test "a room that's far ahead of its rate carries on without a break" {
  var wing = pair([booked("0", 720, 780)])
  wing.thermostats[0].real_rate = 12.0
  wing.run_for(14h)
  [turn] = wing.thermostats[0].turns() else panic("it had one turn")
  expect turn.start == 7h + 53m and turn.end < 9h
  told = wing.told(0, 0s, 14h)
  expect told.targets == [8, 20, 8] and told.target_changes == [turn.start, 13h]
  expect wing.told(0, turn.end, 13h).states == [:holding]
}

test "a room is due by its learned rate and its booking's temperature" {
  var wing = pair([booked("0", 720, 780, 16)])
  wing.start_learning(Map.of_pairs([(copy "0", history_of(3, [2, 2, 2]))]))
  wing.run_for(14h)
  expect wing.thermostats[0].turns()[0].start == 7h + 58m
  told = wing.told(0, 0s, 14h)
  expect told.targets == [8, 16, 8] and told.target_changes == [7h + 58m, 13h]
}

test "rooms are staggered by their bookings' temperatures" {
  var wing = pair([booked("0", 720, 780, 14), booked("1", 720, 780, 16)])
  wing.run_for(14h)
  first = wing.thermostats[0].turns()[0]
  expect first.start == 7h + 21m and wing.thermostats[1].turns()[0].start >= first.end
  expect wing.told(0, first.end, 13h).states == [:holding]
    and wing.told(1, 11h + 45m, 13h).states == [:holding]
  expect wing.thermostats.map(own => own.heard(12h, 13h)[0].told.target) == [14, 16]
  expect wing.cold_rooms() == [] and wing.warned_rooms() == []
}

test "bridged meetings get the higher temperature, from their warm-up to the end of the last" {
  (first, second, target, start) = each<(Temperature, Temperature?, Temperature, Duration)>(
    (16, 18, 18, 8h + 33m),
    (18, 16, 18, 8h + 33m),
    (16, none, 20, 7h + 53m),
  )
  var wing = pair([booked("0", 720, 780, first), booked("0", 810, 870, second)])
  wing.run_for(15h)
  expect wing.told(0, 0s, start).states == [:idle]
  told = wing.told(0, 0s, 15h)
  expect told.targets == [8, target, 8] and told.target_changes == [start, 14h + 30m]
}

test "meetings with a long gap between them each get their own temperature" {
  var wing = pair([booked("0", 720, 780, 16), booked("0", 870, 930, 18)])
  wing.run_for(16h)
  expect wing.told(0, 0s, 9h + 13m).states == [:idle]
  told = wing.told(0, 0s, 13h + 1s)
  expect told.targets == [8, 16, 8] and told.target_changes == [9h + 13m, 13h]
  expect wing.told(0, 14h + 15m, 15h + 30m).targets == [18]
  expect wing.cold_rooms() == []
}

// Room 1 needs 232 minutes with its handover, and starts while room 0 is still in use. After that,
// room 0 may need as long again for a meeting at 20, but only 72 minutes for one at 12.
test "time is set aside for a later meeting by its own temperature" {
  (first, second, start) = each<(Temperature, Temperature, Duration)>(
    (12, 20, 19h + 45m - 232m - 232m),
    (20, 12, 19h + 45m - 72m - 232m),
  )
  var wing =
    pair([booked("0", 300, 900, first), booked("0", 1200, 1260, second), booked("1", 1190, 1260)])
  wing.run_to_end()
  expect wing.thermostats[1].turns()[0].start == start
  expect wing.cold_rooms() == [] and wing.warned_rooms() == []
}

// The day begins on Monday. Room 0 needs some of room 1's turn to get from 16 to comfort.
const saturday = 5 * 1440

fn saturday_pair(first: Temperature?) -> Wing {
  var wing = pair([
    booked("0", saturday + 540, saturday + 720, first),
    booked("0", saturday + 930, saturday + 990),
    booked("1", saturday + 960, saturday + 1020),
  ])
  wing.run_to_end()
  wing
}

test "a cool booking doesn't have another room heated days early" {
  (first, start) = each<(Temperature?, Duration)>((16, 0s), (none, 11h + 53m))
  wing = saturday_pair(first)
  expect wing.told(1, 0s, saturday * 1m + start).states == [:idle]
  expect first == 16 or wing.thermostats[1].turns()[0].start == saturday * 1m + start
  expect wing.cold_rooms() == [] and wing.warned_rooms() == []
}

// Room 0 is booked from 09:00 to 12:00 at 12, and again from the minute `start` at comfort.
fn cool_then_warm(start: Int) -> Wing { pair([booked("0", 540, 720, 12), booked("0", start, 960)]) }

test "a cool meeting is kept warm enough for the next one to be warm in time" {
  (second, target, start) = each<(Int, Temperature, Duration)>(
    (795, 17, 5h + 53m),
    (800, 16.8, 5h + 57m),
    (885, 12.5, 7h + 23m),
    (900, 12, 7h + 33m),
  )
  var wing = cool_then_warm(second)
  wing.run_to_end()
  expect wing.told(0, 0s, start).states == [:idle] and wing.thermostats[0].turns()[0].start == start
  expect wing.told(0, start, 12h).targets == [target]
  expect wing.told(0, 0s, 12h + 1s).target_changes == [start, 12h]
  expect wing.told(0, 8h + 45m, 12h).states == [:holding]
  expect wing.cold_rooms() == [] and wing.warned_rooms() == []
}

test "a cool meeting gets its own temperature once the next one is canceled" {
  var wing = cool_then_warm(795)
  wing.run_for(10h)
  expect wing.thermostats[0].target == 17

  wing.bookings[1].is_canceled = true
  wing.reload()
  wing.run_for(2h)
  expect wing.told(0, 10h, 12h).targets == [12]
}

fn Wing.set_temperature(edit self, booking: Int, temperature: Temperature?) {
  @bookings[booking].spell.temperature = temperature
  @reload()
}

// At 12, room 0 was allowed two hours.
test "a warm-up whose temperature rises keeps its heater until it's warm" {
  var wing = pair([booked("0", 720, 1080, 12)])
  wing.run_through(11h)
  wing.bookings.push(booked("1", 780, 1080))
  wing.set_temperature(0, none)
  wing.run_to_end()
  heard = wing.thermostats[0].heard(11h + 1m, 11h + 2m)[0]
  expect heard.reading == 9.4 and heard.told is Answer { target: 20, late: 143m, .. }

  turn = wing.thermostats[0].turns()[0]
  expect turn.start == 10h + 33m and 14h + 22m <= turn.end <= 14h + 23m
  expect wing.told(0, turn.end, 18h).states == [:holding]
    and wing.told(1, 11h + 5m, turn.end).states == [:waiting]
}

// Room 0 is stuck at 10, so it's allowed 60 minutes for 12, 180 for 16 and 300 for 20. Room 1 needs
// the heater all day.
fn stuck_at(temperature: Temperature?) -> Wing {
  var wing = Wing([3, 1], [1], [booked("0", 0, 900, temperature), booked("1", 30, 900)], minimum: 8)
  wing.thermostats[0].misreading = 10.0
  wing
}

fn Wing.has_turn(self, index: Int, start: Duration, end: Duration) -> Bool {
  turn = @thermostats[0].turns()[index]
  start <= turn.start <= start + 2m and end <= turn.end <= end + 3m
}

test "a room's time on its heater goes by its booking's temperature" {
  (asked, allowed) = each<(Temperature?, Duration)>((12, 60m), (16, 180m), (none, 300m))
  var wing = stuck_at(asked)
  wing.run_for(6h)
  expect wing.has_turn(0, 0s, allowed)
}

test "a rise gives a fresh time just once, and brings a room from the back of the line" {
  (time, turn, start) = each((30m, 0, 0s), (2h, 1, 2h))
  var wing = stuck_at(12)
  wing.run_for(time)
  wing.set_temperature(0, 16)
  wing.run_for(8h)
  expect wing.has_turn(turn, start, time + 180m) and wing.thermostats[0].turns().size == turn + 1
}

test "other rooms hear of a fresh time at the reload, before its own room has asked" {
  var wing = stuck_at(12)
  wing.run_for(2h)
  expect wing.thermostats[1].is_warming
  wing.set_temperature(0, 16)
  expect wing.server.answer("1", 9, after(wing.time))?.state == :waiting
}

test "a fall leaves a warm-up the time that it would have had, by the reading that began it" {
  var wing = stuck_at(none)
  wing.run_for(1h)
  wing.thermostats[0].misreading = 13.0
  wing.bookings[0].is_canceled = true
  wing.bookings.push(booked("0", 0, 900, 16))
  wing.reload()
  wing.run_for(6h)
  expect wing.has_turn(0, 0s, 180m)
}

test "a fall doesn't bring a room from the back of the line, but a rise after it does" {
  var wing = stuck_at(16)
  wing.run_for(4h)
  wing.set_temperature(0, 12)
  wing.run_for(1h)
  expect wing.told(0, 4h, 5h).states == [:waiting]

  wing.set_temperature(0, 16)
  wing.run_for(4h)
  expect wing.has_turn(1, 5h, 5h + 180m)
}

test "a rise beyond comfort isn't a rise" {
  var wing = stuck_at(20)
  wing.run_for(1h)
  wing.set_temperature(0, 25)
  wing.run_for(5h)
  expect wing.has_turn(0, 0s, 300m)
}
