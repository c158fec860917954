// What a booking's temperature does to the answers, in simulated rooms.
import ./answer { Answer, State }
import ./building { Temperature }
import ./calendar { Booking }
import ./fixtures { booked, history_of }
import ./wing { Wing }

// Two rooms at their minimum of 8, which warm by 3 degrees an hour and share one place.
fn pair(bookings: [Booking]) -> Wing { Wing([3, 3], [1], bookings, minimum: 8) }

fn Wing.is_in(self, room: Int, state: State, start: Duration, end: Duration) -> Bool {
  @thermostats[room].heard(start, end).all(heard => heard.told.state == state)
}

// True if the room is told `target` from just `start` until just `end`.
fn Wing.is_told(self, room: Int, target: Temperature, start: Duration, end: Duration) -> Bool {
  found = @thermostats[room].heard(start, end + 1s)
  found[0].time == start
    and found.last()?.time == end
    and found.all(heard => (heard.told.target == target) == (heard.time < end))
}

test "a room is warmed just in time for its booking's temperature, and held there" {
  (asked, target, start) =
    each<(Temperature?, Temperature, Duration)>((16, 16, 9h + 13m), (none, 20, 7h + 53m))
  var wing = pair([booked("0", 720, 780, asked)])
  wing.run_for(14h)
  expect wing.is_in(0, :idle, 0s, start) and wing.thermostats[0].turns()[0].start == start
  expect wing.is_told(0, target, start, 13h) and wing.warned_rooms() == []
  expect wing.is_in(0, :holding, 11h + 45m, 13h) and wing.is_in(0, :idle, 13h, 14h)
}

test "a room is due by its learned rate and its booking's temperature" {
  var wing = pair([booked("0", 720, 780, 16)])
  wing.start_learning(Map.of_pairs([(copy "0", history_of(3, [2, 2, 2]))]))
  wing.run_for(14h)
  expect wing.thermostats[0].turns()[0].start == 7h + 58m and wing.is_told(0, 16, 7h + 58m, 13h)
}

test "rooms are staggered by their bookings' temperatures" {
  var wing = pair([booked("0", 720, 780, 14), booked("1", 720, 780, 16)])
  wing.run_for(14h)
  first = wing.thermostats[0].turns()[0]
  expect first.start == 7h + 21m and wing.thermostats[1].turns()[0].start >= first.end
  expect wing.is_in(0, :holding, first.end, 13h) and wing.is_in(1, :holding, 11h + 45m, 13h)
  expect wing.thermostats.map(own => own.heard(12h, 13h)[0].told.target) == [14, 16]
  expect wing.cold_rooms() == [] and wing.warned_rooms() == []
}

test "bridged meetings get the higher temperature, from their warm-up to the end of the last" {
  (first, second, target, start) = each<(Temperature, Temperature?, Temperature, Duration)>(
    (16, 18, 18, 8h + 33m),
    (18, 16, 18, 8h + 33m),
    (16, none, 20, 7h + 53m),
  )
  var wing = pair([booked("0", 720, 780, first), booked("0", 810, 870, second)])
  wing.run_for(15h)
  expect wing.is_in(0, :idle, 0s, start) and wing.is_told(0, target, start, 14h + 30m)
}

test "meetings with a long gap between them each get their own temperature" {
  var wing = pair([booked("0", 720, 780, 16), booked("0", 870, 930, 18)])
  wing.run_for(16h)
  expect wing.is_in(0, :idle, 0s, 9h + 13m) and wing.is_told(0, 16, 9h + 13m, 13h)
  expect wing.thermostats[0].heard(14h + 15m, 15h + 30m).all(heard => heard.told.target == 18)
  expect wing.cold_rooms() == []
}

// Room 1 needs 232 minutes with its handover, and starts while room 0 is still in use. After that,
// room 0 may need as long again for a meeting at 20, but only 72 minutes for one at 12.
test "time is set aside for a later meeting by its own temperature" {
  (first, second, start) = each<(Temperature, Temperature, Duration)>(
    (12, 20, 19h + 45m - 232m - 232m),
    (20, 12, 19h + 45m - 72m - 232m),
  )
  var wing =
    pair([booked("0", 300, 900, first), booked("0", 1200, 1260, second), booked("1", 1190, 1260)])
  wing.run_to_end()
  expect wing.thermostats[1].turns()[0].start == start
  expect wing.cold_rooms() == [] and wing.warned_rooms() == []
}
