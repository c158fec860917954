import ./calendar { Booking }
import ./fixtures { after, booked, sample_church }

fn serving(bookings: [Booking]) -> Controller {
  Controller(sample_church(), Calendar(bookings, 1h), after(0s).steady)
}

fn Controller.ask(edit self, time: Duration, room: Str, reading: Temperature) -> Answer {
  @answer(room, reading, after(time)) else panic("no such room")
}

test "a room is warmed just in time, and held until its meeting ends" {
  var server = serving([booked("hall", 600, 660)])
  expect server.ask(7h, "hall", 9.5)
    is Answer { state: :idle, target: 9.5, again: 5m, late: 0s, .. }
  expect server.ask(7h + 40m, "hall", 9.5) is Answer { state: :idle, again: 3m, .. }
  expect server.ask(7h + 43m, "hall", 9.5) is Answer { state: :warming, target: 20, late: 0s, .. }
  expect server.ask(8h, "hall", 19.4).state == :warming
  expect server.ask(8h + 1m, "hall", 19.5) is Answer { state: :holding, target: 20, .. }
  expect server.ask(10h + 58m, "hall", 20) is Answer { state: :holding, again: 2m, .. }
  expect server.ask(11h, "hall", 20) is Answer { state: :idle, target: 9.5, .. }
}

test "a room that has to wait keeps its warmth, and is told how late it will be" {
  var server = serving([booked("hall", 60, 300), booked("library", 60, 300)])
  expect server.ask(0s, "hall", 9.5) is Answer { state: :warming, late: 62m, .. }
  expect server.ask(0s, "library", 14.5) is Answer { state: :waiting, target: 14.5, late: 122m, .. }
}

test "a waiting room's target doesn't follow its readings up, and is never far above them" {
  var server = serving([booked("hall", 0, 300), booked("library", 30, 300)])
  expect server.ask(0s, "hall", 9.5).state == :warming
  expect server.ask(0s, "library", 14) is Answer { state: :waiting, target: 14, .. }
  expect server.ask(20s, "library", 14.3) is Answer { state: :waiting, target: 14, .. }
  expect server.ask(40s, "library", 13.5) is Answer { state: :waiting, target: 14, .. }
  expect server.ask(60s, "library", 13) is Answer { state: :waiting, target: 13.5, .. }
}

test "a room isn't warned on account of a meeting that will be over by then" {
  var server = serving([booked("hall", 0, 30), booked("library", 120, 180)])
  expect server.ask(0s, "hall", 9.5) is Answer { state: :warming, late: 122m, .. }
  expect server.ask(0s, "library", 14.5) is Answer { state: :idle, late: 0s, .. }
}

test "a room that's still cold in its last answer before a meeting is warned" {
  var server = serving([booked("hall", 60, 120)])
  expect server.ask(58m, "hall", 19.4).state == :warming
  expect server.ask(58m + 30s, "hall", 19.4) is Answer { state: :warming, late: 0s, .. }
  expect server.ask(58m + 40s, "hall", 19.4) is Answer { state: :warming, late: 10s, .. }
}

test "even with no time to spare, a warm room isn't left to cool until the last moment" {
  church = Building { ..sample_church(), ready_minutes: 0 }
  var server = Controller(church, Calendar([booked("hall", 60, 120)], 1h), after(0s).steady)
  expect server.ask(55m, "hall", 19.5) is Answer { state: :idle, again: 3m, .. }
  expect server.ask(58m, "hall", 19.5).state == :holding
}

test "a silent room doesn't keep the heater" {
  var server = serving([booked("hall", 0, 300), booked("library", 60, 300)])
  expect server.ask(0s, "hall", 9.5).state == :warming
  expect server.ask(89s, "library", 9.5).state == :waiting
  expect server.ask(90s, "library", 9.5).state == :warming
}

test "a freezing room is told its minimum at once, and a booking makes way" {
  var server = serving([booked("hall", 60, 300)])
  expect server.ask(0s, "hall", 12).state == :warming
  expect server.ask(1s, "library", 2) is Answer { state: :protecting, target: 9.5, .. }
  expect server.ask(1m, "hall", 12) is Answer { state: :waiting, target: 12, .. }
}

test "a room that began early for a canceled booking's sake goes back to idle" {
  kept = booked("hall", 600, 660)
  var server = serving([kept, booked("library", 610, 660)])
  expect server.ask(6h, "library", 9.5).state == :idle
  expect server.ask(6h, "hall", 9.5).state == :warming

  server.reload(Calendar([kept], 1h))
  expect server.ask(6h + 1m, "hall", 9.6).state == :idle
}

test "reloading the same calendar changes nothing, even if a blank is now the comfort temperature" {
  var server = serving([booked("hall", 120, 180)])
  for _ in 0..2 { expect server.ask(0s, "hall", 9.5).state == :warming }

  server.reload(Calendar([booked("hall", 120, 180, each<Temperature?>(none, 20))], 1h))
  expect server.ask(1m, "hall", 20).state == :holding
}

// From 14.5 the hall needs an hour, so for a meeting at minute 137 it would be due at minute 62.
test "a warm-up that a bad reading began only carries on if it's due within the hour" {
  (start, state) = each((137, State.warming), (140, State.idle))
  var server = serving([booked("hall", start, 300)])
  for _ in 0..2 { expect server.ask(0s, "hall", 14.5).state == :idle }
  expect server.ask(0s, "hall", -40).state == :warming
  expect server.ask(2m, "hall", 14.5).state == state
}

test "a stalled room gives way, and gets the heater back when it's free" {
  var server = serving([booked("hall", 0, 300), booked("library", 30, 300)])

  // The hall should need 12 minutes, so it's allowed 33.
  for count in 0..=33 {
    expect server.ask(count * 1m, "hall", 18.5).state == :warming
    expect server.ask(count * 1m + 30s, "library", 15).state == :waiting
  }

  expect server.ask(34m, "hall", 18.5).state == :waiting
  expect server.ask(34m + 30s, "library", 15).state == :warming
  expect server.ask(35m + 30s, "library", 20).state == :holding
  expect server.ask(36m, "hall", 18.5).state == :warming
}

// The hall needs two hours, and its first meeting only gives it ten minutes of them.
test "a room is warned on account of one that will still be cold for its second meeting" {
  var server = serving([booked("hall", 0, 10), booked("hall", 80, 300), booked("library", 90, 300)])
  expect server.ask(0s, "hall", 9.5).state == :warming
  expect server.ask(0s, "library", 14.5).late == 92m
}

test "one wild reading from another room doesn't start a warm-up most of a day early" {
  var server = serving([booked("hall", 1200, 1260)])
  expect server.ask(0s, "library", -100).state == :protecting
  expect server.ask(30s, "hall", 15).state == :waiting
  expect server.ask(1m, "library", 15).state == :idle
  expect server.ask(1m, "hall", 15).state == :idle
}

test "a room that only waited is answered as if its neighbor's passing reading hadn't come" (
  wild: Temperature,
  hours: u8,
) {
  start = 180 + Int(hours) % 24 * 60
  var server = serving([booked("hall", start, start + 60)])
  var undisturbed = copy server
  _ = server.ask(0s, "library", wild)
  expect server.ask(30s, "hall", 15).state != :warming

  expect server.ask(1m, "library", 15) == undisturbed.ask(1m, "library", 15)
  expect server.ask(1m, "hall", 15) == undisturbed.ask(1m, "hall", 15)
}

// The hall has the boiler for two hours, and the library is due 15 minutes before its meeting.
test "a warm room is held only while less than a fifth of its heater's time is free" {
  (start, state) = each((164, State.holding), (165, State.idle))
  var server = serving([booked("hall", 0, 300), booked("library", start, 300)])
  expect server.ask(0s, "hall", 9.5).state == :warming
  expect server.ask(0s, "library", 20).state == state
}

test "a room that was held for a canceled booking's sake is let go at once" {
  kept = booked("library", 120, 300)
  var server = serving([booked("hall", 0, 300), kept])
  expect server.ask(0s, "hall", 9.5).state == :warming
  expect server.ask(0s, "library", 20).state == :holding

  server.reload(Calendar([kept], 1h))
  expect server.ask(1s, "library", 20).state == :idle
}

// The hall's minimum is 9.5, and its comfort temperature is 20.
test "a booking for more than comfort, or less than the minimum, gets the nearer of them" {
  (asked, nearer) = each<(Temperature, Temperature)>((20.1, 20), (200, 20), (9.4, 9.5), (-100, 9.5))
  var server = serving([booked("hall", 120, 180, asked), booked("library", 150, 180)])
  var plain = serving([booked("hall", 120, 180, nearer), booked("library", 150, 180)])
  time = each(0h, 1h, 2h)
  reading: Temperature = each(2, 9, 15, 19.5, 25)
  told = server.ask(time, "hall", reading)
  expect told == plain.ask(time, "hall", reading) and (time < 2h or told.target == nearer)
  expect server.ask(time, "library", 12) == plain.ask(time, "library", 12)
}

test "a canceled booking's temperature is dropped at once" {
  kept = booked("hall", 0, 300, 16)
  var server = serving([kept, booked("hall", 60, 120)])
  expect server.ask(0s, "hall", 17) is Answer { state: :warming, target: 20, .. }

  server.reload(Calendar([kept], 1h))
  expect server.ask(1s, "hall", 17) is Answer { state: :holding, target: 16, late: 0s, .. }
}

test "a held room whose temperature rises keeps its warmth until its heater has a place" {
  other = booked("library", 0, 300)
  var server = serving([booked("hall", 10, 300, 16), other])
  expect server.ask(10m, "library", 15).state == :warming
  expect server.ask(10m, "hall", 16).state == :holding

  server.reload(Calendar([booked("hall", 10, 300, 18), other], 1h))
  expect server.ask(10m, "hall", 16) is Answer { state: :waiting, target: 16, late: 74m, .. }
}

// The hall needs 60 minutes to be warm at 15, and 120 at 20. The library needs 60 for 20.
test "a room is warned on account of what another will lack for its later meeting" {
  (first, reading, second, late) = each<(Temperature, Temperature, Temperature, Duration)>(
    (15, 9.5, 20, 94m),  // The hall gets ten minutes now, and the rest once it's been left.
    (20, 9.5, 15, 32m),
    (10, 9.5, 20, 94m),  // It's warm for its first meeting, so it gets them all afterward.
    (10, 14.5, 15, 0m),
  )
  hall = [booked("hall", 0, 10, first), booked("hall", 80, 300, second)]
  var server = serving(hall + [booked("library", 90, 300)])
  _ = server.ask(0s, "hall", reading)
  expect server.ask(0s, "library", 14.5).late == late
}
