import ./fixtures { booked, minute, sample_church }

// The hall warms by 5 degrees an hour, and is to be ready 15 minutes ahead.
fn hall_goals(bookings: [Booking], max_gap: Duration = 45m) -> List<Temperature> {
  Schedule(Calendar(bookings, max_gap), sample_church())
    .upcoming("hall", minute(0), minute(1000))
    .map(spell => spell.goal)
}

test "temperatures are raised from the last meeting back, with bridged ones counting as one" {
  bookings = [
    booked("hall", 0, 60, 10),
    booked("hall", 111, 140, 10),
    booked("hall", 150, 200, 12),
    booked("hall", 275, 300, each<Temperature?>(none, 20, 30)),
    booked("hall", 351, 400, -5),
  ]
  expect hall_goals(bookings) == [12, 15, 20, 9.5]
}

test "a gap that's shorter than ready_minutes counts as none" {
  (start, goal) = each<(Int, Temperature)>((61, 18), (75, 18), (76, 18), (77, 17.9))
  expect hall_goals([booked("hall", 0, 60, 10), booked("hall", start, 200, 18)], 0m) == [goal, 18]
}

test "a meeting that's centuries away raises nothing" {
  far = 8000 * 365 * 1440
  expect hall_goals([booked("hall", 0, 60, 10), booked("hall", far, far + 60)]) == [10]
}

test "a spell is upcoming from when the horizon reaches it until it ends" {
  schedule = Schedule(Calendar([booked("hall", 60, 120)], 0m), sample_church())
  spell = Spell { start: minute(60), end: minute(120), goal: 20 }
  expect schedule.upcoming("hall", minute(0), minute(59)).is_empty()
  expect schedule.upcoming("hall", minute(0), minute(60)) == [spell]
  expect schedule.upcoming("hall", minute(119), minute(200)) == [spell]
  expect schedule.upcoming("hall", minute(120), minute(200)).is_empty()
  expect schedule.upcoming("library", minute(0), minute(200)).is_empty()
}
