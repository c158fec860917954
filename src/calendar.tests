import ./fixtures { booked, minute, sample_church, spell }

fn hall_spells(bookings: [Booking]) -> List<Spell> {
  copy Calendar(bookings, 45m).upcoming("hall", minute(0), minute(1000))
}

test "a gap is bridged if it's no longer than the limit" {
  expect hall_spells([booked("hall", 105, 200), booked("hall", 0, 60)]) == [spell(0, 200)]
  expect hall_spells([booked("hall", 106, 200), booked("hall", 0, 60)])
    == [spell(0, 60), spell(106, 200)]
}

test "a canceled meeting no longer links its neighbors" {
  canceled = Booking { ..booked("hall", 70, 130), is_canceled: true }
  expect hall_spells([booked("hall", 0, 60), canceled, booked("hall", 140, 200)])
    == [spell(0, 60), spell(140, 200)]
}

test "meetings that overlap or are bridged get the highest of their temperatures" {
  start = each(0, 30, 105)
  (first, second) = each((Temperature(16), Temperature(18)), (Temperature(18), Temperature(16)))
  expect hall_spells([booked("hall", 0, 60, first), booked("hall", start, 200, second)])
    == [spell(0, 200, 18)]
}

test "a meeting with no temperature gets comfort for those that it's joined to" {
  expect hall_spells([booked("hall", 0, 60, 16), booked("hall", 90, 200)]) == [spell(0, 200)]
  expect hall_spells([booked("hall", 0, 200), booked("hall", 30, 60, 16)]) == [spell(0, 200)]
}

test "a temperature doesn't cross a long gap, or come from a canceled booking" {
  canceled = Booking { ..booked("hall", 0, 200, 19), is_canceled: true }
  expect hall_spells([booked("hall", 0, 60, 16), canceled, booked("hall", 106, 200, 18)])
    == [spell(0, 60, 16), spell(106, 200, 18)]
}

// The hall warms by 5 degrees an hour, and is to be ready 15 minutes ahead.
fn hall_goals(bookings: [Booking], max_gap: Duration = 45m) -> List<Temperature?> {
  Calendar(bookings, max_gap)
    .for_building(sample_church())
    .upcoming("hall", minute(0), minute(1000))
    .map(spell => spell.temperature)
}

test "temperatures are raised from the last meeting back, with bridged ones counting as one" {
  bookings = [
    booked("hall", 0, 60, 10),
    booked("hall", 111, 140, 10),
    booked("hall", 150, 200, 12),
    booked("hall", 275, 300, each<Temperature?>(none, 20, 30)),
    booked("hall", 351, 400, -5),
  ]
  expect hall_goals(bookings) == [some(12), some(15), some(20), some(9.5)]
}

test "a gap that's shorter than ready_minutes counts as none" {
  (start, goal) = each<(Int, Temperature)>((61, 18), (75, 18), (76, 18), (77, 17.9))
  expect hall_goals([booked("hall", 0, 60, 10), booked("hall", start, 200, 18)], 0m)
    == [some(goal), some(18)]
}

test "a meeting that's centuries away raises nothing" {
  far = 8000 * 365 * 1440
  expect hall_goals([booked("hall", 0, 60, 10), booked("hall", far, far + 60)]) == [some(10)]
}

test "a spell is upcoming from when the horizon reaches it until it ends" {
  calendar = Calendar([booked("hall", 60, 120)], 0m)
  expect calendar.upcoming("hall", minute(0), minute(59)).is_empty()
  expect calendar.upcoming("hall", minute(0), minute(60)) == [spell(60, 120)]
  expect calendar.upcoming("hall", minute(119), minute(200)) == [spell(60, 120)]
  expect calendar.upcoming("hall", minute(120), minute(200)).is_empty()
  expect calendar.upcoming("library", minute(0), minute(200)).is_empty()
}

data Row { start: u8, length: u8, is_hall: Bool, is_canceled: Bool }

test "a room is in use just during its meetings and the short gaps between them" (rows: List<Row>) {
  bookings = rows.map(row => Booking {
    room: if row.is_hall { "hall" } else { "library" },
    spell: spell(Int(row.start) * 2, Int(row.start) * 2 + row.length / 4 + 1),
    is_canceled: row.is_canceled,
  })

  meetings =
    bookings.filter(row => row.room == "hall" and not row.is_canceled).map(row => row.spell)
  spells = hall_spells(bookings)
  for count in 0..600 by 7 {
    now = minute(count)
    last_end = meetings.filter(other => other.start <= now).map(other => other.end).max()
    next_start = meetings.filter(other => other.start > now).map(other => other.start).min()
    is_in_use =
      last_end is some(end) and (now < end or (next_start is some(start) and start - end <= 45m))
    expect spells.any(found => found.start <= now < found.end) == is_in_use
  }
}
