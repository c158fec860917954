import ./fixtures { booked, meeting, minute }

fn hall_meetings(bookings: [Booking]) -> List<Meeting> {
  copy Calendar(bookings, 45m).meetings("hall")
}

test "a gap is bridged if it's no longer than the limit" {
  expect hall_meetings([booked("hall", 105, 200), booked("hall", 0, 60)]) == [meeting(0, 200)]
  expect hall_meetings([booked("hall", 106, 200), booked("hall", 0, 60)])
    == [meeting(0, 60), meeting(106, 200)]
}

test "a canceled meeting no longer links its neighbors" {
  canceled = Booking { ..booked("hall", 70, 130), is_canceled: true }
  expect hall_meetings([booked("hall", 0, 60), canceled, booked("hall", 140, 200)])
    == [meeting(0, 60), meeting(140, 200)]
}

test "meetings that overlap or are bridged get the highest of their temperatures" {
  start = each(0, 30, 105)
  (first, second) = each((Temperature(16), Temperature(18)), (Temperature(18), Temperature(16)))
  expect hall_meetings([booked("hall", 0, 60, first), booked("hall", start, 200, second)])
    == [meeting(0, 200, 18)]
}

test "a meeting with no temperature gets comfort for those that it's joined to" {
  expect hall_meetings([booked("hall", 0, 60, 16), booked("hall", 90, 200)]) == [meeting(0, 200)]
  expect hall_meetings([booked("hall", 0, 200), booked("hall", 30, 60, 16)]) == [meeting(0, 200)]
}

test "a temperature doesn't cross a long gap, or come from a canceled booking" {
  canceled = Booking { ..booked("hall", 0, 200, 19), is_canceled: true }
  expect hall_meetings([booked("hall", 0, 60, 16), canceled, booked("hall", 106, 200, 18)])
    == [meeting(0, 60, 16), meeting(106, 200, 18)]
}

data Row { start: u8, length: u8, is_hall: Bool, is_canceled: Bool }

test "a room is in use just during its meetings and the short gaps between them" (rows: List<Row>) {
  bookings = rows.map(row => Booking {
    room: if row.is_hall { "hall" } else { "library" },
    meeting: meeting(Int(row.start) * 2, Int(row.start) * 2 + row.length / 4 + 1),
    is_canceled: row.is_canceled,
  })

  meetings =
    bookings.filter(row => row.room == "hall" and not row.is_canceled).map(row => row.meeting)
  joined = hall_meetings(bookings)
  for count in 0..600 by 7 {
    now = minute(count)
    last_end = meetings.filter(other => other.start <= now).map(other => other.end).max()
    next_start = meetings.filter(other => other.start > now).map(other => other.start).min()
    is_in_use =
      last_end is some(end) and (now < end or (next_start is some(start) and start - end <= 45m))
    expect joined.any(found => found.start <= now < found.end) == is_in_use
  }
}
