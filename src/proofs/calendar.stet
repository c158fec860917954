part of calendar

spec fn meetings_in(bookings: [Booking], room: Str) -> [Meeting] {
  bookings.filter(booking => booking.room == room).map(booking => booking.meeting)
}

// A room's meetings span the same times as its bookings that aren't canceled.
proof fn meetings_are_the_bookings(bookings: [Booking], max_gap: Duration) {
  claim every room: Text {
    every time: Moment {
      is_spanned(
        meetings_in(bookings.filter(booking => not booking.is_canceled), room),
        max_gap,
        time,
      ) == is_in_use(bookings, max_gap, room, time)
    }
  }

  spec active = bookings.filter(booking => not booking.is_canceled)
  prove every room: Text {
    every booking in bookings {
      if booking.is_for(room) { meetings_in(active, room).has(booking.meeting) }
    }
  }
}
