// When each room is in use and what temperature was asked for, once canceled bookings are dropped
// and short gaps are bridged. src/schedule.stet works out the temperatures that the rooms get.
part proofs/calendar

import ./building { Temperature }

// Meetings that overlap, or have only short gaps between, are joined into one. A meeting doesn't
// include its end. With no `temperature`, it asks for its room's comfort temperature, which is the
// most that any can get.
pub data Meeting { start: Moment, end: Moment, temperature: Temperature? = none } where start < end

pub data Booking { room: Text, meeting: Meeting, is_canceled: Bool }

pub spec fn Meeting.has(self, time: Moment) -> Bool { @start <= time < @end }

pub spec fn includes(meetings: [Meeting], time: Moment) -> Bool {
  any meeting in meetings { meeting.has(time) }
}

// True if the meetings are in order, with more than `gap` between any two.
spec fn are_apart(meetings: [Meeting], gap: Duration) -> Bool {
  every j in 0..meetings.size {
    every i in 0..j { meetings[j].start - meetings[i].end > gap }
  }
}

// True if `time` is in either meeting, or between them in a gap of at most `max_gap`. They may be
// the same meeting.
spec fn spans(first: Meeting, second: Meeting, max_gap: Duration, time: Moment) -> Bool {
  first.start <= time < second.end and second.start - first.end <= max_gap
}

spec fn is_spanned(meetings: [Meeting], max_gap: Duration, time: Moment) -> Bool {
  any first in meetings {
    any second in meetings { spans(first, second, max_gap, time) }
  }
}

pub spec fn Booking.is_for(self, room: Str) -> Bool { @room == room and not @is_canceled }

// True during the room's meetings, and in the short gaps between them.
spec fn is_in_use(bookings: [Booking], max_gap: Duration, room: Str, time: Moment) -> Bool {
  any first in bookings {
    any second in bookings {
      first.is_for(room)
        and second.is_for(room)
        and spans(first.meeting, second.meeting, max_gap, time)
    }
  }
}

pub type Calendar { joined: Map<Text, List<Meeting>> }
  claim every _, own in @joined { are_apart(own, 0s) }

pub spec fn Calendar.meetings_of(self, room: Str) -> [Meeting] { @joined.get(room) else [] }

// Returns the room's joined meetings, in order.
pub fn Calendar.meetings(self, room: Str) -> [Meeting] { @joined.get(room) else [] }

pub fn Calendar.new(bookings: [Booking], max_gap: Duration) -> Calendar {
  require max_gap >= 0s

  // A room's joined meetings cover exactly the times at which it's in use.
  claim every room: Text {
    every time: Moment {
      includes(result.meetings_of(room), time) == is_in_use(bookings, max_gap, room, time)
    }
  } by {
    meetings_are_the_bookings(bookings, max_gap)
  }

  // Each booking is all in one of them, which has the highest of its own bookings' temperatures.
  claim every booking in bookings {
    booking.is_canceled
      or result.meetings_of(booking.room).any(whole => covers(whole, booking.meeting))
  }

  claim every room: Text {
    every whole in result.meetings_of(room) {
      any booking in bookings { booking.is_for(room) and goes_by(whole, booking.meeting) }
    }
  }

  from_active(bookings.filter(booking => not booking.is_canceled), max_gap)
}

fn from_active(bookings: [Booking], max_gap: Duration) -> Calendar {
  require max_gap >= 0s

  claim every room: Text {
    every time: Moment {
      includes(result.meetings_of(room), time)
        == is_spanned(meetings_in(bookings, room), max_gap, time)
    }
  }

  claim every booking in bookings {
    result.meetings_of(booking.room).any(whole => covers(whole, booking.meeting))
  }

  claim every room: Text {
    every whole in result.meetings_of(room) {
      any booking in bookings { booking.room == room and goes_by(whole, booking.meeting) }
    }
  }

  var joined = Map<Text, List<Meeting>>()
  for room, own in bookings.group_by(booking => booking.room) {
    invariant every _, bridged in joined { are_apart(bridged, 0s) }
    invariant every done, bridged in joined {
      every time: Moment {
        includes(bridged, time) == is_spanned(meetings_in(bookings, done), max_gap, time)
      }
    }

    invariant every booking in bookings {
      if joined.get(booking.room) is some(bridged) {
        bridged.any(whole => covers(whole, booking.meeting))
      }
    }

    invariant every done, bridged in joined {
      every whole in bridged {
        any booking in bookings { booking.room == done and goes_by(whole, booking.meeting) }
      }
    }

    prove every booking in bookings {
      if booking.room == room { own.map(each => each.meeting).has(booking.meeting) }
    }

    joined[room] = bridge(own.map(booking => booking.meeting), max_gap)
  }

  Calendar { joined }
}

// Wherever a canceled booking is listed, the calendar is the one that there would be without it.
pub proof fn canceled_booking_is_ignored(
  earlier: [Booking],
  canceled: Booking,
  later: [Booking],
  max_gap: Duration,
) {
  require canceled.is_canceled, max_gap >= 0s, earlier.size + later.size < 1 << 48

  claim identical(
    Calendar(earlier + [canceled] + later, max_gap),
    Calendar(earlier + later, max_gap),
  )
}

// True if the meeting is all within the joined one, and asks for no more than it does.
pub spec fn covers(whole: Meeting, meeting: Meeting) -> Bool {
  whole.start <= meeting.start
    and meeting.end <= whole.end
    and (whole.temperature is not some(given)
      or (meeting.temperature is some(asked) and asked <= given))
}

// True if the joined meeting has its temperature from this one.
spec fn goes_by(whole: Meeting, meeting: Meeting) -> Bool {
  covers(whole, meeting) and meeting.temperature == whole.temperature
}

fn warmer(first: Temperature?, second: Temperature?) -> Temperature? { max(try first, try second) }

// Joins the meetings that overlap, or that are at most `max_gap` apart.
fn bridge(meetings: [Meeting], max_gap: Duration) -> List<Meeting> {
  require max_gap >= 0s

  // No meeting is lost, cut short or made cooler.
  claim every meeting in meetings {
    any whole in result { covers(whole, meeting) }
  }

  // None is warmer than all of the meetings that it joins.
  claim every whole in result {
    any meeting in meetings { goes_by(whole, meeting) }
  }

  // No short gap is left.
  claim are_apart(result, max_gap)

  // No long gap is bridged, and no time is added before or after a meeting.
  claim every time: Moment {
    includes(result, time) == is_spanned(meetings, max_gap, time)
  }

  var joined = List<Meeting>()
  in_order = meetings.sorted_by(meeting => meeting.start)
  for at, meeting in in_order {
    invariant every whole in joined {
      every next in in_order[at..] { whole.start <= next.start }
    }

    invariant every whole in joined {
      any done in meetings { done.end == whole.end and done.start >= whole.start }
    }

    invariant every whole in joined {
      every time: Moment {
        if whole.has(time) { is_spanned(meetings, max_gap, time) }
      }
    }

    last = joined.size - 1
    if last >= 0 and meeting.start - joined[last].end <= max_gap {
      joined[last].end = max(joined[last].end, meeting.end)
      joined[last].temperature = warmer(joined[last].temperature, meeting.temperature)
    } else {
      joined.push(meeting)
    }
  }

  joined
}
