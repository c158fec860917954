// When each room is in use, once canceled bookings are dropped and short gaps are bridged.
part proofs/calendar

import ./building { Building, Room, Temperature }

// One meeting, or a run of them with only short gaps between. It doesn't include its end. With no
// `temperature`, it asks for its room's comfort temperature, which is the most that any can get.
pub data Spell { start: Moment, end: Moment, temperature: Temperature? = none } where start < end

pub data Booking { room: Text, spell: Spell, is_canceled: Bool }

spec fn Spell.has(self, time: Moment) -> Bool { @start <= time < @end }

spec fn includes(spells: [Spell], time: Moment) -> Bool {
  any spell in spells { spell.has(time) }
}

// True if the spells are in order, with more than `gap` between any two.
spec fn are_apart(spells: [Spell], gap: Duration) -> Bool {
  every j in 0..spells.size {
    every i in 0..j { spells[j].start - spells[i].end > gap }
  }
}

// True if `time` is in either meeting, or between them in a gap of at most `max_gap`. They may be
// the same meeting.
spec fn spans(first: Spell, second: Spell, max_gap: Duration, time: Moment) -> Bool {
  first.start <= time < second.end and second.start - first.end <= max_gap
}

spec fn is_spanned(meetings: [Spell], max_gap: Duration, time: Moment) -> Bool {
  any first in meetings {
    any second in meetings { spans(first, second, max_gap, time) }
  }
}

spec fn Booking.is_for(self, room: Str) -> Bool { @room == room and not @is_canceled }

// True during the room's meetings, and in the short gaps between them.
spec fn is_in_use(bookings: [Booking], max_gap: Duration, room: Str, time: Moment) -> Bool {
  any first in bookings {
    any second in bookings {
      first.is_for(room) and second.is_for(room) and spans(first.spell, second.spell, max_gap, time)
    }
  }
}

pub type Calendar { spells: Map<Text, List<Spell>> }
  claim every _, own in @spells { are_apart(own, 0s) }

spec fn Calendar.spells_of(self, room: Str) -> [Spell] { @spells.get(room) else [] }

pub fn Calendar.new(bookings: [Booking], max_gap: Duration) -> Calendar {
  require max_gap >= 0s

  // A room's spells are exactly the times at which it's in use.
  claim every room: Text {
    every time: Moment {
      includes(result.spells_of(room), time) == is_in_use(bookings, max_gap, room, time)
    }
  } by {
    meetings_are_the_bookings(bookings, max_gap)
  }

  // Each meeting is all in one spell, which has the highest of its own meetings' temperatures.
  claim every booking in bookings {
    booking.is_canceled or result.spells_of(booking.room).any(spell => covers(spell, booking.spell))
  }

  claim every room: Text {
    every spell in result.spells_of(room) {
      any booking in bookings { booking.is_for(room) and goes_by(spell, booking.spell) }
    }
  }

  from_active(bookings.filter(booking => not booking.is_canceled), max_gap)
}

fn from_active(bookings: [Booking], max_gap: Duration) -> Calendar {
  require max_gap >= 0s

  claim every room: Text {
    every time: Moment {
      includes(result.spells_of(room), time)
        == is_spanned(meetings_in(bookings, room), max_gap, time)
    }
  }

  claim every booking in bookings {
    result.spells_of(booking.room).any(spell => covers(spell, booking.spell))
  }

  claim every room: Text {
    every spell in result.spells_of(room) {
      any booking in bookings { booking.room == room and goes_by(spell, booking.spell) }
    }
  }

  var spells = Map<Text, List<Spell>>()
  for room, own in bookings.group_by(booking => booking.room) {
    invariant every _, bridged in spells { are_apart(bridged, 0s) }
    invariant every done, bridged in spells {
      every time: Moment {
        includes(bridged, time) == is_spanned(meetings_in(bookings, done), max_gap, time)
      }
    }

    invariant every booking in bookings {
      if spells.get(booking.room) is some(bridged) {
        bridged.any(spell => covers(spell, booking.spell))
      }
    }

    invariant every done, bridged in spells {
      every spell in bridged {
        any booking in bookings { booking.room == done and goes_by(spell, booking.spell) }
      }
    }

    prove every booking in bookings {
      if booking.room == room { own.map(each => each.spell).has(booking.spell) }
    }

    spells[room] = bridge(own.map(booking => booking.spell), max_gap)
  }

  Calendar { spells }
}

// Wherever a canceled booking is listed, the calendar is the one that there would be without it.
pub proof fn canceled_booking_is_ignored(
  earlier: [Booking],
  canceled: Booking,
  later: [Booking],
  max_gap: Duration,
) {
  require canceled.is_canceled, max_gap >= 0s, earlier.size + later.size < 1 << 48

  claim identical(
    Calendar(earlier + [canceled] + later, max_gap),
    Calendar(earlier + later, max_gap),
  )
}

// True if the meeting is all within the spell, and asks for no more than it does.
spec fn covers(spell: Spell, meeting: Spell) -> Bool {
  spell.start <= meeting.start
    and meeting.end <= spell.end
    and (spell.temperature is not some(given)
      or (meeting.temperature is some(asked) and asked <= given))
}

// True if the spell has its temperature from this meeting.
spec fn goes_by(spell: Spell, meeting: Spell) -> Bool {
  covers(spell, meeting) and meeting.temperature == spell.temperature
}

fn warmer(first: Temperature?, second: Temperature?) -> Temperature? { max(try first, try second) }

// Joins the meetings that overlap, or that are at most `max_gap` apart.
fn bridge(meetings: [Spell], max_gap: Duration) -> List<Spell> {
  require max_gap >= 0s

  // No meeting is lost, cut short or made cooler.
  claim every meeting in meetings {
    any spell in result { covers(spell, meeting) }
  }

  // No spell is warmer than all of its meetings.
  claim every spell in result {
    any meeting in meetings { goes_by(spell, meeting) }
  }

  // No short gap is left.
  claim are_apart(result, max_gap)

  // No long gap is bridged, and no time is added before or after a meeting.
  claim every time: Moment {
    includes(result, time) == is_spanned(meetings, max_gap, time)
  }

  var spells = List<Spell>()
  in_order = meetings.sorted_by(meeting => meeting.start)
  for at, meeting in in_order {
    invariant every spell in spells {
      every next in in_order[at..] { spell.start <= next.start }
    }

    invariant every spell in spells {
      any done in meetings { done.end == spell.end and done.start >= spell.start }
    }

    invariant every spell in spells {
      every time: Moment {
        if spell.has(time) { is_spanned(meetings, max_gap, time) }
      }
    }

    last = spells.size - 1
    if last >= 0 and meeting.start - spells[last].end <= max_gap {
      spells[last].end = max(spells[last].end, meeting.end)
      spells[last].temperature = warmer(spells[last].temperature, meeting.temperature)
    } else {
      spells.push(meeting)
    }
  }

  spells
}

// Returns the calendar with the temperature that each spell is really to have in this building.
pub fn Calendar.for_building(self, church: Building) -> Calendar {
  claim every name, room in church.rooms {
    are_goals_for(result.spells_of(name), @spells_of(name), church, room)
  }

  claim every name, room in church.rooms { result.leaves_time_to_warm(church, name, room) }

  var spells = Map<Text, List<Spell>>()
  for name, room in church.rooms {
    spells[name] = with_goals(@spells.get(name) else [], church, room)
  }

  Calendar { spells }
}

// True if the spells have the times that were `asked` for, and each has its own temperature, or the
// least that the next one needs it to have if that's higher.
spec fn are_goals_for(spells: [Spell], asked: [Spell], church: Building, room: Room) -> Bool {
  spells.size == asked.size
    and every at in 0..spells.size { has_goal(spells, asked, at, church, room) }
}

spec fn has_goal(spells: [Spell], asked: [Spell], at: Int, church: Building, room: Room) -> Bool {
  own = room.goal(asked[at].temperature)
  spells[at].start == asked[at].start
    and spells[at].end == asked[at].end
    and spells[at].temperature is some(given)
    and given
      == if spells.get(at + 1) is some(next) {
        max(own, church.least_before(room, room.goal(next.temperature), next.start - asked[at].end))
      } else {
        own
      }
}

// Works back from the last spell. A blank temperature is filled in, so that changing it to the
// room's comfort temperature isn't a change to the calendar.
fn with_goals(asked: [Spell], church: Building, room: Room) -> List<Spell> {
  claim are_goals_for(result, asked, church, room)

  var spells = copy asked
  for at in reverse 0..spells.size {
    var goal = room.goal(asked[at].temperature)
    if spells.get(at + 1) is some(next) {
      gap = next.start - asked[at].end
      goal = max(goal, church.least_before(room, room.goal(next.temperature), gap))
    }

    spells[at].temperature = goal
  }

  spells
}

// True if a room that's left at one spell's temperature can be ready for the next, at its stated
// rate, or else is warm enough for it already.
pub spec fn Calendar.leaves_time_to_warm(self, church: Building, name: Str, room: Room) -> Bool {
  spells = @spells_of(name)
  every at in 1..spells.size {
    left_at = room.goal(spells[at - 1].temperature)
    needed = church.warming_time(room.degrees_per_hour, left_at, room.goal(spells[at].temperature))
    needed == 0s or spells[at - 1].end + needed <= spells[at].start - church.ready_minutes * 1m
  }
}

// Returns the room's spells that aren't over at `now`, and that start by `horizon`.
pub fn Calendar.upcoming(self, room: Str, now: Moment, horizon: Moment) -> [Spell] {
  claim every spell in @spells_of(room) {
    if now < spell.end and spell.start <= horizon { result.has(spell) }
  }

  claim every spell in result {
    @spells_of(room).has(spell) and now < spell.end and spell.start <= horizon
  }

  claim are_apart(result, 0s)

  spells = @spells.get(room) else return []
  remaining = spells[spells.partition_point(spell => spell.end <= now)..]
  remaining[..remaining.partition_point(spell => spell.start <= horizon)]
}

// A booking that isn't over is found, and a later one never comes first.
pub proof fn booking_is_found(
  bookings: [Booking],
  max_gap: Duration,
  booking: Booking,
  now: Moment,
  horizon: Moment,
) {
  require max_gap >= 0s, bookings.has(booking), not booking.is_canceled
  require now < booking.spell.end, booking.spell.start <= horizon

  claim if Calendar(bookings, max_gap) returns calendar {
    calendar.upcoming(booking.room, now, horizon).first() is some(next)
      and next.start <= booking.spell.start
  }

  if Calendar(bookings, max_gap) returns calendar {
    spec spells = calendar.spells_of(booking.room)
    prove any spell in spells { covers(spell, booking.spell) }
  }
}

// From when a meeting's spell is its room's next, the room's goal is at least that meeting's own,
// whatever else is booked.
pub proof fn meeting_is_never_cooler(
  bookings: [Booking],
  max_gap: Duration,
  booking: Booking,
  room: Room,
  now: Moment,
  horizon: Moment,
) {
  require max_gap >= 0s, bookings.has(booking), not booking.is_canceled, now < booking.spell.end

  claim if Calendar(bookings, max_gap) returns calendar
      and calendar.upcoming(booking.room, now, horizon).first() is some(next)
      and booking.spell.start < next.end {
    room.goal(next.temperature) >= room.goal(booking.spell.temperature)
  }

  if Calendar(bookings, max_gap) returns calendar {
    spec spells = calendar.spells_of(booking.room)
    prove any spell in spells { covers(spell, booking.spell) }
  }
}

// Nothing is found for a room whose own bookings are all over or canceled.
pub proof fn past_bookings_are_not_found(
  bookings: [Booking],
  max_gap: Duration,
  room: Str,
  now: Moment,
  horizon: Moment,
) {
  require max_gap >= 0s
  require every booking in bookings {
    if booking.is_for(room) { booking.spell.end <= now }
  }

  claim if Calendar(bookings, max_gap) returns calendar {
    calendar.upcoming(room, now, horizon).is_empty()
  }

  if Calendar(bookings, max_gap) returns calendar {
    prove every spell in calendar.spells_of(room) { spell.end <= now } by {
      prove if now < spell.end { spell.has(max(now, spell.start)) }
      prove not includes(calendar.spells_of(room), max(now, spell.start))
    }
  }
}
