// The temperature that each room is really to have for its meetings. The calendar only has what was
// asked for, and the answers go by this.
import ./building { Building, Room, Temperature }
import ./calendar { Booking, Calendar, Meeting, covers, includes }

// A meeting, or a run of them with only short gaps between, and what to warm its room to. It
// doesn't include its end.
pub data Spell { start: Moment, end: Moment, goal: Temperature } where start < end

spec fn are_in_order(spells: [Spell]) -> Bool {
  every j in 0..spells.size {
    every i in 0..j { spells[i].end < spells[j].start }
  }
}

pub type Schedule { spells: Map<Text, List<Spell>> }
  claim every _, own in @spells { are_in_order(own) }

spec fn Schedule.spells_of(self, room: Str) -> [Spell] { @spells.get(room) else [] }

pub fn Schedule.new(calendar: Calendar, church: Building) -> Schedule {
  claim every name, room in church.rooms {
    are_goals_for(result.spells_of(name), calendar.meetings_of(name), church, room)
  }

  claim every name: Text { church.rooms.has(name) or result.spells_of(name).is_empty() }
  claim every name, room in church.rooms { result.is_within_limits(name, room) }
  claim every name, room in church.rooms { result.leaves_time_to_warm(church, name, room) }

  var spells = Map<Text, List<Spell>>()
  for name, room in church.rooms {
    spells[name] = with_goals(calendar.meetings(name), church, room)
  }

  Schedule { spells }
}

// True if the spells have the meetings' times, and each has its meeting's temperature, or the least
// that the next one needs it to have if that's higher.
spec fn are_goals_for(spells: [Spell], meetings: [Meeting], church: Building, room: Room) -> Bool {
  spells.size == meetings.size
    and every at in 0..spells.size { has_goal(spells, meetings, at, church, room) }
}

spec fn has_goal(
  spells: [Spell],
  meetings: [Meeting],
  at: Int,
  church: Building,
  room: Room,
) -> Bool {
  own = room.goal(meetings[at].temperature)
  spells[at].start == meetings[at].start
    and spells[at].end == meetings[at].end
    and spells[at].goal
      == if spells.get(at + 1) is some(next) {
        max(own, church.least_before(room, next.goal, next.start - meetings[at].end))
      } else {
        own
      }
}

// Works back from the last meeting, since each may raise the one before it.
fn with_goals(meetings: [Meeting], church: Building, room: Room) -> List<Spell> {
  claim are_goals_for(result, meetings, church, room)
  claim every spell in result { room.minimum <= spell.goal <= room.comfort }

  var spells = meetings.map(meeting => own_spell(meeting, room))
  for at in reverse 0..spells.size {
    invariant every earlier in 0..at { spells[earlier] == own_spell(meetings[earlier], room) }
    invariant every done in at..spells.size { has_goal(spells, meetings, done, church, room) }

    next = spells.get(at + 1) else continue
    least = church.least_before(room, next.goal, next.start - spells[at].end)
    spells[at].goal = max(spells[at].goal, least)
  }

  spells
}

// Returns the spell that the meeting would have, if none came after it.
fn own_spell(meeting: Meeting, room: Room) -> Spell {
  Spell { start: meeting.start, end: meeting.end, goal: room.goal(meeting.temperature) }
}

// True if each of the room's goals is between its minimum and its comfort temperature.
pub spec fn Schedule.is_within_limits(self, name: Str, room: Room) -> Bool {
  every spell in @spells_of(name) { room.minimum <= spell.goal <= room.comfort }
}

// True if a room that's left at one spell's goal can be ready for the next, at its stated rate, or
// else is warm enough for it already.
pub spec fn Schedule.leaves_time_to_warm(self, church: Building, name: Str, room: Room) -> Bool {
  spells = @spells_of(name)
  every at in 1..spells.size {
    needed = church.warming_time(room.degrees_per_hour, spells[at - 1].goal, spells[at].goal)
    needed == 0s or spells[at - 1].end + needed <= spells[at].start - church.ready_minutes * 1m
  }
}

// Returns the room's spells that aren't over at `now`, and that start by `horizon`.
pub fn Schedule.upcoming(self, room: Str, now: Moment, horizon: Moment) -> [Spell] {
  claim every spell in @spells_of(room) {
    if now < spell.end and spell.start <= horizon { result.has(spell) }
  }

  claim every spell in result {
    @spells_of(room).has(spell) and now < spell.end and spell.start <= horizon
  }

  claim are_in_order(result)

  spells = @spells.get(room) else return []
  remaining = spells[spells.partition_point(spell => spell.end <= now)..]
  remaining[..remaining.partition_point(spell => spell.start <= horizon)]
}

// A booking that isn't over is found, and a later one never comes first.
pub proof fn booking_is_found(
  bookings: [Booking],
  max_gap: Duration,
  church: Building,
  booking: Booking,
  now: Moment,
  horizon: Moment,
) {
  require max_gap >= 0s, bookings.has(booking), not booking.is_canceled
  require church.rooms.has(booking.room),
    now < booking.meeting.end,
    booking.meeting.start <= horizon

  claim if Calendar(bookings, max_gap) returns calendar
      and Schedule(calendar, church) returns schedule {
    schedule.upcoming(booking.room, now, horizon).first() is some(next)
      and next.start <= booking.meeting.start
  }

  if Calendar(bookings, max_gap) returns calendar {
    prove any joined in calendar.meetings_of(booking.room) { covers(joined, booking.meeting) }
  }
}

// From when a meeting's spell is its room's next, the room's goal is at least that meeting's own,
// whatever else is booked.
pub proof fn meeting_is_never_cooler(
  bookings: [Booking],
  max_gap: Duration,
  church: Building,
  booking: Booking,
  now: Moment,
  horizon: Moment,
) {
  require max_gap >= 0s, bookings.has(booking), not booking.is_canceled, now < booking.meeting.end

  claim if Calendar(bookings, max_gap) returns calendar
      and Schedule(calendar, church) returns schedule
      and church.rooms.get(booking.room) is some(room)
      and schedule.upcoming(booking.room, now, horizon).first() is some(next)
      and booking.meeting.start < next.end {
    next.goal >= room.goal(booking.meeting.temperature)
  }

  if Calendar(bookings, max_gap) returns calendar {
    prove any joined in calendar.meetings_of(booking.room) { covers(joined, booking.meeting) }
  }
}

// Nothing is found for a room whose own bookings are all over or canceled.
pub proof fn past_bookings_are_not_found(
  bookings: [Booking],
  max_gap: Duration,
  church: Building,
  room: Str,
  now: Moment,
  horizon: Moment,
) {
  require max_gap >= 0s
  require every booking in bookings {
    if booking.is_for(room) { booking.meeting.end <= now }
  }

  claim if Calendar(bookings, max_gap) returns calendar
      and Schedule(calendar, church) returns schedule {
    schedule.upcoming(room, now, horizon).is_empty()
  }

  if Calendar(bookings, max_gap) returns calendar {
    prove every joined in calendar.meetings_of(room) { joined.end <= now } by {
      prove if now < joined.end { joined.has(max(now, joined.start)) }
      prove not includes(calendar.meetings_of(room), max(now, joined.start))
    }
  }
}
