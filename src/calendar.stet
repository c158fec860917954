// When each room is in use, once canceled bookings are dropped and short gaps are bridged.

// One meeting, or a run of them with only short gaps between. It doesn't include its end.
pub data Spell { start: Moment, end: Moment } where start < end

pub data Booking { room: Text, spell: Spell, is_canceled: Bool }

// Each room's spells are in order, and don't overlap.
pub type Calendar { spells: Map<Text, List<Spell>> }

pub fn Calendar.new(bookings: [Booking], max_gap: Duration) -> Calendar {
  from_active(bookings.filter(booking => not booking.is_canceled), max_gap)
}

fn from_active(bookings: [Booking], max_gap: Duration) -> Calendar {
  var spells = Map<Text, List<Spell>>()
  for room, own in bookings.group_by(booking => booking.room) {
    spells[room] = bridge(own.map(booking => booking.spell), max_gap)
  }

  Calendar { spells }
}

// Wherever a canceled booking is listed, the calendar is the one that there would be without it.
pub proof fn canceled_booking_is_ignored(
  earlier: [Booking],
  canceled: Booking,
  later: [Booking],
  max_gap: Duration,
) {
  require canceled.is_canceled, earlier.size + later.size < 1 << 48

  claim identical(
    Calendar(earlier + [canceled] + later, max_gap),
    Calendar(earlier + later, max_gap),
  )
}

spec fn covers(spell: Spell, meeting: Spell) -> Bool {
  spell.start <= meeting.start and meeting.end <= spell.end
}

// Joins the meetings that overlap, or that are at most `max_gap` apart.
fn bridge(meetings: [Spell], max_gap: Duration) -> List<Spell> {
  // No meeting is lost or cut short.
  claim every meeting in meetings {
    any spell in result { covers(spell, meeting) }
  }

  // No short gap is left.
  claim every i in 1..result.size { result[i].start - result[i - 1].end > max_gap }

  var spells = List<Spell>()
  in_order = meetings.sorted_by(meeting => meeting.start)
  for at, meeting in in_order {
    invariant every spell in spells {
      every next in in_order[at..] { spell.start <= next.start }
    }

    last = spells.size - 1
    if last >= 0 and meeting.start - spells[last].end <= max_gap {
      spells[last].end = max(spells[last].end, meeting.end)
    } else {
      spells.push(meeting)
    }
  }

  spells
}

// Returns the room's spells that aren't over at `now`, and that start by `horizon`.
pub fn Calendar.upcoming(self, room: Str, now: Moment, horizon: Moment) -> [Spell] {
  spells = @spells.get(room) else return []
  remaining = spells[spells.partition_point(spell => spell.end <= now)..]
  remaining[..remaining.partition_point(spell => spell.start <= horizon)]
}
