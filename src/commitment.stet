// Why a room stays due, once it has begun warming for a spell.
//
// Each request gets a fresh plan, by which a room that's ahead of its rate would no longer be due.
// These rules keep it from being left to cool:
// - A room that has been warmed or held for a spell has begun, and stays due for that spell.
// - One bad reading may be the only reason that it began. So until confirmed readings have it
//   nearly due, it only stays due while the latest readings do.
// - A change to the schedule has it decided afresh, since the room may have begun early only to
//   make way for a booking that's now canceled.
// - Whenever it's decided afresh, the room's slowest rate since it became due counts too, or it
//   could be left to cool just because its rate rose.
import ./answer { State }
import ./building { Rate, Temperature, gain_in }
import ./schedule { Spell }

// A room that has begun isn't stopped for a bad reading if it would be due this soon anyway.
const nearly_due = 1h

// A reading is confirmed if it's within this much warming of the one before it. A lone bad reading
// isn't, or else it's too close to move a plan by much.
const confirming_time = 30m

// Which of its rooms' readings a plan goes by.
pub type Readings = latest | confirmed

// What a plan goes by for one room.
pub data Basis { rate: Rate, reading: Temperature, stays_due_for: Spell? = none }

// How things stand for a room as it asks.
pub data Situation {
  rate: Rate,  // the one in use
  reading: Temperature,
  previous_reading: Temperature?,
  next: Spell?,              // its current or next spell
  following_start: Moment?,  // when the one after that starts
  now: Moment,
}

data Begun { spell: Spell, is_confirmed: Bool }

// The slowest rate that a room has had while it's been due for a spell, with when that spell ends
// and when the room's following one starts.
data Pace { rate: Rate, end: Moment, following_start: Moment? }

// Bookings have no ids, so any spell that comes before the following one is the same one, moved.
fn Pace.applies_to(self, next: Spell, now: Moment) -> Bool {
  now < @end and (@following_start is not some(start) or next.start < start)
}

// This is all as of the room's latest request, even if that one's answer has expired.
pub type Commitment {
  begun: Begun? = none,
  pace: Pace? = none,
  confirmed_reading: Temperature? = none,  // the latest one
}

pub Commitment is Equal

pub fn Commitment.new() -> Commitment { Commitment {} }

// Returns what to plan the asking room by. `due_by` makes a plan for its heater, from a basis for
// this room and those readings for the others, and returns when this room is due.
pub fn Commitment.own_basis(
  self,
  situation: Situation,
  due_by: fn(Basis, Readings) -> Moment?,
) -> Basis {
  claim result.rate == situation.rate and result.reading == situation.reading

  stays_due = if @begun_for_next(situation) is some(begun) {
    begun.is_confirmed or @is_due_within(nearly_due, :latest, situation, due_by)
  } else {
    @slowest_rate(situation) < situation.rate and @is_due_within(0s, :latest, situation, due_by)
  }

  stays_due_for = if stays_due { situation.next } else { none }
  Basis { rate: situation.rate, reading: situation.reading, stays_due_for }
}

// Returns what to plan the room by when another one asks, or none if it has no such reading.
pub fn Commitment.neighbor_basis(
  self,
  rate: Rate,
  latest: Temperature,
  readings: Readings,
) -> Basis? {
  reading = match readings {
    :latest => latest
    :confirmed => try @confirmed_reading
  }

  stays_due_for = if @begun is some(begun) and begun.is_confirmed {
    some(begun.spell)
  } else {
    none
  }

  Basis { rate, reading, stays_due_for }
}

// Returns the commitment after a request that was answered with `state`.
pub fn Commitment.after(
  self,
  situation: Situation,
  is_due: Bool,
  state: State,
  due_by: fn(Basis, Readings) -> Moment?,
) -> Commitment {
  confirmed_reading = @confirm(situation, situation.rate)
  if not is_due { return Commitment { confirmed_reading } }

  spell = situation.next else panic("only a booked room is due")
  var begun = @begun
  if state is :warming | :holding {
    is_confirmed = @begun_for_next(situation)?.is_confirmed == true
      or @is_due_within(nearly_due, :confirmed, situation, due_by)
    begun = Begun { spell, is_confirmed }
  }

  rate = @slowest_rate(situation)
  pace = Pace { rate, end: spell.end, following_start: situation.following_start }
  Commitment { begun, pace, confirmed_reading }
}

// The pace is kept, with its two times from the old schedule, to follow a spell that has moved.
pub fn Commitment.after_schedule_change(self) -> Commitment {
  claim result.begun is none
  claim result.pace == @pace and result.confirmed_reading == @confirmed_reading

  Commitment { ..self, begun: none }
}

// True if the spell that the room began for has ended.
pub fn Commitment.is_over(self, now: Moment) -> Bool {
  @begun is some(begun) and begun.spell.end <= now
}

fn Commitment.begun_for_next(self, situation: Situation) -> Begun? {
  begun = try @begun
  if situation.next == begun.spell { begun } else { none }
}

// Returns the slowest rate that the room has had since it became due for its next spell.
fn Commitment.slowest_rate(self, situation: Situation) -> Rate {
  if @pace is some(pace) and situation.next is some(next) and pace.applies_to(next, situation.now) {
    min(pace.rate, situation.rate)
  } else {
    situation.rate
  }
}

// Returns the room's latest confirmed reading, counting this request's, if it warms at `rate`.
fn Commitment.confirm(self, situation: Situation, rate: Rate) -> Temperature? {
  change = (situation.reading - try situation.previous_reading).abs()
  if change <= gain_in(confirming_time, rate) { situation.reading } else { @confirmed_reading }
}

// True if the room would be due within `time` had it not begun, by its rate in use or its slowest.
fn Commitment.is_due_within(
  self,
  time: Duration,
  readings: Readings,
  situation: Situation,
  due_by: fn(Basis, Readings) -> Moment?,
) -> Bool {
  Set.of([situation.rate, @slowest_rate(situation)]).any(rate => {
    reading = match readings {
      :latest => situation.reading
      :confirmed => @confirm(situation, rate) else return false
    }

    due_by(Basis { rate, reading }, readings) is some(due) and due <= situation.now + time
  })
}
