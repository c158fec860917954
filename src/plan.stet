// Plans when the rooms on one heater are warmed. A heater has a lane for each room that it can warm
// at once, and a lane takes one room at a time.
part proofs/plan

import ./schedule { Spell }
import ./heater_time { Standing }

// Allows for one thermostat to hear that its turn is over, and the next that its turn has come.
const handover = 2m

// A room that has to start before its turn isn't started while it could wait this much longer.
const patience = 1h

// What a room needs for a spell after its first.
pub data LaterNeed {
  spell: Spell,
  previous_end: Moment,
  warming_time: Duration,    // from the room's latest reading to this spell's temperature
  rewarming_time: Duration,  // from its minimum to that temperature
}

// What one room needs of its heater.
pub data Demand {
  room: Text,
  first_spell: Spell?,           // its current or next one
  warming_time: Duration,        // from its latest reading to that spell's temperature
  later: List<LaterNeed> = [],   // in order
  recovery_time: Duration = 0s,  // from its latest reading to its minimum
  is_warming: Bool = false,
  stays_due: Bool = false,  // whether it's due now for its first spell, having begun earlier
  standing: Standing = Standing {},
}

pub spec fn are_for_different_rooms(demands: [Demand]) -> Bool {
  every j in 0..demands.size {
    every i in 0..j { demands[i].room != demands[j].room }
  }
}

// True if none of its times is negative, and none of its spells is over.
spec fn Demand.is_current(self, now: Moment) -> Bool {
  @warming_time >= 0s
    and @recovery_time >= 0s
    and (@first_spell is not some(spell) or now < spell.end)
    and every need in @later { now < need.previous_end }
}

pub spec fn are_current(demands: [Demand], now: Moment) -> Bool {
  every demand in demands { demand.is_current(now) }
}

// True if warming from `start` onward leaves `margin` to spare before the room's first spell.
spec fn Demand.is_ready_from(self, start: Moment, margin: Duration) -> Bool {
  @first_spell is some(spell) and start <= spell.start - margin - @warming_time
}

// True if the room is below its minimum, or is booked and isn't warm yet.
pub spec fn Demand.needs_heat(self) -> Bool {
  @recovery_time > 0s or (@warming_time > 0s and @first_spell is not none)
}

fn with_handover(time: Duration) -> Duration {
  if time > 0s { time + handover } else { 0s }
}

fn Demand.turn_length(self, time: Duration) -> Duration {
  if @is_warming { time } else { with_handover(time) }
}

// The warming that one spell needs. `previous_end` is none for a room's first spell.
data Job { room: Str, deadline: Moment, length: Duration, previous_end: Moment? }

// Nothing says how far a room will cool between two spells, so this allows for the worst.
fn jobs_by_deadline(demands: [Demand], margin: Duration) -> List<Job> {
  claim every job in result {
    if job.previous_end is none {
      any demand in demands {
        demand.room == job.room
          and demand.first_spell is some(spell)
          and job.deadline == spell.start - margin
          and job.length >= demand.warming_time
      }
    }
  }

  var jobs = List<Job>()
  for demand in demands {
    spell = demand.first_spell else continue
    length = demand.turn_length(demand.warming_time)
    jobs.push(Job { room: demand.room, deadline: spell.start - margin, length, previous_end: none })
    for need in demand.later {
      jobs.push(Job {
        room: demand.room,
        deadline: need.spell.start - margin,
        length: with_handover(need.rewarming_time),
        previous_end: need.previous_end,
      })
    }
  }

  // A job gets shorter as its room warms, so with the shorter first, it keeps its position.
  jobs.sort_by(job => (job.deadline, job.length))
  jobs
}

// Works backward from the last booking, and returns when each room has to start warming for its
// first spell, if it and the rooms after it are all to be ready `margin` ahead of time. That's in
// the past if it's already too late. A room that's already warm has to be kept warm from then on.
fn latest_starts(demands: [Demand], capacity: Int, margin: Duration) -> Map<Text, Moment> {
  require capacity >= 1

  claim every room, start in result {
    any demand in demands { demand.room == room and demand.is_ready_from(start, margin) }
  }

  jobs = jobs_by_deadline(demands, margin)
  last_job = jobs.last() else return Map()
  var free_until = List.filled(min(capacity, demands.size), last_job.deadline)
  var starts = Map<Text, Moment>()
  for job in reverse jobs {
    lane = free_until.find_max_by(time => time) else panic("any demand gives the heater a lane")
    start = min(job.deadline, free_until[lane]) - job.length
    if job.previous_end is some(previous_end) {
      // Rewarming can't begin before the room has been left.
      free_until[lane] = min(free_until[lane], max(start, previous_end))
    } else {
      free_until[lane] = start
      starts[job.room] = start
    }
  }

  starts
}

// A room's current or next spell, and when the room will be warm for it.
data FirstSpell {
  spell: Spell,
  soonest: Moment?,      // with the heater to itself, or none if it's warm already
  delay: Duration = 0s,  // how much later it will be for having to wait
} where delay >= 0s

// Why a room wants a lane. A recovery gets it back to its minimum.
type Purpose = recovery | first_spell(FirstSpell) | later_spell(end: Moment)

// One place in the line for a lane. `left` is how much more warming it needs.
data Entry { room: Str, purpose: Purpose, due: Moment, left: Duration }

fn Entry.first_spell(self) -> FirstSpell? {
  if @purpose is :first_spell(first) { first } else { none }
}

// A room gives up its lane when its spell ends, even if it never got warm.
fn Entry.until(self) -> Moment? {
  match @purpose {
    :recovery => none
    :first_spell(first) => first.spell.end
    :later_spell(end) => end
  }
}

fn Entry.is_finished(self, time: Moment) -> Bool {
  @left <= 0s or (@until() is some(end) and end <= time)
}

// Counts a stretch of warming that lasts until `end`.
fn Entry.warm(edit self, elapsed: Duration, end: Moment) {
  @left -= elapsed
  if edit @purpose is :first_spell(first) and first.soonest is some(soonest) {
    first.delay = max(first.delay, end + @left - soonest)
  }
}

// Returns when a cold room will be warm for its first spell, once the line has been played out. If
// the spell ends first, the room is as late as if it went on being warmed after that.
fn Entry.expected_warm_at(self) -> Moment? {
  first = try @first_spell()
  time = (try first.soonest) + first.delay
  if @left > 0s { max(time, first.spell.end + @left) } else { time }
}

spec fn Entry.wants_lane(self, time: Moment) -> Bool { @due <= time and not @is_finished(time) }

// True if `warm_at` is none just for a warm room, and otherwise no sooner than its rate allows.
spec fn Demand.allows_warm_at(self, warm_at: Moment?, now: Moment) -> Bool {
  if warm_at is some(time) {
    @warming_time > 0s and time >= now + @warming_time
  } else {
    @warming_time <= 0s
  }
}

// Stalled rooms go last, by whose turn it is now, and the rest go by when their meetings start. On
// a tie a room that's being warmed carries on, so that the heater doesn't switch back and forth. A
// tie with a later spell could go either way, so the first spell's room allows for losing it.
data Rank is Ordered {
  standing: Standing,
  spell_start: Moment,
  needs_handover: Bool,
  is_first_spell: Bool,
  latest_start: Moment,
}

fn first_entry(demand: Demand, spell: Spell, latest_start: Moment, now: Moment) -> (Rank, Entry) {
  rank = Rank {
    standing: demand.standing,
    spell_start: spell.start,
    needs_handover: not demand.is_warming,
    is_first_spell: true,
    latest_start,
  }

  // Even with no margin, a warm room has to hear in time that it's to stay warm.
  due = if demand.stays_due { now } else { max(min(latest_start, spell.start - handover), now) }
  left = demand.turn_length(demand.warming_time)
  soonest = if demand.warming_time > 0s { some(now + left) } else { none }
  (
    rank,
    Entry { room: demand.room, purpose: :first_spell(FirstSpell { spell, soonest }), due, left },
  )
}

// Whatever warming a room still lacks when one spell ends, it needs for the next. This leaves out
// the spells that start after `horizon`.
fn later_entries(demand: Demand, horizon: Moment) -> List<(Rank, Entry)> {
  claim every pair in result {
    pair.1.room == demand.room and pair.1.purpose is :later_spell(_)
  }

  claim every pair in result {
    any need in demand.later { pair.1.due == need.previous_end }
  }

  var ranked = List<(Rank, Entry)>()
  for need in demand.later {
    spell = need.spell
    if spell.start > horizon { break }
    if need.warming_time <= 0s { continue }

    // What this spell needs beyond the first one's temperature takes a turn of its own.
    left = demand.turn_length(min(need.warming_time, demand.warming_time))
      + with_handover(need.warming_time - demand.warming_time)
    rank = Rank {
      standing: demand.standing,
      spell_start: spell.start,
      needs_handover: true,
      is_first_spell: false,
      latest_start: spell.start,
    }

    purpose = Purpose.later_spell(spell.end)
    ranked.push((rank, Entry { room: demand.room, purpose, due: need.previous_end, left }))
  }

  ranked
}

// Returns the entries in the order that they get a lane, if too many are due at once. Rooms below
// their minimum go first, and the rest go by rank.
fn waiting_line(demands: [Demand], starts: Map<Text, Moment>, now: Moment) -> List<Entry> {
  from demands

  claim every entry in result {
    entry.first_spell() is none or any demand in demands { entry.is_for(demand, starts, now) }
  }

  claim every demand in demands {
    demand.first_spell is none or any entry in result {
      entry.room == demand.room and entry.first_spell() is not none
    }
  }

  // Only a room that needs heat wants a lane now, and a cold one wants it as soon as it's due.
  claim if are_current(demands, now) {
    every entry in result { entry.shows_need(demands, now) }
  }

  // A spell that starts after all the first ones ranks behind them, and so can't make them late.
  horizon = demands.filter_map(demand => demand.first_spell?.start).max() else now
  var freezing = List<Entry>(), ranked = List<(Rank, Entry)>()
  for at, demand in demands {
    invariant every entry in freezing { entry.purpose is :recovery }
    invariant every pair in ranked {
      pair.1.first_spell() is none or any done in demands { pair.1.is_for(done, starts, now) }
    }

    invariant every done in demands[..at] {
      done.first_spell is none or any pair in ranked {
        pair.1.room == done.room and pair.1.first_spell() is not none
      }
    }

    invariant every entry in freezing { entry.shows_need(demands, now) }
    invariant if are_current(demands, now) {
      every pair in ranked { pair.1.shows_need(demands, now) }
    }

    if demand.recovery_time > 0s {
      freezing.push(Entry {
        room: demand.room,
        purpose: :recovery,
        due: now,
        left: demand.recovery_time,
      })
    }

    spell = demand.first_spell else continue
    ranked.push(first_entry(demand, spell, starts[demand.room], now))
    ranked.append(later_entries(demand, horizon))
  }

  ranked.sort_by(((rank, _)) => rank)
  freezing + ranked.map(((_, entry)) => entry)
}

// A stretch of time in which the same rooms are being warmed.
data Stage { start: Moment, end: Moment, rooms: List<Str> }

spec fn Stage.is_fair_to(self, line: [Entry], capacity: Int) -> Bool {
  @rooms.all_distinct(room => room)
    and (every room in @rooms {
      any entry in line { entry.room == room and entry.wants_lane(@start) }
    })
    and every entry in line {
      if entry.wants_lane(@start) { @rooms.has(entry.room) or @rooms.size == capacity }
    }
}

// Gives the lanes to the first rooms that are due, until one of them is finished or another is due.
// Returns none once there's nothing left to do.
fn next_stage(edit line: List<Entry>, capacity: Int, start: Moment) -> Stage? {
  require capacity >= 1

  claim if result is some(stage) {
    stage.rooms.size <= capacity and start == stage.start <= stage.end
  }

  // Each lane goes to a different room that wants one, and none is left idle while a room waits.
  claim if result is some(stage) {
    stage.is_fair_to(old line, capacity)
  } else {
    every entry in old line { not entry.wants_lane(start) }
  }

  claim line.size == (old line).size
  claim every at in 0..line.size { line[at].follows((old line)[at]) }

  var rooms = List<Str>(), length: Duration? = none
  for entry in line {
    // Nothing further back can take one of these lanes, even once it's due.
    if rooms.size == capacity { break }
    if entry.is_finished(start) { continue }
    if entry.due > start {
      length = shorter(length, entry.due - start)
    } else if not rooms.has(entry.room) {
      rooms.push(entry.room)
      length = shorter(length, entry.left)
      if entry.until() is some(until) { length = shorter(length, until - start) }
    }
  }

  elapsed = try length
  end = start + elapsed
  for edit entry in line {
    if not entry.is_finished(start) and rooms.has(entry.room) { entry.warm(elapsed, end) }
  }

  Stage { start, end, rooms }
}

fn shorter(so_far: Duration?, other: Duration) -> Duration { min(so_far else other, other) }

// Returns the line as it would be once there's nothing left to do.
fn played_out(take line: List<Entry>, capacity: Int, now: Moment) -> List<Entry> {
  require capacity >= 1

  var time = now
  while next_stage(edit line, capacity, time) is some(stage) { time = stage.end }
  line
}

// Working backward counts on lanes that other rooms may still be using. If that would make a room
// late, it starts before its turn. So do the rooms whose spells start at the same time, or it would
// only pass its lateness to one of them. But each is only started once it can't wait any longer.
type EarlyStart = at_once | not_yet

// Returns the start of each spell for which a room waits and is then late.
fn missed_starts(line: [Entry], capacity: Int, now: Moment) -> Set<Moment> {
  require capacity >= 1

  var missed = Set<Moment>()
  for entry in played_out(line, capacity, now) {
    first = entry.first_spell() else continue
    warm_at = entry.expected_warm_at() else continue
    if warm_at > first.spell.start and first.soonest != warm_at { missed.add(first.spell.start) }
  }

  missed
}

// Returns when the entry's first spell starts, if that's one of the `missed` starts.
fn Entry.missed_start(self, missed: Set<Moment>) -> Moment? {
  start = try @first_spell()?.spell.start
  if missed.has(start) { start } else { none }
}

// Plays the line out as a trial, in which the rooms with `missed` starts are due by `due_by`.
fn trial(
  line: [Entry],
  missed: Set<Moment>,
  due_by: Moment,
  capacity: Int,
  now: Moment,
) -> List<Entry> {
  require capacity >= 1

  var moved = copy line
  for edit entry in moved {
    if entry.missed_start(missed) is not none { entry.due = min(entry.due, due_by) }
  }

  played_out(moved, capacity, now)
}

// True if the room is warm by the end of its own turn, which the later turns count on. `tried` is
// this entry after the trial.
fn Entry.is_done_in_time(self, tried: Entry) -> Bool {
  tried.expected_warm_at() is not some(warm_at) or warm_at <= @due + @left
}

// Returns the rooms that have to start before their turns.
fn early_starts(line: [Entry], capacity: Int, now: Moment) -> Map<Text, EarlyStart> {
  require capacity >= 1

  missed = missed_starts(line, capacity, now)
  waited_until = now + patience

  // The trial is costly, and only a room whose turn comes after the wait needs it.
  needs_trial =
    line.any(entry => entry.missed_start(missed) is not none and entry.due > waited_until)
  tried = if needs_trial { trial(line, missed, waited_until, capacity, now) } else { [] }

  // This goes from the back, since a room that can't wait also hurries the tied ones ahead of it.
  var early = Map<Text, EarlyStart>(), hurried = Set<Moment>()
  for at, entry in reverse line {
    start = entry.missed_start(missed) else continue
    is_cold = entry.left > 0s
    if is_cold and (entry.due <= waited_until or not entry.is_done_in_time(tried[at])) {
      hurried.add(start)
    }

    early[entry.room] = if hurried.has(start) { :at_once } else { :not_yet }
  }

  early
}

// Makes the rooms that are to start `at_once` due now. They keep their positions in the line.
fn start_early(edit line: List<Entry>, early: Map<Text, EarlyStart>, now: Moment) {
  claim line.size == (old line).size
  claim every at in 0..line.size {
    before = (old line)[at]
    line[at] == before
      or (before.first_spell() is not none and line[at] == Entry { ..before, due: now })
  }

  for edit entry in line {
    if entry.purpose is :first_spell(_) and early.get(entry.room) == :at_once { entry.due = now }
  }
}

// What the heater is expected to do from now on, until each room is warm for its first spell or
// that spell is over.
pub type Plan {
  capacity: Int,
  line: List<Entry>,
  stages: List<Stage>,
  early: Map<Text, EarlyStart>,
}

// `margin` is how long before its meeting a room should be ready.
pub fn Plan.new(demands: [Demand], capacity: Int, margin: Duration, now: Moment) -> Plan {
  require capacity >= 1

  // A plan never warms more rooms at once than their heater allows.
  claim every stage in result.stages { stage.rooms.size <= capacity }
  claim every at, stage in result.stages {
    every earlier in result.stages[..at] { earlier.end <= stage.start }
  }

  // Each booked room is planned for, and is due early enough to be warm in time.
  claim if are_for_different_rooms(demands) {
    every demand in demands {
      demand.first_spell is none
        or (result.outlook(demand.room) is some(outlook) and outlook.suits(demand, margin, now))
    }
  }

  // A cold room that's due only goes without a turn if enough others need heat to fill the heater.
  claim if are_current(demands, now) {
    every demand in demands {
      if result.outlook(demand.room) is some(outlook) and outlook.is_waiting(now) {
        demands.count(other => other.room != demand.room and other.needs_heat()) >= capacity
      }
    }
  }

  starts = latest_starts(demands, capacity, margin)
  var line = waiting_line(demands, starts, now)
  early = early_starts(line, capacity, now)
  start_early(edit line, early, now)
  spec first_line = line
  var stages = List<Stage>(), time = now
  while next_stage(edit line, capacity, time) is some(stage) {
    invariant every at in 0..line.size { line[at].follows(first_line[at]) }

    invariant if stages.first() is some(first) {
      first.start == now and first.is_fair_to(first_line, capacity)
    } else {
      time == now and line == first_line
    }

    time = stage.end
    stages.push(stage)
  }

  plan = Plan { capacity, line, stages, early }
  prove every demand in demands {
    if are_current(demands, now)
        and plan.outlook(demand.room) is some(outlook)
        and outlook.is_waiting(now) {
      demands.count(other => other.room != demand.room and other.needs_heat()) >= capacity
    }
  } by {
    // The room wants a lane now.
    prove any entry in first_line { entry.room == demand.room and entry.wants_lane(now) }

    // It has no turn, so the first stage must be full of other rooms.
    prove plan.stages[0].rooms.size == capacity and not plan.stages[0].rooms.has(demand.room)
    others_need_heat(plan.stages[0].rooms, demands, demand.room)
  }

  plan
}

// True if less than a fifth of the lanes' time is free from now until `end`. That fifth allows for
// the cooling that goes unseen between two readings, and for gaps that no turn fits.
fn Plan.is_busy_until(self, end: Moment) -> Bool {
  now = @stages.first()?.start else return false
  var used = 0s
  for stage in @stages {
    if stage.start >= end { break }
    used += (min(stage.end, end) - stage.start) * stage.rooms.size
  }

  used * 5 > (end - now) * @capacity * 4
}

// What a plan has for one room.
pub data Outlook {
  spell: Spell,
  due: Moment,       // when it's to start being warmed, or held warm
  has_turn: Bool,    // whether it's to be warmed right now
  is_queued: Bool,   // whether the heater is busy until it's due
  warm_at: Moment?,  // none if it's warm already
}

pub spec fn Outlook.is_waiting(self, now: Moment) -> Bool {
  @due <= now and @warm_at is not none and not @has_turn
}

// True if this is about the demand's first spell, is due early enough and promises nothing too
// soon.
pub spec fn Outlook.suits(self, demand: Demand, margin: Duration, now: Moment) -> Bool {
  demand.first_spell == @spell
    and (@due == now
      or (now < @due <= @spell.start - handover and demand.is_ready_from(@due, margin)))
    and demand.allows_warm_at(@warm_at, now)
}

// Returns none if the room has no spell in the plan.
pub fn Plan.outlook(self, room: Str) -> Outlook? {
  claim if result is some(outlook) {
    any entry in @line {
      entry.room == room
        and entry.first_spell() is some(first)
        and first.spell == outlook.spell
        and entry.due == outlook.due
        and first.allows(outlook.warm_at)
    }
  } else {
    every entry in @line { entry.room != room or entry.first_spell() is none }
  }

  claim if result is some(outlook) {
    outlook.has_turn == (@stages.first() is some(stage) and stage.rooms.has(room))
  }

  for entry in @line {
    if entry.room == room and entry.first_spell() is some(first) {
      has_turn = @stages.first() is some(stage) and stage.rooms.has(room)
      is_queued = @is_busy_until(entry.due)

      // The line has such a room waiting for its turn, but it will start early enough to be in
      // time.
      warm_at = if @early.get(room) == :not_yet { first.soonest } else { entry.expected_warm_at() }
      return Outlook { spell: first.spell, due: entry.due, has_turn, is_queued, warm_at }
    }
  }

  none
}

// Returns how much longer people are expected to have a cold room, from their meeting's start on.
// The room may not be heard from again until `expiry`.
pub fn Outlook.lateness(self, now: Moment, expiry: Moment) -> Duration {
  warm_at = @warm_at else return 0s
  if @spell.start <= now { return warm_at - now }

  // This may be the last chance to warn, so it doesn't count on the room keeping to its rate.
  max(max(warm_at, expiry) - @spell.start, 0s)
}

// Returns the whole seconds until the room is due, or if it is already, until its spell ends.
pub fn Outlook.time_to_change(self, now: Moment) -> Duration {
  change = if @due > now { @due } else { @spell.end }
  (change - now).round_up(1s)
}
