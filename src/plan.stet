// Plans when the rooms on one heater are warmed. A heater has a lane for each room that it can warm
// at once, and a lane takes one room at a time.
import ./calendar { Spell }

// Allows for one thermostat to hear that its turn is over, and the next that its turn has come.
const handover = 2m

// What one room needs of its heater.
pub data Demand {
  room: Text,
  spells: List<Spell>,           // its current and future ones, in order
  warming_time: Duration,        // from its latest reading to comfort
  rewarming_time: Duration,      // from its minimum to comfort
  recovery_time: Duration = 0s,  // from its latest reading to its minimum
  is_warming: Bool = false,
  has_begun: Bool = false,   // whether its first spell has already been due
  is_stalled: Bool = false,  // whether it's taking much longer to warm than its rate says
}

fn with_handover(time: Duration) -> Duration {
  if time > 0s { time + handover } else { 0s }
}

fn Demand.turn_length(self) -> Duration {
  if @is_warming { @warming_time } else { with_handover(@warming_time) }
}

// The warming that one spell needs. `previous_end` is none for a room's first spell.
data Job { room: Str, deadline: Moment, length: Duration, previous_end: Moment? }

// Nothing says how far a room will cool between two spells, so this allows for the worst.
fn jobs_by_deadline(demands: [Demand], margin: Duration) -> List<Job> {
  var jobs = List<Job>()
  for demand in demands {
    for at, spell in demand.spells {
      jobs.push(Job {
        room: demand.room,
        deadline: spell.start - margin,
        length: if at == 0 { demand.turn_length() } else { with_handover(demand.rewarming_time) },
        previous_end: demand.spells.get(at - 1)?.end,
      })
    }
  }

  // A job gets shorter as its room warms, so with the shorter first, it keeps its position.
  jobs.sort_by(job => (job.deadline, job.length))
  jobs
}

// Works backward from the last booking, and returns when each room has to start warming for its
// first spell, if it and the rooms after it are all to be ready `margin` ahead of time. That's in
// the past if it's already too late. A room that's already warm has to be kept warm from then on.
fn latest_starts(demands: [Demand], capacity: Int, margin: Duration) -> Map<Text, Moment> {
  require capacity >= 1

  jobs = jobs_by_deadline(demands, margin)
  last_job = jobs.last() else return Map()
  var free_until = List.filled(min(capacity, demands.size), last_job.deadline)
  var starts = Map<Text, Moment>()
  for job in reverse jobs {
    lane = free_until.find_max_by(time => time) else panic("any demand gives the heater a lane")
    start = min(job.deadline, free_until[lane]) - job.length
    if job.previous_end is some(previous_end) {
      // Rewarming can't begin before the room has been left.
      free_until[lane] = min(free_until[lane], max(start, previous_end))
    } else {
      free_until[lane] = start
      starts[job.room] = start
    }
  }

  starts
}

// A room that wants a lane from `due` onward, and how much warming it has `left`.
// `spell` is none if that's only to get back to its minimum. `warm_at` begins as the soonest that
// it could be warm, and moves later if it has to wait. It's none if the room is warm already.
data Entry { room: Str, spell: Spell?, due: Moment, left: Duration, warm_at: Moment? = none }

// A room gives up its lane when its spell ends, even if it never got warm.
fn Entry.is_finished(self, time: Moment) -> Bool {
  @left <= 0s or (@spell is some(spell) and spell.end <= time)
}

// Returns the rooms in the order that they get a lane, if too many are due at once. Rooms below
// their minimum go first, stalled ones go last, and the rest go by when their meetings start. On a
// tie a room that's being warmed carries on, so that the heater doesn't switch back and forth.
fn waiting_line(demands: [Demand], starts: Map<Text, Moment>, now: Moment) -> List<Entry> {
  from demands

  var freezing = List<Entry>(), ranked = List<((Bool, Moment, Bool, Moment), Entry)>()
  for demand in demands {
    if demand.recovery_time > 0s {
      freezing.push(Entry { room: demand.room, spell: none, due: now, left: demand.recovery_time })
    }

    spell = demand.spells.first() else continue
    latest_start = starts[demand.room]

    // Even with no margin, a warm room has to hear in time that it's to stay warm.
    due = if demand.has_begun { now } else { max(min(latest_start, spell.start - handover), now) }
    rank = (demand.is_stalled, spell.start, not demand.is_warming, latest_start)
    left = demand.turn_length() - demand.recovery_time
    warm_at = if demand.warming_time > 0s { some(now + demand.turn_length()) } else { none }
    ranked.push((rank, Entry { room: demand.room, spell, due, left, warm_at }))
  }

  ranked.sort_by(((rank, _)) => rank)
  freezing + ranked.map(((_, entry)) => entry)
}

// A stretch of time in which the same rooms are being warmed.
data Stage { start: Moment, end: Moment, rooms: List<Str> }

// Gives the lanes to the first rooms that are due, until one of them is finished or another is due.
// Returns none once there's nothing left to do.
fn next_stage(edit line: List<Entry>, capacity: Int, start: Moment) -> Stage? {
  require capacity >= 1

  claim if result is some(stage) {
    stage.rooms.size <= capacity and start == stage.start <= stage.end
  }

  var chosen = List<Int>(), rooms = List<Str>(), length: Duration? = none
  for at, entry in line {
    if entry.is_finished(start) { continue }
    if entry.due > start {
      length = shorter(length, entry.due - start)
    } else if rooms.size < capacity and not rooms.has(entry.room) {
      rooms.push(entry.room)
      chosen.push(at)
      length = shorter(length, entry.left)
      if entry.spell is some(spell) { length = shorter(length, spell.end - start) }
    }
  }

  elapsed = try length
  end = start + elapsed
  for at in chosen {
    edit entry = line[at]
    entry.left -= elapsed
    entry.warm_at = entry.warm_at.map(time => max(time, end + entry.left))
  }

  Stage { start, end, rooms }
}

fn shorter(so_far: Duration?, other: Duration) -> Duration { min(so_far else other, other) }

// What the heater is expected to do from now on, until each room is warm for its first spell or
// that spell is over.
pub type Plan { line: List<Entry>, stages: List<Stage> }

// `margin` is how long before its meeting a room should be ready.
pub fn Plan.new(demands: [Demand], capacity: Int, margin: Duration, now: Moment) -> Plan {
  require capacity >= 1

  // A plan never warms more rooms at once than their heater allows.
  claim every stage in result.stages { stage.rooms.size <= capacity }
  claim every at, stage in result.stages {
    every earlier in result.stages[..at] { earlier.end <= stage.start }
  }

  var line = waiting_line(demands, latest_starts(demands, capacity, margin), now)
  var stages = List<Stage>(), time = now
  while next_stage(edit line, capacity, time) is some(stage) {
    time = stage.end
    stages.push(stage)
  }

  Plan { line, stages }
}

// What a plan has for one room. It's kept from cooling from `due` onward, and `has_turn` if it's to
// be warmed right now. `warm_at` is none if it's warm already.
pub data Outlook { spell: Spell, due: Moment, has_turn: Bool, warm_at: Moment? }

// Returns none if the room has no spell in the plan.
pub fn Plan.outlook(self, room: Str) -> Outlook? {
  for entry in @line {
    if entry.room == room and entry.spell is some(spell) {
      has_turn = @stages.first() is some(stage) and stage.rooms.has(room)

      // If its spell ends first, it's as late as if it went on being warmed after that.
      warm_at = entry.warm_at.map(time => if entry.left > 0s {
        max(time, spell.end + entry.left)
      } else {
        time
      })

      return Outlook { spell, due: entry.due, has_turn, warm_at }
    }
  }

  none
}

// Returns how much longer people are expected to have a cold room, from their meeting's start on.
// The room may not be heard from again until `expiry`.
pub fn Outlook.lateness(self, now: Moment, expiry: Moment) -> Duration {
  warm_at = @warm_at else return 0s
  if @spell.start <= now { return warm_at - now }

  // This may be the last chance to warn, so it doesn't count on the room keeping to its rate.
  max(max(warm_at, expiry) - @spell.start, 0s)
}

// Returns the whole seconds until the room is due, or if it is already, until its spell ends.
pub fn Outlook.time_to_change(self, now: Moment) -> Duration {
  change = if @due > now { @due } else { @spell.end }
  (change - now).round_up(1s)
}
