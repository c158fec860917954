// Plans when the rooms on one heater are warmed. A heater has a lane for each room that it can warm
// at once, and a lane takes one room at a time.
import ./calendar { Spell }

// Allows for one thermostat to hear that its turn is over, and the next that its turn has come.
const handover = 2m

// What one room needs of its heater.
pub data Demand {
  room: Text,
  spells: List<Spell>,       // its current and future ones, in order
  warming_time: Duration,    // from its latest reading to comfort
  rewarming_time: Duration,  // from its minimum to comfort
  is_warming: Bool = false,
}

fn with_handover(time: Duration) -> Duration {
  if time > 0s { time + handover } else { 0s }
}

fn Demand.turn_length(self) -> Duration {
  if @is_warming { @warming_time } else { with_handover(@warming_time) }
}

// The warming that one spell needs. `previous_end` is none for a room's first spell.
data Job { room: Str, deadline: Moment, length: Duration, previous_end: Moment? }

// Nothing says how far a room will cool between two spells, so this allows for the worst.
fn jobs_by_deadline(demands: [Demand], margin: Duration) -> List<Job> {
  var jobs = List<Job>()
  for demand in demands {
    for at, spell in demand.spells {
      jobs.push(Job {
        room: demand.room,
        deadline: spell.start - margin,
        length: if at == 0 { demand.turn_length() } else { with_handover(demand.rewarming_time) },
        previous_end: demand.spells.get(at - 1)?.end,
      })
    }
  }

  // A job gets shorter as its room warms, so with the shorter first, it keeps its position.
  jobs.sort_by(job => (job.deadline, job.length))
  jobs
}

// Works backward from the last booking, and returns when each room has to start warming for its
// first spell, if it and the rooms after it are all to be ready `margin` ahead of time. That's in
// the past if it's already too late. A room that's already warm has to be kept warm from then on.
fn latest_starts(demands: [Demand], capacity: Int, margin: Duration) -> Map<Text, Moment> {
  require capacity >= 1

  jobs = jobs_by_deadline(demands, margin)
  last_job = jobs.last() else return Map()
  var free_until = List.filled(min(capacity, demands.size), last_job.deadline)
  var starts = Map<Text, Moment>()
  for job in reverse jobs {
    lane = free_until.find_max_by(time => time) else panic("any demand gives the heater a lane")
    start = min(job.deadline, free_until[lane]) - job.length
    if job.previous_end is some(previous_end) {
      // Rewarming can't begin before the room has been left.
      free_until[lane] = min(free_until[lane], max(start, previous_end))
    } else {
      free_until[lane] = start
      starts[job.room] = start
    }
  }

  starts
}
