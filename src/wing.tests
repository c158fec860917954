// Simulated rooms, which warm and cool as their thermostats are told. The rules are checked from
// the rooms' side, with nothing but the answers and the list of bookings.
import random
import ./answer { Answer, State, warming_lifetime }
import ./building { Building, Degrees, Heater, Rate, Room, Temperature }
import ./calendar { Booking, Calendar, Meeting }
import ./controller { Controller }
import ./fixtures { after, booked, minute }
import ./history { History }
import ./schedule { Spell }

const tick = 10s

// Comfort is 20. No test books a wing's room for less than its minimum.
fn wanted(meeting: Meeting) -> Temperature { min(meeting.temperature else 20, 20) }

// The tolerance is 0.5. A thermostat rounds its reading to a tenth.
fn warm_from(goal: Temperature) -> F64 { to_float(goal) - 0.55 }
fn cold_below(goal: Temperature) -> F64 { to_float(goal) - 0.6 }

// What one answer said of `spell`, which was the room's current or next run of meetings.
pub data Forecast { heard_at: Moment, spell: Spell, late: Duration }

fn Forecast.needed_at(self) -> Moment { max(@spell.start, @heard_at) }

fn Forecast.warm_at(self) -> Moment { @needed_at() + @late }

fn Forecast.warns_of(self, meeting: Meeting) -> Bool {
  @spell.start <= meeting.start < min(@warm_at(), @spell.end)
}

// A plain version of the calendar and the schedule, which shares no code with the real ones.
fn next_spell(bookings: [Booking], room: Str, rate: Rate, now: Moment) -> Spell? {
  var runs = List<Meeting>()
  own = bookings.filter(booking => booking.room == room and not booking.is_canceled)
  for meeting in own.map(booking => booking.meeting).sorted_by(meeting => meeting.start) {
    if edit runs.last() is some(run) and meeting.start <= run.end + 1h {
      temperature = max(wanted(run), wanted(meeting))
      run = Meeting { start: run.start, end: max(run.end, meeting.end), temperature }
    } else {
      runs.push(meeting)
    }
  }

  // Each is raised a tenth at a time, until the next can be reached with 15 minutes to spare.
  var found: Spell? = none
  for run in reverse runs {
    if run.end <= now { break }
    var temperature = wanted(run)
    if found is some(next) {
      minutes = (next.start - run.end) / 1m - 15
      while temperature.units * 600 + rate.units * minutes < next.goal.units * 600 {
        temperature += 0.1
      }
    }

    found = Spell { start: run.start, end: run.end, goal: temperature }
  }

  found
}

// An answer that reached its thermostat, and the reading that it was for.
pub data Heard { time: Duration, reading: Temperature, told: Answer }

fn to_float(degrees: Temperature) -> F64 { F64(degrees.units) / 10.0 }

fn rounded(sensed: F64, step: Degrees) -> Degrees {
  steps = Degrees.from_float(sensed / F64(step.units), :half_up) else panic("it's a number")
  steps * step.units
}

pub data Thermostat {
  name: Text,
  room: Room,
  temperature: F64,
  real_rate: F64,  // in degrees an hour
  target: Temperature,
  ceiling: F64 = 100.0,     // the warmest that its radiators can get it
  misreading: F64? = none,  // what its sensor says, whatever the truth
  is_warming: Bool = false,
  is_late: Bool = false,
  next_ask: Duration = 0s,
  expiry: Duration = 0s,
  answers: List<Heard> = [],
  forecasts: List<Forecast> = [],
  history: List<F64> = [],  // its true temperature at each tick
  time_above_minimum: Duration = 0s,
  time_passed_over: Duration = 0s,  // told that it's late and not warmed, with a place free
  longest_passed_over: Duration = 0s,
}

fn Thermostat.hear(edit self, told: Answer, reading: Temperature, time: Duration, next: Spell?) {
  expect @room.minimum <= told.target <= @room.comfort and 1s <= told.again <= 5m
  @answers.push(Heard { time, reading, told })
  @target = told.target
  @is_warming = told.target > @room.minimum and told.target > reading + 0.5
  @is_late = told.late > 0s
  @next_ask = time + told.again
  @expiry = @next_ask + 30s
  if next is some(spell) {
    expect if told.state is :warming | :holding {
      told.target == spell.goal
    } else {
      told.target <= spell.goal
    }

    @forecasts.push(Forecast { heard_at: minute(0) + time, spell, late: told.late })
  } else {
    expect told.target == @room.minimum and told.late == 0s
  }
}

// An unheated room loses a degree an hour.
fn Thermostat.run(edit self, time: Duration) {
  if time >= @expiry {
    @target = @room.minimum
    @is_warming = false
  }

  @history.push(@temperature)
  hours = tick.float_seconds() / 3600.0
  goal = min(to_float(@target), @ceiling)
  @temperature = goal.clamp(@temperature - hours, @temperature + @real_rate * hours)
  if @target > @room.minimum { @time_above_minimum += tick }
}

fn Thermostat.count_wait(edit self, has_free_place: Bool) {
  @time_passed_over = if has_free_place and @is_late and not @is_warming {
    @time_passed_over + tick
  } else {
    0s
  }

  @longest_passed_over = max(@longest_passed_over, @time_passed_over)
}

pub fn Thermostat.heard(self, start: Duration, end: Duration) -> List<Heard> {
  found = @answers.filter(heard => start <= heard.time < end)
  expect not found.is_empty()
  found
}

// A run of answers that told a room to warm. It ends at the next answer, or else at the last.
pub data Turn { start: Duration, end: Duration }

pub fn Thermostat.turns(self) -> List<Turn> {
  var turns = List<Turn>(), was_warming = false
  for heard in @answers {
    is_warming = heard.told.state is :warming
    if was_warming {
      turns[turns.size - 1].end = heard.time
    } else if is_warming {
      turns.push(Turn { start: heard.time, end: heard.time })
    }

    was_warming = is_warming
  }

  turns
}

// Returns the temperatures at each tick from `start` until `end`, as far as the day has run.
fn Thermostat.temperatures(self, start: Moment, end: Moment) -> [F64] {
  @history.first_items((end - minute(0)) / tick)[min((start - minute(0)) / tick, @history.size)..]
}

// Returns how much later the room was warm than the forecast said, or less than 0 if it was sooner.
// Nothing shows when it would have been warm after the spell, so only the time within it counts.
fn Thermostat.error_of(self, forecast: Forecast) -> Duration {
  temperatures = @temperatures(forecast.needed_at(), forecast.spell.end)
  cold_ticks = temperatures.find_where(degrees => degrees >= warm_from(forecast.spell.goal))
    else temperatures.size
  forecast.needed_at() + cold_ticks * tick - min(forecast.warm_at(), forecast.spell.end)
}

// Rooms and heaters are named by their position, and the rooms are dealt out to the heaters in
// turn.
pub data Wing {
  thermostats: List<Thermostat>,
  church: Building,
  bookings: List<Booking>,
  server: Controller,
  loss_percent: Int = 0,
  noise: F64 = 0.0,     // how far off a reading may be, either way
  step: Degrees = 0.1,  // Readings are rounded to the nearest multiple of this.
  rng: random.Rng = random.new(1),
  time: Duration = 0s,
  // How long a room was warmed for a booking while freezing rooms left its heater no place to
  // spare.
  time_overloaded: Duration = 0s,
}

fn calendar_of(bookings: [Booking]) -> Calendar { Calendar(bookings, 1h) }

fn new_server(
  church: Building,
  bookings: [Booking],
  opens_at: Duration,
  learned: Map<Text, History>?,
) -> Controller {
  Controller(church, calendar_of(bookings), after(opens_at).steady, learned)
}

// Each room really warms at its stated rate, and begins at its minimum.
pub fn Wing.new(
  rates: [Rate],
  capacities: [Int],
  bookings: [Booking],
  minimum: Temperature = 10,
) -> Wing {
  thermostats = List.filled_by(rates.size, at => Thermostat {
    name: "{at}",
    room: Room {
      heater: "{at % capacities.size}",
      minimum,
      comfort: 20,
      degrees_per_hour: rates[at],
    },
    temperature: to_float(minimum),
    real_rate: F64(rates[at].units) / 100.0,
    target: minimum,
  })

  church = Building {
    time_zone: "UTC",
    heaters: Map.of_pairs(
      List.filled_by(capacities.size, at => ("{at}", Heater { rooms_at_once: capacities[at] }))
    ),
    rooms: Map.of(thermostats, thermostat => (thermostat.name, thermostat.room)),
  }

  Wing { thermostats, church, bookings, server: new_server(church, bookings, 0s, none) }
}

// Replaces the server with one that learns rates. In mid-day, follow this with a restart.
pub fn Wing.start_learning(edit self, learned: Map<Text, History> = Map()) {
  @server = new_server(@church, @bookings, @time, learned)
}

// Room 0 has a stated rate of 3, but warms by 2 degrees an hour. It's warmed from 07:53.
pub fn slow_room() -> Wing {
  var wing = Wing([3], [1], [booked("0", 720, 780)], minimum: 8)
  wing.thermostats[0].real_rate = 2.0
  wing.start_learning()
  wing
}

// What a room was told over some time. Each list is in order, without repeats in a row, so
// `states == [:idle]` means that it was idle throughout.
pub data Told {
  states: List<State>,
  targets: List<Temperature>,
  lates: List<Duration>,
  target_changes: List<Duration>,  // when each of the targets after the first was heard
}

// The room must have had an answer from `start` until `end`.
pub fn Wing.told(self, room: Int, start: Duration, end: Duration) -> Told {
  answers = @thermostats[room].heard(start, end)
  by_target = answers.chunks_by(heard => heard.told.target)
  Told {
    states: answers.chunks_by(heard => heard.told.state).map(run => run[0].told.state),
    targets: by_target.map(run => run[0].told.target),
    lates: answers.chunks_by(heard => heard.told.late).map(run => run[0].told.late),
    target_changes: by_target[1..].map(run => run[0].time),
  }
}

pub fn Wing.last_answer(self, room: Int) -> Answer {
  @thermostats[room].answers.last()?.told else panic("it has asked")
}

pub fn Wing.measurements(self, room: Int) -> [Rate] { @server.histories["{room}"].measurements }

pub fn Wing.run_for(edit self, length: Duration) {
  for _ in 0..length / tick {
    now = after(@time)
    for edit thermostat in @thermostats {
      if @time >= thermostat.next_ask {
        error = if @noise > 0.0 { @noise * (@rng.float() * 2.0 - 1.0) } else { 0.0 }
        sensed = thermostat.misreading else (thermostat.temperature + error)
        reading = rounded(sensed, @step)
        told = @server.answer(thermostat.name, reading, now) else panic("the room exists")
        if @rng.below(100) >= @loss_percent {
          next = next_spell(@bookings, thermostat.name, thermostat.room.degrees_per_hour, now.wall)
          thermostat.hear(told, reading, @time, next)
        }
      }

      thermostat.run(@time)
    }

    @check_heaters()
    @time += tick
  }
}

// Runs until the requests that are due at `time` have been answered.
pub fn Wing.run_through(edit self, time: Duration) { @run_for(time + tick - @time) }

// Runs until the room has sent one request, in which its sensor says `reading`.
pub fn Wing.misread_once(edit self, room: Int, reading: F64) {
  @run_for(max(@thermostats[room].next_ask - @time, 0s).round_up(tick))
  usual = replace(edit @thermostats[room].misreading, reading)
  @run_for(tick)
  @thermostats[room].misreading = usual
}

pub fn Wing.run_to_end(edit self) {
  end = @bookings.map(booking => booking.meeting.end).max() else panic("something is booked")
  @run_for(end - minute(0) - @time)
}

fn Wing.check_heaters(edit self) {
  for name, heater in @church.heaters {
    warming = @thermostats.count(own => own.room.heater == name and own.is_warming)
    expect warming <= heater.rooms_at_once

    freezing = @thermostats.count(
      own => own.room.heater == name
        and not own.is_warming
        and own.temperature < to_float(own.room.minimum) - 0.6
    )
    if warming > 0 and warming + freezing > heater.rooms_at_once { @time_overloaded += tick }

    for edit own in @thermostats {
      if own.room.heater == name { own.count_wait(warming + freezing < heater.rooms_at_once) }
    }
  }
}

// The server forgets everything but its measurements, and waits as main does. The thermostats know
// nothing of it.
pub fn Wing.restart(edit self) {
  learned = if @server.histories.is_empty() { none } else { some(@server.histories.value) }
  @server = new_server(@church, @bookings, @time + warming_lifetime, learned)
}

pub fn Wing.reload(edit self) { @server.reload(calendar_of(@bookings)) }

fn Wing.thermostat(self, room: Str) -> read Thermostat {
  @thermostats.first_where(own => own.name == room) else panic("every booked room exists")
}

fn Wing.temperatures(self, booking: Booking) -> [F64] {
  @thermostat(booking.room).temperatures(booking.meeting.start, booking.meeting.end)
}

// Returns the meetings that were cold at any time.
pub fn Wing.cold_meetings(self) -> List<Booking> {
  @bookings.filter(
    booking => @temperatures(booking)
      .any(degrees => degrees < cold_below(wanted(booking.meeting)) - @noise)
  )
}

pub fn Wing.cold_rooms(self) -> List<Text> { @cold_meetings().map(booking => booking.room) }

pub fn Wing.warned_rooms(self) -> List<Text> {
  @thermostats.filter(own => own.forecasts.any(told => told.late > 0s)).map(own => own.name)
}

// Returns how long before its start the meeting was warned of, in every answer from then on.
pub fn Wing.notice(self, booking: Booking) -> Duration {
  var since = booking.meeting.start
  for forecast in reverse @thermostat(booking.room).forecasts {
    if forecast.heard_at >= booking.meeting.start { continue }
    if not forecast.warns_of(booking.meeting) { break }
    since = forecast.heard_at
  }

  booking.meeting.start - since
}

// Returns the errors of the forecasts that were heard in a meeting, or at most `ahead` before it.
// It leaves out the first five minutes, in which the server hasn't heard from every room.
pub fn Wing.errors(self, ahead: Duration) -> List<Duration> {
  @thermostats.flat_map(
    own => own.forecasts
      .filter(told => told.heard_at >= max(told.spell.start - ahead, minute(5)))
      .map(told => own.error_of(told))
  )
}

// Returns the meetings in which the room was warm, and then went cold.
pub fn Wing.chilled_meetings(self) -> List<Booking> {
  @cold_meetings().filter(booking => {
    temperatures = @temperatures(booking)
    warm_at = temperatures.find_where(
      degrees => degrees >= warm_from(wanted(booking.meeting)) + @noise
    ) else return false
    temperatures[warm_at..].any(degrees => degrees < cold_below(wanted(booking.meeting)) - @noise)
  })
}
