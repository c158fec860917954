// Answers each thermostat from a fresh plan for its heater.
part proofs/controller

import ./answer { Answer, State, grace, warming_lifetime }
import ./building { Building, Rate, Room, Temperature, gain_in }
import ./calendar { Calendar }
import ./history { History, is_plausible }
import ./measurement { Measurement }
import ./places { Places }
import ./plan { Demand, LaterNeed, Outlook, Plan, are_current, are_for_different_rooms }
import ./sample { Sample }
import ./schedule { Schedule, Spell }
import ./wait { Wait }
import ./heater_time { Standing, HeaterTime }

// Bookings go by the wall clock. Answers expire by the steady one, which can't jump.
pub data Now { wall: Moment, steady: MonotonicTime }

// The slowest rate that a room has had while it's been due for a spell, with when that spell ends
// and when the room's following one starts.
data Pace { rate: Rate, end: Moment, following_start: Moment? }

// Bookings have no ids, so any spell that comes before the following one is the same one, moved.
fn Pace.applies_to(self, next: Spell, now: Moment) -> Bool {
  now < @end and (@following_start is not some(start) or next.start < start)
}

// A room has been warmed or held for this spell. Until that's confirmed, one bad reading may be the
// only reason.
data Begun { spell: Spell, is_confirmed: Bool }

// A room that has begun isn't stopped for a bad reading if it would be due this soon anyway.
const nearly_due = 1h

// A room's latest reading, and the answer that it got.
type Exchange {
  sample: Sample,
  confirmed_reading: Temperature?,
  state: State,
  target: Temperature,
  expiry: MonotonicTime,
  heater_time: HeaterTime?,
  wait: Wait?,
  measurement: Measurement?,
  pace: Pace?,
}
  claim if @state is :waiting {
    @wait is some(wait) and wait.remembers(@sample) and @expiry <= @sample.time + 1m
  }

pub type Controller {
  church: Frozen<Building>,
  schedule: Frozen<Schedule>,
  places: Map<Text, Places>,  // by heater
  exchanges: Map<Text, Exchange> = Map(),
  begun: Map<Text, Begun> = Map(),  // These rooms aren't let go cold for getting ahead.
  // Each room has one if rates are being learned, and otherwise none does.
  pub readonly histories: Frozen<Map<Text, History>>,
}
  claim every heater, own in @places { @church.heaters.get(heater)?.rooms_at_once == own.capacity }
  claim every heater, _ in @church.heaters { @places.has(heater) }
  claim every name, own in @histories { @church.rooms.get(name)?.degrees_per_hour == own.stated }
  claim every name, room in @church.rooms { @schedule.is_within_limits(name, room) }
  claim every name, room in @church.rooms { @schedule.leaves_time_to_warm(@church, name, room) }

// No room is warmed for a booking before `opens_at`. `learned` is what earlier runs have learned,
// or none if rates aren't to be learned.
pub fn Controller.new(
  church: Building,
  calendar: Calendar,
  opens_at: MonotonicTime,
  learned: Map<Text, History>? = none,
) -> Controller {
  claim result.church.value == church and result.schedule.value == Schedule(calendar, church)
  claim every _, own in result.places { identical(own, Places(own.capacity, opens_at)) }
  claim every name, _ in church.rooms { result.histories.has(name) == (learned is not none) }
  claim if learned is some(earlier) {
    result.histories.value == history.carry_over(earlier, church)
  }

  var places = Map<Text, Places>()
  for name, heater in church.heaters { places[name] = Places(heater.rooms_at_once, opens_at) }

  histories = if learned is some(earlier) { history.carry_over(earlier, church) } else { Map() }
  Controller {
    church: Frozen.of(church),
    schedule: Frozen.of(Schedule(calendar, church)),
    places,
    histories: Frozen.of(histories),
  }
}

pub fn Controller.reload(edit self, calendar: Calendar) {
  // Nothing of a replaced calendar is kept, apart from the answers that thermostats already have.
  claim @schedule.value == Schedule(calendar, @church)
  claim (old @schedule).value == @schedule.value or @begun.is_empty()
  claim identical(self, Controller { ..old self, schedule: @schedule, begun: @begun })

  latest = Schedule(calendar, @church)

  // A room may have begun early only to make way for a booking that's now canceled.
  if @schedule.value != latest { @begun.clear() }
  @schedule = Frozen.of(latest)
}

fn Controller.upcoming(self, name: Str, now: Now) -> [Spell] {
  // The claims on `answer` go by this, so it has one of its own.
  claim result == @schedule.upcoming(name, now.wall, now.wall + @church.lookahead_hours * 3600s)

  @schedule.upcoming(name, now.wall, now.wall + @church.lookahead_hours * 1h)
}

// Returns the goal of the room's current or next spell, or comfort if it has none.
fn Controller.goal(self, name: Str, room: Room, now: Now) -> Temperature {
  // The claims on `answer` go by this, so it says which temperature it is.
  claim result == (@upcoming(name, now).first()?.goal else room.comfort)

  @upcoming(name, now).first()?.goal else room.comfort
}

// Returns none if the building has no such room.
pub fn Controller.learned(self, name: Str) -> History? {
  claim if @church.rooms.get(name) is some(room) {
    result?.stated == room.degrees_per_hour and result?.rate_in_use == @rate_in_use(name, room)
  } else {
    result is none
  }

  room = try @church.rooms.get(name)
  @histories.get(name) else History(room.degrees_per_hour)
}

fn Controller.rate_in_use(self, name: Str, room: Room) -> Rate {
  claim if @church.rooms.get(name) == room { is_plausible(result, room.degrees_per_hour) }

  // The claims on `answer` go by this, so it says which rate it is.
  claim if @histories.get(name) is some(own) {
    result == own.rate_in_use
  } else {
    result == room.degrees_per_hour
  }

  @histories.get(name)?.rate_in_use else room.degrees_per_hour
}

// Returns none if the room's thermostat has gone silent, and so has fallen back to its minimum.
fn Controller.live_exchange(self, name: Str, now: Now) -> Exchange? {
  claim result
    == if @exchanges.get(name) is some(last) and last.expiry > now.steady {
      some(last)
    } else {
      none
    }

  exchange = try @exchanges.get(name)
  if now.steady < exchange.expiry { exchange } else { none }
}

// The other rooms on this room's heater.
spec fn Controller.neighbors(self, name: Str, room: Room) -> [Text] {
  @church.rooms.keys()
    .filter(other => other != name and @church.rooms.get(other)?.heater == room.heater)
}

spec fn Controller.is_freezing(self, name: Str, now: Now) -> Bool {
  @church.rooms.get(name) is some(room)
    and @live_exchange(name, now) is some(last)
    and last.sample.reading + @church.tolerance < room.minimum
}

spec fn Controller.is_cold_and_booked(self, name: Str, now: Now) -> Bool {
  @church.rooms.get(name) is some(room)
    and @live_exchange(name, now) is some(last)
    and last.sample.reading + @church.tolerance < @goal(name, room, now)
    and not @upcoming(name, now).is_empty()
}

spec fn Controller.has_spare_place(self, name: Str, room: Room, now: Now) -> Bool {
  freezing = @neighbors(name, room).filter(other => @is_freezing(other, now))
  @places.get(room.heater) is some(own) and own.can_spare(name, freezing, now.steady)
}

// True if enough other rooms need this room's heater to fill it.
spec fn Controller.has_rivals(self, name: Str, room: Room, now: Now) -> Bool {
  rivals = @neighbors(name, room)
    .count(other => @is_freezing(other, now) or @is_cold_and_booked(other, now))
  @church.heaters.get(room.heater) is some(heater) and rivals >= heater.rooms_at_once
}

// A room's question, with what the building file says about that room, and the rate to plan it by.
data Question {
  name: Str,
  room: Room,
  rate: Rate,
  reading: Temperature,
  now: Now,
  carries_on: Bool = false,  // whether it stays due, having begun earlier
}

fn Question.sample(self) -> Sample { Sample { reading: @reading, time: @now.steady } }

fn later_needs(
  church: Building,
  room: Room,
  rate: Rate,
  reading: Temperature,
  spells: [Spell],
) -> List<LaterNeed> {
  // Each spell after the first is planned by its own goal.
  claim result.size == max(spells.size - 1, 0)
  claim every at, need in result {
    need.spell == spells[at + 1]
      and need.previous_end == spells[at].end
      and need.warming_time == church.warming_time(rate, reading, need.spell.goal)
      and need.rewarming_time == church.warming_time(rate, room.minimum, need.spell.goal)
  }

  var needs = List<LaterNeed>()
  needs.reserve(max(spells.size - 1, 0))
  for at, spell in spells {
    previous_end = spells.get(at - 1)?.end else continue

    // This runs for each room at each request, and most of a room's spells are alike.
    if needs.last() is some(last) and last.spell.goal == spell.goal {
      needs.push(LaterNeed { ..last, spell, previous_end })
      continue
    }

    needs.push(LaterNeed {
      spell,
      previous_end,
      warming_time: church.warming_time(rate, reading, spell.goal),
      rewarming_time: church.warming_time(rate, room.minimum, spell.goal),
    })
  }

  needs
}

// Returns none unless the room has begun for its current or next spell.
fn Controller.begun_for_next(self, name: Str, now: Now) -> Begun? {
  begun = try @begun.get(name)
  if @upcoming(name, now).first() == begun.spell { begun } else { none }
}

// Returns what the asking room, or one of its neighbors, needs if it's at `reading`.
fn Controller.demand(
  self,
  question: Question,
  name: Str,
  room: Room,
  reading: Temperature,
) -> Demand {
  exchange = @live_exchange(name, question.now)
  spells = @upcoming(name, question.now)
  rate = if name == question.name { question.rate } else { @rate_in_use(name, room) }
  goal = spells.first()?.goal else room.comfort
  begun = @begun.get(name)
  turn_is_over = begun is some(own) and own.spell.end <= question.now.wall
  has_begun = begun is some(own) and own.is_confirmed and spells.first() == own.spell
  Demand {
    room: name,
    first_spell: spells.first(),
    warming_time: @church.warming_time(rate, reading, goal),
    later: later_needs(@church, room, rate, reading, spells),
    recovery_time: @church.warming_time(rate, reading, room.minimum),
    is_warming: exchange?.state == :warming and not turn_is_over,
    has_begun: if name == question.name { question.carries_on } else { has_begun },
    standing: exchange?.heater_time?.toward(@church, goal)?.standing(question.now.steady)
      else Standing {},
  }
}

// Returns the needs of the rooms on the asking room's heater. A silent room couldn't take its turn,
// so it's left out.
fn Controller.demands(self, question: Question) -> List<Demand> {
  claim are_for_different_rooms(result) and are_current(result, question.now.wall)
  claim every demand in result {
    demand.room == question.name or @describes_neighbor(demand, question)
  }

  claim every other in @neighbors(question.name, question.room) {
    if @is_freezing(other, question.now) {
      any demand in result { demand.room == other }
    }
  }

  claim if @church.rooms.get(question.name) == question.room {
    any demand in result { @describes(demand, question) }
  }

  var demands = List<Demand>()
  for name, room in @church.rooms {
    invariant are_for_different_rooms(demands)
    invariant are_current(demands, question.now.wall)
    invariant every demand in demands {
      demand.room == question.name or @describes_neighbor(demand, question)
    }

    invariant every other in @neighbors(question.name, question.room) {
      if @is_freezing(other, question.now) and not _rest.has(other) {
        any demand in demands { demand.room == other }
      }
    }

    invariant every demand in demands { not _rest.has(demand.room) }
    invariant if @church.rooms.get(question.name) == question.room
        and not _rest.has(question.name) {
      any demand in demands { @describes(demand, question) }
    }

    if room.heater != question.room.heater { continue }
    exchange = @live_exchange(name, question.now)
    reading = if name == question.name {
      question.reading
    } else {
      exchange?.sample.reading else continue
    }

    demands.push(@demand(question, name, room, reading))
  }

  demands
}

// Returns the room's latest reading that was close to the one before it, which a lone bad reading
// isn't. Close means within half an hour's warming, so that it can't move a plan by much.
fn Controller.confirmed_reading(self, question: Question) -> Temperature? {
  last = try @exchanges.get(question.name)
  is_close = (question.reading - last.sample.reading).abs() <= gain_in(30m, question.rate)
  if is_close { question.reading } else { last.confirmed_reading }
}

// Returns the same needs by the rooms' confirmed readings, and leaves out any room that has none.
fn Controller.confirmed_demands(self, question: Question) -> List<Demand> {
  @church.rooms.filter_map((name, room) => {
    if room.heater != question.room.heater { return none }
    reading = if name == question.name {
      @confirmed_reading(question)
    } else {
      @live_exchange(name, question.now)?.confirmed_reading
    }

    @demand(question, name, room, try reading)
  })
}

fn Controller.outlook(self, question: Question, demands: [Demand]) -> Outlook? {
  // Most rooms are unbooked most of the time, and need no plan.
  if @upcoming(question.name, question.now).is_empty() { return none }
  capacity = @church.heaters[question.room.heater].rooms_at_once
  Plan(demands, capacity, @church.ready_minutes * 1m, question.now.wall).outlook(question.name)
}

// Returns the slowest rate that the room has had since it became due for its next meeting.
fn Controller.slowest_rate(self, question: Question) -> Rate {
  pace = @exchanges.get(question.name)?.pace else return question.rate
  next = @upcoming(question.name, question.now).first() else return question.rate
  if not pace.applies_to(next, question.now.wall) { return question.rate }
  min(pace.rate, question.rate)
}

// True if the room would be due within `time`, had it not begun. Its slowest rate counts too, or it
// could be left to cool just because its rate rose.
fn Controller.is_due_within(
  self,
  question: Question,
  time: Duration,
  demands_for: fn(Question) -> List<Demand>,
) -> Bool {
  Set.of([question.rate, @slowest_rate(question)]).any(rate => {
    afresh = Question { ..question, rate, carries_on: false }
    @outlook(afresh, demands_for(afresh)) is some(planned)
      and planned.due <= question.now.wall + time
  })
}

// A warm-up that isn't confirmed is decided afresh, and so is one after a change to the calendar.
fn Controller.carries_on(self, question: Question) -> Bool {
  if @begun_for_next(question.name, question.now) is some(begun) {
    return begun.is_confirmed or @is_due_within(question, nearly_due, asked => @demands(asked))
  }

  @slowest_rate(question) < question.rate and @is_due_within(question, 0s, asked => @demands(asked))
}

// Remembers that the room is being warmed or held for its next spell.
fn Controller.begin(edit self, question: Question, spell: Spell) {
  is_confirmed = @begun_for_next(question.name, question.now)?.is_confirmed == true
    or @is_due_within(question, nearly_due, asked => @confirmed_demands(asked))
  @begun[question.name] = Begun { spell, is_confirmed }
}

fn Controller.request_place(edit self, question: Question, demands: [Demand]) -> Bool {
  freezing = demands.filter(demand => demand.recovery_time > 0s).map(demand => demand.room)
  edit own = @places.get(question.room.heater) else panic("every room's heater exists")
  now = question.now.steady
  own.request(question.name, freezing, now, now + warming_lifetime)
}

// A room's time on its heater runs from a cold reading until the room has read warm twice in a row,
// has nothing to keep warm for, or has a higher goal. One wild reading mustn't renew it.
fn Controller.heater_time(
  self,
  question: Question,
  state: State,
  keeps_warmth: Bool,
) -> HeaterTime? {
  last = @live_exchange(question.name, question.now)
  if not keeps_warmth or (state is :holding and last?.state == :holding) { return none }

  goal = @goal(question.name, question.room, question.now)
  if last?.heater_time?.toward(@church, goal) is some(earlier) {
    return earlier.after(state is :warming, question.now.steady)
  }

  if state is not :waiting | :warming { return none }
  HeaterTime(@church, question.rate, question.reading, goal)
    .after(state is :warming, question.now.steady)
}

// Returns the room's wait with this reading in it, which begins one if there's none yet.
fn Controller.wait(self, question: Question) -> Wait {
  sample = question.sample()
  earlier = @live_exchange(question.name, question.now)?.wait else return Wait(sample)
  earlier.after(sample, @church.tolerance)
}

// One low reading can get a waiting room told its minimum, and that mustn't cost it its level.
fn Controller.is_in_wait(self, question: Question, state: State) -> Bool {
  match state {
    :waiting => true
    :warming | :holding => false
    :idle | :protecting => @live_exchange(question.name, question.now) is some(last)
      and last.state is :waiting
      and question.reading + @church.tolerance < last.target
  }
}

// Returns the measurement that's under way after this request, and records one that it ends.
fn Controller.measure(edit self, question: Question, state: State) -> Measurement? {
  if state is not :warming or not @histories.has(question.name) { return none }
  sample = question.sample()
  if @live_exchange(question.name, question.now)?.measurement is some(earlier) {
    current = earlier.after(sample)
    if not current.is_over(sample.time) { return current }
    if current.value(sample) is some(value) {
      @histories.edit_value(histories => histories[question.name].record(value))
    }
  }

  Measurement(sample)
}

table choose_state(keeps_warmth: Bool, is_warm: Bool, has_place: Bool, is_freezing: Bool) -> State {
  _     | _     | true  | _     => :warming
  _     | _     | false | true  => :protecting
  true  | true  | false | false => :holding
  true  | false | false | false => :waiting
  false | _     | false | false => :idle
}

// Returns none if the building has no such room.
pub fn Controller.answer(edit self, name: Str, reading: Temperature, now: Now) -> Answer? {
  claim (result is not none) == @church.rooms.has(name)
  claim identical(@church, old @church) and identical(@schedule, old @schedule)

  // No target is below the room's protective minimum, or above its comfort temperature.
  claim if result is some(told) and @church.rooms.get(name) is some(room) {
    room.minimum <= told.target <= room.comfort and told.minimum == room.minimum
  }

  // A room with no booking ahead is only kept at its minimum, whatever it was told before.
  claim if result is some(told) and @upcoming(name, now).is_empty() {
    told.target == told.minimum and told.late == 0s
  }

  // No target is above the temperature of the room's current or next spell. A room that's warmed or
  // held is told just that, and it's only held if it's warm by that temperature.
  claim if result is some(told) and @upcoming(name, now).first() is some(next) {
    told.target <= next.goal
      and (told.state is not :warming | :holding or told.target == next.goal)
      and (told.state is not :holding or reading + @church.tolerance >= next.goal)
  }

  // A room is due by the time it has to start warming, and stays due until its spell ends. While
  // it's due and warm, it's held at that spell's temperature.
  claim if result is some(told)
      and @church.rooms.get(name) is some(room)
      and @upcoming(name, now).first() is some(next) {
    needed = @church.warming_time((old self).rate_in_use(name, room), reading, next.goal)
    if next.start - @church.ready_minutes * 1m - needed <= now.wall {
      told.state != :idle and (needed > 0s or told.target == next.goal)
    }
  }

  // A cold room that's due is warmed, unless its heater is closed, full or needed by other rooms.
  claim if result is some(told)
      and @church.rooms.get(name) is some(room)
      and @upcoming(name, now).first() is some(next) {
    needed = @church.warming_time((old self).rate_in_use(name, room), reading, next.goal)
    if needed > 0s
        and next.start - @church.ready_minutes * 1m - needed <= now.wall
        and (old self).has_spare_place(name, room, now)
        and not (old self).has_rivals(name, room, now) {
      told.state == :warming and told.target == next.goal
    }
  }

  // No room is warmed for a booking before its heater opens, or in a freezing room's stead.
  claim if result is some(told)
      and @church.rooms.get(name) is some(room)
      and told.target > room.minimum
      and told.target > reading + @church.tolerance {
    (old self).has_spare_place(name, room, now)
  }

  // A cold room is at least as late as it would be with the heater to itself. A warm one isn't
  // late.
  claim if result is some(told)
      and @church.rooms.get(name) is some(room)
      and @upcoming(name, now).first() is some(next) {
    needed = @church.warming_time((old self).rate_in_use(name, room), reading, next.goal)
    if needed > 0s {
      told.late >= now.wall + needed - max(next.start, now.wall)
    } else {
      told.late == 0s
    }
  }

  // Nobody walks into a cold room unwarned, whatever its real rate. Each answer that's in force
  // during a spell either keeps a warm room at its temperature, or says that a cold one is late.
  claim if result is some(told)
      and @upcoming(name, now).first() is some(next)
      and next.start < now.wall + told.again + grace {
    if reading + @church.tolerance >= next.goal { told.target == next.goal } else { told.late > 0s }
  }

  claim if result is some(told) { 1s <= told.again <= 5m and told.late >= 0s }

  // A room that's told to get warmer, beyond its minimum, has one of its heater's places for as
  // long as that answer is in force. No answer takes a place away.
  claim if result is some(told)
      and @church.rooms.get(name) is some(room)
      and told.target > room.minimum
      and told.target > reading + @church.tolerance {
    every time: MonotonicTime {
      if time < now.steady + told.again + grace { @places[room.heater].is_held(name, time) }
    }
  }

  claim every heater, earlier in old @places { @places[heater].honors(earlier, now.steady) }

  // A place is only taken by a room that's told to warm, and for 90 seconds at most.
  claim every heater, earlier in old @places {
    @places[heater].opens_at == earlier.opens_at and every other: Text {
      every time: MonotonicTime {
        if @places[heater].is_held(other, time) and not earlier.is_held(other, time) {
          other == name and result?.state == :warming and time < now.steady + 90s
        }
      }
    }
  }

  // A room in use is never told to give up warmth, beyond what it has gained while it waited.
  claim if result is some(told)
      and @upcoming(name, now).first() is some(next)
      and next.start <= now.wall
      and told.target < min(reading, next.goal) {
    (old self).live_exchange(name, now)?.wait?.level is some(level) and told.target >= level
  }

  // A waiting room is told its level, or its reading plus the tolerance if that's lower.
  claim if result is some(told)
      and told.state is :waiting
      and @church.rooms.get(name) is some(room) {
    @exchanges.get(name)?.wait?.level is some(level)
      and told.target
        == min(max(min(level, reading + @church.tolerance), room.minimum), @goal(name, room, now))
  }

  // The level starts as the reading that began the wait, and never rises.
  claim if result is some(told) and @exchanges.get(name)?.wait?.level is some(level) {
    if (old self).live_exchange(name, now)?.wait?.level is some(earlier) {
      min(earlier, reading + @church.tolerance) <= level <= earlier
    } else {
      told.state is :waiting and level == reading
    }
  }

  // A wait ends with any other answer, unless that's the minimum, for one low reading.
  claim if result is some(told)
      and told.state is not :waiting
      and @exchanges.get(name)?.wait is not none {
    told.state is :idle | :protecting
      and (old self).live_exchange(name, now) is some(last)
      and last.state is :waiting
      and reading + @church.tolerance < last.target
  }

  // However low a waiting room reads, it keeps the level that its last reading supports, unless its
  // turn has come.
  claim if result is some(told)
      and told.state is not :warming | :holding
      and (old self).live_exchange(name, now) is some(last)
      and last.state is :waiting
      and (told.state is :waiting or reading + @church.tolerance < last.target) {
    last.wait?.level is some(earlier)
      and @exchanges.get(name)?.wait?.level is some(level)
      and level >= min(earlier, last.sample.reading + @church.tolerance)
  }

  // The other rooms' plans go by this reading and answer, until the answer expires.
  claim if result is some(told) {
    @exchanges.get(name) is some(last)
      and last.sample.reading == reading
      and last.state == told.state
      and last.target == told.target
      and last.expiry == now.steady + told.again + 30s
  }

  claim every other: Text {
    other == name or @exchanges.get(other) == (old @exchanges).get(other)
  }

  // Only a room that's been told to warm for an hour can learn, and only about itself, at most ten
  // minutes after its reading changed.
  claim every other: Text {
    @histories.get(other) == (old @histories).get(other)
      or (other == name
        and result?.state == :warming
        and (old @histories).has(name)
        and (old self).live_exchange(name, now)?.measurement is some(earlier)
        and now.steady - earlier.first.time >= 60m
        and (reading != earlier.last_change.reading
          or now.steady - earlier.last_change.time <= 10m))
  }

  // A measurement is dropped by an answer that isn't `warming`, or that expires.
  claim if result is some(told) and @exchanges.get(name)?.measurement is some(current) {
    sample = Sample { reading, time: now.steady }
    told.state is :warming
      and (current == Measurement(sample)
        or (old self).live_exchange(name, now)?.measurement?.after(sample) == current)
  }

  room = copy try @church.rooms.get(name)
  asked = Question { name, room, rate: @rate_in_use(name, room), reading, now }
  question = Question { ..asked, carries_on: @carries_on(asked) }
  demands = @demands(question)
  proof @demands_show_neighbors(question, demands)
  outlook = @outlook(question, demands)

  goal = @goal(name, room, now)
  is_warm = reading + @church.tolerance >= goal
  var is_due = false, has_place = false, pace: Pace? = none
  if outlook is some(planned) and planned.due <= now.wall {
    is_due = true
    following_start = @upcoming(name, now).get(1)?.start
    pace = Pace { rate: @slowest_rate(question), end: planned.spell.end, following_start }
    has_place = planned.has_turn and @request_place(question, demands)
    if has_place or is_warm { @begin(question, planned.spell) }
  } else {
    _ = @begun.swap_remove(name)
  }

  // The plan goes by each room's latest reading, so a room may only cool while there's time to make
  // that up. Otherwise the rooms ahead of it would turn out to have started too late.
  keeps_warmth = is_due or outlook?.is_queued == true
  is_freezing = reading + @church.tolerance < room.minimum
  state = choose_state(keeps_warmth, is_warm, has_place, is_freezing)
  wait = @wait(question)
  target = state.target(room, goal, min(wait.level, reading + @church.tolerance))
  again = min(state.interval, outlook?.time_to_change(now.wall) else state.interval)
  heater_time = @heater_time(question, state, keeps_warmth)

  // This comes last, since a new rate only applies from the next request on.
  measurement = @measure(question, state)
  @exchanges[name] = Exchange {
    sample: question.sample(),
    confirmed_reading: @confirmed_reading(question),
    state,
    target,
    expiry: now.steady + again + grace,
    heater_time,
    wait: if @is_in_wait(question, state) { wait } else { none },
    measurement,
    pace,
  }

  Answer {
    state,
    target,
    minimum: room.minimum,
    again,
    late: outlook?.lateness(now.wall, now.wall + again + grace) else 0s,
  }
}
