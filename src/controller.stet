// Answers each thermostat from a fresh plan for its heater.
part proofs/controller

import ./answer { Answer, State, grace, warming_lifetime }
import ./building { Building, Rate, Room, Temperature }
import ./calendar { Calendar }
import ./commitment { Basis, Commitment, Readings, Situation }
import ./history { History, is_plausible }
import ./measurement { Measurement }
import ./places { Places }
import ./plan { Demand, LaterNeed, Outlook, Plan, are_current, are_for_different_rooms }
import ./sample { Sample }
import ./schedule { Schedule, Spell }
import ./wait { Wait }
import ./heater_time { Standing, HeaterTime }

// Bookings go by the wall clock. Answers expire by the steady one, which can't jump.
pub data Now { wall: Moment, steady: MonotonicTime }

// A room's latest reading, and the answer that it got.
type Exchange {
  sample: Sample,
  state: State,
  target: Temperature,
  expiry: MonotonicTime,
  heater_time: HeaterTime?,
  wait: Wait?,
  measurement: Measurement?,
  commitment: Commitment,
}
  claim if @state is :waiting {
    @wait is some(wait) and wait.remembers(@sample) and @expiry <= @sample.time + 1m
  }

pub type Controller {
  church: Frozen<Building>,
  schedule: Frozen<Schedule>,
  places: Map<Text, Places>,  // by heater
  exchanges: Map<Text, Exchange> = Map(),
  // Each room has one if rates are being learned, and otherwise none does.
  pub readonly histories: Frozen<Map<Text, History>>,
}
  claim every heater, own in @places { @church.heaters.get(heater)?.rooms_at_once == own.capacity }
  claim every heater, _ in @church.heaters { @places.has(heater) }
  claim every name, own in @histories { @church.rooms.get(name)?.degrees_per_hour == own.stated }
  claim every name, room in @church.rooms { @schedule.is_within_limits(name, room) }
  claim every name, room in @church.rooms { @schedule.leaves_time_to_warm(@church, name, room) }

// No room is warmed for a booking before `opens_at`. `learned` is what earlier runs have learned,
// or none if rates aren't to be learned.
pub fn Controller.new(
  church: Building,
  calendar: Calendar,
  opens_at: MonotonicTime,
  learned: Map<Text, History>? = none,
) -> Controller {
  claim result.church.value == church and result.schedule.value == Schedule(calendar, church)
  claim every _, own in result.places { identical(own, Places(own.capacity, opens_at)) }
  claim every name, _ in church.rooms { result.histories.has(name) == (learned is not none) }
  claim if learned is some(earlier) {
    result.histories.value == history.carry_over(earlier, church)
  }

  var places = Map<Text, Places>()
  for name, heater in church.heaters { places[name] = Places(heater.rooms_at_once, opens_at) }

  histories = if learned is some(earlier) { history.carry_over(earlier, church) } else { Map() }
  Controller {
    church: Frozen.of(church),
    schedule: Frozen.of(Schedule(calendar, church)),
    places,
    histories: Frozen.of(histories),
  }
}

pub fn Controller.reload(edit self, calendar: Calendar) {
  // The whole schedule is replaced, and a change to it has each room's commitment decided afresh.
  // The places and the rest of each exchange stay, since the thermostats still have their answers.
  claim @schedule.value == Schedule(calendar, @church)
  claim identical(self, Controller { ..old self, schedule: @schedule, exchanges: @exchanges })
  claim every name: Text {
    if (old @schedule).value != @schedule.value and (old @exchanges).get(name) is some(last) {
      @exchanges.get(name)
        == Exchange { ..last, commitment: last.commitment.after_schedule_change() }
    } else {
      @exchanges.get(name) == (old @exchanges).get(name)
    }
  }

  latest = Schedule(calendar, @church)
  if @schedule.value != latest {
    for _, edit last in @exchanges { last.commitment = last.commitment.after_schedule_change() }
  }

  @schedule = Frozen.of(latest)
}

fn Controller.upcoming(self, name: Str, now: Now) -> [Spell] {
  // The claims on `answer` go by this, so it has one of its own.
  claim result == @schedule.upcoming(name, now.wall, now.wall + @church.lookahead_hours * 3600s)

  @schedule.upcoming(name, now.wall, now.wall + @church.lookahead_hours * 1h)
}

// Returns the goal of the room's current or next spell, or comfort if it has none.
fn Controller.goal(self, name: Str, room: Room, now: Now) -> Temperature {
  // The claims on `answer` go by this, so it says which temperature it is.
  claim result == (@upcoming(name, now).first()?.goal else room.comfort)

  @upcoming(name, now).first()?.goal else room.comfort
}

// Returns none if the building has no such room.
pub fn Controller.learned(self, name: Str) -> History? {
  claim if @church.rooms.get(name) is some(room) {
    result?.stated == room.degrees_per_hour and result?.rate_in_use == @rate_in_use(name, room)
  } else {
    result is none
  }

  room = try @church.rooms.get(name)
  @histories.get(name) else History(room.degrees_per_hour)
}

fn Controller.rate_in_use(self, name: Str, room: Room) -> Rate {
  claim if @church.rooms.get(name) == room { is_plausible(result, room.degrees_per_hour) }

  // The claims on `answer` go by this, so it says which rate it is.
  claim if @histories.get(name) is some(own) {
    result == own.rate_in_use
  } else {
    result == room.degrees_per_hour
  }

  @histories.get(name)?.rate_in_use else room.degrees_per_hour
}

// Returns none if the room's thermostat has gone silent, and so has fallen back to its minimum.
fn Controller.live_exchange(self, name: Str, now: Now) -> read Exchange? {
  from self

  claim result
    == if @exchanges.get(name) is some(last) and last.expiry > now.steady {
      some(last)
    } else {
      none
    }

  exchange = try @exchanges.get(name)
  if now.steady < exchange.expiry { exchange } else { none }
}

// The other rooms on this room's heater.
spec fn Controller.neighbors(self, name: Str, room: Room) -> [Text] {
  @church.rooms.keys()
    .filter(other => other != name and @church.rooms.get(other)?.heater == room.heater)
}

spec fn Controller.is_freezing(self, name: Str, now: Now) -> Bool {
  @church.rooms.get(name) is some(room)
    and @live_exchange(name, now) is some(last)
    and last.sample.reading + @church.tolerance < room.minimum
}

spec fn Controller.is_cold_and_booked(self, name: Str, now: Now) -> Bool {
  @church.rooms.get(name) is some(room)
    and @live_exchange(name, now) is some(last)
    and last.sample.reading + @church.tolerance < @goal(name, room, now)
    and not @upcoming(name, now).is_empty()
}

spec fn Controller.has_spare_place(self, name: Str, room: Room, now: Now) -> Bool {
  freezing = @neighbors(name, room).filter(other => @is_freezing(other, now))
  @places.get(room.heater) is some(own) and own.can_spare(name, freezing, now.steady)
}

// True if enough other rooms need this room's heater to fill it.
spec fn Controller.has_rivals(self, name: Str, room: Room, now: Now) -> Bool {
  rivals = @neighbors(name, room)
    .count(other => @is_freezing(other, now) or @is_cold_and_booked(other, now))
  @church.heaters.get(room.heater) is some(heater) and rivals >= heater.rooms_at_once
}

// A room's question, with what the building file says about that room, and the rate to plan it by.
data Question { name: Str, room: Room, rate: Rate, reading: Temperature, now: Now }

fn Question.sample(self) -> Sample { Sample { reading: @reading, time: @now.steady } }

fn later_needs(
  church: Building,
  room: Room,
  rate: Rate,
  reading: Temperature,
  spells: [Spell],
) -> List<LaterNeed> {
  // Each spell after the first is planned by its own goal.
  claim result.size == max(spells.size - 1, 0)
  claim every at, need in result {
    need.spell == spells[at + 1]
      and need.previous_end == spells[at].end
      and need.warming_time == church.warming_time(rate, reading, need.spell.goal)
      and need.rewarming_time == church.warming_time(rate, room.minimum, need.spell.goal)
  }

  var needs = List<LaterNeed>()
  needs.reserve(max(spells.size - 1, 0))
  for at, spell in spells {
    previous_end = spells.get(at - 1)?.end else continue

    // This runs for each room at each request, and most of a room's spells are alike.
    if needs.last() is some(last) and last.spell.goal == spell.goal {
      needs.push(LaterNeed { ..last, spell, previous_end })
      continue
    }

    needs.push(LaterNeed {
      spell,
      previous_end,
      warming_time: church.warming_time(rate, reading, spell.goal),
      rewarming_time: church.warming_time(rate, room.minimum, spell.goal),
    })
  }

  needs
}

fn Controller.demand(self, name: Str, room: Room, basis: Basis, now: Now) -> Demand {
  last = @live_exchange(name, now)
  spells = @upcoming(name, now)
  goal = spells.first()?.goal else room.comfort
  Demand {
    room: name,
    first_spell: spells.first(),
    warming_time: @church.warming_time(basis.rate, basis.reading, goal),
    later: later_needs(@church, room, basis.rate, basis.reading, spells),
    recovery_time: @church.warming_time(basis.rate, basis.reading, room.minimum),
    is_warming: last is some(own)
      and own.state is :warming
      and not own.commitment.is_over(now.wall),
    stays_due: basis.stays_due_for is some(spell) and spells.first() == spell,
    standing: last?.heater_time?.toward(@church, goal)?.standing(now.steady) else Standing {},
  }
}

// Returns none for a silent room, which couldn't take its turn, or for one with no such reading.
fn Controller.neighbor_basis(self, name: Str, room: Room, readings: Readings, now: Now) -> Basis? {
  last = try @live_exchange(name, now)
  last.commitment.neighbor_basis(@rate_in_use(name, room), last.sample.reading, readings)
}

// Returns the needs of the rooms on the asking room's heater, by its `own` basis and the others'
// `readings`.
fn Controller.demands(self, question: Question, own: Basis, readings: Readings) -> List<Demand> {
  claim are_for_different_rooms(result) and are_current(result, question.now.wall)
  claim if readings is :latest {
    every demand in result {
      demand.room == question.name or @describes_neighbor(demand, question)
    }
  }

  claim every other in @neighbors(question.name, question.room) {
    if readings is :latest and @is_freezing(other, question.now) {
      any demand in result { demand.room == other }
    }
  }

  claim if @church.rooms.get(question.name) == question.room {
    any demand in result { @describes(demand, question, own) }
  }

  var demands = List<Demand>()
  for name, room in @church.rooms {
    invariant are_for_different_rooms(demands)
    invariant are_current(demands, question.now.wall)
    invariant if readings is :latest {
      every demand in demands {
        demand.room == question.name or @describes_neighbor(demand, question)
      }
    }

    invariant every other in @neighbors(question.name, question.room) {
      if readings is :latest and @is_freezing(other, question.now) and not _rest.has(other) {
        any demand in demands { demand.room == other }
      }
    }

    invariant every demand in demands { not _rest.has(demand.room) }
    invariant if @church.rooms.get(question.name) == question.room
        and not _rest.has(question.name) {
      any demand in demands { @describes(demand, question, own) }
    }

    if room.heater != question.room.heater { continue }
    basis = if name == question.name {
      own
    } else {
      @neighbor_basis(name, room, readings, question.now) else continue
    }

    demands.push(@demand(name, room, basis, question.now))
  }

  demands
}

fn Controller.outlook(self, question: Question, demands: [Demand]) -> Outlook? {
  // Most rooms are unbooked most of the time, and need no plan.
  if @upcoming(question.name, question.now).is_empty() { return none }
  capacity = @church.heaters[question.room.heater].rooms_at_once
  Plan(demands, capacity, @church.ready_minutes * 1m, question.now.wall).outlook(question.name)
}

// Returns when the asking room would be due, in a plan that went by these.
fn Controller.due_by(self, question: Question, own: Basis, readings: Readings) -> Moment? {
  @outlook(question, @demands(question, own, readings))?.due
}

// Unlike the rest of an exchange, a room's commitment and last reading outlast its answer's expiry.
fn Controller.commitment(self, name: Str) -> Commitment {
  @exchanges.get(name)?.commitment else Commitment()
}

fn Controller.situation(self, question: Question) -> Situation {
  spells = @upcoming(question.name, question.now)
  Situation {
    rate: question.rate,
    reading: question.reading,
    previous_reading: @exchanges.get(question.name)?.sample.reading,
    next: spells.first(),
    following_start: spells.get(1)?.start,
    now: question.now.wall,
  }
}

fn Controller.own_basis(self, question: Question) -> Basis {
  @commitment(question.name)
    .own_basis(@situation(question), (own, readings) => @due_by(question, own, readings))
}

fn Controller.request_place(edit self, question: Question, demands: [Demand]) -> Bool {
  freezing = demands.filter(demand => demand.recovery_time > 0s).map(demand => demand.room)
  edit own = @places.get(question.room.heater) else panic("every room's heater exists")
  now = question.now.steady
  own.request(question.name, freezing, now, now + warming_lifetime)
}

// A room's time on its heater runs from a cold reading until the room has read warm twice in a row,
// has nothing to keep warm for, or has a higher goal. One wild reading mustn't renew it.
fn Controller.heater_time(
  self,
  question: Question,
  state: State,
  keeps_warmth: Bool,
) -> HeaterTime? {
  last = @live_exchange(question.name, question.now)
  if not keeps_warmth or (state is :holding and last?.state == :holding) { return none }

  goal = @goal(question.name, question.room, question.now)
  if last?.heater_time?.toward(@church, goal) is some(earlier) {
    return earlier.after(state is :warming, question.now.steady)
  }

  if state is not :waiting | :warming { return none }
  HeaterTime(@church, question.rate, question.reading, goal)
    .after(state is :warming, question.now.steady)
}

// Returns the room's wait with this reading in it, which begins one if there's none yet.
fn Controller.wait(self, question: Question) -> Wait {
  sample = question.sample()
  earlier = @live_exchange(question.name, question.now)?.wait else return Wait(sample)
  earlier.after(sample, @church.tolerance)
}

// One low reading can get a waiting room told its minimum, and that mustn't cost it its level.
fn Controller.is_in_wait(self, question: Question, state: State) -> Bool {
  match state {
    :waiting => true
    :warming | :holding => false
    :idle | :protecting => @live_exchange(question.name, question.now) is some(last)
      and last.state is :waiting
      and question.reading + @church.tolerance < last.target
  }
}

// Returns the measurement that's under way after this request, and records one that it ends.
fn Controller.measure(edit self, question: Question, state: State) -> Measurement? {
  if state is not :warming or not @histories.has(question.name) { return none }
  sample = question.sample()
  if @live_exchange(question.name, question.now)?.measurement is some(earlier) {
    current = earlier.after(sample)
    if not current.is_over(sample.time) { return current }
    if current.value(sample) is some(value) {
      @histories.edit_value(histories => histories[question.name].record(value))
    }
  }

  Measurement(sample)
}

// Keeps all that later plans and answers need from this request.
fn Controller.remember(
  edit self,
  question: Question,
  told: Answer,
  is_due: Bool,
  keeps_warmth: Bool,
  take wait: Wait,
) {
  proved require if told.state is :waiting {
    wait.remembers(question.sample()) and told.again <= 30s
  }

  commitment = @commitment(question.name).after(
    @situation(question),
    is_due,
    told.state,
    (own, readings) => @due_by(question, own, readings),
  )
  heater_time = @heater_time(question, told.state, keeps_warmth)

  // This comes last, since a new rate only applies from the next request on.
  measurement = @measure(question, told.state)
  @exchanges[question.name] = Exchange {
    sample: question.sample(),
    state: told.state,
    target: told.target,
    expiry: question.now.steady + told.again + grace,
    heater_time,
    wait: if @is_in_wait(question, told.state) { wait } else { none },
    measurement,
    commitment,
  }
}

table choose_state(keeps_warmth: Bool, is_warm: Bool, has_place: Bool, is_freezing: Bool) -> State {
  _     | _     | true  | _     => :warming
  _     | _     | false | true  => :protecting
  true  | true  | false | false => :holding
  true  | false | false | false => :waiting
  false | _     | false | false => :idle
}

// Returns none if the building has no such room.
pub fn Controller.answer(edit self, name: Str, reading: Temperature, now: Now) -> Answer? {
  claim (result is not none) == @church.rooms.has(name)
  claim identical(@church, old @church) and identical(@schedule, old @schedule)

  // No target is below the room's protective minimum, or above its comfort temperature.
  claim if result is some(told) and @church.rooms.get(name) is some(room) {
    room.minimum <= told.target <= room.comfort and told.minimum == room.minimum
  }

  // A room with no booking ahead is only kept at its minimum, whatever it was told before.
  claim if result is some(told) and @upcoming(name, now).is_empty() {
    told.target == told.minimum and told.late == 0s
  }

  // No target is above the temperature of the room's current or next spell. A room that's warmed or
  // held is told just that, and it's only held if it's warm by that temperature.
  claim if result is some(told) and @upcoming(name, now).first() is some(next) {
    told.target <= next.goal
      and (told.state is not :warming | :holding or told.target == next.goal)
      and (told.state is not :holding or reading + @church.tolerance >= next.goal)
  }

  // A room is due by the time it has to start warming, and stays due until its spell ends. While
  // it's due and warm, it's held at that spell's temperature.
  claim if result is some(told)
      and @church.rooms.get(name) is some(room)
      and @upcoming(name, now).first() is some(next) {
    needed = @church.warming_time((old self).rate_in_use(name, room), reading, next.goal)
    if next.start - @church.ready_minutes * 1m - needed <= now.wall {
      told.state != :idle and (needed > 0s or told.target == next.goal)
    }
  }

  // A cold room that's due is warmed, unless its heater is closed, full or needed by other rooms.
  claim if result is some(told)
      and @church.rooms.get(name) is some(room)
      and @upcoming(name, now).first() is some(next) {
    needed = @church.warming_time((old self).rate_in_use(name, room), reading, next.goal)
    if needed > 0s
        and next.start - @church.ready_minutes * 1m - needed <= now.wall
        and (old self).has_spare_place(name, room, now)
        and not (old self).has_rivals(name, room, now) {
      told.state == :warming and told.target == next.goal
    }
  }

  // No room is warmed for a booking before its heater opens, or in a freezing room's stead.
  claim if result is some(told)
      and @church.rooms.get(name) is some(room)
      and told.target > room.minimum
      and told.target > reading + @church.tolerance {
    (old self).has_spare_place(name, room, now)
  }

  // A cold room is at least as late as it would be with the heater to itself. A warm one isn't
  // late.
  claim if result is some(told)
      and @church.rooms.get(name) is some(room)
      and @upcoming(name, now).first() is some(next) {
    needed = @church.warming_time((old self).rate_in_use(name, room), reading, next.goal)
    if needed > 0s {
      told.late >= now.wall + needed - max(next.start, now.wall)
    } else {
      told.late == 0s
    }
  }

  // Nobody walks into a cold room unwarned, whatever its real rate. Each answer that's in force
  // during a spell either keeps a warm room at its temperature, or says that a cold one is late.
  claim if result is some(told)
      and @upcoming(name, now).first() is some(next)
      and next.start < now.wall + told.again + grace {
    if reading + @church.tolerance >= next.goal { told.target == next.goal } else { told.late > 0s }
  }

  claim if result is some(told) { 1s <= told.again <= 5m and told.late >= 0s }

  // A room that's told to get warmer, beyond its minimum, has one of its heater's places for as
  // long as that answer is in force. No answer takes a place away.
  claim if result is some(told)
      and @church.rooms.get(name) is some(room)
      and told.target > room.minimum
      and told.target > reading + @church.tolerance {
    every time: MonotonicTime {
      if time < now.steady + told.again + grace { @places[room.heater].is_held(name, time) }
    }
  }

  claim every heater, earlier in old @places { @places[heater].honors(earlier, now.steady) }

  // A place is only taken by a room that's told to warm, and for 90 seconds at most.
  claim every heater, earlier in old @places {
    @places[heater].opens_at == earlier.opens_at and every other: Text {
      every time: MonotonicTime {
        if @places[heater].is_held(other, time) and not earlier.is_held(other, time) {
          other == name and result?.state == :warming and time < now.steady + 90s
        }
      }
    }
  }

  // A room in use is never told to give up warmth, beyond what it has gained while it waited.
  claim if result is some(told)
      and @upcoming(name, now).first() is some(next)
      and next.start <= now.wall
      and told.target < min(reading, next.goal) {
    (old self).live_exchange(name, now)?.wait?.level is some(level) and told.target >= level
  }

  // A waiting room is told its level, or its reading plus the tolerance if that's lower.
  claim if result is some(told)
      and told.state is :waiting
      and @church.rooms.get(name) is some(room) {
    @exchanges.get(name)?.wait?.level is some(level)
      and told.target
        == min(max(min(level, reading + @church.tolerance), room.minimum), @goal(name, room, now))
  }

  // The level starts as the reading that began the wait, and never rises.
  claim if result is some(told) and @exchanges.get(name)?.wait?.level is some(level) {
    if (old self).live_exchange(name, now)?.wait?.level is some(earlier) {
      min(earlier, reading + @church.tolerance) <= level <= earlier
    } else {
      told.state is :waiting and level == reading
    }
  }

  // A wait ends with any other answer, unless that's the minimum, for one low reading.
  claim if result is some(told)
      and told.state is not :waiting
      and @exchanges.get(name)?.wait is not none {
    told.state is :idle | :protecting
      and (old self).live_exchange(name, now) is some(last)
      and last.state is :waiting
      and reading + @church.tolerance < last.target
  }

  // However low a waiting room reads, it keeps the level that its last reading supports, unless its
  // turn has come.
  claim if result is some(told)
      and told.state is not :warming | :holding
      and (old self).live_exchange(name, now) is some(last)
      and last.state is :waiting
      and (told.state is :waiting or reading + @church.tolerance < last.target) {
    last.wait?.level is some(earlier)
      and @exchanges.get(name)?.wait?.level is some(level)
      and level >= min(earlier, last.sample.reading + @church.tolerance)
  }

  // The other rooms' plans go by this reading and answer, until the answer expires.
  claim if result is some(told) {
    @exchanges.get(name) is some(last)
      and last.sample.reading == reading
      and last.state == told.state
      and last.target == told.target
      and last.expiry == now.steady + told.again + 30s
  }

  claim every other: Text {
    other == name or @exchanges.get(other) == (old @exchanges).get(other)
  }

  // Only a room that's been told to warm for an hour can learn, and only about itself, at most ten
  // minutes after its reading changed.
  claim every other: Text {
    @histories.get(other) == (old @histories).get(other)
      or (other == name
        and result?.state == :warming
        and (old @histories).has(name)
        and (old self).live_exchange(name, now)?.measurement is some(earlier)
        and now.steady - earlier.first.time >= 60m
        and (reading != earlier.last_change.reading
          or now.steady - earlier.last_change.time <= 10m))
  }

  // A measurement is dropped by an answer that isn't `warming`, or that expires.
  claim if result is some(told) and @exchanges.get(name)?.measurement is some(current) {
    sample = Sample { reading, time: now.steady }
    told.state is :warming
      and (current == Measurement(sample)
        or (old self).live_exchange(name, now)?.measurement?.after(sample) == current)
  }

  room = copy try @church.rooms.get(name)
  question = Question { name, room, rate: @rate_in_use(name, room), reading, now }
  demands = @demands(question, @own_basis(question), :latest)
  proof @demands_show_neighbors(question, demands)
  outlook = @outlook(question, demands)
  is_due = outlook is some(planned) and planned.due <= now.wall
  has_place = is_due and outlook?.has_turn == true and @request_place(question, demands)

  // The plan goes by each room's latest reading, so a room may only cool while there's time to make
  // that up. Otherwise the rooms ahead of it would turn out to have started too late.
  keeps_warmth = is_due or outlook?.is_queued == true
  goal = @goal(name, room, now)
  is_warm = reading + @church.tolerance >= goal
  is_freezing = reading + @church.tolerance < room.minimum
  state = choose_state(keeps_warmth, is_warm, has_place, is_freezing)

  wait = @wait(question)
  again = min(state.interval, outlook?.time_to_change(now.wall) else state.interval)
  told = Answer {
    state,
    target: state.target(room, goal, min(wait.level, reading + @church.tolerance)),
    minimum: room.minimum,
    again,
    late: outlook?.lateness(now.wall, now.wall + again + grace) else 0s,
  }

  @remember(question, told, is_due, keeps_warmth, wait)
  told
}
