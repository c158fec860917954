import ./fixtures { minute }

// A plan only goes by a spell's times.
fn spell(start: Int, end: Int) -> Spell {
  Spell { start: minute(start), end: minute(end), goal: 20 }
}

// A room at its minimum, whose turn takes this many minutes with its handover.
fn cold(room: Str, minutes: Int, spells: [Spell]) -> Demand {
  time = minutes * 1m - handover
  later = List.filled_by(max(spells.size - 1, 0), at => LaterNeed {
    spell: spells[at + 1],
    previous_end: spells[at].end,
    warming_time: time,
    rewarming_time: time,
  })

  Demand { room, first_spell: spells.first(), warming_time: time, later }
}

fn start_minutes(demands: [Demand], capacity: Int) -> List<Int> {
  starts = latest_starts(demands, capacity, 15m)
  demands.filter_map(demand => starts.get(demand.room).map(start => (start - minute(0)) / 1m))
}

test "a room starts just early enough to be ready, and an unbooked one never starts" {
  expect start_minutes([cold("a", 120, [spell(615, 700)]), cold("b", 60, [])], 1) == [480]
}

test "rooms are staggered only as far as their heater needs" {
  service = [spell(615, 700)]
  demands = [cold("a", 120, service), cold("b", 60, service), cold("c", 60, service)]
  expect start_minutes(demands, 1) == [480, 360, 420]
  expect start_minutes(demands, 2) == [480, 480, 540]
  expect start_minutes(demands, each(3, Int.max_value())) == [480, 540, 540]
}

test "a morning meeting is warmed early, to make way for a slow room's evening one" {
  demands = [cold("a", 60, [spell(615, 700)]), cold("b", 700, [spell(1115, 1200)])]
  expect start_minutes(demands, 1) == [340, 400]
}

test "time is set aside for a room's second spell, but not before its first has ended" {
  other = cold("b", 60, [spell(615, 700)])
  expect start_minutes([cold("a", 120, [spell(215, 300), spell(625, 700)]), other], 1) == [80, 430]
  expect start_minutes([cold("a", 120, [spell(215, 550), spell(625, 700)]), other], 1) == [80, 490]
}

fn timetable(demands: [Demand], now: Int) -> List<Text> {
  Plan(demands, 1, 15m, minute(now)).stages
    .filter(stage => not stage.rooms.is_empty())
    .map(
      stage => "{stage.rooms[0]} {(stage.start - minute(0)) / 1m}-{(stage.end - minute(0)) / 1m}"
    )
}

fn running(room: Str, minutes: Int, spells: [Spell]) -> Demand {
  Demand {
    ..cold(room, minutes, spells),
    warming_time: minutes * 1m,
    is_warming: true,
    stays_due: true,
  }
}

test "turns are on time if they can be, and otherwise run late without overlapping" {
  demands = [cold("a", 120, [spell(615, 700)]), cold("b", 60, [spell(615, 700)])]
  expect timetable(demands, 0) == ["b 420-480", "a 480-600"]
  expect timetable(demands, 500) == ["b 500-560", "a 560-680"]
  expect Plan(demands, 1, 15m, minute(500)).outlook("a") == Outlook {
    spell: spell(615, 700),
    due: minute(500),
    has_turn: false,
    is_queued: false,
    warm_at: minute(680),
  }
}

test "a room that's being warmed gives way only to an earlier meeting" {
  first = running("a", 120, [spell(100, 200)])
  expect timetable([cold("b", 60, [spell(100, 200)]), first], 0) == ["a 0-120", "b 120-180"]
  expect timetable([cold("b", 60, [spell(99, 200)]), first], 0) == ["b 0-60", "a 60-180"]
}

test "a room that's ahead of its plan carries on until another is due" {
  demands = [running("a", 300, [spell(615, 700)]), cold("b", 60, [spell(215, 300)])]
  expect timetable(demands, 0) == ["a 0-140", "b 140-200", "a 200-360"]
}

type FewLanes = Int where 1 <= it <= 4

test "with enough notice, every room gets all its warming in time" (
  rooms: List<(u8, u8)>,
  capacity: FewLanes,
) {
  demands =
    List.filled_by(rooms.size, at => cold("{at}", Int(rooms[at].0) + 3, [spell(rooms[at].1, 300)]))
  plan = Plan(demands, capacity, 15m, minute(-300 * rooms.size))
  for demand in demands {
    own = plan.stages.filter(stage => stage.rooms.has(demand.room))
    expect own.sum(stage => (stage.end - stage.start) / 1m) * 1m == demand.warming_time + handover
    expect own.all(stage => stage.end <= (demand.first_spell else panic("it's booked")).start - 15m)
  }
}

test "a room below its minimum goes first, booked or not" {
  freezing = Demand { ..cold("a", 150, []), recovery_time: 30m }
  expect timetable([running("b", 60, [spell(0, 200)]), freezing], 0) == ["a 0-30", "b 30-90"]

  booked = [Demand { ..freezing, first_spell: spell(0, 200) }]
  expect Plan(booked, 2, 15m, minute(0)).outlook("a")?.warm_at == minute(150)
}

// Returns a room that's warm until minute 1000, and then needs 100 minutes for its next meeting.
fn cool_morning(room: Str) -> Demand {
  Demand { ..cold(room, 100, [spell(900, 1000), spell(1115, 1300)]), warming_time: 0s }
}

// Room a's turn is from 600 to 1200, and it would lose 100 minutes of that. Room b's is at 1170.
test "a room that can't wait for its turn starts an hour before it must, without a tied one" {
  (now, due) = each((0, 600), (440, 600), (441, 441))
  service = [spell(1215, 1300)]
  demands = [cold("a", 600, service), cold("b", 30, service), cool_morning("c"), cool_morning("d")]
  plan = Plan(demands, 2, 15m, minute(now))
  expect plan.outlook("a")?.due == minute(due) and plan.outlook("b")?.due == minute(1170)
  expect plan.outlook("a")?.lateness(minute(now), minute(now)) == 0s
}

test "a tied room that's already being held doesn't hurry one that can wait" {
  service = [spell(1215, 1300)]
  held = Demand { ..cold("b", 30, service), warming_time: 0s, stays_due: true }
  demands = [cold("a", 600, service), held, cool_morning("c"), cool_morning("d")]
  expect Plan(demands, 2, 15m, minute(0)).outlook("a")?.due == minute(600)
}
