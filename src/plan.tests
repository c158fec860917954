import ./fixtures { minute, spell }

// A room at its minimum, whose turn takes this many minutes with its handover.
fn cold(room: Str, minutes: Int, spells: [Spell]) -> Demand {
  time = minutes * 1m - handover
  Demand { room, spells, warming_time: time, rewarming_time: time }
}

fn start_minutes(demands: [Demand], capacity: Int) -> List<Int> {
  starts = latest_starts(demands, capacity, 15m)
  demands.filter_map(demand => starts.get(demand.room).map(start => (start - minute(0)) / 1m))
}

test "a room starts just early enough to be ready, and an unbooked one never starts" {
  expect start_minutes([cold("a", 120, [spell(615, 700)]), cold("b", 60, [])], 1) == [480]
}

test "rooms are staggered only as far as their heater needs" {
  service = [spell(615, 700)]
  demands = [cold("a", 120, service), cold("b", 60, service), cold("c", 60, service)]
  expect start_minutes(demands, 1) == [480, 360, 420]
  expect start_minutes(demands, 2) == [480, 480, 540]
  expect start_minutes(demands, each(3, Int.max_value())) == [480, 540, 540]
}

test "a morning meeting is warmed early, to make way for a slow room's evening one" {
  demands = [cold("a", 60, [spell(615, 700)]), cold("b", 700, [spell(1115, 1200)])]
  expect start_minutes(demands, 1) == [340, 400]
}

test "time is set aside for a room's second spell, but not before its first has ended" {
  other = cold("b", 60, [spell(615, 700)])
  expect start_minutes([cold("a", 120, [spell(215, 300), spell(625, 700)]), other], 1) == [80, 430]
  expect start_minutes([cold("a", 120, [spell(215, 550), spell(625, 700)]), other], 1) == [80, 490]
}
