// What a room is told while it waits for its heater.
import random
import ./answer { Answer }
import ./building { Temperature }
import ./fixtures { booked }
import ./wing { Wing }

// Room 0 needs the heater all day, so room 1 waits at 18 from the start.
fn waiting_pair() -> Wing {
  var wing = Wing([1, 3], [1], [booked("0", 0, 480), booked("1", 30, 480)], minimum: 8)
  wing.thermostats[1].temperature = 18.0
  wing
}

test "a waiting room that reads low once is told its level again at once" {
  var wing = waiting_pair()
  wing.run_for(1h)
  wing.misread_once(1, 10.0)
  expect wing.thermostats[1].target == 10.5

  wing.run_for(4h - wing.time)
  expect wing.thermostats[1].heard(1h + 1s, 4h)
    .all(heard => heard.told is Answer { state: :waiting, target: 18, .. })
  expect wing.thermostats[1].temperature == 18.0
}

test "a degree of noise doesn't walk a waiting room down, or up" {
  var wing = Wing { ..waiting_pair(), rng: random.new(each(0..20)) }
  wing.run_for(10m)
  while wing.time < 4h {
    wing.misread_once(1, wing.thermostats[1].temperature + wing.rng.float() * 2.0 - 1.0)
  }

  expect wing.thermostats[1].answers.all(heard => heard.told.target <= 18)
  expect wing.thermostats[1].temperature >= 17.5
}

test "low readings only stick if they last five minutes" {
  (length, afterward) = each((4m, Temperature(18)), (6m, Temperature(16.5)))
  var wing = waiting_pair()
  wing.run_for(1h)
  wing.thermostats[1].misreading = 16.0
  wing.run_for(length)
  wing.thermostats[1].misreading = 18.0
  wing.run_for(1h)
  expect wing.thermostats[1].heard(1h, 1h + length).all(heard => heard.told.target == 16.5)
  expect wing.thermostats[1].heard(1h + length, 2h).all(heard => heard.told.target == afterward)
}

test "a reading below the minimum doesn't cost a waiting room its level" {
  var wing = waiting_pair()
  wing.run_for(1h + 30s)
  wing.misread_once(1, -40.0)
  wing.misread_once(1, 17.7)
  expect wing.thermostats[1].heard(1h + 30s, 2h).map(heard => (heard.told.state, heard.told.target))
    == [(:protecting, 8), (:waiting, 18)]
}
