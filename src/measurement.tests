// How the server measures rooms, from their requests and its own answers.
import ./building { Temperature }
import ./fixtures { after, booked }
import ./wing { Wing, slow_room }

fn value_of(first: Temperature, last: Temperature, elapsed: Duration) -> Rate? {
  sample = Sample { reading: last, time: after(elapsed).steady }
  Measurement {
    first: Sample { reading: first, time: after(0s).steady },
    last_change: sample,
  }.value(sample)
}

test "a value is the gain per hour, rounded down to a hundredth" {
  expect value_of(8, 10, 1h) == 2
  expect value_of(8, 10, 1h + 1ms) == 1.99
  expect value_of(8, 10, 61m) == 1.96
  expect value_of(-100, 200, 1h) == 300
  expect value_of(8, each(8, 7.9, -100), 1h) is none
}

test "each hour of warming is measured as it ends" {
  var wing = slow_room()
  for hour in 0..5 {
    wing.run_through(8h + 52m + hour * 1h)
    expect wing.measurements(0).size == hour
    wing.run_for(1m)
    expect wing.measurements(0) == List.filled(hour + 1, Rate(2))
  }

  wing.run_for(3h)
  expect wing.measurements(0).size == 5
}

test "a measurement only ends at most ten minutes after the reading last changed" {
  (changed_at, expected) = each<(Duration, List<Rate>)>((50m, [1]), (49m, []))
  var wing = Wing([1], [1], [booked("0", 0, 1440)], minimum: 8)
  wing.start_learning()
  wing.thermostats[0].misreading = 8.0
  wing.run_for(changed_at)
  wing.thermostats[0].misreading = 9.0
  wing.run_through(79m)
  expect wing.measurements(0) == expected

  wing.thermostats[0].misreading = 10.0
  wing.run_through(80m)
  expect wing.measurements(0) == if expected.is_empty() { [1.5] } else { expected }
}

test "a wild reading ends one measurement and begins the next" {
  var wing = slow_room()
  wing.run_through(8h + 52m)
  wing.misread_once(0, 11.0)
  wing.run_through(10h + 53m)
  expect wing.measurements(0) == [3, 1, 2] and wing.server.histories["0"].rate_in_use == 2
}

test "a measurement is dropped if an answer expires on the way" {
  var wing = slow_room()
  wing.run_through(8h + 29m)
  wing.thermostats[0].next_ask = 8h + 35m
  wing.thermostats[0].expiry = 9h  // It goes on warming.
  wing.run_through(9h + 34m)
  expect wing.measurements(0) == []
  wing.run_for(1m)
  expect wing.measurements(0) == [2]
}

test "a request that's late, but beats the expiry, is measured by the time that really passed" {
  var wing = slow_room()
  wing.run_through(8h + 52m)
  (delay, expected) = each<(Duration, List<Rate>)>((20s, [1.98]), (30s, []))
  wing.thermostats[0].next_ask += delay
  wing.run_through(8h + 54m)
  expect wing.measurements(0) == expected
}

test "a measurement is dropped if any answer isn't warming, the last included" {
  var wing = slow_room()
  wing.run_through(8h + each(20m, 52m))
  wing.misread_once(0, 19.5)
  expect wing.last_answer(0).state == :holding
  wing.run_through(9h + 20m)
  expect wing.measurements(0) == []
}

test "a room that gains nothing in ten hours of warming has no measurements" {
  var wing = Wing([3], [1], [booked("0", 0, 1440)], minimum: 8)
  wing.thermostats[0].misreading = 17.0
  wing.start_learning()
  wing.run_through(10h)
  expect wing.told(0, 0s, wing.time).states == [:warming]
  expect wing.measurements(0) == []
}

test "an hour's gain is kept from a quarter of the stated rate to four times it" {
  (gain, is_kept) = each((0.4, false), (0.5, true), (8.0, true), (8.1, false))
  var wing = Wing([2], [1], [booked("0", 0, 1440)], minimum: 8)
  wing.thermostats[0].real_rate = gain
  wing.start_learning()
  wing.run_through(1h)
  expect wing.measurements(0).size == if is_kept { 1 } else { 0 }
}

test "measurements outlast a reload, even one that cancels their booking" {
  var wing = slow_room()
  wing.run_through(8h + 20m)
  wing.bookings.push(booked("0", 9000, 9060))
  wing.reload()
  wing.run_through(9h + 20m)
  wing.bookings[0].is_canceled = true
  wing.reload()
  wing.run_through(12h)
  expect wing.measurements(0) == [2]
}

test "nothing is measured unless learning is on" {
  var wing = Wing([3], [1], [booked("0", 720, 780)], minimum: 8)
  wing.run_to_end()
  expect wing.server.histories.is_empty()
}
