// What becomes of rooms that take much longer to warm than their rates say.
import ./fixtures { booked }
import ./wing { Wing }

// Room 0 has a window open, and stays at 17. Room 1 warms at a third of its stated rate. They go to
// the back of the line at about 01:30 and 04:35.
fn open_and_slow() -> Wing {
  var wing = Wing([3, 3], [1], [booked("0", 0, 900), booked("1", 30, 900)], minimum: 8)
  wing.thermostats[0].misreading = 17.0
  wing.thermostats[1].temperature = 14.0
  wing.thermostats[1].real_rate = 1.0
  wing
}

test "a room that can't get warm takes turns with a slow one, until that's warm" {
  var wing = open_and_slow()
  wing.run_to_end()
  open = wing.thermostats[0].turns()
  slow = wing.thermostats[1].turns()
  expect 90m <= open[0].end <= 92m and 4h + 30m <= slow[0].end <= 4h + 36m
  expect slow.size > 5 and open.size == slow.size + 1

  for at in 1..slow.size {
    expect open[at].end - open[at].start == 30m
    expect 0s < open[at].start - slow[at - 1].end <= 1m and 0s < slow[at].start - open[at].end <= 1m
    expect slow[at].end - slow[at].start == 30m or at == slow.size - 1
  }

  expect wing.thermostats[1].heard(11h + 30m, 15h).all(heard => heard.told.state is :holding)
  expect wing.thermostats[0].heard(11h + 30m, 15h).all(heard => heard.told.state is :warming)
}
