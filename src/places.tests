fn second(count: Int) -> MonotonicTime { MonotonicTime.distant_past() + count * 1s }

fn Places.ask(edit self, room: Str, at: Int, freezing: [Text] = []) -> Bool {
  @request(room, freezing, second(at), second(at + 90))
}

test "a place passes on only when its last renewal has expired" {
  var places = Places(1, second(0))
  expect places.ask("hall", 0)
  expect not places.ask("library", 1)
  expect places.ask("hall", 60)
  expect not places.ask("library", 149)
  expect places.ask("library", 150)
}

test "no place is granted before the heater opens" {
  var places = Places(1, second(90))
  expect not places.ask("hall", 89)
  expect places.ask("hall", 90)
}

test "a freezing room counts once, whether or not it has a place" {
  var places = Places(2, second(0))
  expect not places.ask("hall", 0, ["library", "office"])
  expect places.ask("library", 0, ["library", "office"])
  expect places.ask("hall", 0, ["library"])
  expect not places.ask("hall", 60, ["office"])
}
