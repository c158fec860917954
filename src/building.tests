import ./fixtures { church_json }

// Returns what the operator is told after making this edit to a good file.
fn complaint(before: Str, after: Str) -> Text {
  _ = parse(church_json.replace(before, after)) catch e { return "{e}" }
  "accepted"
}

test "each room has its own minimum" {
  rooms = parse(church_json).rooms
  expect rooms["hall"].minimum == 9.5 and rooms["sanctuary"].minimum == 13
}

test "a building that makes no sense is refused, with the reason" {
  expect complaint(`"comfort": 19`, `"comfort": 12`).contains("at least its minimum")
  expect complaint(`"minimum": 13, `, "").contains("minimum")
  expect complaint(`"minimum": 13`, `"minimum": 13, "minimun": 15`).contains("minimun")
  expect complaint("UTC", "Narnia") == "there's no time zone named Narnia"
  expect complaint("0.5", "0").contains("degrees_per_hour")
  expect complaint(`once": 1`, `once": 0`).contains("rooms_at_once")
  expect complaint("library", "hall").contains("appears twice")
  expect complaint("library", "old library").contains("the room name")
  expect complaint(`: "furnace"`, `: "stove"`) == "the room sanctuary has the unknown heater stove"
}

test "warming time follows the room's rate" {
  church = parse(church_json)
  expect church.warming_time(church.rooms["hall"].degrees_per_hour, 9.5, 20) == 2h
  expect church.warming_time(church.rooms["sanctuary"].degrees_per_hour, 13, 19) == 11h
  expect church.warming_time(church.rooms["hall"].degrees_per_hour, 25, 20) == 0s
}
