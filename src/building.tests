import ./fixtures { church_json }

// Returns what the operator is told after making this edit to a good file.
fn complaint(before: Str, after: Str) -> Text {
  _ = parse(church_json.replace(before, after)) catch e { return "{e}" }
  "accepted"
}

test "each room has its own minimum" {
  rooms = parse(church_json).rooms
  expect rooms["hall"].minimum == 9.5 and rooms["sanctuary"].minimum == 13
}

test "a building that makes no sense is refused, with the reason" {
  expect complaint(`"comfort": 19`, `"comfort": 12`).contains("at least its minimum")
  expect complaint(`"minimum": 13, `, "").contains("minimum")
  expect complaint(`"minimum": 13`, `"minimum": 13, "minimun": 15`).contains("minimun")
  expect complaint("UTC", "Narnia") == "there's no time zone named Narnia"
  expect complaint("0.5", "0").contains("degrees_per_hour")
  expect complaint(`once": 1`, `once": 0`).contains("rooms_at_once")
  expect complaint("library", "hall").contains("appears twice")
  expect complaint("library", "old library").contains("the room name")
  expect complaint(`: "furnace"`, `: "stove"`) == "the room sanctuary has the unknown heater stove"
}

test "warming time follows the room's rate" {
  church = parse(church_json)
  expect church.warming_time(church.rooms["hall"].degrees_per_hour, 9.5, 20) == 2h
  expect church.warming_time(church.rooms["sanctuary"].degrees_per_hour, 13, 19) == 11h
  expect church.warming_time(church.rooms["hall"].degrees_per_hour, 25, 20) == 0s
}

test "a reading is rounded to a tenth of a degree" {
  expect parse_temperature("14.5625") == 14.6
  expect parse_temperature("14.299999999999999") == 14.3
}

test "every temperature reads back as it was written" (temperature: Temperature) {
  expect parse_temperature("{temperature}") == temperature
}

test "a broken sensor's reading isn't a temperature" {
  expect parse_temperature(each("-127", "200.1", "NaN", "inf", "1e300", "warm", "14,5")) is none
}
