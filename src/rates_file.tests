import ./fixtures { church_json, history_of }

type Usual = Rate where 0.01 <= it <= 12

test "what's saved reads back the same" (rooms: List<(Usual, List<Usual>)>) {
  var histories = Map<Text, History>()
  for at, (stated, values) in rooms {
    histories["{at}"] = history_of(stated, values.map(value => Rate(value)))
  }

  expect parse(encode(histories)) == histories
}

fn file_with(measurements: Str) -> Text {
  `{"learned": {"a": {"stated": 2, "measurements": [` + measurements + "]}}}"
}

test "a file can't give a room an implausible measurement, or more than ten" {
  expect parse(file_with("0.49, 0.01, 3, 8.01, 1000"))["a"] == history_of(2, [3])
  expect parse(file_with("1, 1, 3, 3, 3, 3, 3, 3, 3, 3, 3, 3"))["a"].rate_in_use == 3
}

test "anything else isn't a file of rates" {
  source = each<Text>(
    "",
    "\{}",
    "room,start,end,status\n",
    church_json,
    file_with("-2"),
    file_with("2").first_bytes(40),
    file_with("2") + "x",
    `{"learned": {}, "notes": "A save would lose this."}`,
  )
  expect parse(source) fails json.Error { .. }
}
