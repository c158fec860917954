import time
import ./fixtures { sample_church }

const header = "room,start,end,status\n"

fn hall_times(source: [u8]) -> List<Text> {
  church = Building { ..sample_church(), time_zone: "America/Chicago" }
  parse(source, church)
    .meetings("hall")
    .map(meeting => "{time.Timestamp.of(meeting.start)} to {time.Timestamp.of(meeting.end)}")
}

test "times are the building's local ones" {
  expect hall_times("{header}hall,2027-01-10 10:00,2027-01-10 11:30,booked")
    == ["2027-01-10T16:00:00Z to 2027-01-10T17:30:00Z"]
  expect hall_times("{header}hall,9999-07-10 10:00,9999-07-10 11:30,")
    == ["9999-07-10T15:00:00Z to 9999-07-10T16:30:00Z"]
}

test "when the clocks change, a booking covers all that its times could mean" {
  expect hall_times("{header}hall,2027-11-07 01:15,2027-11-07 01:45,")
    == ["2027-11-07T06:15:00Z to 2027-11-07T07:45:00Z"]
  expect hall_times("{header}hall,2027-03-14 02:15,2027-03-14 02:45,")
    == ["2027-03-14T07:15:00Z to 2027-03-14T08:45:00Z"]
}

test "a canceled booking is left out, however that's spelled" {
  status = each("canceled", "cancelled", " CANCELED ")
  expect hall_times("{header}{each("hall", "crypt")},2027-01-10 10:00,2027-01-10 11:30,{status}")
    .is_empty()
}

test "a spreadsheet's export is read" {
  export = concat([
    "Title, Status,Room,Start,End\r\n\"Caf",
    [0xe9],
    ", all ages\",Booked, hall ,2027-01-10 22:00,2027-01-10 24:00\r\n",
  ])
  expect hall_times(export) == ["2027-01-11T04:00:00Z to 2027-01-11T06:00:00Z"]
}

test "a mistake is reported with its line" {
  expect hall_times(each("", "room,start,end,state\n")) fails BadLine {
    line: 1,
    problem: :missing_column,
  }

  expect hall_times("{header}hall,2027-01-10 10:00,2027-01-10 11:00,cancel") fails BadLine {
    line: 2,
    problem: :unknown_status,
  }

  expect hall_times("{header}crypt,2027-01-10 10:00,2027-01-10 11:00,") fails BadLine {
    line: 2,
    problem: :unknown_room,
  }

  expect hall_times("{header}\nhall,2027-01-10 10:00,2027-01-10 10:00,") fails BadLine {
    line: 3,
    problem: :backward,
  }

  expect hall_times("{header}hall,Sunday,2027-01-10 10:00,") fails csv.RecordError { line: 2, .. }
}

test "whatever its cells hold, a canceled row changes nothing" (junk: Text) {
  quoted = "\"" + junk.replace("\"", "\"\"") + "\""
  cells: List<Text> = ["", "hall", "2027-01-10 09:00", "2027-01-10 12:00", quoted]
  canceled = "{each(cells)},{each(cells)},{each(cells)},canceled\n"
  kept = "hall,2027-01-10 10:00,2027-01-10 11:00,\n"
  expect hall_times("{header}{canceled}{kept}") == hall_times("{header}{kept}")
}

test "a row is only skipped as blank if all its cells are" {
  expect hall_times("{header},,,\n , ,\"\", \n").is_empty()
  expect hall_times("room,start,end,status,title\n,,,,Choir") fails csv.RecordError { line: 2, .. }
}

const wide_header = "room,start,end,status, Temperature\n"

fn hall_temperatures(source: [u8]) -> List<Temperature?> {
  parse(source, sample_church()).meetings("hall").map(meeting => meeting.temperature)
}

fn hall_row(status: Str, temperature: Str) -> Text {
  "hall,2027-01-10 10:00,2027-01-10 11:00,{status},{temperature}\n"
}

test "a temperature is read and rounded as a reading is" {
  (cell, expected) = each(
    ("16", Temperature(16)),
    (" 16.25 ", Temperature(16.3)),
    ("16.249", Temperature(16.2)),
    ("-100", Temperature(-100)),
    ("200.04", Temperature(200)),
  )
  expect hall_temperatures(wide_header + hall_row("", cell)) == [some(expected)]
}

test "a blank cell, or no such column, asks for no temperature" {
  expect hall_temperatures(wide_header + hall_row("", each("", " ", "\"\""))) == [none]
  expect hall_temperatures("room,start,end,status,title\n" + hall_row("", "16")) == [none]
}

test "a temperature that would be refused as a reading is a mistake, unless its row is canceled" {
  cell = each("cool", "16C", "1 6", "\"16,5\"", "200.1", "-127", "NaN", "inf")
  expect hall_temperatures(
    wide_header + hall_row("", "16") + hall_row("booked", cell)
  ) fails BadLine { line: 3, problem: :bad_temperature }
  expect hall_temperatures(wide_header + hall_row("", "16") + hall_row("canceled", cell))
    == [some(16)]
}
