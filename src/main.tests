// These tests run the whole server, without --rates.
import tasks
import server/scenarios {
  checkpoint, kill, move_clock, reload_config, run_command, send_sigterm, wait, write_file,
}
import ./fixtures { church_json }
import ./scenes { flags, send, set_clock, start_with, with_files, with_running }

with scenarios

const header = "room,start,end,status\n"

// A meeting that's an hour away when a test begins.
fn meeting(room: Str, status: Str = "booked") -> Text {
  "{room},2027-03-01 10:00,2027-03-01 15:00,{status}\n"
}

fn with_server(rows: Str, scene: fn()) { with_running(church_json, header + rows, scene) }

fn ask(room: Str, reading: Str) -> Text { send("ask {room} {reading}", client: room) }

test "an empty room is kept at its own minimum" {
  with_server("", () => {
    expect ask("hall", "15") == "aim hall 9.5 again=300 state=idle late=0 minimum=9.5\n"
    expect ask("sanctuary", "15 a7")
      == "aim sanctuary 13.0 again=300 state=idle late=0 minimum=13.0 tag=a7\n"
  })
}

test "a room that can't be warm in time is warmed, and told how late it will be" {
  with_server(meeting("sanctuary"), () => {
    expect ask("sanctuary", "17.5")
      == "aim sanctuary 19.0 again=60 state=warming late=63 minimum=13.0\n"
  })
}

// The hall needs two hours from 9.5, and its next meeting is three hours after its last.
test "the building file's settings decide when a room is due" {
  (setting, reading, state) = each(
    (`"bridge_minutes": 179`, "20", "idle"),
    (`"bridge_minutes": 180`, "20", "holding"),
    (`"ready_minutes": 27`, "9.5", "idle"),
    (`"ready_minutes": 28`, "9.5", "warming"),
    (`"ready_minutes": 150, "lookahead_hours": 2`, "20", "idle"),
    (`"ready_minutes": 150, "lookahead_hours": 3`, "20", "holding"),
    (`"ready_minutes": 150, "tolerance": 1.9`, "18", "warming"),
    (`"ready_minutes": 150, "tolerance": 2`, "18", "holding"),
  )

  json = church_json.replace(`"UTC",`, `"UTC", ` + setting + ",")
  rows = "hall,2027-03-01 08:00,2027-03-01 08:30,\nhall,2027-03-01 11:30,2027-03-01 12:00,\n"
  with_running(json, header + rows, () => {
    expect ask("hall", reading).contains("state={state} ")
  })
}

test "of two rooms that ask at once, only one gets their boiler" {
  rooms = ["hall", "library", "sanctuary"]
  with_server(rooms.map(room => meeting(room)).join(""), () => {
    replies = simulate(only: [], () => tasks.map(rooms, room => ask(room, "14")))
    expect replies[..2].count(reply => reply.contains(" 20.0 again=60 state=warming")) == 1
    expect replies[..2].count(reply => reply.contains(" 14.0 again=30 state=waiting")) == 1
    expect replies[2].contains("state=warming")
  })
}

test "after a crash, no room is warmed until the last answers have expired" {
  with_server(meeting("hall") + meeting("library"), () => {
    expect ask("hall", "14").contains("state=warming")
    kill()
    start_with("")
    wait(89s)
    expect ask("library", "14").contains("state=waiting")
    wait(1s)
    expect ask("library", "14").contains("state=warming")
  })
}

test "setting the clock doesn't free a place" {
  with_server(meeting("hall") + "library,2027-03-01 16:00,2027-03-01 18:00,\n", () => {
    expect ask("hall", "14").contains("state=warming")
    move_clock(7h)
    expect ask("library", "14").contains("state=waiting")
  })
}

test "a cancellation applies to the first answer after SIGHUP" {
  with_server(meeting("hall") + meeting("library"), () => {
    expect ask("hall", "14").contains("state=warming")
    expect ask("library", "16").contains("state=waiting late=51")

    reply = simulate(only: [], () => {
      reload_config([("bookings.csv", header + meeting("hall", "canceled") + meeting("library"))])
      ask("library", "16")
    })

    expect reply.contains("late=0")
    expect ask("hall", "14") == "aim hall 9.5 again=300 state=idle late=0 minimum=9.5\n"

    // That reply could have been lost, so the hall's place isn't free yet.
    expect ask("library", "14").contains("state=waiting")
    wait(90s)
    expect ask("library", "14").contains("state=warming")
  })
}

test "a changed calendar is noticed without a signal" {
  with_server("", () => {
    write_file("bookings.csv", header + meeting("hall"))
    wait(5s)
    expect ask("hall", "14").contains("state=warming")

    write_file("bookings.csv", header)
    wait(5s)
    expect ask("hall", "14").contains("state=idle")
  })
}

test "whatever fails or is slow in a reload, a canceled booking doesn't come back" {
  with_server("", () => {
    simulate(() => {
      reload_config([("bookings.csv", header + meeting("hall"))])
      write_file("bookings.csv", header + meeting("hall", "canceled") + meeting("sanctuary"))
      wait(10s)
    })

    // A failed reload is retried within a minute, and a restarted server waits for 90 seconds.
    wait(90s)
    expect ask("hall", "14").contains("state=idle")
    expect ask("sanctuary", "14").contains("state=warming")
  })
}

test "a broken calendar leaves the last good one in use" {
  broken = each("", header + "hall,2027-03")
  with_server(meeting("hall"), () => {
    reload_config([("bookings.csv", broken)])
    expect ask("hall", "14").contains("state=warming")

    reload_config([("bookings.csv", header)])
    expect ask("hall", "14").contains("state=idle")
  })
}

test "a bad request is refused, and anything else gets no reply" {
  with_server("", () => {
    expect send("ask crypt 15 a7") == "error unknown-room tag=a7\n"
    expect ask("hall", "-127") == "error bad-temperature\n"
    expect send("error unknown-room\n") == ""
    expect send("ask hall 15".pad_end(513)) == ""
    expect send("ask hall 15".pad_end(512)).starts_with("aim hall")
  })
}

test "the server doesn't start with a bad file" {
  with_files("[]", header + meeting("crypt"), () => {
    outcome = run_command(flags)
    expect outcome.exit_code == 2 and outcome.stderr.contains("--building")

    write_file("building.json", church_json)
    second = run_command(flags)
    expect second.exit_code == 2 and second.stderr.contains("line 2: the building has no such room")
  })
}

test "the server stops cleanly" {
  with_server("", () => {
    since = checkpoint()
    send_sigterm()
    expect since.exit_codes() == [0]
  })
}

test "a booking is canceled even if its cells were cleared in the spreadsheet" {
  row = each("hall,,,canceled\n", ",,,\n")
  with_server(meeting("hall"), () => {
    reload_config([("bookings.csv", header + row)])
    expect ask("hall", "14").contains("state=idle")
  })
}

test "a room's rate can be asked for, even if none is being learned" {
  with_server("", () => {
    expect send("rate hall") == "learned hall 5.00 stated=5.00 measurements=0\n"
    expect send("rate sanctuary t1") == "learned sanctuary 0.50 stated=0.50 measurements=0 tag=t1\n"
    expect send("rate attic") == "error unknown-room\n"
    expect send("rate attic t2") == "error unknown-room tag=t2\n"
  })
}

// The hall has a minimum of 8, and warms by 3 degrees an hour.
const slow_church: Text = church_json.replace(
  `9.5, "comfort": 20, "degrees_per_hour": 5`,
  `8, "comfort": 20, "degrees_per_hour": 3`,
)

// A meeting that's under way when a test begins.
fn hall_at(temperature: Str) -> Text {
  "room,start,end,status,temperature\nhall,2027-03-01 09:00,2027-03-01 10:00,,{temperature}\n"
}

test "a room is warm or late by its booking's temperature" {
  (reading, details) = each(
    ("14", "again=60 state=warming late=32"),
    ("15.5", "again=300 state=holding late=0"),
    ("18", "again=300 state=holding late=0"),
  )

  with_running(slow_church, hall_at("16"), () => {
    expect ask("hall", reading) == "aim hall 16.0 {details} minimum=8.0\n"
  })
}

test "a changed temperature takes effect at the reload, unless it's a mistake" {
  mistake = each("cool", "16C")
  with_running(slow_church, hall_at("16.25"), () => {
    expect ask("hall", "14").starts_with("aim hall 16.3 ")

    since = checkpoint()
    reload_config([("bookings.csv", hall_at(mistake))])
    expect ask("hall", "14").starts_with("aim hall 16.3 ")
    expect since.was_logged("line 2: the temperature must be")

    reload_config([("bookings.csv", hall_at(""))])
    expect ask("hall", "14").starts_with("aim hall 20.0 ")
  })
}

test "the server doesn't start with a bad temperature" {
  bookings = hall_at(each("cool", "16C"))
  with_files(church_json, bookings, () => {
    outcome = run_command(flags)
    expect outcome.exit_code == 2 and outcome.stderr.contains("line 2: the temperature must be")
  })
}

// The example's sanctuary needs 7 hours 20 minutes, and shares two places with rooms b and c.
const wide_church: Text = [
  `{"time_zone": "UTC", "heaters": {"boiler": {"rooms_at_once": 2}}, "rooms": {`,
  `"b": {"heater": "boiler", "minimum": 8, "comfort": 20, "degrees_per_hour": 3},`,
  `"c": {"heater": "boiler", "minimum": 8, "comfort": 20, "degrees_per_hour": 3},`,
  `"sanctuary": {"heater": "boiler", "minimum": 13, "comfort": 19, "degrees_per_hour": 0.75}`,
  `}}`,
].join("\n")

const in_23_hours = "2027-03-02 08:00,2027-03-02 09:00"
const in_69_hours = "2027-03-04 06:00,2027-03-04 07:00"

test "one bad reading doesn't have its room heated for days" {
  (times, bad) = each((in_69_hours, "-40"), (in_23_hours, "0"))
  with_running(wide_church, "{header}sanctuary,{times},\n", () => {
    idle = "aim sanctuary 13.0 again=300 state=idle late=0 minimum=13.0\n"
    expect ask("sanctuary", "13") == idle
    _ = ask("sanctuary", bad)
    expect ask("sanctuary", "13") == idle
  })
}

test "one bad reading doesn't have a neighbor heated for days" {
  with_running(wide_church, "{header}b,{in_69_hours},\nc,{in_69_hours},\n", () => {
    for request in ["b 8", "c 8", "sanctuary -40", "b 8", "b 8", "sanctuary 13"] {
      expect send("ask {request}").starts_with("aim ")
    }

    expect send("ask b 8") == "aim b 8.0 again=300 state=idle late=0 minimum=8.0\n"
  })
}

test "two bad readings in a row are believed" {
  with_running(wide_church, "{header}sanctuary,{in_69_hours},\n", () => {
    for reading in ["13", "-40", "-40"] {
      _ = ask("sanctuary", reading)
      wait(1s)
    }

    expect ask("sanctuary", "13")
      == "aim sanctuary 19.0 again=60 state=warming late=0 minimum=13.0\n"
  })
}

// The second meeting is on Friday, and the hall asks on Monday.
test "a cool meeting is raised for all of its length, even for one beyond lookahead_hours" {
  (second, target) = each(("hall,2027-03-12 01:15,2027-03-12 02:00,,\n", "17.0"), ("", "10.0"))
  first = "room,start,end,status,temperature\nhall,2027-03-08 00:00,2027-03-12 00:00,,10\n"
  with_running(slow_church, first + second, () => {
    _ = set_clock("2027-03-08T01:00:00Z")
    expect ask("hall", "17") == "aim hall {target} again=300 state=holding late=0 minimum=8.0\n"
  })
}

const fahrenheit_church: Text = [
  `{"time_zone": "UTC", "tolerance": 1, "heaters": {"boiler": {"rooms_at_once": 1}}, "rooms": {`,
  `"hall": {"heater": "boiler", "minimum": 46, "comfort": 68, "degrees_per_hour": 5.5}`,
  `}}`,
].join("\n")

test "a building can use Fahrenheit" {
  with_running(fahrenheit_church, header + meeting("hall"), () => {
    _ = set_clock("2027-03-01T11:00:00Z")
    expect ask("hall", "56") == "aim hall 68.0 again=60 state=warming late=122 minimum=46.0\n"
    expect ask("hall", "67") == "aim hall 68.0 again=300 state=holding late=0 minimum=46.0\n"
    wait(4h)
    expect ask("hall", "44.9") == "aim hall 46.0 again=60 state=protecting late=0 minimum=46.0\n"
  })
}

test "a date with no time means the start of that day" {
  with_running(slow_church, "{header}hall,2027-01-12,2027-01-13,booked\n", () => {
    for (time, state) in [
      ("11T23:44", "idle"),
      ("11T23:45", "holding"),
      ("12T23:59", "holding"),
      ("13T00:00", "idle"),
    ] {
      _ = set_clock("2027-01-{time}:00Z")
      expect ask("hall", "20").contains("state={state} ")
    }
  })
}

test "the server doesn't start if two of the calendar's columns have the same name" {
  with_files(church_json, "room,start,end,status,title,Title\n", () => {
    outcome = run_command(flags)
    expect outcome.exit_code == 2 and outcome.stderr.contains("the same name")
  })
}

const example_building: Str = embed "../example/building.json"
const example_bookings: Str = embed "../example/bookings.csv"

test "the example answers as README.md shows" {
  with_running(example_building, example_bookings, () => {
    expect ask("hall", "15 a1")
      == "aim hall 20.0 again=60 state=warming late=92 minimum=8.0 tag=a1\n"
  })
}

test "a room's name must match in case, a bad temperature is refused first, and a tag is limited" {
  with_running(example_building, example_bookings, () => {
    expect send("ask Hall 15") == "error unknown-room\n"
    expect send("ask attic cool t1") == "error bad-temperature tag=t1\n"
    tag = "x".repeat(64)
    expect send("ask hall 15 {tag}")
      == "aim hall 20.0 again=60 state=warming late=92 minimum=8.0 tag={tag}\n"
    expect send("ask hall 15 {tag}x") == ""
  })
}
