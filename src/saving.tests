// These tests run the whole server, with --rates. Room a has a stated rate of 3, and is booked from
// 12:00 to 13:00 each day.
import server/scenarios {
  DiskFault, checkpoint, count_writes_containing, kill, power_loss, send_sigterm, set_disk_fault,
  read_file, run_command, start, udp_connect_to, wait, write_file,
}
import ./scenes { flags, send, set_clock, start_with, with_files }

with scenarios

const bookings: Text = "room,start,end,status\n"
  + "a,2027-03-02 12:00,2027-03-02 13:00,\na,2027-03-03 12:00,2027-03-03 13:00,\n"

fn building_with(room: Str, stated: Str) -> Text {
  `{"time_zone": "UTC", "heaters": {"h": {"rooms_at_once": 1}}, "rooms": {"`
    + room
    + `": {"heater": "h", "minimum": 8, "comfort": 20, "degrees_per_hour": `
    + stated
    + "}}}"
}

fn with_room_a(scene: fn()) { with_files(building_with("a", "3"), bookings, scene) }

// Sets the clock to 07:53 on the first day, when room a is due at its stated rate.
fn begin_day() -> Moment { set_clock("2027-03-02T07:53:00Z") }

// Has room a ask at each of these minutes after `due`, as it warms from 8 by 2 degrees an hour.
fn warm(due: Moment, first: Int, last: Int) {
  for count in first..=last {
    wait(due + count * 1m - Clock.now())
    expect send("ask a {(8.0 + F64(count) / 30.0).to_fixed(1)}").contains("state=warming")
  }
}

// A request takes a moment to arrive and `late` is rounded up, so this is sent a second early.
fn ask_at_10_54(due: Moment) -> Text {
  wait(due + 181m - 1s - Clock.now())
  send("ask a 14.0")
}

test "a slow room's rate is learned on its first morning" {
  with_room_a(() => {
    start_with("--first-start --rates rates.json")
    due = begin_day()
    warm(due, 0, 127)
    expect send("rate a t1") == "learned a 3.00 stated=3.00 measurements=2 tag=t1\n"
    warm(due, 128, 180)
    expect send("rate a") == "learned a 2.00 stated=3.00 measurements=3\n"
    expect ask_at_10_54(due).contains(" late=99 ")
  })
}

test "without the option, nothing is learned" {
  with_room_a(() => {
    start_with("--first-start")
    due = begin_day()
    warm(due, 0, 180)
    expect ask_at_10_54(due).contains(" late=44 ")
    expect send("rate a") == "learned a 3.00 stated=3.00 measurements=0\n"
  })
}

test "asking for a room's rate doesn't keep its answer alive" {
  with_room_a(() => {
    start_with("--first-start --rates rates.json")
    due = begin_day()
    warm(due, 0, 36)
    for count in 37..42 {
      wait(due + count * 1m - Clock.now())
      expect send("rate a").ends_with("measurements=0\n")
    }

    warm(due, 42, 101)
    expect send("rate a").ends_with("measurements=0\n")
    warm(due, 102, 102)
    expect send("rate a").ends_with("measurements=1\n")
  })
}

const learned_two = `{"learned": {"a": {"stated": 3, "measurements": [2, 2, 2, 2, 2]}}}`

test "measurements are read at the start" {
  with_room_a(() => {
    write_file("rates.json", learned_two)
    start_with("--first-start --rates rates.json")
    expect send("rate a") == "learned a 2.00 stated=3.00 measurements=5\n"
  })
}

test "a cool meeting is raised by the stated rate, even if another is learned" {
  rows = "room,start,end,status,temperature\n"
    + "a,2027-03-02 09:00,2027-03-02 12:00,,12\na,2027-03-02 13:15,2027-03-02 14:00,,\n"
  with_files(building_with("a", "3"), rows, () => {
    write_file("rates.json", learned_two)
    start_with("--first-start --rates rates.json")
    _ = set_clock("2027-03-02T10:00:00Z")
    expect send("rate a").starts_with("learned a 2.00 ")
    expect send("ask a 17") == "aim a 17.0 again=300 state=holding late=0 minimum=8.0\n"
  })
}

test "the server doesn't start with something else for its file of rates, and leaves it alone" {
  name = each("bookings.csv", "building.json", "empty", "folder")
  with_room_a(() => {
    write_file("empty", "")
    write_file("folder/rates.json", learned_two)
    before = read_file(name)
    outcome = run_command("{flags} --first-start --rates {name}")
    expect outcome.exit_code == 2 and outcome.stderr.contains("--rates")
    expect read_file(name) == before
  })
}

// This asks from a new socket, which no delayed reply can reach.
fn restart_and_ask_rate() -> Text {
  start([])
  udp_connect_to("custodian", 8090)
  send("rate a", client: "custodian")
}

test "the measurements are saved when the server is told to stop" {
  with_room_a(() => {
    start_with("--first-start --rates rates.json")
    warm(begin_day(), 0, 300)
    since = checkpoint()
    send_sigterm()
    expect since.exit_codes() == [0]
    expect restart_and_ask_rate() == "learned a 2.00 stated=3.00 measurements=5\n"
  })
}

// Leaves room a with five measurements, and about to end its sixth.
fn before_sixth_measurement() -> Moment {
  write_file("state/rates.json", learned_two)
  start_with("--first-start --rates state/rates.json")
  due = begin_day()
  warm(due, 0, 59)
  wait(due + 59m + 59s - Clock.now())
  due
}

const five = "learned a 2.00 stated=3.00 measurements=5\n"
const six = "learned a 2.00 stated=3.00 measurements=6\n"

test "a measurement is saved within a minute, and the file is otherwise left alone" {
  with_room_a(() => {
    due = before_sixth_measurement()
    expect count_writes_containing("measurements") == 1
    warm(due, 60, 60)
    wait(59s)
    power_loss()
    expect restart_and_ask_rate() == six
  })
}

test "a room whose stated rate changed, or that left, starts afresh even if that's undone" {
  (room, stated, reply) = each(
    ("a", "2.5", "learned a 2.50 stated=2.50 measurements=0\n"),
    ("b", "3", "error unknown-room\n"),
  )
  with_room_a(() => {
    write_file("rates.json", learned_two)
    write_file("building.json", building_with(room, stated))
    write_file("bookings.csv", "room,start,end,status\n")
    start_with("--first-start --rates rates.json")
    expect send("rate a") == reply

    kill()
    write_file("building.json", building_with("a", "3"))
    expect restart_and_ask_rate() == "learned a 3.00 stated=3.00 measurements=0\n"
  })
}

test "a failed save is logged and tried again, and the answers go on meanwhile" {
  fault = each<DiskFault>(:full, :error, :stalled("state"))
  with_room_a(() => {
    due = before_sixth_measurement()
    since = checkpoint()
    set_disk_fault(fault)
    warm(due, 60, 60)
    for _ in 0..60 {
      wait(1s)
      expect send("ask a 10.0").contains("state=warming")
    }

    expect since.was_logged("couldn't save the rates")
    set_disk_fault(:ok)
    wait(59s)
    power_loss()
    expect restart_and_ask_rate() == six
  })
}

test "the server still stops if it can't save, and says so" {
  fault = each<DiskFault>(:full, :stalled("state"))
  with_room_a(() => {
    warm(before_sixth_measurement(), 60, 60)
    since = checkpoint()
    set_disk_fault(fault)
    send_sigterm()
    expect since.exit_codes() == [0] and since.was_logged("couldn't save the rates")
    set_disk_fault(:ok)
    expect [five, six].has(restart_and_ask_rate())
  })
}

test "a crash at any moment leaves a file that can be read" {
  set_time_limit(120s)
  is_stopped = each(false, true)
  with_room_a(() => {
    _ = before_sixth_measurement()
    wait(2s)
    simulate(() => {
      _ = send("ask a 10.1")
      if is_stopped { send_sigterm() } else { wait(11s) }
    })

    power_loss()
    expect [five, six].has(restart_and_ask_rate())
  })
}
