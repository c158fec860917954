// Runs the real main on a simulated network, clock and disk. Each scene begins just after 09:00 UTC
// on 2027-03-01.
import time
import server/scenarios { move_clock, start, udp_connect_to, write_bytes }
import ./main

pub const flags = "--listen 127.0.0.1:8090 --building building.json --calendar bookings.csv"

fn run_scene(json: Str, bookings: Str, autostart: Bool, scene: fn()) {
  scenarios.run(
    main.main,
    autostart: autostart,
    settings: flags.words().list() + ["--first-start"],
    files: [("building.json", json), ("bookings.csv", bookings)],
    () => {
      for client in ["hall", "library", "sanctuary", "stranger"] { udp_connect_to(client, 8090) }
      scene()
    },
  )
}

// The server is running when `scene` begins, with `flags` and --first-start.
pub fn with_running(json: Str, bookings: Str, scene: fn()) {
  run_scene(json, bookings, autostart: true, scene)
}

// The server hasn't been started when `scene` begins.
pub fn with_files(json: Str, bookings: Str, scene: fn()) {
  run_scene(json, bookings, autostart: false, scene)
}

// Starts the server with just `flags` and these options.
pub fn start_with(options: Str) { start("{flags} {options}".words().map(word => copy word)) }

// Returns the reply, which is empty if there's none.
pub fn send(datagram: Str, client: Str = "stranger") -> Text {
  write_bytes(client, datagram, 100ms).bytes().utf8_lossy()
}

// Sets the wall clock to a time such as "2027-03-01T09:00:00Z", and returns that time.
pub fn set_clock(text: Str) -> Moment {
  moment = time.parse(text) else panic("that's a time")
  move_clock(moment - Clock.now())
  moment
}
