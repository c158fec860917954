// These tests run the real main on a simulated network and clock. Each begins just after 09:00 UTC
// on 2027-03-01.
import server/scenarios { checkpoint, run_command, send_sigterm, udp_connect_to, write_bytes }
import ./fixtures { church_json }

with scenarios

const flags = "--listen 127.0.0.1:8090 --building building.json"

fn with_server(scenario: fn()) {
  scenarios.run(
    main,
    settings: flags.words().list(),
    files: [("building.json", church_json)],
    () => {
      for client in ["hall", "library", "sanctuary", "stranger"] { udp_connect_to(client, 8090) }
      scenario()
    },
  )
}

fn send(client: Str, datagram: Str) -> Text {
  write_bytes(client, datagram, 100ms).bytes().utf8_lossy()
}

fn ask(room: Str, reading: Str) -> Text { send(room, "ask {room} {reading}") }

test "an empty room is kept at its own minimum" {
  with_server(() => {
    expect ask("hall", "15") == "aim hall 9.5 again=300\n"
    expect ask("sanctuary", "15 a7") == "aim sanctuary 13.0 again=300 tag=a7\n"
  })
}

test "a bad request is refused, and anything else gets no reply" {
  with_server(() => {
    expect send("stranger", "ask crypt 15 a7") == "error unknown-room tag=a7\n"
    expect ask("hall", "-127") == "error bad-temperature\n"
    expect send("stranger", "error unknown-room\n") == ""
    expect send("stranger", "ask hall 15".pad_end(513)) == ""
    expect send("stranger", "ask hall 15".pad_end(512)).starts_with("aim hall")
  })
}

test "the server doesn't start with a bad building file" {
  scenarios.run(main, autostart: false, files: [("building.json", "[]")], () => {
    outcome = run_command(flags)
    expect outcome.exit_code == 2 and outcome.stderr.contains("--building")
  })
}

test "the server stops cleanly" {
  with_server(() => {
    since = checkpoint()
    send_sigterm()
    expect since.exit_codes() == [0]
  })
}
