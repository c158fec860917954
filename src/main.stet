// A UDP server that tells each thermostat in a church what to aim for, and when to ask again.
import cli
import io
import net
import serving
import settings
import shared_state
import tasks
import ./answer
import ./building { Building, Temperature }
import ./controller { Controller, Now }
import ./live { Progress, Reloads, Shared }
import ./protocol { Request }
import ./saving

data Options is cli.Cli {
  listen: net.Address,  // where thermostats send their requests
  building: cli.File,   // the rooms and heaters, in JSON
  calendar: cli.File,   // the bookings, in CSV
  rates: cli.File?,     // learn how fast each room warms, and keep the measurements in this file
  first_start: Bool,    // warm rooms at once, since no server has answered in the last 90 seconds
}

data Datagram { sender: net.Peer, bytes: List<u8> }

fn load_building(path: Path) -> Building {
  building.parse(io.read(path)) catch e { fail settings.invalid("--building", "{e}") }
}

fn reply_to_ask(request: Request, reading: Temperature) -> Text {
  now = Now { wall: Clock.now(), steady: Clock.monotonic() }
  told = shared_state.change(Shared, (server, _) => server.answer(request.room, reading, now))
    else return request.refusal_reply(:unknown_room)
  request.answer_reply(told)
}

fn reply_to_rate(request: Request) -> Text {
  learned = shared_state.read(Shared, server => server.learned(request.room))
    else return request.refusal_reply(:unknown_room)
  request.rate_reply(learned)
}

fn reply_to(request: Request) -> Text {
  match request.verb {
    :ask(some(reading)) => reply_to_ask(request, reading)
    :ask(none) => request.refusal_reply(:bad_temperature)
    :rate => reply_to_rate(request)
  }
}

fn handle_datagram(socket: net.Socket, datagram: Datagram) {
  // Reply only to requests, or two servers could be tricked into answering each other forever.
  request = protocol.parse_request(datagram.bytes) else return
  if not live.wait_for_reload() { return }

  // If the reply can't be sent, the thermostat asks again, as it does for one that's lost.
  _ = Udp.reply(socket, datagram.sender, reply_to(request))
}

fn next_datagram(socket: net.Socket) -> tasks.Next<Datagram> {
  var bytes = List<u8>()
  match Udp.receive(socket, edit bytes, protocol.max_request_size) {
    :ok(_, sender) => :ok(Datagram { sender, bytes })
    :refused | :timed_out => :not_yet
    :closed | :canceled | :malformed => :done
  }
}

// Returns true if it was told to stop, and false if the socket failed.
fn serve(socket: net.Socket) -> Bool {
  tasks.workers<Datagram>(
    limits: tasks.request_limits,
    () => next_datagram(socket),
    datagram => handle_datagram(socket, datagram),
  )
  tasks.is_canceled()
}

fn follow_until_stopped(calendar_path: Path, church: Building, rates_path: Path?) {
  tasks.cancel_when(
    () => {
      _ = tasks.all(
        () => live.follow_calendar(calendar_path, church),
        () => if rates_path is some(path) { saving.keep_saved(path) },
      )
    },
    () => { _ = Signal.wait_for_term() },
  )
}

// The exit code is 2 for a bad option or file, and 1 for any other failure.
fn main() -> u8 {
  options = cli.read<Options>("room-warmup") catch e { return cli.report(e) }
  church = load_building(options.building.path())
  calendar_path = options.calendar.path()
  bookings = live.load_calendar(calendar_path, church)
  rates_path = options.rates.map(file => file.path())
  learned = rates_path.map(path => saving.load_rates(path))

  _serving = serving.begin()
  socket = net.listen_udp(options.listen.host, options.listen.port)
  port = LocalPort.of_socket(socket) else panic("an open UDP socket has a port")
  Console.line("listening on {options.listen.line_with_port(port)}")

  // Places aren't saved, so after a restart, wait until the last process's have expired.
  opens_at = Clock.monotonic() + if options.first_start { 0s } else { answer.warming_lifetime }
  with Shared = shared_state.new(Controller(church, bookings, opens_at, learned)),
      Reloads = shared_state.new(Progress {}) {
    was_told_to_stop = tasks.cancel_when(
      () => serve(socket),
      () => follow_until_stopped(calendar_path, church, rates_path),
    )
    if rates_path is some(path) { saving.save_at_stop(path) }
    if was_told_to_stop { 0 } else { io.report(1, "room-warmup: the socket failed") }
  }
}
