// A UDP server that tells each thermostat in a church what to aim for, and when to ask again.
import cli
import io
import net
import serving
import settings
import tasks
import ./building { Building }
import ./protocol { Request }

data Options is cli.Cli {
  listen: net.Address,  // where thermostats send their requests
  building: cli.File,   // the rooms and heaters, in JSON
}

data Datagram { sender: net.Peer, bytes: List<u8> }

fn load_building(path: Path) -> Building {
  building.parse(io.read(path)) catch e { fail settings.invalid("--building", "{e}") }
}

fn reply_to(request: Request, church: Building) -> Text {
  if request.temperature is none { return request.refusal_reply(:bad_temperature) }
  room = church.rooms.get(request.room) else return request.refusal_reply(:unknown_room)
  request.answer_reply(room.minimum, 5m)
}

fn handle_datagram(socket: net.Socket, datagram: Datagram, church: Building) {
  // Reply only to requests, or two servers could be tricked into answering each other forever.
  request = protocol.parse_request(datagram.bytes) else return

  // If the reply can't be sent, the thermostat asks again, as it does for one that's lost.
  _ = Udp.reply(socket, datagram.sender, reply_to(request, church))
}

fn next_datagram(socket: net.Socket) -> tasks.Next<Datagram> {
  var bytes = List<u8>()
  match Udp.receive(socket, edit bytes, protocol.max_request_size) {
    :ok(_, sender) => :ok(Datagram { sender, bytes })
    :refused | :timed_out => :not_yet
    :closed | :canceled | :malformed => :done
  }
}

// Returns true if it was told to stop, and false if the socket failed.
fn serve(socket: net.Socket, church: Building) -> Bool {
  tasks.workers<Datagram>(
    limits: tasks.request_limits,
    () => next_datagram(socket),
    datagram => handle_datagram(socket, datagram, church),
  )
  tasks.is_canceled()
}

// The exit code is 2 for a bad option or file, and 1 for any other failure.
fn main() -> u8 {
  options = cli.read<Options>("room-warmup") catch e { return cli.report(e) }
  church = load_building(options.building.path())

  _serving = serving.begin()
  socket = net.listen_udp(options.listen.host, options.listen.port)
  port = LocalPort.of_socket(socket) else panic("an open UDP socket has a port")
  Console.line("listening on {options.listen.line_with_port(port)}")
  was_told_to_stop =
    tasks.cancel_when(() => serve(socket, church), () => { _ = Signal.wait_for_term() })
  if was_told_to_stop { 0 } else { io.report(1, "room-warmup: the socket failed") }
}
