// The datagrams that thermostats send and receive. README.md describes them.
import ./answer { Answer }
import ./building { Temperature, is_name, parse_temperature }
import ./history { History }

pub const max_request_size = 512

// The temperature is none if it wasn't a plausible number.
pub type Verb = ask(Temperature?) | rate

// The reply repeats the `tag`, so that a thermostat can tell it from a delayed reply to an earlier
// request.
pub data Request { room: Text, verb: Verb, tag: Text? }

pub table Refusal | word: Str {
  unknown_room    | "unknown-room"
  bad_temperature | "bad-temperature"
}

// Returns none for a datagram that isn't a request.
pub fn parse_request(datagram: [u8]) -> Request? {
  match (try datagram.utf8()).words().list() {
    ["ask", room, reading] => Request { room, verb: :ask(parse_temperature(reading)), tag: none }
    ["ask", room, reading, tag] if is_name(tag) => Request {
      room,
      verb: :ask(parse_temperature(reading)),
      tag,
    }
    ["rate", room] => Request { room, verb: :rate, tag: none }
    ["rate", room, tag] if is_name(tag) => Request { room, verb: :rate, tag }
    else => none
  }
}

fn Request.reply(self, line: Str) -> Text {
  if @tag is some(tag) { "{line} tag={tag}\n" } else { "{line}\n" }
}

pub fn Request.answer_reply(self, told: Answer) -> Text {
  late_minutes = told.late.round_up(1m) / 1m
  details = "state={told.state.name} late={late_minutes} minimum={told.minimum}"
  @reply("aim {@room} {told.target} again={told.again.seconds()} {details}")
}

pub fn Request.rate_reply(self, learned: History) -> Text {
  details = "stated={learned.stated} measurements={learned.measurements.size}"
  @reply("learned {@room} {learned.rate_in_use} {details}")
}

pub fn Request.refusal_reply(self, refusal: Refusal) -> Text { @reply("error {refusal.word}") }
