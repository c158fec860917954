import ./answer { State }
import ./fixtures { history_of }

expect parse_request("ask hall 14.5\r\n") == Request { room: "hall", verb: :ask(14.5), tag: none }
expect parse_request("ask hall -3 a7") == Request { room: "hall", verb: :ask(-3), tag: "a7" }
expect parse_request("rate hall\n") == Request { room: "hall", verb: :rate, tag: none }
expect parse_request("rate hall 14.5") == Request { room: "hall", verb: :rate, tag: "14.5" }

test "other datagrams aren't requests" {
  expect parse_request(each("", "ask hall", "ask hall 1 a b", "ask hall 1 a=b", "aim hall 9.5 x"))
    is none
  expect parse_request(each("rate", "rate hall a b", "rate hall a=b", "learned hall 3.00")) is none
  expect parse_request([0xff, 0]) is none
}

type Seconds = Int where 1 <= it <= 300
type Milliseconds = Int where 0 <= it <= 1_000_000_000

test "a reply says just what was decided, and never rounds a warning away" (
  state: State,
  target: Temperature,
  minimum: Temperature,
  again: Seconds,
  late: Milliseconds,
) {
  told = Answer { state, target, minimum, again: again * 1s, late: late * 1ms }
  reply = Request { room: "hall", verb: :ask(15), tag: "a7" }.answer_reply(told)
  words = reply.words().list()
  expect words.size == 8
    and words[..2] == ["aim", "hall"]
    and building.parse_temperature(words[2]) == target
  expect words[3..5] == ["again={again}", "state={state.name}"]
  expect words[5] == "late={(late + 59_999) / 60_000}"
  expect building.parse_temperature(words[6].trim_prefix("minimum=")) == minimum
    and words[7] == "tag=a7"
}

test "a rate's reply has the rate in use first, and both rates have two decimals" {
  reply = Request { room: "a", verb: :rate, tag: "t1" }.rate_reply(history_of(3, [2.5, 1, 4, 6]))
  expect reply == "learned a 2.50 stated=3.00 measurements=4 tag=t1\n"
}
