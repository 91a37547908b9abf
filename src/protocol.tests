import ./envelope
import ./orders { Answer }

test "a request with a word missing, extra or out of range isn't understood" {
  body = each(
    "",
    "STATUS",
    "STATUS North",
    "STATUS north now",
    "CALL north 1 soon 10",
    "CALL north +1 routine 10",
    "CALL north 1000000000000000 routine 10",
    "CALL north 1 routine 86401",
    "LEAVE north 1 routine 10",
    "LEAVE north 1 routine 10 5",
    "LEAVE north 1 routine 10 5 ",
    "LEAVE north 1 routine 10 -5 vent 40",
    "LEAVE north 1 routine 10 1000000000000000 vent 40",
    "LEAVE north 1 routine 10 5 {"x".repeat(1001)}",
    "SAY north 1 1",
    "SAY north 1 1 {"x".repeat(1001)}",
    "ASK north",
    "ASK north 1 1",
    "HANGUP north",
    "CHECKIN 1 1000000000001 0",
    "CHECKIN 1 1 99999999999999999999",
    "REPLY ann 1",
  )
  expect parse_from_caller(body) is none and parse_from_controller(body) is none
}

test "the longest remark is carried unchanged, and fits in a datagram" {
  name = "n".repeat(32)
  number = 999_999_999_999_999
  tail = "{number} {number} {" x".repeat(500)}"
  some(:say(remark)) = parse_from_caller("SAY {name} {tail}")?.request else panic("it's a SAY")
  words = Message.hear(number, name, remark).words()
  expect words == "HEAR {number} {name} {tail}"
  expect envelope.seal(name, "a key of sixteen", words).size <= 1200
}

test "the longest order is read unchanged, and the longest answer fits in a datagram" {
  (name, number, text) = ("n".repeat(32), 999_999_999_999_999, " x".repeat(500))
  body = "LEAVE {name} {number} routine 86400 {number} {text}"
  expect parse_from_caller(body)?.request is some(:leave(_, errand))
    and errand == Errand { until_ms: number, text }
  expect envelope.seal(name, "a key of sixteen", body).size <= 1200

  answer = Answer { at: Moment.from_ms(500_000_000_000_000), text }
  words = Message.standing(name, number, :done(answer)).words()
  expect words == "DONE {name} {number} 500000000000000 {text}"
  expect envelope.seal(name, "a key of sixteen", words).size <= 1200
}
