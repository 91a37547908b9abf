// The words that the relay reads and writes. README.md describes them.
import ./budget { Priority }
import ./line { Wish }
import ./orders { Errand }
import ./shed { Outlook, Report, SleepPlan, Standing }
import ./units { Charge, ClockReading, Name, Seconds, Serial, Speech, UnixMs }

// One side of an exchange. In a live call, the relay doesn't look at `sequence` or `text`, and
// passes on each copy.
pub data Remark { call: Serial, sequence: Serial, text: Speech }

// An order is a single remark.
pub const order_sequence = 1

pub type FromController = check_in(Report) | reply(caller: Name, remark: Remark)

// Each of a caller's requests is about one shed.
pub data FromCaller { shed: Name, request: Request }

pub type Request =
  | status
  | call(Wish)
  | leave(Wish, Errand)
  | say(Remark)
  | ask(number: Serial)
  | hang_up(number: Serial)

pub type Refusal = malformed | no_such_shed | not_allowed | too_long | expired | try_again

pub type Message =
  | sleep(SleepPlan)
  | stale(waking: Serial, latest: Serial)
  | status(shed: Name, outlook: Outlook?)
  | standing(shed: Name, number: Serial, standing: Standing)
  | hear(waking: Serial, caller: Name, remark: Remark)
  | answer(shed: Name, remark: Remark)
  | refused(Refusal)

fn serial(word: Str) -> Serial? { Serial.of(try word.parse_digits(10)) }

fn parse_remark(words: [Str]) -> Remark? {
  [call, sequence, ..] = words else return none
  Remark {
    call: try serial(call),
    sequence: try serial(sequence),
    text: try Speech.of(words[2..].join(" ")),
  }
}

fn parse_wish(number: Str, priority: Str, seconds: Str) -> Wish? {
  Wish {
    number: try serial(number),
    priority: try Priority.from_name(priority),
    seconds: try Seconds.of(try seconds.parse_digits(10)),
  }
}

fn parse_errand(words: [Str]) -> Errand? {
  [until, ..] = words else return none
  Errand {
    until_ms: try UnixMs.of(try until.parse_digits(10)),
    text: try Speech.of(words[1..].join(" ")),
  }
}

pub fn parse_from_controller(body: Str) -> FromController? {
  words = body.split(' ').list()
  match words {
    ["CHECKIN", waking, charge, clock] => :check_in(Report {
      waking: try serial(waking),
      charge: try Charge.of(try charge.parse_digits(10)),
      clock: try ClockReading.of(try clock.parse_digits(10)),
    })
    ["REPLY", caller, ..] => :reply(try Name.of(caller), try parse_remark(words[2..]))
    else => none
  }
}

pub fn parse_from_caller(body: Str) -> FromCaller? {
  words = body.split(' ').list()
  request = match words {
    ["STATUS", _] => Request.status
    ["CALL", _, number, priority, seconds] => :call(try parse_wish(number, priority, seconds))
    ["LEAVE", _, number, priority, seconds, ..] =>
      :leave(try parse_wish(number, priority, seconds), try parse_errand(words[5..]))
    ["SAY", _, ..] => :say(try parse_remark(words[2..]))
    ["ASK", _, number] => :ask(try serial(number))
    ["HANGUP", _, number] => :hang_up(try serial(number))
    else => return none
  }

  FromCaller { shed: try Name.of(words[1]), request }
}

fn describe_outlook(outlook: Outlook?) -> Text {
  Outlook { forecast, drift, budget } = outlook else return "unheard"
  drift_ppm = if drift.ppm is some(ppm) { "{ppm}" } else { "unknown" }
  "wakes_in_ms={forecast.wakes_in_ms} missed={forecast.missed} drift_ppm={drift_ppm}"
    + " charge={budget.charge} urgent_seconds={budget.seconds_left(:urgent)}"
    + " routine_seconds={budget.seconds_left(:routine)}"
}

fn Remark.words(self) -> Text { "{@call} {@sequence} {@text}" }

pub fn Message.words(self) -> Text {
  match self {
    :sleep(plan) => "SLEEP {plan.waking} {plan.from} {plan.until - plan.from}"
    :stale(waking, latest) => "STALE {waking} {latest}"
    :status(shed, outlook) => "SHED {shed} {describe_outlook(outlook)}"
    :standing(shed, number, standing) => match standing {
      :waiting(place, outlook) => "WAITING {shed} {number} {place} {describe_outlook(outlook)}"
      :turn(span) => "TURN {shed} {number} {span.starts_in_ms} {span.lasts_ms}"
      :ended(ending) => "ENDED {shed} {number} {ending.name}"
      :done(answer) => "DONE {shed} {number} {answer.at.ms()} {answer.text}"
    }
    :hear(waking, caller, remark) => "HEAR {waking} {caller} {remark.words()}"
    :answer(shed, remark) => "ANSWER {shed} {remark.words()}"
    :refused(reason) => "REFUSED {reason.name}"
  }
}
