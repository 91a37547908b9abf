// The words that the relay reads and writes. README.md describes them.
import ./budget { Priority }
import ./line { Wish }
import ./shed { Outlook, Report, SleepOrder, Standing }
import ./units { Charge, ClockReading, Name, Seconds, Serial }

pub type FromController = check_in(Report)

// Each of a caller's requests is about one shed.
pub data FromCaller { shed: Name, request: Request }
pub type Request = status | call(Wish) | hang_up(number: Serial)

pub type Refusal = malformed | no_such_shed | not_allowed | too_long | try_again

pub type Message =
  | sleep(SleepOrder)
  | stale(waking: Serial, latest: Serial)
  | status(shed: Name, outlook: Outlook?)
  | standing(shed: Name, number: Serial, standing: Standing)
  | refused(Refusal)

fn serial(word: Str) -> Serial? { Serial.of(try word.parse_digits(10)) }

pub fn parse_from_controller(body: Str) -> FromController? {
  match body.split(' ').list() {
    ["CHECKIN", waking, charge, clock] => :check_in(Report {
      waking: try serial(waking),
      charge: try Charge.of(try charge.parse_digits(10)),
      clock: try ClockReading.of(try clock.parse_digits(10)),
    })
    else => none
  }
}

pub fn parse_from_caller(body: Str) -> FromCaller? {
  words = body.split(' ').list()
  request = match words {
    ["STATUS", _] => Request.status
    ["CALL", _, number, priority, seconds] => :call(Wish {
      number: try serial(number),
      priority: try Priority.from_name(priority),
      seconds: try Seconds.of(try seconds.parse_digits(10)),
    })
    ["HANGUP", _, number] => :hang_up(try serial(number))
    else => return none
  }

  FromCaller { shed: try Name.of(words[1]), request }
}

fn describe_outlook(outlook: Outlook?) -> Text {
  Outlook { forecast, drift, budget } = outlook else return "unheard"
  drift_ppm = if drift.ppm is some(ppm) { "{ppm}" } else { "unknown" }
  "wakes_in_ms={forecast.wakes_in_ms} missed={forecast.missed} drift_ppm={drift_ppm}"
    + " charge={budget.charge} urgent_seconds={budget.seconds_left(:urgent)}"
    + " routine_seconds={budget.seconds_left(:routine)}"
}

pub fn Message.words(self) -> Text {
  match self {
    :sleep(order) => "SLEEP {order.waking} {order.from} {order.until - order.from}"
    :stale(waking, latest) => "STALE {waking} {latest}"
    :status(shed, outlook) => "SHED {shed} {describe_outlook(outlook)}"
    :standing(shed, number, standing) => match standing {
      :waiting(place, outlook) => "WAITING {shed} {number} {place} {describe_outlook(outlook)}"
      :turn(span) => "TURN {shed} {number} {span.starts_in_ms} {span.lasts_ms}"
      :ended(ending) => "ENDED {shed} {number} {ending.name}"
    }
    :refused(reason) => "REFUSED {reason.name}"
  }
}
