// The words that the relay reads and writes. README.md describes them.
import ./shed { Outlook, Report, SleepOrder }
import ./units { Charge, ClockReading, Name, Serial }

pub type FromController = check_in(Report)

// Each of a caller's requests is about one shed.
pub data FromCaller { shed: Name, request: Request }
pub type Request = status

pub type Refusal = malformed | no_such_shed | try_again

pub type Message =
  | sleep(SleepOrder)
  | stale(waking: Serial, latest: Serial)
  | status(shed: Name, outlook: Outlook?)
  | refused(Refusal)

fn serial(word: Str) -> Serial? { Serial.of(try word.parse_digits(10)) }

pub fn parse_from_controller(body: Str) -> FromController? {
  match body.split(' ').list() {
    ["CHECKIN", waking, charge, clock] => :check_in(Report {
      waking: try serial(waking),
      charge: try Charge.of(try charge.parse_digits(10)),
      clock: try ClockReading.of(try clock.parse_digits(10)),
    })
    else => none
  }
}

pub fn parse_from_caller(body: Str) -> FromCaller? {
  words = body.split(' ').list()
  request = match words {
    ["STATUS", _] => Request.status
    else => return none
  }

  FromCaller { shed: try Name.of(words[1]), request }
}

fn describe_outlook(outlook: Outlook) -> Text {
  Outlook { forecast, drift, budget } = outlook
  drift_ppm = if drift.ppm is some(ppm) { "{ppm}" } else { "unknown" }
  "wakes_in_ms={forecast.wakes_in_ms} missed={forecast.missed} drift_ppm={drift_ppm}"
    + " charge={budget.charge} urgent_seconds={budget.seconds_left(:urgent)}"
    + " routine_seconds={budget.seconds_left(:routine)}"
}

pub fn Message.words(self) -> Text {
  match self {
    :sleep(order) => "SLEEP {order.waking} {order.from} {order.until - order.from}"
    :stale(waking, latest) => "STALE {waking} {latest}"
    :status(shed, some(outlook)) => "SHED {shed} {describe_outlook(outlook)}"
    :status(shed, none) => "SHED {shed} unheard"
    :refused(reason) => "REFUSED {reason.name}"
  }
}
