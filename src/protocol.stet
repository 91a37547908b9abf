// The words that the relay reads and writes. README.md describes them.
import ./shed { Report, SleepOrder }
import ./units { Charge, ClockReading, Serial }

pub type FromController = check_in(Report)

pub type Refusal = malformed | try_again

pub type Message = sleep(SleepOrder) | stale(waking: Serial, latest: Serial) | refused(Refusal)

fn serial(word: Str) -> Serial? { Serial.of(try word.parse_digits(10)) }

pub fn parse_from_controller(body: Str) -> FromController? {
  match body.split(' ').list() {
    ["CHECKIN", waking, charge, clock] => :check_in(Report {
      waking: try serial(waking),
      charge: try Charge.of(try charge.parse_digits(10)),
      clock: try ClockReading.of(try clock.parse_digits(10)),
    })
    else => none
  }
}

pub fn Message.words(self) -> Text {
  match self {
    :sleep(order) => "SLEEP {order.waking} {order.from} {order.until - order.from}"
    :stale(waking, latest) => "STALE {waking} {latest}"
    :refused(reason) => "REFUSED {reason.name}"
  }
}
