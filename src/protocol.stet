// The words that the relay reads and writes. README.md describes them.
import ./shed { Report }
import ./units { Charge, Serial }

pub type FromController = check_in(Report)

pub type Refusal = malformed | try_again

pub type Message =
  | sleep(waking: Serial, ms: Int)
  | stale(waking: Serial, latest: Serial)
  | refused(Refusal)

fn serial(word: Str) -> Serial? { Serial.of(try word.parse_digits(10)) }

pub fn parse_from_controller(body: Str) -> FromController? {
  match body.split(' ').list() {
    ["CHECKIN", waking, charge] => :check_in(Report {
      waking: try serial(waking),
      charge: try Charge.of(try charge.parse_digits(10)),
    })
    else => none
  }
}

pub fn Message.words(self) -> Text {
  match self {
    :sleep(waking, ms) => "SLEEP {waking} {ms}"
    :stale(waking, latest) => "STALE {waking} {latest}"
    :refused(reason) => "REFUSED {reason.name}"
  }
}
