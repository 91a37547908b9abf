// All that the relay knows about one shed, and the rules for changing it.
import server/store
import ./schedule { Period }
import ./terms { Terms }
import ./units { Charge, Serial }

// What a controller says when it checks in. `charge` is its battery's reading as it woke.
pub data Report { waking: Serial, charge: Charge }

// The latest time that the controller woke. `charge` is what's left once that has been paid for.
pub data Waking { number: Serial, charge: Charge, period_ms: Period }

pub type Shed { pub readonly waking: Waking? = none }

pub Shed is store.Row, Equal

pub fn Shed.new() -> Shed { Shed {} }

pub fn Shed.is_new_waking(self, number: Serial) -> Bool {
  claim result == (if @waking is some(latest) { number > latest.number } else { true })

  latest = @waking else return true
  number > latest.number
}

pub fn Shed.check_in(edit self, terms: Terms, report: Report, now: Moment) {
  // A repeated or late check-in changes nothing at all.
  claim if not (old self).is_new_waking(report.waking) { identical(self, old self) }

  // From now on, this check-in and all earlier ones count as repeats.
  claim @waking is some(latest) and latest.number >= report.waking

  if not @is_new_waking(report.waking) { return }

  // A battery that reads less than a check-in costs is as good as flat.
  charge = max(report.charge - terms.check_in_cost, 0)
  period_ms = schedule.ms_to_next_waking(terms, charge, now)
  @waking = Waking { number: report.waking, charge, period_ms }
}
