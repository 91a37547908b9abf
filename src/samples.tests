// Values that several modules' tests share.
import ./budget { Priority }
import ./drift { Drift }
import ./line { Call }
import ./terms { Terms }
import ./units { Name, Seconds }

pub fn at(time: Duration) -> Moment { Moment.epoch() + time }

// A short season: after a waking at time 0, there are ten check-ins to pay for.
pub const ten_hours = Terms {
  storage_ends: Moment.epoch() + 10h,
  interval_seconds: 3600,
  max_awake_seconds: 60,
  check_in_cost: 10,
  cost_per_second: 2,
  emergency_reserve: 120,
}

// This clock can't slow down any more, so a second of talk is priced at just its cost.
pub const slowest = Drift { ppm: -100_000 }

pub fn call(caller: Name, priority: Priority, seconds: Seconds) -> Call {
  Call { caller, number: 1, priority, seconds, ticket: 0 }
}
