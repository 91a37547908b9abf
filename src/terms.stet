// What the grower says about one shed's season and battery.
import json { Json }
import ./units { Charge, Cost, Seconds, seconds_per_day }

pub type Interval = Int where 10 <= it <= seconds_per_day

pub data Terms is Json {
  storage_ends: Moment,
  interval_seconds: Interval,  // the usual time between check-ins
  max_awake_seconds: Seconds,  // the most talk at one waking
  check_in_cost: Cost,         // for one check-in, and the sleep that follows it
  cost_per_second: Cost,       // for staying awake to talk
  emergency_reserve: Charge,
}
  where max_awake_seconds * 2 < interval_seconds,
    "max_awake_seconds must be less than half of interval_seconds"

pub fn Terms.interval_ms(self) -> Int { @interval_seconds * 1000 }
