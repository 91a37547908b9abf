// What a battery can afford at one waking. Its charge has three layers. At the bottom is what's set
// aside for check-ins, above that is the emergency reserve, and the rest is spare. Talk is always
// paid for from the top.
import server/store
import ./drift { Drift, slowest_speed }
import ./terms { Terms }
import ./units { Charge, Cost, Seconds, seconds_per_day }

pub type Priority = urgent | routine

// A waking's share of the spare charge may be far less than a unit, so it's counted in millionths.
const million = 1_000_000

type Millionths = Int where 0 <= it < million

// `allowance` is the part of the spare charge that routine callers may have by now. It keeps a
// talkative October from leaving nothing for March.
pub type Budget {
  pub readonly charge: Charge,
  pub readonly set_aside: Int,
  pub readonly reserve: Charge,
  pub readonly cost_per_second: Cost,
  pub readonly allowance: Charge,
  allowance_fraction: Millionths = 0,
  pub readonly drift: Drift = Drift {},  // the estimate that this waking's turns are timed by
  reading: Charge? = none,               // none if it was saved by a release that didn't keep it
} where set_aside >= 0

pub Budget is store.Row, Equal

// Pays for a check-in, and draws up the budget for its waking. The allowance is what the last
// waking left of it, and this one's even share of the rest. A season begins with a day's shares.
pub fn Budget.new(
  terms: Terms,
  reading: Charge,
  check_ins_left: Size,
  drift: Drift,
  last: Budget?,
) -> Budget {
  claim result.charge == max(reading - terms.check_in_cost, 0)
  claim result.set_aside == check_ins_left * terms.check_in_cost
  claim result.reserve == terms.emergency_reserve
  claim result.cost_per_second == terms.cost_per_second and result.drift == drift

  // A battery that reads less than a check-in costs is as good as flat.
  charge = max(reading - terms.check_in_cost, 0)
  set_aside = check_ins_left * terms.check_in_cost
  spare = max(charge - set_aside - terms.emergency_reserve, 0)

  // What's set aside only goes down within a season, so a rise means that the config has a new one.
  carried = if last is some(was) and set_aside <= was.set_aside {
    some(was.allowance_millionths())
  } else {
    none
  }

  unused = min(carried else 0, spare * million)
  wakings = check_ins_left + 1
  shares = if carried is none { min(seconds_per_day / terms.interval_seconds, wakings) } else { 1 }

  // One reading can't tell a glitch from a fresh battery, so shares go by the lower of two.
  rise = max(reading - (last?.reading else reading), 0)
  unreleased = max((spare - rise) * million - unused, 0)
  released = unreleased.mul_div(shares, wakings, :floor) else never
  Budget {
    charge,
    set_aside,
    reserve: terms.emergency_reserve,
    cost_per_second: terms.cost_per_second,
    allowance: (unused + released) / million,
    allowance_fraction: (unused + released) % million,
    drift,
    reading,
  }
}

fn Budget.allowance_millionths(self) -> Int { @allowance * million + @allowance_fraction }

// The controller times its talk by its own clock, which may have slowed since it was last measured.
// So talk is priced as if the clock were at its slowest. What that overcharges is back in the
// battery's next reading.
fn Budget.price(self, seconds: Size) -> Size {
  claim result == price_of(seconds, @cost_per_second, @drift)

  (seconds * @cost_per_second * @drift.speed()).ceil_div(slowest_speed)
}

pub spec fn price_of(seconds: Int, cost_per_second: Cost, drift: Drift) -> Int {
  opaque

  (seconds * cost_per_second * drift.speed()).ceil_div(slowest_speed)
}

pub proof fn prices_add_up(a: Int, b: Int, cost: Cost, drift: Drift) {
  claim 0 <= price_of(a, cost, drift) + price_of(b, cost, drift) - price_of(a + b, cost, drift) <= 1
}

// A true second is at least 900 ms on the controller's clock.
pub proof fn price_covers_any_clock(seconds: Int, cost: Cost, drift: Drift) {
  require 0 <= seconds <= seconds_per_day

  claim drift.on_clock(seconds * 1000) * cost <= price_of(seconds, cost, drift) * 900
}

// The most talk that this much charge pays for.
fn Budget.seconds_for(self, charge: Charge) -> Size {
  claim every seconds: Int {
    (seconds <= result) == (price_of(seconds, @cost_per_second, @drift) <= charge)
  }

  charge * slowest_speed / (@cost_per_second * @drift.speed())
}

// The charge that this kind of call has to leave in the battery.
fn Budget.floor(self, priority: Priority) -> Int {
  match priority {
    :urgent => @set_aside
    :routine => @set_aside + @reserve
  }
}

// All the talk of this kind that the battery can pay for in the rest of the season.
pub fn Budget.seconds_left(self, priority: Priority) -> Size {
  claim every seconds: Seconds {
    (seconds <= result)
      == (price_of(seconds, @cost_per_second, @drift) <= @charge - @floor(priority))
  }

  @seconds_for(max(@charge - @floor(priority), 0))
}

// How much of that may be had at this waking.
pub fn Budget.seconds_now(self, priority: Priority) -> Size {
  match priority {
    :urgent => @seconds_left(priority)
    :routine => min(@seconds_left(priority), @seconds_for(@allowance))
  }
}

pub spec fn Budget.has_layers_of(self, other: Budget) -> Bool {
  @set_aside == other.set_aside
    and @reserve == other.reserve
    and @cost_per_second == other.cost_per_second
    and @drift == other.drift
}

// The prices of a waking's urgent and routine talk are rounded up apart.
pub spec fn Budget.has_paid_for(self, seconds: Int, charge_before: Int) -> Bool {
  0 <= charge_before - @charge - price_of(seconds, @cost_per_second, @drift) <= 1
}

// `counted` of the seconds came out of the allowance at an earlier waking, and only need the
// charge.
pub fn Budget.spend(edit self, priority: Priority, seconds: Size, counted: Size = 0) {
  require seconds <= @seconds_left(priority) and 0 <= seconds - counted <= @seconds_now(priority)

  claim @charge == old @charge - price_of(seconds, @cost_per_second, @drift)
  claim if seconds == 0 { @charge == old @charge }
  claim if seconds > 0 { @charge >= @set_aside }
  claim if seconds > 0 and priority is :routine { @charge >= @set_aside + @reserve }
  claim @has_layers_of(old self)

  @charge -= @price(seconds)
  if priority is :routine { @allowance -= @price(seconds - counted) }
}
