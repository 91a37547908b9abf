// What a battery can afford at one waking. Its charge has three layers. At the bottom is what's set
// aside for check-ins, above that is the emergency reserve, and the rest is spare. Talk is always
// paid for from the top.
import server/store
import ./terms { Terms }
import ./units { Charge, Cost, seconds_per_day }

pub type Priority = urgent | routine

// `allowance` is the part of the spare charge that routine callers may have by now. It keeps a
// talkative October from leaving nothing for March.
pub type Budget {
  pub readonly charge: Charge,
  pub readonly set_aside: Int,
  pub readonly reserve: Charge,
  pub readonly cost_per_second: Cost,
  pub readonly allowance: Charge,
} where set_aside >= 0

pub Budget is store.Row, Equal

// Pays for a check-in, and draws up the budget for its waking. The allowance is what the last
// waking left of it, and this one's even share of the rest. A new shed begins with a day's shares.
pub fn Budget.new(terms: Terms, reading: Charge, check_ins_left: Size, last: Budget?) -> Budget {
  claim result.charge == max(reading - terms.check_in_cost, 0)
  claim result.set_aside == check_ins_left * terms.check_in_cost
  claim result.reserve == terms.emergency_reserve
  claim result.cost_per_second == terms.cost_per_second

  // A battery that reads less than a check-in costs is as good as flat.
  charge = max(reading - terms.check_in_cost, 0)
  set_aside = check_ins_left * terms.check_in_cost
  spare = max(charge - set_aside - terms.emergency_reserve, 0)
  unused = min(last?.allowance else 0, spare)
  wakings = check_ins_left + 1
  shares = if last is none { min(seconds_per_day / terms.interval_seconds, wakings) } else { 1 }
  Budget {
    charge,
    set_aside,
    reserve: terms.emergency_reserve,
    cost_per_second: terms.cost_per_second,
    allowance: unused + (spare - unused) * shares / wakings,
  }
}

// The charge that this kind of call has to leave in the battery.
fn Budget.floor(self, priority: Priority) -> Int {
  match priority {
    :urgent => @set_aside
    :routine => @set_aside + @reserve
  }
}

// All the talk of this kind that the battery can pay for in the rest of the season.
pub fn Budget.seconds_left(self, priority: Priority) -> Size {
  max(@charge - @floor(priority), 0) / @cost_per_second
}

// How much of that may be had at this waking.
pub fn Budget.seconds_now(self, priority: Priority) -> Size {
  match priority {
    :urgent => @seconds_left(priority)
    :routine => min(@seconds_left(priority), @allowance / @cost_per_second)
  }
}

pub spec fn Budget.has_layers_of(self, other: Budget) -> Bool {
  @set_aside == other.set_aside
    and @reserve == other.reserve
    and @cost_per_second == other.cost_per_second
}

pub fn Budget.spend(edit self, priority: Priority, seconds: Size) {
  require seconds <= @seconds_now(priority)

  claim @charge == old @charge - seconds * @cost_per_second
  claim if seconds > 0 { @charge >= @set_aside }
  claim if seconds > 0 and priority is :routine { @charge >= @set_aside + @reserve }
  claim @has_layers_of(old self)

  cost = seconds * @cost_per_second
  @charge -= cost
  if priority is :routine { @allowance -= cost }
}
