// When a controller should check in. Its slots are a whole number of intervals from the end of
// storage, so one falls on the end itself, and waking early or late never adds a check-in.
import ./drift { Drift }
import ./terms { Terms }
import ./units { Charge, seconds_per_day }

// The time from one waking to the next.
pub type Period = Int where 1 <= it <= seconds_per_day * 1500

// The number of whole intervals from the next slot to the end of storage, which is negative once
// storage is over. A waking counts as the slot that's nearest to it.
fn intervals_after_next(terms: Terms, now: Moment) -> Int {
  earliest = now.ms() + terms.interval_ms() / 2
  (terms.storage_ends.ms() - earliest).floor_div(terms.interval_ms())
}

pub fn ms_to_next_slot(terms: Terms, now: Moment) -> Period {
  claim terms.interval_seconds * 500 <= result < terms.interval_seconds * 1500

  terms.storage_ends.ms() - intervals_after_next(terms, now) * terms.interval_ms() - now.ms()
}

// The number of check-ins after the one at `now`, through the end of storage.
pub fn check_ins_left(terms: Terms, now: Moment) -> Size {
  spec next = now.ms() + ms_to_next_slot(terms, now)

  claim (result == 0) == (next > terms.storage_ends.ms())
  claim if result > 0 {
    next + (result - 1) * terms.interval_seconds * 1000 == terms.storage_ends.ms()
  }

  max(intervals_after_next(terms, now) + 1, 0)
}

// What's set aside at one waking is still enough at the next, even if that's early or late.
pub proof fn each_waking_uses_one_check_in(terms: Terms, now: Moment, later: Moment) {
  spec lateness = later.ms() - now.ms() - ms_to_next_slot(terms, now)

  require -terms.interval_seconds * 500 < lateness <= terms.interval_seconds * 500

  claim check_ins_left(terms, later) == max(check_ins_left(terms, now) - 1, 0)
}

// A waking at `later` leaves fewer check-ins to come than one at `now`, or isn't owed one at all.
pub spec fn is_a_later_slot(terms: Terms, now: Moment, later: Moment) -> Bool {
  if check_ins_left(terms, now) == 0 {
    later > terms.storage_ends
  } else {
    check_ins_left(terms, later) < check_ins_left(terms, now)
  }
}

// No clock that's allowed can wake a controller so early that it needs an extra check-in.
pub proof fn most_of_a_sleep_is_enough(terms: Terms, now: Moment, later: Moment) {
  claim if (later.ms() - now.ms()) * 5 >= ms_to_next_slot(terms, now) * 4 {
    is_a_later_slot(terms, now, later)
  }
}

// A battery that can't pay for every slot skips some, as few in a row as it can, to last until the
// end of storage.
pub fn ms_to_next_waking(terms: Terms, charge: Charge, now: Moment) -> Period {
  claim result >= ms_to_next_slot(terms, now)
  claim if charge >= check_ins_left(terms, now) * terms.check_in_cost {
    result == ms_to_next_slot(terms, now)
  }

  // One low reading on a cold night mustn't put a shed out of reach for weeks.
  claim result < seconds_per_day * 1000 + terms.interval_seconds * 500

  wanted = check_ins_left(terms, now)
  affordable = charge / terms.check_in_cost
  if affordable >= wanted { return ms_to_next_slot(terms, now) }
  slots_per_day = seconds_per_day / terms.interval_seconds
  stride = if affordable == 0 { slots_per_day } else { wanted.ceil_div(affordable) }
  ms_to_next_slot(terms, now) + (min(stride, slots_per_day) - 1) * terms.interval_ms()
}

// `missed` counts the check-ins that should have come by now, and haven't.
pub data Forecast { wakes_in_ms: Size, missed: Size }

// Predicts the next waking of a controller that was told to wake at `due`. One whose check-in goes
// unanswered tries again an interval later, by its own clock.
pub fn forecast(terms: Terms, drift: Drift, due: Moment, now: Moment) -> Forecast {
  grace_ms = terms.interval_ms() / 10
  late_ms = now.ms() - due.ms()
  retry_ms = drift.in_true_time(terms.interval_ms())
  missed = max((late_ms - grace_ms).ceil_div(retry_ms), 0)
  Forecast { wakes_in_ms: max(missed * retry_ms - late_ms, 0), missed }
}
