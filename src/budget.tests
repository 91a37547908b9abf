import ./samples { slowest, ten_hours }

test "each kind of call can have just the layers that are open to it" {
  // The check-in costs 10, the ten after it cost 100, the reserve is 120, and a second costs 2.
  (reading, urgent, routine) =
    each((0, 0, 0), (111, 0, 0), (112, 1, 0), (231, 60, 0), (232, 61, 1), (1230, 560, 500))
  budget = Budget(ten_hours, reading, 10, slowest, none)
  expect budget.seconds_left(:urgent) == urgent and budget.seconds_left(:routine) == routine
}

test "urgent talk uses up the spare charge before the reserve" {
  var budget = Budget(ten_hours, 250, 10, slowest, none)
  budget.spend(:urgent, 10)
  expect budget.seconds_now(:routine) == 0 and budget.seconds_now(:urgent) == 60
}

test "talk is priced for a clock that slows from its estimate to a tenth slow" {
  // Ninety true seconds cost 180.
  (ppm, price) = each((-100_000, 180), (0, 200), (1, 201), (100_000, 220))
  var budget = Budget(ten_hours, 110 + price, 10, Drift { ppm }, none)
  expect budget.seconds_now(:urgent) == 90
  expect Budget(ten_hours, 109 + price, 10, Drift { ppm }, none).seconds_now(:urgent) == 89
  budget.spend(:urgent, 90)
  expect budget.charge == 100
}

// This has 1,000 wakings, with two seconds of spare charge for each.
fn long_season() -> Budget { Budget(ten_hours, 10_000 + 120 + 4000, 999, slowest, none) }

test "a new shed has a day's allowance, which doesn't limit urgent callers" {
  expect long_season().seconds_now(:routine) == 48
  expect long_season().seconds_now(:urgent) == 2060
}

test "allowance that isn't used is saved up" {
  var budget = long_season()
  for left in reverse 899..999 {
    budget = Budget(ten_hours, budget.charge, left, slowest, budget)
  }

  expect 190 <= budget.seconds_now(:routine) <= 248
}

test "callers who take all they can still find time in spring, and leave just the reserve" {
  var budget = long_season(), late_seconds = 0
  for left in reverse 0..999 {
    budget = Budget(ten_hours, budget.charge, left, slowest, budget)
    seconds = budget.seconds_now(:routine)
    budget.spend(:routine, seconds)
    if left < 100 { late_seconds += seconds }
  }

  expect late_seconds >= 195 and budget.charge == 120
}

test "spare charge is released though a waking's share is less than one unit" {
  // This has 5,000 wakings, and 500 seconds to share among them.
  var budget = Budget(ten_hours, 50_000 + 120 + 1000, 4999, slowest, none)
  for left in reverse 2500..4999 {
    budget = Budget(ten_hours, budget.charge, left, slowest, budget)
  }

  expect budget.seconds_now(:routine) == 251
}

type Spare = Int where 0 <= it <= 100_000
type Wakings = Int where 24 <= it <= 3000

test "at each waking, what has been released is within a unit of an even share" (
  spare: Spare,
  wakings: Wakings,
) {
  var budget = Budget(ten_hours, wakings * 10 + 120 + spare, wakings - 1, slowest, none)
  for passed in 1..wakings {
    budget = Budget(ten_hours, budget.charge, wakings - 1 - passed, slowest, budget)

    // A day's 24 shares come at once, and the rest is spread over the later wakings.
    at_once = F64(spare * 24) / F64(wakings)
    even = at_once + (F64(spare) - at_once) * F64(passed) / F64(wakings - 1)
    expect even - 1.01 < F64(budget.allowance) < even + 0.01
  }

  expect budget.allowance == spare
}

test "a new season is paced, though its battery went in before the config was changed" {
  reading = 10_000 + 120 + 4000
  after_storage = Budget(ten_hours, reading, 0, slowest, long_season())
  budget = Budget(ten_hours, reading, 999, slowest, after_storage)
  expect budget.seconds_now(:routine) == 48
}

// The earlier season was given up or extended with `old_left` check-ins to go, and nobody talked.
test "however the last season ended, greedy callers find their share in the new one's second half" (
  old_spare: Spare,
  old_left: u8,
  spare: Spare,
) {
  var budget = Budget(ten_hours, 3000 + 120 + old_spare, 299, slowest, none)
  for left in reverse Int(old_left)..299 {
    budget = Budget(ten_hours, budget.charge, left, slowest, budget)
  }

  var reading = 10_000 + 120 + spare, late_seconds = 0
  for left in reverse 0..1000 {
    budget = Budget(ten_hours, reading, left, slowest, budget)
    seconds = budget.seconds_now(:routine)
    budget.spend(:routine, seconds)
    reading = budget.charge
    if left < 500 { late_seconds += seconds }
  }

  // That's half of what's left after the first day's shares, at two units a second.
  expect late_seconds >= spare * 976 / 1000 / 4
}

// After so many true readings, there's one that's too high by this much.
type Excess = Int where 0 <= it <= 999_999_000_000
type Glitches = List<(u8, Excess)> where it.size <= 3

test "high readings that don't come two in a row give routine callers nothing more" (
  spare: Spare,
  glitches: Glitches,
  is_greedy: Bool,
) {
  reading = 10_000 + 120 + spare
  readings = glitches.flat_map(((gap, excess)) => {
    List.filled(gap, reading) + [reading + excess, reading]
  })

  // The twin's battery always reads true.
  var budget = Budget(ten_hours, reading, 999, slowest, none), twin = budget
  for passed, heard in readings {
    budget = Budget(ten_hours, heard, 998 - passed, slowest, budget)
    twin = Budget(ten_hours, reading, 998 - passed, slowest, twin)
    seconds = twin.seconds_now(:routine)
    expect budget.seconds_now(:routine) == seconds and budget.allowance == twin.allowance
    if is_greedy {
      budget.spend(:routine, seconds)
      twin.spend(:routine, seconds)
    }
  }
}

test "a share is of the lower of two readings, and what's saved up goes by the new one" {
  // With 999 wakings to come, a spare charge of 1,099 has a share of 1 above the 100 saved up.
  tight = 9990 + 120 + 1099
  (earlier, reading, allowance) = each<(Charge?, Charge, Charge)>(
    (tight, tight, 101),
    (tight, tight + 999, 101),
    (tight + 999, tight, 101),
    (tight + 999, tight + 1998, 102),
    (none, tight + 1998, 103),
    (0, tight, 100),
    (tight, 9990 + 120 + 40, 40),
  )
  last = Budget { ..long_season(), allowance: 100, allowance_fraction: 0, reading: earlier }
  expect Budget(ten_hours, reading, 998, slowest, last).allowance == allowance
}
