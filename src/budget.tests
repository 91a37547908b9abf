import ./samples { ten_hours }

test "each kind of call can have just the layers that are open to it" {
  // The check-in costs 10, the ten after it cost 100, the reserve is 120, and a second costs 2.
  (reading, urgent, routine) =
    each((0, 0, 0), (111, 0, 0), (112, 1, 0), (231, 60, 0), (232, 61, 1), (1230, 560, 500))
  budget = Budget(ten_hours, reading, 10, none)
  expect budget.seconds_left(:urgent) == urgent and budget.seconds_left(:routine) == routine
}

test "urgent talk uses up the spare charge before the reserve" {
  var budget = Budget(ten_hours, 250, 10, none)
  budget.spend(:urgent, 10)
  expect budget.seconds_now(:routine) == 0 and budget.seconds_now(:urgent) == 60
}

// This has 1,000 wakings, with two seconds of spare charge for each.
fn long_season() -> Budget { Budget(ten_hours, 10_000 + 120 + 4000, 999, none) }

test "a new shed has a day's allowance, which doesn't limit urgent callers" {
  expect long_season().seconds_now(:routine) == 48
  expect long_season().seconds_now(:urgent) == 2060
}

test "allowance that isn't used is saved up" {
  var budget = long_season()
  for left in reverse 899..999 { budget = Budget(ten_hours, budget.charge, left, budget) }
  expect 190 <= budget.seconds_now(:routine) <= 248
}

test "callers who take all they can still find time in spring, and leave just the reserve" {
  var budget = long_season(), late_seconds = 0
  for left in reverse 0..999 {
    budget = Budget(ten_hours, budget.charge, left, budget)
    seconds = budget.seconds_now(:routine)
    budget.spend(:routine, seconds)
    if left < 100 { late_seconds += seconds }
  }

  expect late_seconds >= 195 and budget.charge == 120
}
