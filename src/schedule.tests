import ./samples { at, ten_hours }

test check_ins_left {
  ten_hours, at(0s)        => 10
  ten_hours, at(30m)       => 10
  ten_hours, at(31m)       => 9
  ten_hours, at(9h)        => 1
  ten_hours, at(9h + 59m)  => 0
  ten_hours, at(24h * 365) => 0
}

test "a waking that's early or late is aimed back at the slots" {
  expect ms_to_next_waking(ten_hours, 1000, at(1h)) == 60m.ms()
  expect ms_to_next_waking(ten_hours, 1000, at(55m)) == 65m.ms()
  expect ms_to_next_waking(ten_hours, 1000, at(65m)) == 55m.ms()
  expect ms_to_next_waking(ten_hours, 0, at(20h + 5m)) == 55m.ms()
}

test "a weak battery sleeps longer, but is still heard from each day" {
  expect ms_to_next_waking(ten_hours, 100, at(0s)) == 1h.ms()
  expect ms_to_next_waking(ten_hours, 99, at(0s)) == 2h.ms()
  expect ms_to_next_waking(ten_hours, 20, at(0s)) == 5h.ms()
  expect ms_to_next_waking(ten_hours, 9, at(0s)) == 24h.ms()
  expect ms_to_next_waking(ten_hours, 10, at(-1000h)) == 24h.ms()
}

test "a weak battery makes its last check-in at the end of storage" {
  var charge = each(10..=100), now = at(0s)
  while now < ten_hours.storage_ends {
    now += Duration.from_ms(ms_to_next_waking(ten_hours, charge, now))
    charge -= ten_hours.check_in_cost
    expect charge >= 0
  }

  expect now == ten_hours.storage_ends
}

test forecast {
  ten_hours, Drift {}, at(5h), at(0s)       => Forecast { wakes_in_ms: 18_000_000, missed: 0 }
  ten_hours, Drift {}, at(1h), at(66m)      => Forecast { wakes_in_ms: 0, missed: 0 }
  ten_hours, Drift {}, at(1h), at(67m)      => Forecast { wakes_in_ms: 3_180_000, missed: 1 }
  ten_hours, Drift {}, at(1h), at(3h + 10m) => Forecast { wakes_in_ms: 3_000_000, missed: 3 }
}
