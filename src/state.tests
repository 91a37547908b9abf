import ./line { Wish }
import ./samples { at, ten_hours }
import ./shed { Report }

fn woken(waking: Int, charge: Int) -> Shed {
  var shed = Shed()
  shed.check_in(ten_hours, Report { waking, charge, clock: 0 }, Set(), at(0s))
  shed
}

test "the store refuses a change that charges a waking again, or forgets it" {
  expect charges_once(none, woken(2, 500))
  expect charges_once(woken(2, 500), woken(2, 500))
  expect charges_once(woken(2, 500), woken(3, 490))
  expect not charges_once(woken(2, 500), woken(2, 490))
  expect not charges_once(woken(2, 500), woken(1, 500))
  expect not charges_once(woken(2, 500), Shed())
  expect not charges_once(woken(2, 500), none)
}

// Ann is given a turn of this length at the shed's second waking.
fn talking(seconds: Int, time: Duration = 0s) -> Shed {
  var shed = Shed()
  shed.call("ann", Wish { number: 1, priority: :urgent, seconds }, at(time))
  shed.check_in(ten_hours, Report { waking: 2, charge: 500, clock: 0 }, Set(), at(time))
  shed
}

test "the store refuses a change that keeps a controller up longer, or moves its next waking" {
  expect sleeps_as_soon(none, talking(10)) and sleeps_as_soon(woken(1, 500), talking(10))
  expect sleeps_as_soon(talking(10), talking(10)) and sleeps_as_soon(talking(10), talking(9))
  expect not sleeps_as_soon(talking(10), talking(11))
  expect not sleeps_as_soon(talking(10), talking(10, 1m))
}
