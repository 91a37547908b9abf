import ./samples { at, ten_hours }
import ./shed { Report }

fn woken(waking: Int, charge: Int) -> Shed {
  var shed = Shed()
  shed.check_in(ten_hours, Report { waking, charge, clock: 0 }, Set(), at(0s))
  shed
}

test "the store refuses a change that charges a waking again, or forgets it" {
  expect charges_once(none, woken(2, 500))
  expect charges_once(woken(2, 500), woken(2, 500))
  expect charges_once(woken(2, 500), woken(3, 490))
  expect not charges_once(woken(2, 500), woken(2, 490))
  expect not charges_once(woken(2, 500), woken(1, 500))
  expect not charges_once(woken(2, 500), Shed())
  expect not charges_once(woken(2, 500), none)
}
