import ./line { Wish }
import ./orders { Answer, Errand }
import ./samples { at, ten_hours }
import ./shed { Report }

fn woken(waking: Int, charge: Int) -> Shed {
  var shed = Shed()
  shed.check_in(ten_hours, Report { waking, charge, clock: 0 }, Set(), at(0s))
  shed
}

test "the store refuses a change that charges a waking again, or forgets it" {
  expect charges_once(none, woken(2, 500))
  expect charges_once(woken(2, 500), woken(2, 500))
  expect charges_once(woken(2, 500), woken(3, 490))
  expect not charges_once(woken(2, 500), woken(2, 490))
  expect not charges_once(woken(2, 500), woken(1, 500))
  expect not charges_once(woken(2, 500), Shed())
  expect not charges_once(woken(2, 500), none)
}

// Ann is given a turn of this length at the shed's second waking.
fn talking(seconds: Int, time: Duration = 0s) -> Shed {
  var shed = Shed()
  shed.call("ann", Wish { number: 1, priority: :urgent, seconds }, at(time))
  shed.check_in(ten_hours, Report { waking: 2, charge: 500, clock: 0 }, Set(), at(time))
  shed
}

test "the store refuses a change that keeps a controller up longer, or moves its next waking" {
  expect sleeps_as_soon(none, talking(10)) and sleeps_as_soon(woken(1, 500), talking(10))
  expect sleeps_as_soon(talking(10), talking(10)) and sleeps_as_soon(talking(10), talking(9))
  expect not sleeps_as_soon(talking(10), talking(11))
  expect not sleeps_as_soon(talking(10), talking(10, 1m))
}

// Bo's order at each stage of its life.
fn with_order(stage: Str, number: Int = 1) -> Shed {
  var shed = Shed()
  wish = Wish { number, priority: :routine, seconds: 5 }
  shed.leave_order("bo", wish, Errand { until_ms: 60_000, text: "vent 40" }, at(0s))
  if stage is "begun" | "unconfirmed" | "done" {
    shed.check_in(ten_hours, Report { waking: 1, charge: 500, clock: 0 }, Set(), at(0s))
    shed.catch_up(at(0s))
  }

  if stage is "cancelled" | "unconfirmed" { shed.hang_up("bo", number, at(0s)) }
  if stage is "done" {
    shed.answer_order("bo", number, Answer { at: at(0s), text: "vent at 40" })
  }

  shed.catch_up(at(if stage is "expired" { 1m } else { 0s }))
  shed
}

test "the store refuses a change that gives an order back a turn" {
  var tried = with_order("begun")
  tried.catch_up(at(5s))
  expect moves_orders_on(with_order("begun"), tried)
  expect not moves_orders_on(tried, with_order("begun"))
}

test "the store refuses a change that reopens an order, or calls off one that may have been sent" {
  stages: List<Text> = ["waiting", "begun", "unconfirmed", "done", "cancelled", "expired"]
  (stage, allowed) = each(
    ("waiting", "waiting begun unconfirmed done cancelled expired"),
    ("begun", "begun unconfirmed done"),
    ("unconfirmed", "unconfirmed done"),
    ("done", "done"),
    ("cancelled", "cancelled"),
    ("expired", "expired"),
  )
  was = with_order(stage)
  expect stages.filter(later => moves_orders_on(was, with_order(later))).join(" ") == allowed
  expect moves_orders_on(none, was) and moves_orders_on(was, with_order("waiting", 2))
  expect not moves_orders_on(was, with_order(stage, 0))
  expect not moves_orders_on(was, Shed()) and not moves_orders_on(was, none)
}
