import ./budget { Priority }
import ./samples { at, ten_hours }

// These helpers have the controller's clock keep true time, and use one call for each caller.
fn Shed.wake(edit self, waking: Serial, charge: Charge, time: Duration) {
  @check_in(ten_hours, Report { waking, charge, clock: time.ms() }, Set(), at(time))
}

fn Shed.ring(edit self, caller: Name, priority: Priority, seconds: Int, time: Duration = 0s) {
  @call(caller, Wish { number: 1, priority, seconds }, at(time))
}

fn Shed.news(self, caller: Name, time: Duration) -> Standing {
  @standing(ten_hours, caller, 1, at(time))
}

fn turn(starts_in: Duration, lasts: Duration) -> Standing {
  :turn(Span { starts_in_ms: starts_in.ms(), lasts_ms: lasts.ms() })
}

test "the controller stays awake for the calls that fit, and the rest wait for its next waking" {
  var shed = Shed()
  shed.ring("ann", :routine, 30)
  shed.ring("bo", :routine, 30)
  shed.ring("cy", :urgent, 20)
  shed.wake(1, 1000, 0s)
  expect shed.sleep_order() == SleepOrder { waking: 1, from: 50_000, until: 3_600_000 }
  expect shed.waking?.budget.charge == 890
  expect shed.news("cy", 0s) == turn(0s, 20s) and shed.news("ann", 0s) == turn(20s, 30s)
  expect shed.news("bo", 0s) is :waiting(1, _)

  shed.wake(2, 890, 1h)
  expect shed.news("bo", 1h) == turn(0s, 30s) and shed.news("ann", 1h) == :ended(:over)
}

test "a repeated check-in costs nothing and lets nobody new in, even with other readings" {
  var shed = Shed()
  shed.ring("ann", :routine, 30)
  shed.wake(5, 1000, 0s)
  shed.ring("bo", :routine, 30, 1s)
  before = copy shed
  shed.wake(each(4, 5), each(0, 1000, 9000), each(2s, 1h))
  expect shed == before
}

test "a call that the battery can never afford is ended, and holds nobody up" {
  var shed = Shed()
  shed.ring("ann", :routine, 11)
  shed.ring("bo", :routine, 10)
  shed.wake(1, 250, 0s)
  expect shed.news("ann", 0s) == :ended(:battery) and shed.news("bo", 0s) == turn(0s, 10s)

  shed.hang_up("ann", 1, at(1s))
  expect shed.news("ann", 1s) == :ended(:battery)
}

test "a call that's too long for a new config is ended" {
  var shed = Shed()
  shed.ring("cy", :urgent, 61)
  shed.wake(1, 1000, 0s)
  expect shed.news("cy", 0s) == :ended(:too_long)
}

test "a hang-up lets the controller sleep sooner, and wake when it would have" {
  var shed = Shed()
  shed.ring("ann", :routine, 30)
  shed.wake(1, 1000, 0s)
  shed.hang_up("ann", 1, at(4s))
  expect shed.sleep_order() == SleepOrder { waking: 1, from: 4000, until: 3_600_000 }
}

test "if the controller restarts, those who hadn't finished get their turns again" {
  var shed = Shed()
  for caller in ["ann", "bo", "cy"] { shed.ring(caller, :routine, 20) }
  shed.wake(1, 1000, 0s)
  shed.ring("di", :routine, 20, 5s)
  shed.wake(2, 940, 25s)
  expect shed.news("ann", 25s) == :ended(:over)
  expect shed.news("bo", 25s) == turn(0s, 20s) and shed.news("di", 25s) == turn(40s, 20s)
}
