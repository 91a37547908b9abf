import ./budget { Priority }
import ./samples { at, ten_hours }

// These helpers have the controller's clock keep true time, and use one call for each caller.
fn Shed.wake(edit self, waking: Serial, charge: Charge, time: Duration) {
  @check_in(ten_hours, Report { waking, charge, clock: time.ms() }, Set(), at(time))
}

fn Shed.ring(edit self, caller: Name, priority: Priority, seconds: Int, time: Duration = 0s) {
  @call(caller, Wish { number: 1, priority, seconds }, at(time))
}

fn Shed.news(self, caller: Name, time: Duration) -> Standing {
  @standing(ten_hours, caller, 1, at(time))
}

fn turn(starts_in: Duration, lasts: Duration) -> Standing {
  :turn(Span { starts_in_ms: starts_in.ms(), lasts_ms: lasts.ms() })
}

test "the controller stays awake for the calls that fit, and the rest wait for its next waking" {
  var shed = Shed()
  shed.ring("ann", :routine, 30)
  shed.ring("bo", :routine, 30)
  shed.ring("cy", :urgent, 20)
  shed.wake(1, 1000, 0s)
  expect shed.sleep_plan() == SleepPlan { waking: 1, from: 50_000, until: 3_600_000 }
  expect shed.waking?.budget.charge == 878
  expect shed.news("cy", 0s) == turn(0s, 20s) and shed.news("ann", 0s) == turn(20s, 30s)
  expect shed.news("bo", 0s) is :waiting(1, _)

  shed.wake(2, 890, 1h)
  expect shed.news("bo", 1h) == turn(0s, 30s) and shed.news("ann", 1h) == :ended(:over)
}

test "a repeated check-in costs nothing and lets nobody new in, even with other readings" {
  var shed = Shed()
  shed.ring("ann", :routine, 30)
  shed.wake(5, 1000, 0s)
  shed.ring("bo", :routine, 30, 1s)
  before = copy shed
  shed.wake(each(4, 5), each(0, 1000, 9000), each(2s, 1h))
  expect shed == before
}

test "a call that the battery can never afford is ended, and holds nobody up" {
  var shed = Shed()
  shed.ring("ann", :routine, 11)
  shed.ring("bo", :routine, 10)
  shed.wake(1, 253, 0s)
  expect shed.news("ann", 0s) == :ended(:battery) and shed.news("bo", 0s) == turn(0s, 10s)

  shed.hang_up("ann", 1, at(1s))
  expect shed.news("ann", 1s) == :ended(:battery)
}

// These are example.json's costs. Ten check-ins after this one come to 500.
const example_costs = Terms {
  ..ten_hours,
  max_awake_seconds: 120,
  check_in_cost: 50,
  cost_per_second: 30,
  emergency_reserve: 54_000,
}

test "a call is only granted if the battery could pay for it on a clock that's a tenth slow" {
  // 120,000 ms on such a clock are 133⅓ seconds, which cost 4,000.
  (above_check_ins, awake_ms) = each((3600, 0), (3999, 0), (4000, 120_000))
  var shed = Shed()
  shed.ring("cy", :urgent, 120)
  report = Report { waking: 1, charge: 550 + above_check_ins, clock: 0 }
  shed.check_in(example_costs, report, Set(), at(0s))
  expect shed.sleep_plan()?.from == awake_ms
}

test "a call that's too long for a new config is ended" {
  var shed = Shed()
  shed.ring("cy", :urgent, 61)
  shed.wake(1, 1000, 0s)
  expect shed.news("cy", 0s) == :ended(:too_long)
}

test "a hang-up lets the controller sleep sooner, and wake when it would have" {
  var shed = Shed()
  shed.ring("ann", :routine, 30)
  shed.wake(1, 1000, 0s)
  shed.hang_up("ann", 1, at(4s))
  expect shed.sleep_plan() == SleepPlan { waking: 1, from: 4000, until: 3_600_000 }
}

test "if the controller restarts, those who hadn't finished get their turns again" {
  var shed = Shed()
  for caller in ["ann", "bo", "cy"] { shed.ring(caller, :routine, 20) }
  shed.wake(1, 1000, 0s)
  shed.ring("di", :routine, 20, 5s)
  shed.wake(2, 940, 25s)
  expect shed.news("ann", 25s) == :ended(:over)
  expect shed.news("bo", 25s) == turn(0s, 20s) and shed.news("di", 25s) == turn(40s, 20s)
}

// Ann has the first 30 seconds and Bo the next 30, and Di is left waiting.
fn busy_shed() -> Shed {
  var shed = Shed()
  for caller in ["ann", "bo", "di"] { shed.ring(caller, :routine, 30) }
  shed.wake(1, 1000, 0s)
  shed
}

test "an urgent caller interrupts routine talk, and whoever no longer fits keeps their place" {
  var shed = busy_shed()
  shed.ring("cy", :urgent, 15, 10s)
  expect shed.news("cy", 10s) == turn(0s, 15s) and shed.news("ann", 10s) == turn(15s, 20s)
  expect shed.news("bo", 10s) is :waiting(1, _) and shed.news("di", 10s) is :waiting(2, _)
  expect shed.sleep_plan()?.from == 45_000

  shed.ring("ed", :urgent, 10, 12s)
  expect shed.news("cy", 12s) == turn(0s, 13s) and shed.news("ed", 12s) == turn(13s, 10s)
}

test "an urgent call that comes after the last turn is first at the next waking" {
  var shed = busy_shed()
  time = each(60s, 10m)
  shed.ring("cy", :urgent, 15, time)
  expect shed.news("cy", time) is :waiting(1, _) and shed.sleep_plan() == busy_shed().sleep_plan()
  expect shed.waking?.budget == busy_shed().waking?.budget

  // The routine turns don't come back ahead of it, even if the relay's clock is set back.
  expect shed.news("bo", 40s) == :ended(:over)
}

test "an urgent call takes what's left, down to the last millisecond" {
  (time, lasts) = each((45s, 15s), (45s + 1ms, 15s - 1ms), (46s, 14s), (60s - 1ms, 1ms))
  var shed = busy_shed()
  shed.ring("cy", :urgent, 15, time)
  expect shed.news("cy", time) == turn(0s, lasts)
  expect (shed.news("cy", 60s) == :ended(:over)) == (lasts == 15s)
  expect (shed.news("cy", 60s) is :waiting(1, _)) == (lasts < 15s)
}

// Cy has the whole minute, and Di and then Ed wait with urgent calls.
fn crowded_shed() -> Shed {
  var shed = Shed()
  for (caller, seconds) in [("cy", 60), ("di", 30), ("ed", 30)] {
    shed.ring(caller, :urgent, seconds)
  }

  shed.wake(1, 1000, 0s)
  shed
}

test "a new call takes its caller's own time first, and the oldest urgent call gets the rest" {
  var shed = crowded_shed()
  shed.call("cy", Wish { number: 2, priority: :urgent, seconds: 10 }, at(5s))
  expect shed.standing(ten_hours, "cy", 2, at(5s)) == turn(0s, 10s)
  expect shed.news("di", 5s) == turn(10s, 30s) and shed.news("ed", 5s) == turn(40s, 15s)
}

test "a short turn that's made up while it's under way gets just its seconds in all" {
  var shed = Shed()
  shed.ring("cy", :urgent, 10)
  shed.ring("di", :urgent, 50)
  shed.wake(1, 1000, 0s)
  shed.call("cy", Wish { number: 2, priority: :urgent, seconds: 20 }, at(0s))
  shed.call("di", Wish { number: 2, priority: :urgent, seconds: 50 }, at(0s))
  expect shed.standing(ten_hours, "cy", 2, at(4s)) == turn(0s, 6s)
  shed.hang_up("di", 2, at(4s))
  expect shed.standing(ten_hours, "cy", 2, at(4s)) == turn(0s, 16s)
  expect shed.sleep_plan()?.from == 20_000 and shed.calls(at(20s)).is_empty()
}

test "the turn of a call that's no longer allowed goes to the urgent calls that wait" {
  var shed = crowded_shed()
  shed.end_forbidden_calls(at(5s), call => call.caller != "cy")
  expect shed.news("cy", 5s) == :ended(:not_allowed)
  expect shed.news("di", 5s) == turn(0s, 30s) and shed.news("ed", 5s) == turn(30s, 25s)
}

test "an urgent call that an earlier release left waiting cuts in when the relay starts" {
  var shed = busy_shed()
  _ = shed.line.join("cy", Wish { number: 1, priority: :urgent, seconds: 60 })
  expect not shed.keeps_urgent_first()
  shed.end_forbidden_calls(at(5s), _ => true)
  expect shed.keeps_urgent_first()
  expect shed.news("cy", 5s) == turn(0s, 55s) and shed.news("ann", 5s) is :waiting(1, _)
}

test "a caller who makes their call urgent can use their own turn's time" {
  var shed = busy_shed()
  shed.call("bo", Wish { number: 2, priority: :urgent, seconds: 20 }, at(35s))
  expect shed.standing(ten_hours, "bo", 2, at(35s)) == turn(0s, 20s)
  expect shed.calls(at(35s)).map(call => call.caller) == ["bo", "di"]
}

test "a finished call doesn't come back beside its caller's next, if the relay's clock is set back" {
  var shed = busy_shed()
  shed.call("ann", Wish { number: 2, priority: :urgent, seconds: 20 }, at(10m))
  shed.hang_up("bo", 1, at(10m))

  // Ann's first call had ticket 0, and she has stopped repeating it.
  report = Report { waking: 2, charge: 1000, clock: 1h.ms() }
  shed.check_in(ten_hours, report, Set.of([0]), at(-1h))
  expect shed.standing(ten_hours, "ann", 2, at(-1h)) == turn(0s, 20s)
  expect shed.calls(at(-1h)).map(call => call.caller) == ["ann", "di"]
}

test "a controller that has missed check-ins is expected when its own clock says so" {
  // It's 5% fast, so it sleeps for 3,428,571 ms whenever it goes unanswered.
  var shed = Shed()
  shed.wake(1, 1000, 0s)
  shed.check_in(ten_hours, Report { waking: 2, charge: 990, clock: 63m.ms() }, Set(), at(1h))
  expect shed.outlook(ten_hours, at(5h + 30m))?.forecast
    == Forecast { wakes_in_ms: 4 * 3_428_571 - 210m.ms(), missed: 4 }
}

type Misses = Int where 0 <= it <= 48

test "the forecast is within a second of a drifting controller's next try" (
  ppm: drift.Ppm,
  missed: Misses,
) {
  clock = 1h.ms() + 1h.ms() * ppm / 1_000_000
  var shed = Shed()
  shed.wake(1, 1000, 0s)
  shed.check_in(ten_hours, Report { waking: 2, charge: 990, clock }, Set(), at(1h))

  // It obeys its `SLEEP`, then sleeps for an hour by its own clock each time that it's not heard.
  until = shed.sleep_plan()?.until else panic("it has checked in")
  wakes_at = Duration.from_ms((until + missed * 1h.ms()) * 1h.ms() / clock)
  notice = each(1s, 40m)
  expect shed.outlook(ten_hours, at(wakes_at - notice))?.forecast is some(forecast)
    and (forecast.wakes_in_ms - notice.ms()).abs() < 1000
    and forecast.missed == missed
}

type Loss = to_urgent_call | to_restart
type Losses = List<Loss> where 1 <= it.size <= 8
type Length = Int where 1 <= it <= 25

// A thousand check-ins and the reserve come to 10,130.
const long_season = Terms { ..ten_hours, storage_ends: Moment.epoch() + 1000h }

test "however often a turn is lost, it's given again and leaves others the shares that it did" (
  seconds: Length,
  other_seconds: Length,
  losses: Losses,
  extra: u8,
) {
  // The first day's shares pay for Ann's call, and little more.
  charge = 10_130 + seconds * 100 + 50 + Int(extra) * 4
  var shed = Shed()
  shed.ring("ann", :routine, seconds)
  shed.check_in(long_season, Report { waking: 1, charge, clock: 0 }, Set(), at(0s))
  shed.ring("bo", :routine, other_seconds)

  // In the twin, Ann has her one turn and goes.
  var twin = copy shed
  twin.hang_up("ann", 1, at(0s))
  for i, loss in losses {
    if loss is :to_urgent_call {
      shed.call("cy", Wish { number: i, priority: :urgent, seconds: 60 }, at(0s))
      shed.hang_up("cy", i, at(0s))
    }

    report = Report { waking: 2 + i, charge, clock: 0 }
    shed.check_in(long_season, report, Set(), at(0s))
    twin.check_in(long_season, report, Set(), at(0s))
    expect shed.news("ann", 0s) == turn(0s, Duration.from_seconds(seconds))
    expect (shed.news("bo", 0s) is :turn(_)) == (twin.news("bo", 0s) is :turn(_))
    expect shed.waking?.budget.allowance == twin.waking?.budget.allowance
  }
}
