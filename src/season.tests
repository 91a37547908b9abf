// Plays whole seasons against a controller with a battery and a clock of its own. It knows nothing
// of the relay's budget, and just does as it's told.
import ./budget { Priority }
import ./line { Wish }
import ./samples { at, ten_hours }
import ./shed { Report, Shed }

type Caller = ann | bo | cy
type Length = Int where 1 <= it <= 60
type Event = call(Caller, Priority, Length) | hang_up(Caller) | repeat | pause(Length) | sleep
type Events = List<Event> where it.size <= 80
type Percent = Int where 91 <= it <= 109
type Spare = Int where 0 <= it <= 600

type Season {
  shed: Shed = Shed(),
  clock_speed: Percent,
  thousandths: Int,  // the charge that's really in the battery
  now_ms: Int = 0,
  report: Report = Report { waking: 0, charge: 0, clock: 0 },
  sleeps_at: Int = 0,
  last_number: Int = 0,
}

fn Season.now(self) -> Moment { at(Duration.from_ms(@now_ms)) }

fn Season.true_ms(self, clock_ms: Int) -> Int { clock_ms * 100 / @clock_speed }

fn Season.wake(edit self, clock: Int) {
  @now_ms = @true_ms(clock)
  @report = Report { waking: @report.waking + 1, charge: @thousandths / 1000, clock }
  @shed.check_in(ten_hours, @report, Set(), @now())

  // It never hears that it may sleep early, which is the worst case for its battery.
  @sleeps_at = @shed.sleep_order()?.from else panic("it has checked in")
  @thousandths -= 10_000 + 2 * @true_ms(@sleeps_at - clock)
  expect @thousandths >= 0
}

fn Season.sleep_and_wake(edit self) {
  @wake(@shed.sleep_order()?.until else panic("it has checked in"))

  // It wakes on the hour, once its drift is known.
  if @report.waking > 2 {
    expect (@now_ms - (@report.waking - 1) * 3_600_000).abs() <= 10
  }
}

fn Season.is_over(self) -> Bool { @now() > ten_hours.storage_ends - 30m }

fn Season.play(edit self, event: Event) {
  @last_number += 1
  match event {
    :call(caller, priority, seconds) =>
      @shed.call(caller.name, Wish { number: @last_number, priority, seconds }, @now())
    :hang_up(caller) => @shed.hang_up(caller.name, @last_number, @now())
    :repeat => @shed.check_in(ten_hours, @report, Set(), @now())
    :pause(seconds) => @now_ms += seconds * 100
    :sleep => if not @is_over() { @sleep_and_wake() }
  }
}

test "whatever callers do, the battery makes every check-in, on time, until the end of storage" (
  events: Events,
  clock_speed: Percent,
  spare: Spare,
) {
  // Eleven check-ins cost 110, and the reserve is 120. Two of them teach the relay the drift.
  var season = Season { clock_speed, thousandths: (230 + spare) * 1000 }
  season.wake(0)
  season.sleep_and_wake()
  for event in events {
    season.play(event)

    // Nobody has two calls, and every turn is over before the controller sleeps.
    callers = season.shed.calls(season.now()).map(call => call.caller)
    expect Set.of(callers).size == callers.size
    expect season.shed.sleep_order() is some(order) and order.from <= season.sleeps_at
  }

  while not season.is_over() { season.sleep_and_wake() }
  expect season.report.waking == 11
  if not events.any(event => event is :call(_, :urgent, _)) { expect season.thousandths >= 120_000 }
}

test "greedy callers get all the charge that's open to them, and no more" {
  (priority, left) = each((Priority.routine, 120), (Priority.urgent, 0))
  var season = Season { clock_speed: 100, thousandths: 630_000 }
  season.wake(0)
  while not season.is_over() {
    season.now_ms += 600_000
    for caller in Caller.all { season.play(:call(caller, priority, 20)) }
    season.sleep_and_wake()
  }

  expect season.report.waking == 11 and season.thousandths == left * 1000
}
