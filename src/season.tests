// Plays whole seasons against a controller with a battery and a clock of its own. It knows nothing
// of the relay's budget, and just does as it's told.
import ./budget { Priority }
import ./line { Wish }
import ./samples { at, ten_hours }
import ./shed { Report, Shed }

type Caller = ann | bo | cy
type Length = Int where 1 <= it <= 60
type Event = call(Caller, Priority, Length) | hang_up(Caller) | repeat | pause(Length) | sleep
type Events = List<Event> where it.size <= 80
type Percent = Int where 91 <= it <= 109
type Speed = Int where 90 <= it <= 110
type Spare = Int where 0 <= it <= 600

// How fast the controller's clock runs, in percent, during one waking and in the sleep after it.
data Speeds { awake: Speed, asleep: Speed }
type Weather = List<Speeds> where 1 <= it.size <= 11

fn steady(speed: Speed) -> Weather { [Speeds { awake: speed, asleep: speed }] }

type Season {
  shed: Shed = Shed(),
  weather: Weather,  // this is gone through again and again
  thousandths: Int,  // the charge that's really in the battery
  now_ms: Int = 0,
  report: Report = Report { waking: 0, charge: 0, clock: 0 },
  sleeps_at: Int = 0,     // by the controller's clock
  sleeps_at_ms: Int = 0,  // the same in true time
  last_number: Int = 0,
}

fn Season.now(self) -> Moment { at(Duration.from_ms(@now_ms)) }

fn Season.speeds(self) -> Speeds { @weather[@report.waking % @weather.size] }

fn Season.wake(edit self, clock: Int) {
  @report = Report { waking: @report.waking + 1, charge: @thousandths / 1000, clock }
  @shed.check_in(ten_hours, @report, Set(), @now())

  // It never hears that it may sleep early, which is the worst case for its battery.
  @sleeps_at = @shed.sleep_plan()?.from else panic("it has checked in")
  awake_ms = (@sleeps_at - clock) * 100 / @speeds().awake
  @sleeps_at_ms = @now_ms + awake_ms
  @thousandths -= 10_000 + 2 * awake_ms
  expect @shed.waking is some(waking) and @thousandths >= waking.budget.charge * 1000
}

fn Season.sleep_and_wake(edit self) {
  until = @shed.sleep_plan()?.until else panic("it has checked in")
  @now_ms = @sleeps_at_ms + (until - @sleeps_at) * 100 / @speeds().asleep
  @wake(until)
}

fn Season.is_over(self) -> Bool { @now() > ten_hours.storage_ends - 30m }

fn Season.play(edit self, event: Event) {
  @last_number += 1
  match event {
    :call(caller, priority, seconds) =>
      @shed.call(caller.name, Wish { number: @last_number, priority, seconds }, @now())
    :hang_up(caller) => @shed.hang_up(caller.name, @last_number, @now())
    :repeat => if @report.waking > 0 { @shed.check_in(ten_hours, @report, Set(), @now()) }
    :pause(seconds) => @now_ms += seconds * 100
    :sleep if @report.waking == 0 => @wake(0)
    :sleep => if not @is_over() { @sleep_and_wake() }
  }
}

// Callers may ring before the controller has ever been heard from.
fn play_season(weather: Weather, spare: Spare, events: [Event], after_waking: fn(Season)) {
  // Eleven check-ins cost 110, and the reserve is 120.
  var season = Season { weather, thousandths: (230 + spare) * 1000 }
  for event in events {
    before = season.report.waking
    season.play(event)
    if season.report.waking > before { after_waking(season) }

    // Nobody has two calls, even if the relay's clock is set back.
    for now in [season.now(), at(0s)] {
      callers = season.shed.calls(now).map(call => call.caller)
      expect Set.of(callers).size == callers.size
    }

    // Every turn is over before the controller sleeps.
    expect (season.shed.sleep_plan()?.from else 0) <= season.sleeps_at
  }

  while not season.is_over() {
    season.play(:sleep)
    after_waking(season)
  }

  expect season.report.waking == 11 and season.thousandths >= 0
  if not events.any(event => event is :call(_, :urgent, _)) { expect season.thousandths >= 120_000 }
}

test "whatever callers do, the battery makes every check-in, on time, until the end of storage" (
  events: Events,
  clock_speed: Percent,
  spare: Spare,
) {
  play_season(steady(clock_speed), spare, events, season => {
    // It wakes on the hour, once its drift is known.
    if season.report.waking > 2 {
      expect (season.now_ms - (season.report.waking - 1) * 3_600_000).abs() <= 10
    }
  })
}

test "the battery lasts however the clock's rate changes" (
  events: Events,
  weather: Weather,
  spare: Spare,
) {
  play_season(weather, spare, events, _ => {})
}

test "the battery lasts when greedy callers meet a clock that slows as soon as it's awake" {
  priority = each(Priority.all)
  round: List<Event> = [:call(:ann, priority, 50), :call(:bo, priority, 7), :call(:cy, priority, 1)]
  events = List.filled(11, round + [:sleep]).flat_map(some_events => some_events)
  weather = [Speeds { awake: 90, asleep: each(90, 100, 110) }]
  play_season(weather, each(0, 7, 100, 600), events, _ => {})
}

test "greedy callers get all the charge that's open to them, and no more" {
  (priority, left) = each((Priority.routine, 120), (Priority.urgent, 0))

  // The last call really costs 40, but is only granted if it could cost 45.
  var season = Season { weather: steady(100), thousandths: 635_000 }
  season.wake(0)
  while not season.is_over() {
    season.now_ms += 600_000
    for caller in Caller.all { season.play(:call(caller, priority, 20)) }
    season.sleep_and_wake()
  }

  expect season.report.waking == 11 and season.thousandths == (left + 5) * 1000
}
