// All that the relay knows about one shed, and how its calls stand. The rules for changing it are
// in shed/.
part shed/check_in, shed/callers, shed/ordering
part shed/check_in_specs, shed/caller_specs, shed/order_specs, shed/lemmas

import server/store
import ./budget { Budget, price_covers_any_clock, price_of }
import ./drift { Drift }
import ./line { Call, Ending, Line, Wish }
import ./orders { Answer, Errand, Orders, Progress, steps_add_up, tries_never_come_back }
import ./schedule { Forecast, Period }
import ./terms { Terms }
import ./turns { Moves, ShortTurn, Span, Turn, Turns, is_made_up, is_served }
import ./units { Charge, ClockReading, Name, Seconds, Serial, Speech }

// What a controller says when it checks in. `charge` is its battery's reading as it woke, and
// `clock` is the time at which it sent this copy.
pub data Report { waking: Serial, charge: Charge, clock: ClockReading }

// The latest time that the controller woke.
pub data Waking {
  number: Serial,
  at: Moment,           // when its check-in first arrived
  clock: ClockReading,  // the controller's clock at that moment
  budget: Budget,       // what's left once this waking has been paid for
  period_ms: Period,
  turns: Turns,
}

fn Waking.elapsed_ms(self, now: Moment) -> Int { now.ms() - @at.ms() }

// What a `SLEEP` says: when to fall asleep and to wake again, by the controller's own clock. So
// it means the same however late it arrives, and however often.
pub data SleepPlan { waking: Serial, from: Int, until: Int }

// What a caller can expect of a shed.
pub data Outlook { forecast: Forecast, drift: Drift, budget: Budget }

pub type Standing =
  | waiting(place: Int, outlook: Outlook?)
  | turn(Span)
  | ended(Ending)
  | done(Answer)

pub type Shed {
  pub readonly drift: Drift = Drift {},
  pub readonly waking: Waking? = none,
  pub readonly line: Line = Line(),
  pub readonly orders: Orders = Orders(),
}

pub Shed is store.Row, Equal

pub fn Shed.new() -> Shed { Shed {} }

// No routine caller has a turn while an urgent call is in the line.
pub fn Shed.keeps_urgent_first(self) -> Bool {
  waking = @waking else return true
  waking.turns.queue.all(turn => turn.call.priority is :urgent)
    or @line.waiting.all(call => call.priority is :routine)
}

fn Shed.unfinished_turns(self, now: Moment) -> List<Turn> {
  waking = @waking else return []
  waking.turns.from(waking.elapsed_ms(now)).queue
}

// These aren't in the line, and are given as they would go back there.
fn Shed.calls_with_full_turns(self, now: Moment) -> List<Call> {
  @unfinished_turns(now).filter(turn => turn.short_ms == 0).map(turn => turn.lost_call())
}

fn Shed.short_turns(self, now: Moment) -> List<ShortTurn> {
  waking = @waking else return []
  waking.turns.short_turns(waking.elapsed_ms(now))
}

// All the calls that haven't ended.
pub fn Shed.calls(self, now: Moment) -> List<Call> { @calls_with_full_turns(now) + @line.waiting }

// This caller's silence isn't held against them, up to that long ago.
pub data Excuse { call: Call, ago_ms: Int = 0 }

// A caller with a turn has nothing to repeat, so their silence only counts from when they lose it.
// These are the calls that may have lost theirs once the next change is made, in one of three ways.
pub fn Shed.excuses(self, may_take_turns: Bool, now: Moment) -> List<Excuse> {
  // A short turn is lost as it runs out.
  var excuses =
    @short_turns(now).map(short => Excuse { call: short.call, ago_ms: max(-short.ends_in_ms, 0) })

  // Any change may find that an urgent order has gone back in the line, ahead of the routine turns.
  for call in @calls_behind_urgent_orders() { excuses.push(Excuse { call }) }

  // A check-in or an urgent call may take full turns itself.
  if may_take_turns {
    for call in @calls_with_full_turns(now) { excuses.push(Excuse { call }) }
  }

  excuses
}

// This is the caller's latest call, and its turn has begun and isn't over.
pub spec fn Shed.has_floor(self, caller: Name, number: Serial, now: Moment) -> Bool {
  @line.latest_number(caller) == number
    and @waking is some(waking)
    and waking.turns.is_under_way(caller, waking.elapsed_ms(now))
}

pub fn Shed.standing(self, terms: Terms, caller: Name, number: Serial, now: Moment) -> Standing {
  claim if result is :turn(span) and span.starts_in_ms == 0 { @has_floor(caller, number, now) }
  claim if @orders.get(caller, number) is some(order) {
    match result {
      :ended(why) => why is :over or order.stage == :ended(why)
      :done(answer) => order.stage == :done(answer)
      :waiting(_, _) | :turn(_) => order.stage is :not_begun(_) | :begun(_)
    }
  }

  if @line.latest_number(caller) != number { return :ended(:over) }
  match @orders.get(caller, number)?.stage {
    some(:ended(why)) => return :ended(why)
    some(:done(answer)) => return :done(answer)
    some(:not_begun(_) | :begun(_)) | none => {}
  }

  if @waking is some(waking)
      and waking.turns.span_of(caller, waking.elapsed_ms(now)) is some(span) {
    return :turn(span)
  }

  talking = @short_turns(now).filter(short => short.ends_in_ms > 0).map(short => short.call)
  if @line.place_of(caller, talking) is some(place) { return :waiting(place, @outlook(terms, now)) }

  // An order's reason is only told once its record has caught up.
  :ended(if @orders.has(caller, number) { :over } else { @line.ending(caller) })
}

// Returns none if the controller has never checked in.
pub fn Shed.outlook(self, terms: Terms, now: Moment) -> Outlook? {
  waking = try @waking
  due = waking.at + Duration.from_ms(waking.period_ms)
  forecast = schedule.forecast(terms, @drift, due, now)
  Outlook { forecast, drift: @drift, budget: waking.budget }
}
