// All that the relay knows about one shed, and the rules for changing it.
part shed_lemmas

import server/store
import ./budget { Budget, price_covers_any_clock, price_of }
import ./drift { Drift }
import ./line { Call, Ending, Line, Wish }
import ./orders { Answer, Errand, Orders, Progress, steps_add_up, tries_never_come_back }
import ./schedule { Forecast, Period }
import ./terms { Terms }
import ./turns { Moves, ShortTurn, Span, Turn, Turns, is_made_up, is_served }
import ./units { Charge, ClockReading, Name, Seconds, Serial, Speech }

// What a controller says when it checks in. `charge` is its battery's reading as it woke, and
// `clock` is the time at which it sent this copy.
pub data Report { waking: Serial, charge: Charge, clock: ClockReading }

// The latest time that the controller woke.
pub data Waking {
  number: Serial,
  at: Moment,           // when its check-in first arrived
  clock: ClockReading,  // the controller's clock at that moment
  budget: Budget,       // what's left once this waking has been paid for
  period_ms: Period,
  turns: Turns,
}

fn Waking.elapsed_ms(self, now: Moment) -> Int { now.ms() - @at.ms() }

// What a `SLEEP` says: when to fall asleep and to wake again, by the controller's own clock. So
// it means the same however late it arrives, and however often.
pub data SleepPlan { waking: Serial, from: Int, until: Int }

// What a caller can expect of a shed.
pub data Outlook { forecast: Forecast, drift: Drift, budget: Budget }

pub type Standing =
  | waiting(place: Int, outlook: Outlook?)
  | turn(Span)
  | ended(Ending)
  | done(Answer)

pub type Shed {
  pub readonly drift: Drift = Drift {},
  pub readonly waking: Waking? = none,
  pub readonly line: Line = Line(),
  pub readonly orders: Orders = Orders(),
}

pub Shed is store.Row, Equal

pub fn Shed.new() -> Shed { Shed {} }

// ## The controller

pub fn Shed.is_new_waking(self, number: Serial) -> Bool {
  claim result == (if @waking is some(latest) { number > latest.number } else { true })

  latest = @waking else return true
  number > latest.number
}

// Copies of a check-in may arrive out of order, but not by more than this.
const max_step_back_ms = 60_000

// The controller has restarted without raising its number, so this waking's times are by a clock
// that it no longer has.
pub fn Shed.has_reset_clock(self, report: Report) -> Bool {
  latest = @waking else return false
  report.waking == latest.number and report.clock < latest.clock - max_step_back_ms
}

// `absent` has the tickets of calls whose callers have gone quiet, and aren't worth staying up for.
pub fn Shed.check_in(edit self, terms: Terms, report: Report, absent: Set<Int>, now: Moment) {
  // A repeated or late check-in changes nothing at all.
  claim if not (old self).is_new_waking(report.waking) { identical(self, old self) }

  // From now on, this check-in and all earlier ones count as repeats.
  claim @waking is some(latest) and latest.number >= report.waking

  // A new waking keeps the rules below, and plans the next within about a day.
  claim if (old self).is_new_waking(report.waking) {
    @waking is some(waking)
      and waking.number == report.waking
      and keeps_to_the_slots(waking, terms, now)
      and waking.period_ms < units.seconds_per_day * 1000 + terms.interval_seconds * 500
      and is_paid_for(waking, terms, report)
      and leaves_enough(waking, terms, schedule.check_ins_left(terms, now))
      and puts_urgent_first(waking.turns, @line)
  }

  // A controller that obeys its `SLEEP` comes to no harm, on any clock that's within a tenth.
  claim if (old self).is_new_waking(report.waking) {
    @sleep_plan() is some(plan)
      and @waking is some(waking)
      and is_harmless(plan, waking.budget, terms, report, now)
  }

  // No call is lost, and the urgent ones all get turns if they fit together.
  claim if (old self).is_new_waking(report.waking) and @waking is some(waking) {
    for_talk = max(report.charge - terms.check_in_cost, 0) - waking.budget.set_aside
    viable = viable_calls((old self).calls_at_waking(now), absent, terms, for_talk, @drift)
    keeps_just(viable, waking.turns, @line)
      and line.begins_with_oldest_urgent(viable, waking.turns.calls())
      and if is_possible(line.urgent_seconds(viable), terms, for_talk, @drift) {
        @line.is_all_routine()
      }
  }

  claim (old @orders).may_become(@orders)

  // An order's full turn that a new waking cuts off is one of its three.
  claim if (old self).is_new_waking(report.waking) and old @waking is some(last) {
    every i in 0..last.turns.queue.size {
      call = last.turns.queue[i].call
      if last.turns.is_in_full_turn(i, last.elapsed_ms(now)) and (old @orders).is_live(call, now) {
        @orders.has_spent_try(old @orders, call)
      }
    }
  }

  if not @is_new_waking(report.waking) { return }
  if @waking is some(last) {
    @drift.learn(last.elapsed_ms(now), report.clock - last.clock)
  }

  @take_back_turns(now)

  check_ins_left = schedule.check_ins_left(terms, now)
  var budget = Budget(terms, report.charge, check_ins_left, @drift, @waking?.budget)
  spec for_calls = budget.charge - budget.set_aside
  spec calls = (old self).calls_at_waking(now)
  spec wanted = viable_calls(calls, absent, terms, for_calls, @drift)

  // The claims list the leftover turns first, but the line has those calls back in ticket order.
  proof viable_in_any_order(@line.waiting, calls, absent, terms, for_calls, @drift)
  end_hopeless_calls(edit @line, absent, terms, budget)
  spec kept = @line.waiting
  turns = give_turns(edit @line, terms.max_awake_seconds, edit budget)
  proof keeps_in_any_order(kept, wanted, turns, @line)
  @waking = Waking {
    number: report.waking,
    at: now,
    clock: report.clock,
    budget,
    period_ms: schedule.ms_to_next_waking(terms, budget.charge, now),
    turns,
  }

  proof paid_waking_is_harmless(self, terms, report, now)
}

// Turns are only left over if the controller restarted in the middle of them. An order may have
// made it do that, so one whose full turn is cut off is treated as if that had run out.
fn Shed.take_back_turns(edit self, now: Moment) {
  claim is_permutation(@line.waiting, (old self).calls_at_waking(now))
  claim line.is_in_order(@line.waiting)

  cut_off = @order_in_full_turn(now)
  if cut_off is some(call) and @waking is some(last) and @orders.spend_try(call, now) {
    @line.rejoin(call, last.number)
  }

  @line.put_back(@calls_with_full_turns(now).filter(call => call != cut_off))
}

// A call that could never fit is ended, so that its caller knows, and it holds nobody up. It can
// only be too long if the config has changed since it was placed.
fn end_hopeless_calls(edit callers: Line, absent: Set<Int>, terms: Terms, budget: Budget) {
  proved require budget.reserve == terms.emergency_reserve
    and budget.cost_per_second == terms.cost_per_second

  claim callers.waiting == viable_calls(
    old callers.waiting,
    absent,
    terms,
    budget.charge - budget.set_aside,
    budget.drift,
  )
  claim line.all_fit(callers.waiting, terms.max_awake_seconds, budget)
  claim if line.is_in_order(old callers.waiting) { line.is_in_order(callers.waiting) }

  callers.turn_away(call => reason_to_turn_away(call, absent, terms, budget))
}

fn reason_to_turn_away(call: Call, absent: Set<Int>, terms: Terms, budget: Budget) -> Ending? {
  if absent.has(call.ticket) { return :absent }
  if call.seconds > terms.max_awake_seconds { return :too_long }
  if call.seconds > budget.seconds_left(call.priority) { return :battery }
  none
}

// Moves the calls that fit out of the line, and pays for them.
fn give_turns(edit callers: Line, max_seconds: Seconds, edit budget: Budget) -> Turns {
  proved require line.is_in_order(callers.waiting)
    and line.all_fit(callers.waiting, max_seconds, budget)

  claim result.end() == result.paid_ms <= max_seconds * 1000 and result.paid_ms % 1000 == 0
  claim budget.has_layers_of(old budget)
    and budget.has_paid_for(result.paid_ms / 1000, old budget.charge)
  claim result.paid_ms == 0 or budget.charge >= budget.set_aside
  claim every turn in result.queue {
    budget.charge
      >= budget.set_aside + if turn.call.priority is :routine { budget.reserve } else { 0 }
  }

  claim puts_urgent_first(result, callers)
  claim keeps_just(old callers.waiting, result, callers)
  claim line.begins_with_oldest_urgent(old callers.waiting, result.calls())
  claim if line.urgent_seconds(old callers.waiting)
      <= min(max_seconds, old budget.seconds_left(:urgent)) {
    callers.is_all_routine()
  }

  choice = line.choose(callers.waiting, max_seconds, edit budget)
  prove every call in choice.chosen { callers.waiting.has(call) }
  callers.keep_waiting(choice.waiting)
  Turns(choice.chosen)
}

pub fn Shed.sleep_plan(self) -> SleepPlan? {
  claim never panics

  waking = try @waking
  SleepPlan {
    waking: waking.number,
    from: waking.clock + @drift.on_clock(waking.turns.ends_ms()),
    until: waking.clock + @drift.on_clock(waking.period_ms),
  }
}

// A controller ignores a `SLEEP` for another waking.
pub spec fn Shed.pays_for(self, plan: SleepPlan, report: Report) -> Bool {
  @waking is some(waking)
    and (plan.waking != report.waking
      or plan.from - report.clock <= @drift.on_clock(waking.turns.paid_ms) + 60_000)
}

// ## What a check-in promises

// The battery is charged for one check-in and for all of the talk, which ends before the next.
spec fn is_paid_for(waking: Waking, terms: Terms, report: Report) -> Bool {
  paid_ms = waking.turns.paid_ms
  after_check_in = max(report.charge - terms.check_in_cost, 0)
  waking.budget.has_paid_for(paid_ms / 1000, after_check_in)
    and waking.budget.cost_per_second == terms.cost_per_second
    and paid_ms <= terms.max_awake_seconds * 1000
    and paid_ms < waking.period_ms
}

// If anybody talks, what's left still pays for every check-in. If a routine caller does, the whole
// of the emergency reserve is left too.
spec fn leaves_enough(waking: Waking, terms: Terms, check_ins_left: Int) -> Bool {
  after_check_ins = waking.budget.charge - check_ins_left * terms.check_in_cost
  every turn in waking.turns.queue {
    after_check_ins >= if turn.call.priority is :routine { terms.emergency_reserve } else { 0 }
  }
}

// A battery that can pay for every check-in is woken for the very next slot.
spec fn keeps_to_the_slots(waking: Waking, terms: Terms, now: Moment) -> Bool {
  set_aside = schedule.check_ins_left(terms, now) * terms.check_in_cost
  waking.at == now
    and waking.budget.set_aside == set_aside
    and (waking.budget.charge < set_aside
      or waking.period_ms == schedule.ms_to_next_slot(terms, now))
}

spec fn is_harmless(
  plan: SleepPlan,
  budget: Budget,
  terms: Terms,
  report: Report,
  now: Moment,
) -> Bool {
  opaque

  plan.waking == report.waking
    and report.clock <= plan.from < plan.until
    and (plan.from == report.clock or budget.charge >= budget.set_aside)
    and covers_time_awake(budget.charge, terms, report, plan)
    and sleeps_long_enough(terms, plan.until - report.clock, now)
}

// The battery really has `charge_left` after the time that it's told to stay awake, even if its
// clock counts just 900 ms in each true second.
spec fn covers_time_awake(charge_left: Int, terms: Terms, report: Report, plan: SleepPlan) -> Bool {
  charged = max(report.charge - terms.check_in_cost, 0) - charge_left
  (plan.from - report.clock) * terms.cost_per_second <= charged * 900
}

// Even if its clock counts 11 ms in every 10, the controller next wakes late enough to use up one
// of the check-ins that were set aside, or after the end of storage if there are none.
spec fn sleeps_long_enough(terms: Terms, clock_ms: Int, now: Moment) -> Bool {
  every later: Moment {
    if (later.ms() - now.ms()) * 11 >= clock_ms * 10 { schedule.is_a_later_slot(terms, now, later) }
  }
}

// No routine caller talks before an urgent one, or has a turn while an urgent one is left waiting.
spec fn puts_urgent_first(turns: Turns, left_out: Line) -> Bool {
  line.is_urgent_first(turns.calls()) and (turns.is_all_urgent() or left_out.is_all_routine())
}

// A new waking chooses from all the calls that haven't ended, except that an order whose full turn
// it cuts off starts afresh, or is left out if it's to have no other.
spec fn Shed.calls_at_waking(self, now: Moment) -> [Call] {
  if @order_in_full_turn(now) is some(cut_off) and @waking is some(last) {
    others = @calls_with_full_turns(now).filter(call => call != cut_off) + @line.waiting
    if @orders.is_live(cut_off, now) and @orders.tries_left(cut_off.caller, cut_off.number) > 1 {
      others + [@line.afresh(cut_off, last.number)]
    } else {
      others
    }
  } else {
    @calls(now)
  }
}

// The calls whose callers are still there, and that are possible with the charge that's open to
// them. `for_talk` is what the battery has above its check-ins.
spec fn viable_calls(
  calls: [Call],
  absent: Set<Int>,
  terms: Terms,
  for_talk: Int,
  drift: Drift,
) -> [Call] {
  calls.filter(call => {
    reserve = if call.priority is :routine { terms.emergency_reserve } else { 0 }
    not absent.has(call.ticket) and is_possible(call.seconds, terms, for_talk - reserve, drift)
  })
}

// One waking is long enough for this much talk, and this much charge pays for it.
spec fn is_possible(seconds: Int, terms: Terms, charge: Int, drift: Drift) -> Bool {
  seconds <= terms.max_awake_seconds and price_of(seconds, terms.cost_per_second, drift) <= charge
}

// Each of these calls gets all of its seconds or is still waiting, and there are no others.
spec fn keeps_just(calls: [Call], turns: Turns, left_out: Line) -> Bool {
  turns.queue.size + left_out.waiting.size == calls.size
    and turns.queue.all(turn => calls.has(turn.call) and turn.ms == turn.call.seconds * 1000)
    and every call in calls {
      turns.queue.any(turn => turn.call == call)
        or left_out.waiting.any(kept => line.is_kept(call, kept))
    }
}

// ## Callers

// Callers can only shorten a waking, and never change what it was charged. So if only urgent
// callers had turns, and the reserve may have paid for those, no routine caller can get one.
pub spec fn is_same_or_shorter(before: Waking?, after: Waking?) -> Bool {
  match (before, after) {
    (some(was), some(now)) => now == Waking { ..was, turns: now.turns }
      and now.turns.paid_ms == was.turns.paid_ms
      and now.turns.end() <= was.turns.end()
      and (now.turns.is_all_urgent() or not was.turns.is_all_urgent())
    else => before is none and after is none
  }
}

// A new `SLEEP` for the same waking never keeps the controller up longer, or moves its next waking.
spec fn sleeps_no_later(before: SleepPlan?, after: SleepPlan?) -> Bool {
  match (before, after) {
    (some(was), some(now)) =>
      now.waking == was.waking and now.from <= was.from and now.until == was.until
    else => before is none and after is none
  }
}

// Each of these calls is still in the line, or has been given all that it lacked. Each of their
// turns is at least as long as it was, unless it's a routine one whose call is back in the line.
spec fn Shed.keeps_calls_of(self, before: Shed, now: Moment, is_kept: fn(Call) -> Bool) -> Bool {
  (every call in before.line.waiting {
    not is_kept(call)
      or @line.waiting.has(call)
      or (call.priority is :urgent
        and is_served(call, before.unfinished_turns(now), @unfinished_turns(now)))
  })
    and every was in before.unfinished_turns(now) {
      not is_kept(was.call)
        or @unfinished_turns(now).any(turn => is_made_up(was, turn))
        or (was.call.priority is :routine and @line.waiting.has(was.lost_call()))
    }
}

// While an urgent call lacks any of its seconds, no routine caller has a turn, and the controller
// isn't sent to sleep sooner, unless all such calls are orders that have been tried at this waking.
spec fn spares_no_time(before: Shed, after: Shed) -> Bool {
  if after.waking is some(waking) and not after.line.is_all_routine() {
    waking.turns.is_all_urgent()
      and (before.waking?.turns.end() == waking.turns.end()
        or after.line.waiting.all(
          call => call.priority is :routine or call.tried_at == waking.number
        ))
  }
}

// What a new call may take: for an urgent one, the rest of the routine turns and its caller's own.
spec fn open_ms(before: Waking?, caller: Name, wish: Wish, now: Moment) -> Int {
  if wish.priority is :urgent and before is some(was) {
    was.turns.open_to(caller, was.elapsed_ms(now))
  } else {
    0
  }
}

spec fn has_cut_in(before: Waking?, after: Waking?, caller: Name, ms: Int, now: Moment) -> Bool {
  before is some(was)
    and after is some(waking)
    and waking.turns.has_let_in(was.turns, caller, ms, was.elapsed_ms(now))
}

spec fn is_as_asked(call: Call, caller: Name, wish: Wish) -> Bool {
  call.caller == caller
    and call.number == wish.number
    and call.priority == wish.priority
    and call.seconds == wish.seconds
}

// These calls in their order, without any urgent ones that have left the line.
spec fn still_in(waiting: [Call], calls: [Call]) -> [Call] {
  calls.filter(call => call.priority is :routine or waiting.has(call))
}

// The call joins the line as it was asked for, behind those that are still in it. An urgent one is
// placed behind just the urgent ones.
spec fn is_last_of_its_kind(before: Line, after: Line, caller: Name, wish: Wish) -> Bool {
  others = still_in(after.waiting, before.waiting.filter(call => call.caller != caller))
  ahead = if wish.priority is :urgent {
    others.count(call => call.priority is :urgent)
  } else {
    others.size
  }

  after.waiting.last() is some(last)
    and after.waiting == others + [last]
    and is_as_asked(last, caller, wish)
    and after.place_of(caller, []) is some(place)
    and place == ahead + 1
}

// No routine caller has a turn while an urgent call is in the line.
pub fn Shed.keeps_urgent_first(self) -> Bool {
  waking = @waking else return true
  waking.turns.queue.all(turn => turn.call.priority is :urgent)
    or @line.waiting.all(call => call.priority is :routine)
}

// A repeated or late request changes nothing. An urgent call is put through at once, if the
// controller is awake and there's any time for it.
pub fn Shed.call(edit self, caller: Name, wish: Wish, now: Moment) {
  spec is_new = (old @line).is_new(caller, wish.number)
  spec open = open_ms(old @waking, caller, wish, now)

  claim is_same_or_shorter(old @waking, @waking)
  claim sleeps_no_later((old self).sleep_plan(), @sleep_plan())
  claim if not is_new { identical(self, old self) }
  claim @keeps_calls_of(old self, now, call => call.caller != caller)
  claim if is_new {
    @line.latest_number(caller) == wish.number and spares_no_time(old self, self)
  }

  // A new call takes what's open to it, and is in the line unless that's all of its seconds.
  claim if is_new and open > 0 {
    has_cut_in(old @waking, @waking, caller, min(wish.seconds * 1000, open), now)
      and if open >= wish.seconds * 1000 {
        @line.place_of(caller, []) is none
      } else {
        @line.waiting.any(call => is_as_asked(call, caller, wish))
      }
  }

  // If nothing is, it waits behind the calls that go before it.
  claim if is_new and open <= 0 and (wish.priority is :urgent or (old self).keeps_urgent_first()) {
    is_last_of_its_kind(old @line, @line, caller, wish)
  }

  if not @line.is_new(caller, wish.number) { return }
  call = @line.join(caller, wish)
  spec own = call
  spec joined = @line.waiting
  newcomer = if call.priority is :urgent { some(call) } else { none }
  @hand_on_turns(now, newcomer, other => other.caller == caller)
  proof stays_last(old @line, joined, @line, own, wish)
}

// Ends this call and any earlier one, even if the hang-up has overtaken the call on its way here.
pub fn Shed.hang_up(edit self, caller: Name, number: Serial, now: Moment) {
  claim is_same_or_shorter(old @waking, @waking)
  claim sleeps_no_later((old self).sleep_plan(), @sleep_plan())
  claim @keeps_calls_of(old self, now, call => call.caller != caller)
  claim if number >= ((old @line).latest_number(caller) else 0) {
    @has_only(call => call.caller != caller)
      and @line.latest_number(caller) == number
      and spares_no_time(old self, self)
  } else {
    identical(self, old self)
  }

  if @line.latest_number(caller) is some(latest) and number < latest { return }
  @line.withdraw(caller, number)
  @hand_on_turns(now, none, call => call.caller == caller)
}

// Gives the turns of calls that have ended, and the routine turns, to the urgent calls in the line.
// The oldest goes first, after any `newcomer`. The controller sleeps sooner by what remains, and
// never later, since it might not hear of that. Nor is anything refunded. Whatever it saves shows
// in its next reading. An order that has been tried at this waking gets nothing, but if it's urgent
// the routine turns are still lost.
fn Shed.hand_on_turns(edit self, now: Moment, newcomer: Call?, has_ended: fn(Call) -> Bool) {
  proved require if newcomer is some(call) { call.priority is :urgent and @line.waiting.has(call) }

  claim is_same_or_shorter(old @waking, @waking) and spares_no_time(old self, self)
  claim @keeps_calls_of(old self, now, call => not has_ended(call))
  claim every call in @line.waiting { (old @line).waiting.has(call) or not has_ended(call) }
  claim if @waking is some(waking) {
    every turn in waking.turns.queue {
      (old @line).waiting.has(turn.call) or not has_ended(turn.call)
    }
  }

  claim if (old @line).is_all_routine() {
    @unfinished_turns(now)
      == (old self).unfinished_turns(now).filter(turn => not has_ended(turn.call))
  }

  claim if (old self).keeps_urgent_first() {
    @line.waiting == still_in(@line.waiting, (old @line).waiting)
  }

  claim if newcomer is some(call)
      and old @waking is some(was)
      and was.turns.queue.all(turn => has_ended(turn.call) == (turn.call.caller == call.caller)) {
    open = was.turns.open_to(call.caller, was.elapsed_ms(now))
    @line.waiting.has(call) == (open < call.seconds * 1000)
      and if open > 0 {
        has_cut_in(was, @waking, call.caller, min(call.seconds * 1000, open), now)
      } else {
        @line.waiting == (old @line).waiting
      }
  }

  edit waking = @waking else return
  now_ms = waking.elapsed_ms(now)
  until_ms = waking.turns.ends_ms()
  spec before = waking.turns
  waking.turns.remove(now_ms, has_ended)
  spec staying = waking.turns.from(now_ms).queue
  prove every turn in staying {
    before.from(now_ms).queue.has(turn) and not has_ended(turn.call)
  }

  prove every was in before.from(now_ms).queue { has_ended(was.call) or staying.has(was) }
  prove if newcomer is some(call)
      and before.queue.all(turn => has_ended(turn.call) == (turn.call.caller == call.caller)) {
    waking.turns.queue.all(turn => turn.call.caller != call.caller)
      and before.closed_to(call.caller, now_ms) == waking.turns.closed_to(call.caller, now_ms)
  }

  var wanting = @line.urgent_calls().filter(call => call.tried_at != waking.number)
  if newcomer is some(call) { wanting.insert(0, call) }
  prove every call in wanting { call.priority is :urgent and @line.waiting.has(call) }
  prove every call in @line.waiting {
    call.priority is :routine or call.tried_at == waking.number or wanting.has(call)
  }

  prove if newcomer is some(call) { wanting.first() == call }
  is_held = @line.waiting.any(call => call.priority is :urgent and call.tried_at == waking.number)
  Moves { served, displaced } = waking.turns.give(wanting, is_held, now_ms, until_ms)
  prove if newcomer is some(call)
      and before.queue.all(turn => has_ended(turn.call) == (turn.call.caller == call.caller)) {
    open_ms = before.open_to(call.caller, now_ms)
    if open_ms > 0 {
      waking.turns.has_let_in(before, call.caller, min(call.seconds * 1000, open_ms), now_ms)
    } else {
      served.is_empty() and displaced.is_empty()
    }
  }

  prove every call in served {
    call.priority is :urgent
      and is_served(call, before.from(now_ms).queue, waking.turns.from(now_ms).queue)
  }

  spec waited = @line.waiting
  @line.exchange(served, displaced)
  prove if served.is_empty() and displaced.is_empty() { @line.waiting == waited }
  prove if newcomer is some(call)
      and before.queue.all(turn => has_ended(turn.call) == (turn.call.caller == call.caller))
      and before.open_to(call.caller, now_ms) > 0 {
    ms = min(call.seconds * 1000, before.open_to(call.caller, now_ms))
    has_cut_in(old @waking, @waking, call.caller, ms, now)
  }
}

// Ends each call that isn't allowed any more, whether it's waiting or already has a turn.
pub fn Shed.end_forbidden_calls(edit self, now: Moment, is_allowed: fn(Call) -> Bool) {
  claim is_same_or_shorter(old @waking, @waking)
  claim sleeps_no_later((old self).sleep_plan(), @sleep_plan())
  claim spares_no_time(old self, self)
  claim @has_only(is_allowed)
  claim @keeps_allowed_calls(old self, now, is_allowed)

  forbidden = @calls_with_full_turns(now).filter(call => not is_allowed(call))
  @line.put_back(forbidden)
  @line.turn_away(call => if is_allowed(call) { none } else { :not_allowed })
  @hand_on_turns(now, none, call => not is_allowed(call))
}

pub spec fn Shed.has_only(self, is_allowed: fn(Call) -> Bool) -> Bool {
  @line.waiting.all(is_allowed)
    and if @waking is some(waking) { waking.turns.queue.all(turn => is_allowed(turn.call)) }
}

// Each call that's allowed is kept. Unless an urgent call was waiting, so is its turn, as it was.
pub spec fn Shed.keeps_allowed_calls(
  self,
  before: Shed,
  now: Moment,
  is_allowed: fn(Call) -> Bool,
) -> Bool {
  @keeps_calls_of(before, now, is_allowed)
    and if before.line.is_all_routine() {
      @unfinished_turns(now) == before.unfinished_turns(now).filter(turn => is_allowed(turn.call))
    }
}

fn Shed.unfinished_turns(self, now: Moment) -> List<Turn> {
  waking = @waking else return []
  waking.turns.from(waking.elapsed_ms(now)).queue
}

// These aren't in the line, and are given as they would go back there.
pub fn Shed.calls_with_full_turns(self, now: Moment) -> List<Call> {
  @unfinished_turns(now).filter(turn => turn.short_ms == 0).map(turn => turn.lost_call())
}

pub fn Shed.short_turns(self, now: Moment) -> List<ShortTurn> {
  waking = @waking else return []
  waking.turns.short_turns(waking.elapsed_ms(now))
}

// All the calls that haven't ended.
pub fn Shed.calls(self, now: Moment) -> List<Call> { @calls_with_full_turns(now) + @line.waiting }

// This is the caller's latest call, and its turn has begun and isn't over.
pub spec fn Shed.has_floor(self, caller: Name, number: Serial, now: Moment) -> Bool {
  @line.latest_number(caller) == number
    and @waking is some(waking)
    and waking.turns.is_under_way(caller, waking.elapsed_ms(now))
}

pub fn Shed.standing(self, terms: Terms, caller: Name, number: Serial, now: Moment) -> Standing {
  claim if result is :turn(span) and span.starts_in_ms == 0 { @has_floor(caller, number, now) }
  claim if @orders.get(caller, number) is some(order) {
    match result {
      :ended(why) => why is :over or order.stage == :ended(why)
      :done(answer) => order.stage == :done(answer)
      :waiting(_, _) | :turn(_) => order.stage is :not_begun(_) | :begun(_)
    }
  }

  if @line.latest_number(caller) != number { return :ended(:over) }
  match @orders.get(caller, number)?.stage {
    some(:ended(why)) => return :ended(why)
    some(:done(answer)) => return :done(answer)
    some(:not_begun(_) | :begun(_)) | none => {}
  }

  if @waking is some(waking)
      and waking.turns.span_of(caller, waking.elapsed_ms(now)) is some(span) {
    return :turn(span)
  }

  talking = @short_turns(now).filter(short => short.ends_in_ms > 0).map(short => short.call)
  if @line.place_of(caller, talking) is some(place) { return :waiting(place, @outlook(terms, now)) }

  // An order's reason is only told once its record has caught up.
  :ended(if @orders.has(caller, number) { :over } else { @line.ending(caller) })
}

// Returns none if the controller has never checked in.
pub fn Shed.outlook(self, terms: Terms, now: Moment) -> Outlook? {
  waking = try @waking
  due = waking.at + Duration.from_ms(waking.period_ms)
  forecast = schedule.forecast(terms, @drift, due, now)
  Outlook { forecast, drift: @drift, budget: waking.budget }
}

// ## Orders

// Places a call with these words attached. A repeated or late request changes nothing.
pub fn Shed.leave_order(edit self, caller: Name, wish: Wish, errand: Errand, now: Moment) {
  claim is_same_or_shorter(old @waking, @waking)
  claim sleeps_no_later((old self).sleep_plan(), @sleep_plan())
  claim if not (old @line).is_new(caller, wish.number) { identical(self, old self) }
  claim (old @orders).may_become(@orders)

  // It does just what the call would to the line, the turns and the budget.
  claim identical(self, Shed { ..(old self).with_call(caller, wish, now), orders: @orders })

  if not @line.is_new(caller, wish.number) { return }
  @call(caller, wish, now)
  @orders.add(caller, wish.number, errand)
}

// Only the claim above uses this, since a claim can't make a call that edits.
fn Shed.with_call(self, caller: Name, wish: Wish, now: Moment) -> Shed {
  var called = copy self
  called.call(caller, wish, now)
  called
}

// A late answer counts too, so long as the order is still its caller's latest.
pub fn Shed.answer_order(edit self, caller: Name, number: Serial, answer: Answer) {
  if @line.latest_number(caller) == number { @orders.answer(caller, number, answer) }
}

// Records what time and the latest change have done to the orders. Those that went unanswered wait
// again, and those that have ended give up their places and their time, as at a hang-up. This has
// to come before any other change, which may forget that a turn has begun or run out, and after it,
// so that no ending is told before it's saved.
pub fn Shed.catch_up(edit self, now: Moment) {
  claim if (old @orders).is_empty() { identical(self, old self) } else { @keeps_urgent_first() }
  claim (old @orders).may_become(@orders)
  claim (old @orders).is_empty() or spares_no_time(old self, self)
  claim @keeps_calls_of(old self, now, call => not @orders.has_ended(call))
  claim @drift == old @drift and is_same_or_shorter(old @waking, @waking)
  claim sleeps_no_later((old self).sleep_plan(), @sleep_plan())

  // Each full turn of an order that has run out is one of its three.
  claim every call in (old self).unanswered_orders(now) { @orders.has_spent_try(old @orders, call) }

  if @orders.is_empty() { return }
  var ages = @turn_ages_ms(now)
  @retry_orders(now)
  spec retried = @orders

  // A routine turn that has to give way to an urgent order doesn't count as having begun.
  if not @keeps_urgent_first() {
    for turn in @unfinished_turns(now) {
      if turn.call.priority is :routine { _ = ages.swap_remove(turn.call.caller) }
    }
  }

  @review_orders(ages, now)
  @drop_ended_orders(now)
  spec reviewed = @orders

  // Another order's turn may have moved up.
  @review_orders(@turn_ages_ms(now), now)

  // Each step only moves the orders forward, so a try that was spent in the first stays spent.
  proof steps_add_up(old @orders, retried, reviewed)
  proof steps_add_up(old @orders, reviewed, @orders)
  proof steps_add_up(retried, reviewed, @orders)
  proof tries_never_come_back(retried, @orders)
}

fn Shed.turn_ages_ms(self, now: Moment) -> Map<Name, Int> {
  waking = @waking else return Map()
  waking.turns.ages_ms(waking.elapsed_ms(now))
}

// The orders whose full turns have run out since the record last caught up.
pub fn Shed.unanswered_orders(self, now: Moment) -> List<Call> {
  claim if @waking is some(waking) {
    every i in 0..waking.turns.queue.size {
      call = waking.turns.queue[i].call
      if waking.turns.has_run_out(i, waking.elapsed_ms(now)) and @orders.is_open(call) {
        result.has(call)
      }
    }
  }

  waking = @waking else return []
  waking.turns.run_out(waking.elapsed_ms(now)).filter(call => @orders.is_open(call))
}

// The order whose full turn is under way, as `calls_with_full_turns` gives it.
fn Shed.order_in_full_turn(self, now: Moment) -> Call? {
  claim if result is some(call) {
    @orders.is_open(call)
      and @waking is some(waking)
      and waking.turns.is_under_way(call.caller, waking.elapsed_ms(now))
  }

  waking = try @waking
  turn = try waking.turns.under_way(waking.elapsed_ms(now))
  if turn.short_ms == 0 and @orders.is_open(turn.call) { turn.lost_call() } else { none }
}

// The routine calls that lose their turns if an urgent order ahead of them goes unanswered.
pub fn Shed.calls_behind_urgent_orders(self) -> List<Call> {
  calls = @waking?.turns.calls() else return []
  if not calls.any(call => call.priority is :urgent and @orders.is_open(call)) { return [] }
  calls.filter(call => call.priority is :routine)
}

// A turn is forgotten as it's counted, so it's neither counted twice, nor under way again if the
// relay's clock is set back.
fn Shed.retry_orders(edit self, now: Moment) {
  claim (old @orders).may_become(@orders)
  claim @drift == old @drift and is_same_or_shorter(old @waking, @waking)
  claim @waking?.turns.end() == (old @waking)?.turns.end()
  claim @unfinished_turns(now) == (old self).unfinished_turns(now)
  claim every call in (old @line).waiting { @line.waiting.has(call) }
  claim every call in (old self).unanswered_orders(now) {
    if (old @orders).is_live(call, now) { @orders.has_spent_try(old @orders, call) }
  }

  unanswered = @unanswered_orders(now)
  if unanswered.is_empty() { return }
  edit waking = @waking else never
  waking.turns = waking.turns.from(waking.elapsed_ms(now))
  for at, call in unanswered {
    invariant every one in unanswered[..at] {
      if (old @orders).is_live(one, now) { @orders.has_spent_try(old @orders, one) }
    }

    invariant (old @orders).may_become(@orders)
    invariant every one in (old @line).waiting { @line.waiting.has(one) }

    spec earlier = @orders
    if @orders.spend_try(call, now) { @line.rejoin(call, waking.number) }
    proof tries_never_come_back(old @orders, earlier)
    proof tries_never_come_back(earlier, @orders)
  }
}

fn Shed.review_orders(edit self, ages: Map<Name, Int>, now: Moment) {
  claim (old @orders).may_become(@orders)
  claim every call: Call {
    if @orders.is_open(call) { @orders.is_live(call, now) }
  }

  going_on = Set.of(@calls(now).map(call => (call.caller, call.number)))
  @orders.review(now, (caller, number) => Progress {
    began_ms: ages.get(caller).map(age_ms => now.ms() - age_ms),
    ending: if going_on.has((caller, number)) { none } else { @line.ending(caller) },
  })
}

fn Shed.drop_ended_orders(edit self, now: Moment) {
  claim identical(@orders, old @orders)
  claim is_same_or_shorter(old @waking, @waking) and spares_no_time(old self, self)
  claim @has_only(call => not @orders.has_ended(call))
  claim @keeps_calls_of(old self, now, call => not @orders.has_ended(call))

  orders = copy @orders
  @line.turn_away(call => if orders.has_ended(call) { :over } else { none })
  @hand_on_turns(now, none, call => orders.has_ended(call))
}

// The Unix time at which an order may next begin a turn or end, if nothing else happens first.
pub fn Shed.next_event_ms(self, now: Moment) -> Int? {
  expiry_ms = try @orders.next_expiry_ms()
  waking = @waking else return expiry_ms
  left = waking.turns.from(waking.elapsed_ms(now))
  if not left.queue.any(turn => @orders.is_open(turn.call)) { return expiry_ms }
  min(expiry_ms, waking.at.ms() + left.begins_ms + left.queue[0].ms)
}

// An order that has the floor, and the words to say for it.
pub data OrderTurn { waking: Serial, caller: Name, number: Serial, text: Speech }

// Returns none until the record says that the order has begun, so that no later change can take it
// for one that was never sent.
pub fn Shed.order_to_send(self, now: Moment) -> OrderTurn? {
  claim if result is some(turn) {
    @waking?.number == turn.waking
      and @has_floor(turn.caller, turn.number, now)
      and @orders.get(turn.caller, turn.number) is some(order)
      and order.stage == :begun(turn.text)
      and now.ms() < order.until_ms
  }

  waking = try @waking
  caller = (try waking.turns.under_way(waking.elapsed_ms(now))).call.caller
  order = try @orders.get(caller, try @line.latest_number(caller))
  :begun(text) = order.stage else return none
  if now.ms() >= order.until_ms { return none }
  OrderTurn { waking: waking.number, caller, number: order.number, text }
}

// Whichever comes first, no order is both sent and said to have ended without being sent.
pub proof fn sent_order_is_never_called_off(
  sending: Shed,
  sent_at: Moment,
  telling: Shed,
  told_at: Moment,
  terms: Terms,
) {
  require sending.orders.may_become(telling.orders) or telling.orders.may_become(sending.orders)

  claim if sending.order_to_send(sent_at) is some(turn)
      and telling.orders.has(turn.caller, turn.number)
      and telling.standing(terms, turn.caller, turn.number, told_at) is :ended(why) {
    why is :unconfirmed | :over
  }
}

// An order begins with three tries. Once it has spent them, no later record has it sent.
pub proof fn order_is_not_sent_after_three_tries(
  first: Orders,
  second: Orders,
  third: Orders,
  spent: Orders,
  call: Call,
  sending: Shed,
  now: Moment,
) {
  require second.has_spent_try(first, call)
    and third.has_spent_try(second, call)
    and spent.has_spent_try(third, call)
    and spent.may_become(sending.orders)

  claim if sending.order_to_send(now) is some(turn) {
    (turn.caller, turn.number) != (call.caller, call.number)
  }
}
