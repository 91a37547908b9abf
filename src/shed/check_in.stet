// What a check-in does to a shed, and when its controller is told to sleep.
part of shed

pub fn Shed.is_new_waking(self, number: Serial) -> Bool {
  claim result == (if @waking is some(latest) { number > latest.number } else { true })

  latest = @waking else return true
  number > latest.number
}

// Copies of a check-in may arrive out of order, but not by more than this.
const max_step_back_ms = 60_000

// The controller has restarted without raising its number, so this waking's times are by a clock
// that it no longer has.
pub fn Shed.has_reset_clock(self, report: Report) -> Bool {
  latest = @waking else return false
  report.waking == latest.number and report.clock < latest.clock - max_step_back_ms
}

// `absent` has the tickets of calls whose callers have gone quiet, and aren't worth staying up for.
pub fn Shed.check_in(edit self, terms: Terms, report: Report, absent: Set<Int>, now: Moment) {
  // A repeated or late check-in changes nothing at all.
  claim if not (old self).is_new_waking(report.waking) { identical(self, old self) }

  // From now on, this check-in and all earlier ones count as repeats.
  claim @waking is some(latest) and latest.number >= report.waking

  // A new waking keeps the rules below, and plans the next within about a day.
  claim if (old self).is_new_waking(report.waking) {
    @waking is some(waking)
      and waking.number == report.waking
      and keeps_to_the_slots(waking, terms, now)
      and waking.period_ms < units.seconds_per_day * 1000 + terms.interval_seconds * 500
      and is_paid_for(waking, terms, report)
      and leaves_enough(waking, terms, schedule.check_ins_left(terms, now))
      and puts_urgent_first(waking.turns, @line)
  }

  // A controller that obeys its `SLEEP` comes to no harm, on any clock that's within a tenth.
  claim if (old self).is_new_waking(report.waking) {
    @sleep_plan() is some(plan)
      and @waking is some(waking)
      and is_harmless(plan, waking.budget, terms, report, now)
  }

  // No call is lost, and the urgent ones all get turns if they fit together.
  claim if (old self).is_new_waking(report.waking) and @waking is some(waking) {
    for_talk = max(report.charge - terms.check_in_cost, 0) - waking.budget.set_aside
    viable = viable_calls((old self).calls_at_waking(now), absent, terms, for_talk, @drift)
    keeps_just(viable, waking.turns, @line)
      and line.begins_with_oldest_urgent(viable, waking.turns.calls())
      and if is_possible(line.urgent_seconds(viable), terms, for_talk, @drift) {
        @line.is_all_routine()
      }
  }

  claim (old @orders).may_become(@orders)

  // An order's full turn that a new waking cuts off is one of its three.
  claim if (old self).is_new_waking(report.waking) and old @waking is some(last) {
    every i in 0..last.turns.queue.size {
      call = last.turns.queue[i].call
      if last.turns.is_in_full_turn(i, last.elapsed_ms(now)) and (old @orders).is_live(call, now) {
        @orders.has_spent_try(old @orders, call)
      }
    }
  }

  if not @is_new_waking(report.waking) { return }
  if @waking is some(last) {
    @drift.learn(last.elapsed_ms(now), report.clock - last.clock)
  }

  @take_back_turns(now)

  check_ins_left = schedule.check_ins_left(terms, now)
  var budget = Budget(terms, report.charge, check_ins_left, @drift, @waking?.budget)
  spec for_calls = budget.charge - budget.set_aside
  spec calls = (old self).calls_at_waking(now)
  spec wanted = viable_calls(calls, absent, terms, for_calls, @drift)

  // The claims list the leftover turns first, but the line has those calls back in ticket order.
  proof viable_in_any_order(@line.waiting, calls, absent, terms, for_calls, @drift)
  end_hopeless_calls(edit @line, absent, terms, budget)
  spec kept = @line.waiting
  turns = give_turns(edit @line, terms.max_awake_seconds, edit budget)
  proof keeps_in_any_order(kept, wanted, turns, @line)
  @waking = Waking {
    number: report.waking,
    at: now,
    clock: report.clock,
    budget,
    period_ms: schedule.ms_to_next_waking(terms, budget.charge, now),
    turns,
  }

  proof paid_waking_is_harmless(self, terms, report, now)
}

// Turns are only left over if the controller restarted in the middle of them. An order may have
// made it do that, so one whose full turn is cut off is treated as if that had run out.
fn Shed.take_back_turns(edit self, now: Moment) {
  claim is_permutation(@line.waiting, (old self).calls_at_waking(now))
  claim line.is_in_order(@line.waiting)

  cut_off = @order_in_full_turn(now)
  if cut_off is some(call) { @retry_order(call, now) }
  @line.put_back(@calls_with_full_turns(now).filter(call => call != cut_off))
}

// A call that could never fit is ended, so that its caller knows, and it holds nobody up. It can
// only be too long if the config has changed since it was placed.
fn end_hopeless_calls(edit callers: Line, absent: Set<Int>, terms: Terms, budget: Budget) {
  proved require budget.reserve == terms.emergency_reserve
    and budget.cost_per_second == terms.cost_per_second

  claim callers.waiting == viable_calls(
    old callers.waiting,
    absent,
    terms,
    budget.charge - budget.set_aside,
    budget.drift,
  )
  claim line.all_fit(callers.waiting, terms.max_awake_seconds, budget)
  claim if line.is_in_order(old callers.waiting) { line.is_in_order(callers.waiting) }

  callers.turn_away(call => reason_to_turn_away(call, absent, terms, budget))
}

fn reason_to_turn_away(call: Call, absent: Set<Int>, terms: Terms, budget: Budget) -> Ending? {
  if absent.has(call.ticket) { return :absent }
  if call.seconds > terms.max_awake_seconds { return :too_long }
  if call.seconds > budget.seconds_left(call.priority) { return :battery }
  none
}

// Moves the calls that fit out of the line, and pays for them.
fn give_turns(edit callers: Line, max_seconds: Seconds, edit budget: Budget) -> Turns {
  proved require line.is_in_order(callers.waiting)
    and line.all_fit(callers.waiting, max_seconds, budget)

  claim result.end() == result.paid_ms <= max_seconds * 1000 and result.paid_ms % 1000 == 0
  claim budget.has_layers_of(old budget)
    and budget.has_paid_for(result.paid_ms / 1000, old budget.charge)
  claim result.paid_ms == 0 or budget.charge >= budget.set_aside
  claim every turn in result.queue {
    budget.charge
      >= budget.set_aside + if turn.call.priority is :routine { budget.reserve } else { 0 }
  }

  claim puts_urgent_first(result, callers)
  claim keeps_just(old callers.waiting, result, callers)
  claim line.begins_with_oldest_urgent(old callers.waiting, result.calls())
  claim if line.urgent_seconds(old callers.waiting)
      <= min(max_seconds, old budget.seconds_left(:urgent)) {
    callers.is_all_routine()
  }

  choice = line.choose(callers.waiting, max_seconds, edit budget)
  prove every call in choice.chosen { callers.waiting.has(call) }
  callers.keep_waiting(choice.waiting)
  Turns(choice.chosen)
}

pub fn Shed.sleep_plan(self) -> SleepPlan? {
  claim never panics

  waking = try @waking
  SleepPlan {
    waking: waking.number,
    from: waking.clock + @drift.on_clock(waking.turns.ends_ms()),
    until: waking.clock + @drift.on_clock(waking.period_ms),
  }
}
