// What a check-in promises. These are the terms that the claims in check_in.stet use.
part of shed

// The battery is charged for one check-in and for all of the talk, which ends before the next.
spec fn is_paid_for(waking: Waking, terms: Terms, report: Report) -> Bool {
  paid_ms = waking.turns.paid_ms
  after_check_in = max(report.charge - terms.check_in_cost, 0)
  waking.budget.has_paid_for(paid_ms / 1000, after_check_in)
    and waking.budget.cost_per_second == terms.cost_per_second
    and paid_ms <= terms.max_awake_seconds * 1000
    and paid_ms < waking.period_ms
}

// If anybody talks, what's left still pays for every check-in. If a routine caller does, the whole
// of the emergency reserve is left too.
spec fn leaves_enough(waking: Waking, terms: Terms, check_ins_left: Int) -> Bool {
  after_check_ins = waking.budget.charge - check_ins_left * terms.check_in_cost
  every turn in waking.turns.queue {
    after_check_ins >= if turn.call.priority is :routine { terms.emergency_reserve } else { 0 }
  }
}

// A battery that can pay for every check-in is woken for the very next slot.
spec fn keeps_to_the_slots(waking: Waking, terms: Terms, now: Moment) -> Bool {
  set_aside = schedule.check_ins_left(terms, now) * terms.check_in_cost
  waking.at == now
    and waking.budget.set_aside == set_aside
    and (waking.budget.charge < set_aside
      or waking.period_ms == schedule.ms_to_next_slot(terms, now))
}

spec fn is_harmless(
  plan: SleepPlan,
  budget: Budget,
  terms: Terms,
  report: Report,
  now: Moment,
) -> Bool {
  opaque

  plan.waking == report.waking
    and report.clock <= plan.from < plan.until
    and (plan.from == report.clock or budget.charge >= budget.set_aside)
    and covers_time_awake(budget.charge, terms, report, plan)
    and sleeps_long_enough(terms, plan.until - report.clock, now)
}

// The battery really has `charge_left` after the time that it's told to stay awake, even if its
// clock counts just 900 ms in each true second.
spec fn covers_time_awake(charge_left: Int, terms: Terms, report: Report, plan: SleepPlan) -> Bool {
  charged = max(report.charge - terms.check_in_cost, 0) - charge_left
  (plan.from - report.clock) * terms.cost_per_second <= charged * 900
}

// Even if its clock counts 11 ms in every 10, the controller next wakes late enough to use up one
// of the check-ins that were set aside, or after the end of storage if there are none.
spec fn sleeps_long_enough(terms: Terms, clock_ms: Int, now: Moment) -> Bool {
  every later: Moment {
    if (later.ms() - now.ms()) * 11 >= clock_ms * 10 { schedule.is_a_later_slot(terms, now, later) }
  }
}

// A controller ignores a `SLEEP` for another waking.
pub spec fn Shed.pays_for(self, plan: SleepPlan, report: Report) -> Bool {
  @waking is some(waking)
    and (plan.waking != report.waking
      or plan.from - report.clock <= @drift.on_clock(waking.turns.paid_ms) + 60_000)
}

// No routine caller talks before an urgent one, or has a turn while an urgent one is left waiting.
spec fn puts_urgent_first(turns: Turns, left_out: Line) -> Bool {
  line.is_urgent_first(turns.calls()) and (turns.is_all_urgent() or left_out.is_all_routine())
}

// A new waking chooses from all the calls that haven't ended, except that an order whose full turn
// it cuts off starts afresh, or is left out if it's to have no other.
spec fn Shed.calls_at_waking(self, now: Moment) -> [Call] {
  if @order_in_full_turn(now) is some(cut_off) and @waking is some(last) {
    others = @calls_with_full_turns(now).filter(call => call != cut_off) + @line.waiting
    if @orders.is_live(cut_off, now) and @orders.tries_left(cut_off.caller, cut_off.number) > 1 {
      others + [@line.afresh(cut_off, last.number)]
    } else {
      others
    }
  } else {
    @calls(now)
  }
}

// The calls whose callers are still there, and that are possible with the charge that's open to
// them. `for_talk` is what the battery has above its check-ins.
spec fn viable_calls(
  calls: [Call],
  absent: Set<Int>,
  terms: Terms,
  for_talk: Int,
  drift: Drift,
) -> [Call] {
  calls.filter(call => {
    reserve = if call.priority is :routine { terms.emergency_reserve } else { 0 }
    not absent.has(call.ticket) and is_possible(call.seconds, terms, for_talk - reserve, drift)
  })
}

// One waking is long enough for this much talk, and this much charge pays for it.
spec fn is_possible(seconds: Int, terms: Terms, charge: Int, drift: Drift) -> Bool {
  seconds <= terms.max_awake_seconds and price_of(seconds, terms.cost_per_second, drift) <= charge
}

// Each of these calls gets all of its seconds or is still waiting, and there are no others.
spec fn keeps_just(calls: [Call], turns: Turns, left_out: Line) -> Bool {
  turns.queue.size + left_out.waiting.size == calls.size
    and turns.queue.all(turn => calls.has(turn.call) and turn.ms == turn.call.seconds * 1000)
    and every call in calls {
      turns.queue.any(turn => turn.call == call)
        or left_out.waiting.any(kept => line.is_kept(call, kept))
    }
}
