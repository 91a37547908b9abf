// Steps for the proofs in check_in.stet and callers.stet.
part of shed

proof fn paid_waking_is_harmless(shed: Shed, terms: Terms, report: Report, now: Moment) {
  require shed.waking is some(waking)
    and waking.number == report.waking
    and waking.clock == report.clock
    and waking.budget.drift == shed.drift
    and is_paid_for(waking, terms, report)
    and waking.turns.end() == waking.turns.paid_ms
    and waking.turns.paid_ms % 1000 == 0
    and (waking.turns.paid_ms == 0 or waking.budget.charge >= waking.budget.set_aside)
    and waking.period_ms >= schedule.ms_to_next_slot(terms, now)

  claim shed.sleep_plan() is some(plan)
    and shed.waking is some(waking)
    and is_harmless(plan, waking.budget, terms, report, now)

  if shed.waking is some(waking) {
    price_covers_any_clock(waking.turns.paid_ms / 1000, terms.cost_per_second, shed.drift)
  }
}

proof fn viable_in_any_order(
  a: [Call],
  b: [Call],
  absent: Set<Int>,
  terms: Terms,
  for_talk: Int,
  drift: Drift,
) {
  require is_permutation(a, b)

  claim is_permutation(
    viable_calls(a, absent, terms, for_talk, drift),
    viable_calls(b, absent, terms, for_talk, drift),
  )
}

proof fn keeps_in_any_order(a: [Call], b: [Call], turns: Turns, left_out: Line) {
  require is_permutation(a, b)

  claim line.urgent_seconds(a) == line.urgent_seconds(b)
  claim if keeps_just(a, turns, left_out) { keeps_just(b, turns, left_out) }
  claim if line.begins_with_oldest_urgent(a, turns.calls()) {
    line.begins_with_oldest_urgent(b, turns.calls())
  }
}

proof fn stays_last(before: Line, joined: [Call], after: Line, own: Call, wish: Wish) {
  spec others = before.waiting.filter(call => call.caller != own.caller)

  require joined == others + [own] and is_as_asked(own, own.caller, wish)

  claim if after.waiting == joined
      or (own.priority is :routine and after.waiting == still_in(after.waiting, joined)) {
    is_last_of_its_kind(before, after, own.caller, wish)
  }

  spec ahead = still_in(after.waiting, others)
  prove if after.waiting == joined { ahead == others }
  prove every call in ahead { call.caller != own.caller }
}
