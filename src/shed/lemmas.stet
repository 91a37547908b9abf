// Steps for the proofs in check_in.stet and callers.stet.
part of shed

proof fn paid_waking_is_harmless(shed: Shed, terms: Terms, report: Report, now: Moment) {
  require shed.waking is some(waking)
    and waking.number == report.waking
    and waking.clock == report.clock
    and waking.budget.drift == shed.drift
    and is_paid_for(waking, terms, report)
    and waking.turns.end() == waking.turns.paid_ms
    and waking.turns.paid_ms % 1000 == 0
    and (waking.turns.paid_ms == 0 or waking.budget.charge >= waking.budget.set_aside)
    and waking.period_ms >= schedule.ms_to_next_slot(terms, now)

  claim shed.sleep_plan() is some(plan)
    and shed.waking is some(waking)
    and is_harmless(plan, waking.budget, terms, report, now)

  if shed.waking is some(waking) {
    price_covers_any_clock(waking.turns.paid_ms / 1000, terms.cost_per_second, shed.drift)
  }
}

proof fn viable_in_any_order(
  a: [Call],
  b: [Call],
  absent: Set<Int>,
  terms: Terms,
  for_talk: Int,
  drift: Drift,
) {
  require is_permutation(a, b)

  claim is_permutation(
    viable_calls(a, absent, terms, for_talk, drift),
    viable_calls(b, absent, terms, for_talk, drift),
  )
}

proof fn keeps_in_any_order(a: [Call], b: [Call], turns: Turns, left_out: Line) {
  require is_permutation(a, b)

  claim line.urgent_seconds(a) == line.urgent_seconds(b)
  claim if keeps_just(a, turns, left_out) { keeps_just(b, turns, left_out) }
  claim if line.begins_with_oldest_urgent(a, turns.calls()) {
    line.begins_with_oldest_urgent(b, turns.calls())
  }
}

proof fn stays_last(before: Line, joined: [Call], after: Line, own: Call, wish: Wish) {
  spec others = before.waiting.filter(call => call.caller != own.caller)

  require joined == others + [own] and is_as_asked(own, own.caller, wish)

  claim if after.waiting == joined
      or (own.priority is :routine and after.waiting == still_in(after.waiting, joined)) {
    is_last_of_its_kind(before, after, own.caller, wish)
  }

  spec ahead = still_in(after.waiting, others)
  prove if after.waiting == joined { ahead == others }
  prove every call in ahead { call.caller != own.caller }
}

// `freed` is `before` without the turns that have ended, and `after` has handed on their time.
proof fn other_turns_stay(
  before: Turns,
  freed: Turns,
  after: Turns,
  served: [Call],
  now_ms: Int,
  has_ended: fn(Call) -> Bool,
) {
  spec unfinished = before.from(now_ms).queue
  spec staying = freed.from(now_ms).queue

  require staying == unfinished.filter(turn => not has_ended(turn.call))
  require every call in served {
    call.priority is :urgent and is_served(call, staying, after.from(now_ms).queue)
  }

  claim every turn in staying { unfinished.has(turn) and not has_ended(turn.call) }
  claim every was in unfinished { has_ended(was.call) or staying.has(was) }
  claim every call in served {
    call.priority is :urgent and is_served(call, unfinished, after.from(now_ms).queue)
  }
}

// A caller's own turns were open to them anyway, so removing those first makes no difference.
proof fn same_time_is_open(
  before: Turns,
  freed: Turns,
  after: Turns,
  newcomer: Call?,
  now_ms: Int,
  has_ended: fn(Call) -> Bool,
) {
  spec unfinished = before.from(now_ms).queue
  spec staying = freed.from(now_ms).queue

  require staying == unfinished.filter(turn => not has_ended(turn.call))
  require identical(freed, before) or freed.begins_ms == before.from(now_ms).begins_ms
  require every turn in freed.queue {
    not has_ended(turn.call) and before.queue.any(was => was.call == turn.call)
  }

  claim if newcomer is some(call) and replaces_ended_turns(call, before, has_ended) {
    open = before.open_to(call.caller, now_ms)
    ms = min(call.seconds * 1000, open)
    freed.queue.all(turn => turn.call.caller != call.caller)
      and open == before.end() - max(now_ms, freed.begins_ms) - freed.closed_to(call.caller, now_ms)
      and if after.has_let_in(freed, call.caller, ms, now_ms) {
        after.has_let_in(before, call.caller, ms, now_ms)
      }
  }

  if newcomer is some(call) and replaces_ended_turns(call, before, has_ended) {
    prove every turn in unfinished { has_ended(turn.call) == (turn.call.caller == call.caller) }
    narrower_filter_decides(
      unfinished,
      turn => not has_ended(turn.call),
      turn => turn.call.caller != call.caller and turn.call.priority is :urgent,
    )
    prove before.closed_to(call.caller, now_ms) == freed.closed_to(call.caller, now_ms)
  }
}

proof fn narrower_filter_decides(turns: [Turn], wide: fn(Turn) -> Bool, narrow: fn(Turn) -> Bool) {
  require every turn in turns { wide(turn) or not narrow(turn) }

  claim identical(turns.filter(wide).filter(narrow), turns.filter(narrow))

  if turns.size > 0 {
    narrower_filter_decides(turns[..turns.size - 1], wide, narrow)
  }
}
