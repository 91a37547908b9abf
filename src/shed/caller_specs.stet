// What a change between check-ins promises. These are the terms that the claims in callers.stet and
// ordering.stet use.
part of shed

// Callers can only shorten a waking, and never change what it was charged. So if only urgent
// callers had turns, and the reserve may have paid for those, no routine caller can get one.
pub spec fn is_same_or_shorter(before: Waking?, after: Waking?) -> Bool {
  match (before, after) {
    (some(was), some(now)) => now == Waking { ..was, turns: now.turns }
      and now.turns.paid_ms == was.turns.paid_ms
      and now.turns.end() <= was.turns.end()
      and (now.turns.is_all_urgent() or not was.turns.is_all_urgent())
    else => before is none and after is none
  }
}

// A new `SLEEP` for the same waking never keeps the controller up longer, or moves its next waking.
spec fn sleeps_no_later(before: SleepPlan?, after: SleepPlan?) -> Bool {
  match (before, after) {
    (some(was), some(now)) =>
      now.waking == was.waking and now.from <= was.from and now.until == was.until
    else => before is none and after is none
  }
}

// Each of these calls is still in the line, or has been given all that it lacked. Each of their
// turns is at least as long as it was, unless it's a routine one whose call is back in the line.
spec fn Shed.keeps_calls_of(self, before: Shed, now: Moment, is_kept: fn(Call) -> Bool) -> Bool {
  (every call in before.line.waiting {
    not is_kept(call)
      or @line.waiting.has(call)
      or (call.priority is :urgent
        and is_served(call, before.unfinished_turns(now), @unfinished_turns(now)))
  })
    and every was in before.unfinished_turns(now) {
      not is_kept(was.call)
        or @unfinished_turns(now).any(turn => is_made_up(was, turn))
        or (was.call.priority is :routine and @line.waiting.has(was.lost_call()))
    }
}

// While an urgent call lacks any of its seconds, no routine caller has a turn, and the controller
// isn't sent to sleep sooner, unless all such calls are orders that have been tried at this waking.
spec fn spares_no_time(before: Shed, after: Shed) -> Bool {
  if after.waking is some(waking) and not after.line.is_all_routine() {
    waking.turns.is_all_urgent()
      and (before.waking?.turns.end() == waking.turns.end()
        or after.line.waiting.all(
          call => call.priority is :routine or call.tried_at == waking.number
        ))
  }
}

// What a new call may take: for an urgent one, the rest of the routine turns and its caller's own.
spec fn open_ms(before: Waking?, caller: Name, wish: Wish, now: Moment) -> Int {
  if wish.priority is :urgent and before is some(was) {
    was.turns.open_to(caller, was.elapsed_ms(now))
  } else {
    0
  }
}

// The turns that have ended are those of the newcomer's own caller, and no others.
spec fn replaces_ended_turns(newcomer: Call, turns: Turns, has_ended: fn(Call) -> Bool) -> Bool {
  turns.queue.all(turn => has_ended(turn.call) == (turn.call.caller == newcomer.caller))
}

spec fn has_cut_in(before: Waking?, after: Waking?, caller: Name, ms: Int, now: Moment) -> Bool {
  before is some(was)
    and after is some(waking)
    and waking.turns.has_let_in(was.turns, caller, ms, was.elapsed_ms(now))
}

spec fn is_as_asked(call: Call, caller: Name, wish: Wish) -> Bool {
  call.caller == caller
    and call.number == wish.number
    and call.priority == wish.priority
    and call.seconds == wish.seconds
}

// These calls in their order, without any urgent ones that have left the line.
spec fn still_in(waiting: [Call], calls: [Call]) -> [Call] {
  calls.filter(call => call.priority is :routine or waiting.has(call))
}

// The call joins the line as it was asked for, behind those that are still in it. An urgent one is
// placed behind just the urgent ones.
spec fn is_last_of_its_kind(before: Line, after: Line, caller: Name, wish: Wish) -> Bool {
  others = still_in(after.waiting, before.waiting.filter(call => call.caller != caller))
  ahead = if wish.priority is :urgent {
    others.count(call => call.priority is :urgent)
  } else {
    others.size
  }

  after.waiting.last() is some(last)
    and after.waiting == others + [last]
    and is_as_asked(last, caller, wish)
    and after.place_of(caller, []) is some(place)
    and place == ahead + 1
}

pub spec fn Shed.has_only(self, is_allowed: fn(Call) -> Bool) -> Bool {
  @line.waiting.all(is_allowed)
    and if @waking is some(waking) { waking.turns.queue.all(turn => is_allowed(turn.call)) }
}

// Each call that's allowed is kept. Unless an urgent call was waiting, so is its turn, as it was.
pub spec fn Shed.keeps_allowed_calls(
  self,
  before: Shed,
  now: Moment,
  is_allowed: fn(Call) -> Bool,
) -> Bool {
  @keeps_calls_of(before, now, is_allowed)
    and if before.line.is_all_routine() {
      @unfinished_turns(now) == before.unfinished_turns(now).filter(turn => is_allowed(turn.call))
    }
}
