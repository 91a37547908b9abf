// The calls that wait for a shed, and the choice of which ones fit into a waking.
import server/store
import ./budget { Budget, Priority, prices_add_up }
import ./units { Name, Seconds, Serial }

// Once a call has missed this many wakings, shorter ones behind it may no longer slip past.
const patience = 3

// `number` is the caller's own. `ticket` is the shed's, and gives the order in which calls arrived.
// A call that `is_counted` has had a turn and lost it, and needs no more of the routine shares.
// `tried_at` is the waking at which an order last had a full turn, and went unanswered.
pub data Call {
  caller: Name,
  number: Serial,
  priority: Priority,
  seconds: Seconds,
  ticket: Int,
  wakings_missed: Int = 0,
  is_counted: Bool = false,
  tried_at: Serial? = none,
}

// What a caller asks for.
pub data Wish { number: Serial, priority: Priority, seconds: Seconds }

// Why a call is no longer in the line. It's `over` if it got its turn, or its caller hung up. The
// last three are only for orders.
pub type Ending =
  | over
  | absent
  | battery
  | too_long
  | not_allowed
  | expired
  | cancelled
  | unconfirmed

// This is kept after the call ends, so that a late copy of its request can't bring it back.
data LatestCall { number: Serial, ending: Ending = :over }

// A caller has one call at a time, and `waiting` has them in the order of their tickets. A call
// stays there through a short turn, so that it's in its old place if the turn runs out.
pub type Line {
  pub readonly waiting: List<Call> = [],
  latest: Map<Name, LatestCall> = Map(),
  next_ticket: Int = 0,
}

pub Line is store.Row, Equal

pub fn Line.new() -> Line { Line {} }

pub fn Line.latest_number(self, caller: Name) -> Serial? { @latest.get(caller)?.number }

pub fn Line.is_new(self, caller: Name, number: Serial) -> Bool {
  claim result == (if @latest.get(caller) is some(last) { number > last.number } else { true })

  number > (@latest_number(caller) else return true)
}

// Why the caller's latest call isn't waiting, if it isn't.
pub fn Line.ending(self, caller: Name) -> Ending { @latest.get(caller)?.ending else :over }

pub spec fn Line.is_all_routine(self) -> Bool { @waiting.all(call => call.priority is :routine) }

// The urgent calls that may be given time during this waking: any `newcomer`, and then the oldest
// first.
pub fn Line.wanting_time(self, waking: Serial, newcomer: Call?) -> List<Call> {
  proved require if newcomer is some(call) { call.priority is :urgent and @waiting.has(call) }

  claim every call in result { call.priority is :urgent and @waiting.has(call) }
  claim every call in @waiting {
    call.priority is :routine or call.tried_at == waking or result.has(call)
  }

  claim if newcomer is some(call) { result.first() == call }

  var wanting = @waiting.filter(call => call.priority is :urgent and call.tried_at != waking)
  if newcomer is some(call) { wanting.insert(0, call) }
  wanting
}

// An urgent order has been tried at this waking, and is waiting for a later one.
pub fn Line.holds_urgent_order(self, waking: Serial) -> Bool {
  @waiting.any(call => call.priority is :urgent and call.tried_at == waking)
}

// The first place is 1. `talking` are the urgent calls in the line that have short turns, and
// aren't counted.
pub fn Line.place_of(self, caller: Name, talking: [Call]) -> Int? {
  index = try @waiting.find_where(call => call.caller == caller)
  urgent_ahead = @waiting[..index].count(call => call.priority is :urgent)
  match @waiting[index].priority {
    :urgent => 1 + urgent_ahead - talking.count(call => call.ticket < @waiting[index].ticket)
    :routine => 1 + index + @waiting[index..].count(call => call.priority is :urgent) - talking.size
  }
}

// Ends the caller's waiting call, and makes `number` the latest.
pub fn Line.withdraw(edit self, caller: Name, number: Serial) {
  if @is_new(caller, number) { @latest[caller] = LatestCall { number } }
  @waiting.retain(call => call.caller != caller)
}

// The call takes the place of any other from its caller, but at the back of the line.
pub fn Line.join(edit self, caller: Name, wish: Wish) -> Call {
  require @is_new(caller, wish.number)

  Wish { number, priority, seconds } = wish
  @withdraw(caller, number)
  call = Call { caller, number, priority, seconds, ticket: @next_ticket }
  @next_ticket += 1
  @waiting.push(call)
  call
}

// A call that has had its turn at this waking goes to the back of the line, and starts afresh.
pub fn Line.rejoin(edit self, call: Call, waking: Serial) {
  @waiting.push(@afresh(call, waking))
  @next_ticket += 1
}

pub fn Line.afresh(self, call: Call, waking: Serial) -> Call {
  Call { ..call, ticket: @next_ticket, wakings_missed: 0, is_counted: false, tried_at: waking }
}

// Calls that have been given full turns leave the line, and those that lost theirs come back.
pub fn Line.exchange(edit self, served: [Call], displaced: [Call]) {
  claim every call in old @waiting { @waiting.has(call) or served.has(call) }
  claim every call in displaced { @waiting.has(call) }
  claim every call in @waiting {
    displaced.has(call) or ((old @waiting).has(call) and not served.has(call))
  }

  claim if displaced.is_empty() {
    @waiting == (old @waiting).filter(call => not served.has(call))
  }

  claim if served.is_empty() and displaced.is_empty() { @waiting == old @waiting }

  @waiting.retain(call => not served.has(call))
  if not displaced.is_empty() { @put_back(displaced) }
}

// Returns calls that were chosen, but lost their turns, to the places that they had.
pub fn Line.put_back(edit self, calls: [Call]) {
  claim is_permutation(@waiting, old @waiting + calls) and is_in_order(@waiting)

  @waiting.extend(calls)
  @waiting.sort_by(call => call.ticket)
}

// Ends each call that `reason` gives an ending for.
pub fn Line.turn_away(edit self, reason: fn(Call) -> Ending?) {
  claim @waiting == (old @waiting).filter(call => reason(call) is none)
  claim if is_in_order(old @waiting) { is_in_order(@waiting) }
  claim if (old @waiting).is_empty() { identical(self, old self) }

  for at, call in replace(edit @waiting, []) {
    invariant @waiting == (old @waiting)[..at].filter(seen => reason(seen) is none)
    invariant if is_in_order(old @waiting) { is_in_order(@waiting) }
    invariant if at == 0 { identical(@latest, old @latest) }

    match reason(call) {
      some(ending) => @latest[call.caller] = LatestCall { number: call.number, ending }
      none => @waiting.push(call)
    }
  }
}

// The calls that weren't chosen wait for another waking.
pub fn Line.keep_waiting(edit self, calls: [Call]) {
  claim every call in calls { @waiting.any(kept => is_kept(call, kept)) }
  claim every kept in @waiting { calls.any(call => is_kept(call, kept)) }
  claim @waiting.size == calls.size and is_in_order(@waiting)

  @waiting = calls
    .map(call => Call { ..call, wakings_missed: call.wakings_missed + 1 })
    .sorted_by(call => call.ticket)
}

// It's the same call with the same ticket, one waking later.
pub spec fn is_kept(call: Call, kept: Call) -> Bool {
  call == Call { ..kept, wakings_missed: call.wakings_missed }
    and kept.wakings_missed == call.wakings_missed + 1
}

pub spec fn is_in_order(calls: [Call]) -> Bool {
  every i in 0..calls.size {
    every j in i..calls.size { calls[i].ticket <= calls[j].ticket }
  }
}

// ## Choosing

pub data Choice { chosen: List<Call>, waiting: List<Call> }

pub spec fn total_seconds(calls: [Call]) -> Int { calls.sum(call => call.seconds) }

pub spec fn urgent_seconds(calls: [Call]) -> Int {
  total_seconds(calls.filter(call => call.priority is :urgent))
}

pub spec fn is_urgent_first(calls: [Call]) -> Bool {
  every i in 0..calls.size {
    every j in i..calls.size {
      calls[i].priority is :urgent or calls[j].priority is :routine
    }
  }
}

// Each call would fit, if it were the only one.
pub spec fn all_fit(calls: [Call], max_seconds: Seconds, budget: Budget) -> Bool {
  every call in calls {
    call.seconds <= min(max_seconds, budget.seconds_left(call.priority))
  }
}

// If there are any urgent calls, the one that has waited longest is chosen, and talks first.
pub spec fn begins_with_oldest_urgent(calls: [Call], chosen: [Call]) -> Bool {
  every call in calls {
    if call.priority is :urgent {
      chosen.first() is some(first) and first.priority is :urgent and first.ticket <= call.ticket
    }
  }
}

fn Call.uncounted_seconds(self) -> Size {
  if @is_counted { 0 } else { @seconds }
}

// Goes down the line, and chooses each call that fits in what's left of the room, and of the shares
// unless it has been counted.
fn fill(calls: [Call], room: Size, shares: Size) -> Choice {
  claim total_seconds(result.chosen) <= room
  claim result.chosen.sum(call => call.uncounted_seconds()) <= shares
  claim is_permutation(result.chosen + result.waiting, calls)
  claim if calls.size > 0 and calls[0].seconds <= room <= shares {
    result.chosen.first() == calls[0]
  }

  claim if total_seconds(calls) <= room <= shares { result.waiting.is_empty() }

  var chosen = List<Call>(), waiting = List<Call>(), left = room, is_held_up = false
  var shares_left = shares
  for at, call in calls {
    invariant left >= 0 and left == room - total_seconds(chosen)
    invariant shares_left >= 0
      and shares_left == shares - chosen.sum(one => one.uncounted_seconds())
    invariant shares - shares_left <= room - left
    invariant is_permutation(chosen + waiting, calls[..at])
    invariant if at == 0 {
      not is_held_up and chosen.is_empty()
    } else if calls[0].seconds <= room <= shares {
      chosen.first() == calls[0]
    }

    invariant if total_seconds(calls) <= room <= shares {
      waiting.is_empty() and not is_held_up and total_seconds(chosen) == total_seconds(calls[..at])
    }

    if not is_held_up and call.seconds <= left and call.uncounted_seconds() <= shares_left {
      chosen.push(call)
      left -= call.seconds
      shares_left -= call.uncounted_seconds()
    } else {
      waiting.push(call)
      if call.wakings_missed >= patience { is_held_up = true }
    }
  }

  Choice { chosen, waiting }
}

// Chooses the calls for a waking of at most `max_seconds`, in the order that they'll talk, and pays
// for them.
pub fn choose(calls: [Call], max_seconds: Seconds, edit budget: Budget) -> Choice {
  claim total_seconds(result.chosen) <= max_seconds
  claim budget.has_paid_for(total_seconds(result.chosen), old budget.charge)
  claim budget.has_layers_of(old budget)

  claim every call in result.chosen {
    budget.charge >= budget.set_aside + if call.priority is :routine { budget.reserve } else { 0 }
  }

  claim is_urgent_first(result.chosen + result.waiting)
  claim is_permutation(result.chosen + result.waiting, calls)

  claim if is_in_order(calls) and all_fit(calls, max_seconds, old budget) {
    begins_with_oldest_urgent(calls, result.chosen)
  }

  // If the urgent calls fit together, none of them is left waiting.
  claim if urgent_seconds(calls) <= min(max_seconds, old budget.seconds_left(:urgent)) {
    result.waiting.all(call => call.priority is :routine)
  }

  urgent = fill(
    calls.filter(call => call.priority is :urgent),
    min(max_seconds, budget.seconds_left(:urgent)),
    budget.seconds_now(:urgent),
  )
  for_urgent = urgent.chosen.sum(call => call.seconds)
  budget.spend(:urgent, for_urgent)

  // While an urgent caller waits, routine ones get nothing, even of the time that's left over.
  room = if urgent.waiting.is_empty() { max_seconds - for_urgent } else { 0 }
  routine = fill(
    calls.filter(call => call.priority is :routine),
    min(room, budget.seconds_left(:routine)),
    budget.seconds_now(:routine),
  )
  for_routine = routine.chosen.sum(call => call.seconds)
  budget.spend(
    :routine,
    for_routine,
    for_routine - routine.chosen.sum(call => call.uncounted_seconds()),
  )
  proof prices_add_up(for_urgent, for_routine, budget.cost_per_second, budget.drift)
  prove total_seconds(urgent.chosen + routine.chosen) == for_urgent + for_routine
  prove every call in urgent.chosen { call.priority is :urgent }
  prove every call in urgent.waiting { call.priority is :urgent }
  prove every call in routine.chosen { call.priority is :routine }
  prove every call in routine.waiting { call.priority is :routine }
  prove if not routine.chosen.is_empty() { for_routine > 0 }
  prove if not urgent.chosen.is_empty() { for_urgent > 0 }
  prove urgent.waiting.is_empty() or routine.chosen.is_empty()
  Choice { chosen: urgent.chosen + routine.chosen, waiting: urgent.waiting + routine.waiting }
}
