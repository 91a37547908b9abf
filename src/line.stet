// The calls that wait for a shed, and the choice of which ones fit into a waking.
import server/store
import ./budget { Budget, Priority, prices_add_up }
import ./units { Name, Seconds, Serial }

// Once a call has missed this many wakings, shorter ones behind it may no longer slip past.
const patience = 3

// `number` is the caller's own. `ticket` is the shed's, and gives the order in which calls arrived.
pub data Call {
  caller: Name,
  number: Serial,
  priority: Priority,
  seconds: Seconds,
  ticket: Int,
  wakings_missed: Int = 0,
}

// What a caller asks for.
pub data Wish { number: Serial, priority: Priority, seconds: Seconds }

// Why a call is no longer in the line. It's `over` if it got its turn, or its caller hung up.
pub type Ending = over | absent | battery | too_long | not_allowed

// This is kept after the call ends, so that a late copy of its request can't bring it back.
data LatestCall { number: Serial, ending: Ending = :over }

// A caller has one call at a time, and `waiting` has them in the order of their tickets.
pub type Line {
  pub readonly waiting: List<Call> = [],
  latest: Map<Name, LatestCall> = Map(),
  next_ticket: Int = 0,
}

pub Line is store.Row, Equal

pub fn Line.new() -> Line { Line {} }

pub fn Line.latest_number(self, caller: Name) -> Serial? { @latest.get(caller)?.number }

pub fn Line.is_new(self, caller: Name, number: Serial) -> Bool {
  number > (@latest_number(caller) else return true)
}

// Why the caller's latest call isn't waiting, if it isn't.
pub fn Line.ending(self, caller: Name) -> Ending { @latest.get(caller)?.ending else :over }

// The first place is 1.
pub fn Line.place_of(self, caller: Name) -> Int? {
  index = try @waiting.find_where(call => call.caller == caller)
  urgent_ahead = @waiting[..index].count(call => call.priority is :urgent)
  match @waiting[index].priority {
    :urgent => 1 + urgent_ahead
    :routine => 1 + index + @waiting[index..].count(call => call.priority is :urgent)
  }
}

// Ends the caller's waiting call, and makes `number` the latest.
pub fn Line.leave(edit self, caller: Name, number: Serial) {
  if @is_new(caller, number) { @latest[caller] = LatestCall { number } }
  @waiting.retain(call => call.caller != caller)
}

// The call takes the place of any other from its caller, but at the back of the line.
pub fn Line.join(edit self, caller: Name, wish: Wish) -> Call {
  require @is_new(caller, wish.number)

  Wish { number, priority, seconds } = wish
  @leave(caller, number)
  call = Call { caller, number, priority, seconds, ticket: @next_ticket }
  @next_ticket += 1
  @waiting.push(call)
  call
}

// Returns calls that were chosen, but lost their turns, to the places that they had.
pub fn Line.put_back(edit self, calls: [Call]) {
  @waiting.extend(calls)
  @waiting.sort_by(call => call.ticket)
}

// Ends each call that `reason` gives an ending for.
pub fn Line.turn_away(edit self, reason: fn(Call) -> Ending?) {
  claim @waiting == (old @waiting).filter(call => reason(call) is none)

  for at, call in replace(edit @waiting, []) {
    invariant @waiting == (old @waiting)[..at].filter(seen => reason(seen) is none)

    match reason(call) {
      some(ending) => @latest[call.caller] = LatestCall { number: call.number, ending }
      none => @waiting.push(call)
    }
  }
}

// The calls that weren't chosen wait for another waking.
pub fn Line.keep_waiting(edit self, calls: [Call]) {
  @waiting = calls
    .map(call => Call { ..call, wakings_missed: call.wakings_missed + 1 })
    .sorted_by(call => call.ticket)
}

// ## Choosing

pub data Choice { chosen: List<Call>, waiting: List<Call> }

pub spec fn total_seconds(calls: [Call]) -> Int { calls.sum(call => call.seconds) }

pub spec fn is_urgent_first(calls: [Call]) -> Bool {
  every i in 0..calls.size {
    every j in i..calls.size {
      calls[i].priority is :urgent or calls[j].priority is :routine
    }
  }
}

// Goes down the line, and chooses each call that fits in what's left of the room.
fn fill(calls: [Call], room: Size) -> Choice {
  claim total_seconds(result.chosen) <= room
  claim is_permutation(result.chosen + result.waiting, calls)
  claim if calls.size > 0 and calls[0].seconds <= room { result.chosen.has(calls[0]) }
  claim if total_seconds(calls) <= room { result.waiting.is_empty() }

  var chosen = List<Call>(), waiting = List<Call>(), left = room, is_held_up = false
  for at, call in calls {
    invariant left >= 0 and left == room - total_seconds(chosen)
    invariant is_permutation(chosen + waiting, calls[..at])
    invariant if at == 0 {
      not is_held_up
    } else if calls[0].seconds <= room {
      chosen.has(calls[0])
    }

    invariant if total_seconds(calls) <= room {
      waiting.is_empty() and not is_held_up and total_seconds(chosen) == total_seconds(calls[..at])
    }

    if not is_held_up and call.seconds <= left {
      chosen.push(call)
      left -= call.seconds
    } else {
      waiting.push(call)
      if call.wakings_missed >= patience { is_held_up = true }
    }
  }

  Choice { chosen, waiting }
}

// Chooses the calls for a waking of at most `max_seconds`, in the order that they'll talk, and pays
// for them.
pub fn choose(calls: [Call], max_seconds: Seconds, edit budget: Budget) -> Choice {
  claim total_seconds(result.chosen) <= max_seconds
  claim budget.has_paid_for(total_seconds(result.chosen), old budget.charge)
  claim budget.has_layers_of(old budget)

  claim every call in result.chosen {
    budget.charge >= budget.set_aside + if call.priority is :routine { budget.reserve } else { 0 }
  }

  claim is_urgent_first(result.chosen + result.waiting)
  claim is_permutation(result.chosen + result.waiting, calls)

  urgent = fill(
    calls.filter(call => call.priority is :urgent),
    min(max_seconds, budget.seconds_now(:urgent)),
  )
  urgent_seconds = urgent.chosen.sum(call => call.seconds)
  budget.spend(:urgent, urgent_seconds)

  // While an urgent caller waits, routine ones get nothing, even of the time that's left over.
  room = if urgent.waiting.is_empty() { max_seconds - urgent_seconds } else { 0 }
  routine =
    fill(calls.filter(call => call.priority is :routine), min(room, budget.seconds_now(:routine)))
  routine_seconds = routine.chosen.sum(call => call.seconds)
  budget.spend(:routine, routine_seconds)
  proof prices_add_up(urgent_seconds, routine_seconds, budget.cost_per_second, budget.drift)
  prove total_seconds(urgent.chosen + routine.chosen) == urgent_seconds + routine_seconds
  prove every call in urgent.chosen { call.priority is :urgent }
  prove every call in urgent.waiting { call.priority is :urgent }
  prove every call in routine.chosen { call.priority is :routine }
  prove every call in routine.waiting { call.priority is :routine }
  prove if not routine.chosen.is_empty() { routine_seconds > 0 }
  prove if not urgent.chosen.is_empty() { urgent_seconds > 0 }
  prove urgent.waiting.is_empty() or routine.chosen.is_empty()
  Choice { chosen: urgent.chosen + routine.chosen, waiting: urgent.waiting + routine.waiting }
}
