// The conversations of one waking, which follow one another with no gaps. Times are in milliseconds
// since the check-in. A turn ends just because its time has passed, so the relay needs no timers.
import server/store
import ./line { Call }
import ./units { Name, seconds_per_day }

type Milliseconds = Int where 0 <= it <= seconds_per_day * 1000

pub data Turn { call: Call, ms: Milliseconds }

// `starts_in_ms` is 0 during the turn, and `lasts_ms` is then what's left of it.
pub data Span { starts_in_ms: Int, lasts_ms: Int }

// The first turn of `queue` runs from `begins_ms`.
pub type Turns {
  pub readonly paid_ms: Milliseconds,
  pub readonly begins_ms: Milliseconds,
  pub readonly queue: List<Turn>,
}
  // However the turns are rearranged, they end within the time that was paid for.
  claim @begins_ms + @queue.sum(turn => turn.ms) <= @paid_ms

pub Turns is store.Row, Equal

pub fn Turns.new(calls: [Call]) -> Turns {
  require calls.sum(call => call.seconds) <= seconds_per_day

  claim result.paid_ms == line.total_seconds(calls) * 1000
  claim result.end() == result.paid_ms
  claim every turn in result.queue { turn.ms == turn.call.seconds * 1000 }
  claim result.begins_ms == 0 and result.calls() == calls

  queue = calls.map(call => Turn { call, ms: call.seconds * 1000 })
  Turns { paid_ms: queue.sum(turn => turn.ms), begins_ms: 0, queue }
}

pub fn Turns.calls(self) -> List<Call> { @queue.map(turn => turn.call) }

pub spec fn Turns.end(self) -> Int { @begins_ms + @queue.sum(turn => turn.ms) }

pub spec fn Turns.is_all_urgent(self) -> Bool { @queue.all(turn => turn.call.priority is :urgent) }

// When the last turn is over, and the controller can sleep.
pub fn Turns.ends_ms(self) -> Size {
  claim result == @end() and result <= @paid_ms

  @begins_ms + @queue.sum(turn => turn.ms)
}

// A time before the first turn, as after a step back of the clock, counts as its start.
pub spec fn Turns.is_under_way(self, caller: Name, now_ms: Int) -> Bool {
  any i in 0..@queue.size {
    start_ms = @begins_ms + @queue[..i].sum(turn => turn.ms)
    @queue[i].call.caller == caller
      and start_ms <= max(now_ms, @begins_ms) < start_ms + @queue[i].ms
  }
}

// Returns none if the caller has no turn, or it's over.
pub fn Turns.span_of(self, caller: Name, now_ms: Int) -> Span? {
  claim if result is some(span) and span.starts_in_ms == 0 { @is_under_way(caller, now_ms) }

  index = try @queue.find_where(turn => turn.call.caller == caller)
  starts_in_ms = @begins_ms + @queue[..index].sum(turn => turn.ms) - max(now_ms, @begins_ms)
  ends_in_ms = starts_in_ms + @queue[index].ms
  if ends_in_ms <= 0 { return none }
  Span { starts_in_ms: max(starts_in_ms, 0), lasts_ms: min(ends_in_ms, @queue[index].ms) }
}

pub proof fn one_caller_talks_at_a_time(turns: Turns, one: Name, other: Name, now_ms: Int) {
  claim if turns.span_of(one, now_ms)?.starts_in_ms == 0
      and turns.span_of(other, now_ms)?.starts_in_ms == 0 {
    one == other
  }
}

spec fn Turns.is_unfinished(self, index: Int, now_ms: Int) -> Bool {
  0 <= index < @queue.size
    and @queue[index].ms > 0
    and now_ms < @begins_ms + @queue[..index].sum(turn => turn.ms) + @queue[index].ms
}

pub spec fn Turns.is_all_to_come(self, now_ms: Int) -> Bool {
  every turn in @queue { turn.ms > 0 and now_ms <= @begins_ms }
}

// The same turns, without the time that has passed.
pub fn Turns.from(self, now_ms: Int) -> Turns {
  claim result.paid_ms == @paid_ms and result.end() == @end()
  claim if @is_all_urgent() { result.is_all_urgent() }
  claim result.begins_ms == max(@begins_ms, min(now_ms, @end()))
  claim result.is_all_to_come(now_ms)
  claim if @is_all_to_come(now_ms) { result.queue == @queue }

  // It keeps the turns that aren't over, and only those.
  claim every i in 0..@queue.size {
    if @is_unfinished(i, now_ms) { result.queue.any(kept => kept.call == @queue[i].call) }
  }

  claim every kept in result.queue {
    any i in 0..@queue.size { @is_unfinished(i, now_ms) and kept.call == @queue[i].call }
  }

  var begins_ms = @begins_ms, queue = List<Turn>()
  for at, turn in @queue {
    invariant begins_ms + queue.sum(kept => kept.ms)
      == @begins_ms + @queue[..at].sum(seen => seen.ms)
    invariant queue.is_empty() or now_ms <= begins_ms

    passed_ms = if queue.is_empty() and now_ms > begins_ms {
      min(now_ms - begins_ms, turn.ms)
    } else {
      0
    }

    begins_ms += passed_ms
    if passed_ms < turn.ms { queue.push(Turn { ..turn, ms: turn.ms - passed_ms }) }
  }

  Turns { paid_ms: @paid_ms, begins_ms, queue }
}

// Ends or cancels the turns of these calls. Later ones move up, and the controller sleeps sooner.
// A turn that's over is removed too, or it would come back if the relay's clock were set back.
pub fn Turns.remove(edit self, now_ms: Int, is_removed: fn(Call) -> Bool) {
  claim @paid_ms == old @paid_ms and @end() <= old @end()
  claim if (old self).is_all_urgent() { @is_all_urgent() }
  claim every turn in @queue { not is_removed(turn.call) }
  claim @from(now_ms).queue
    == (old self).from(now_ms).queue.filter(turn => not is_removed(turn.call))

  if not @queue.any(turn => is_removed(turn.call)) { return }
  self = @from(now_ms)
  @queue.retain(turn => not is_removed(turn.call))
}

// What's left of other callers' urgent turns.
pub spec fn Turns.closed_to(self, caller: Name, now_ms: Int) -> Int {
  @from(now_ms).queue
    .filter(turn => turn.call.caller != caller and turn.call.priority is :urgent)
    .sum(turn => turn.ms)
}

// All the rest of the talk that's still to come.
pub spec fn Turns.open_to(self, caller: Name, now_ms: Int) -> Int {
  @end() - max(now_ms, @begins_ms) - @closed_to(caller, now_ms)
}

// Gives an urgent call time from the routine turns, including one that's under way, and from any
// turn that its caller already has. The waking can't be made longer, since the controller might not
// hear of that. Returns the calls that no longer fit, or none if there isn't enough time to take.
pub fn Turns.cut_in(edit self, call: Call, now_ms: Int) -> List<Call>? {
  claim @paid_ms == old @paid_ms and @end() <= old @end()
  claim if (old self).is_all_urgent() and call.priority is :urgent { @is_all_urgent() }
  claim if result is none { identical(self, old self) }
  claim if result is not none and call.priority is :urgent {
    @queue.any(turn => turn.call == call) and line.is_urgent_first(@calls())
  }

  // It's let in just if there's the time, and then waits only for other callers' urgent turns.
  claim (result is not none) == (call.seconds * 1000 <= (old self).open_to(call.caller, now_ms))
  claim if result is not none {
    @span_of(call.caller, now_ms) is some(span)
      and span.lasts_ms == call.seconds * 1000
      and span.starts_in_ms == (old self).closed_to(call.caller, now_ms)
  }

  // Anybody else keeps their turn, unless it's a routine one and their call is returned.
  claim if result is some(returned) {
    @is_all_to_come(now_ms)
      and returned.all(other => other.caller != call.caller)
      and every turn in (old self).from(now_ms).queue {
        turn.call.caller == call.caller
          or @queue.has(turn)
          or (turn.call.priority is :routine and returned.has(turn.call))
      }
  }

  ahead = @from(now_ms)
  first =
    ahead.queue.filter(turn => turn.call.caller != call.caller and turn.call.priority is :urgent)
  routine =
    ahead.queue.filter(turn => turn.call.caller != call.caller and turn.call.priority is :routine)
  own = Turn { call, ms: call.seconds * 1000 }
  room_ms = ahead.queue.sum(turn => turn.ms) - first.sum(turn => turn.ms) - own.ms
  if room_ms < 0 { return none }

  Squeeze { kept, displaced } = squeeze(routine, room_ms)
  prove every turn in ahead.queue {
    turn.call.caller == call.caller or first.has(turn) or routine.has(turn)
  }

  prove every turn in kept { turn.call.priority is :routine and turn.ms > 0 }
  spec parts = (first, own, kept)
  self = Turns { ..ahead, queue: first + [own] + kept }
  proof goes_between(self, parts.0, parts.1, parts.2, now_ms)
  displaced
}

data Squeeze { kept: List<Turn>, displaced: List<Call> }

// Keeps each turn that fits in what's left of the room.
fn squeeze(turns: [Turn], room_ms: Size) -> Squeeze {
  claim result.kept.sum(turn => turn.ms) <= room_ms
  claim every turn in turns { result.kept.has(turn) or result.displaced.has(turn.call) }
  claim every turn in result.kept { turns.has(turn) }
  claim every call in result.displaced { turns.any(turn => turn.call == call) }

  var kept = List<Turn>(), displaced = List<Call>(), left_ms = room_ms
  for turn in turns {
    if turn.ms <= left_ms {
      kept.push(turn)
      left_ms -= turn.ms
    } else {
      displaced.push(turn.call)
    }
  }

  Squeeze { kept, displaced }
}

proof fn goes_between(turns: Turns, urgent: [Turn], own: Turn, routine: [Turn], now_ms: Int) {
  require turns.queue == urgent + [own] + routine and now_ms <= turns.begins_ms and own.ms > 0
  require every turn in urgent {
    turn.call.caller != own.call.caller and turn.call.priority is :urgent
  }

  require every turn in routine { turn.call.priority is :routine }

  claim turns.span_of(own.call.caller, now_ms) is some(span)
    and span.lasts_ms == own.ms
    and span.starts_in_ms == urgent.sum(turn => turn.ms)
  claim line.is_urgent_first(turns.calls())
  claim every turn in urgent { turns.queue.has(turn) }
  claim every turn in routine { turns.queue.has(turn) }
  claim turns.queue.has(own)
}
