// The conversations of one waking, which follow one another with no gaps. Times are in milliseconds
// since the check-in. A turn ends just because its time has passed, so the relay needs no timers.
import server/store
import ./line { Call }
import ./units { Name, seconds_per_day }

type Milliseconds = Int where 0 <= it <= seconds_per_day * 1000

pub data Turn { call: Call, ms: Milliseconds }

// `starts_in_ms` is 0 during the turn, and `lasts_ms` is then what's left of it.
pub data Span { starts_in_ms: Int, lasts_ms: Int }

// The first turn of `queue` runs from `begins_ms`.
pub type Turns {
  pub readonly paid_ms: Milliseconds,
  pub readonly begins_ms: Milliseconds,
  pub readonly queue: List<Turn>,
}
  // However the turns are rearranged, they end within the time that was paid for.
  claim @begins_ms + @queue.sum(turn => turn.ms) <= @paid_ms

pub Turns is store.Row, Equal

pub fn Turns.new(calls: [Call]) -> Turns {
  require calls.sum(call => call.seconds) <= seconds_per_day

  claim result.paid_ms == line.total_seconds(calls) * 1000
  claim result.end() == result.paid_ms
  claim every turn in result.queue { turn.ms == turn.call.seconds * 1000 }
  claim result.begins_ms == 0 and result.calls() == calls

  queue = calls.map(call => Turn { call, ms: call.seconds * 1000 })
  Turns { paid_ms: queue.sum(turn => turn.ms), begins_ms: 0, queue }
}

pub fn Turns.calls(self) -> List<Call> { @queue.map(turn => turn.call) }

pub spec fn Turns.end(self) -> Int { @begins_ms + @queue.sum(turn => turn.ms) }

pub spec fn Turns.is_all_urgent(self) -> Bool { @queue.all(turn => turn.call.priority is :urgent) }

// When the last turn is over, and the controller can sleep.
pub fn Turns.ends_ms(self) -> Size {
  claim result == @end() and result <= @paid_ms

  @begins_ms + @queue.sum(turn => turn.ms)
}

// Returns none if the caller has no turn, or it's over.
pub fn Turns.span_of(self, caller: Name, now_ms: Int) -> Span? {
  index = try @queue.find_where(turn => turn.call.caller == caller)
  starts_in_ms = @begins_ms + @queue[..index].sum(turn => turn.ms) - max(now_ms, @begins_ms)
  ends_in_ms = starts_in_ms + @queue[index].ms
  if ends_in_ms <= 0 { return none }
  Span { starts_in_ms: max(starts_in_ms, 0), lasts_ms: min(ends_in_ms, @queue[index].ms) }
}

pub proof fn one_caller_talks_at_a_time(turns: Turns, one: Name, other: Name, now_ms: Int) {
  claim if turns.span_of(one, now_ms)?.starts_in_ms == 0
      and turns.span_of(other, now_ms)?.starts_in_ms == 0 {
    one == other
  }
}

// The same turns, without the time that has passed.
pub fn Turns.from(self, now_ms: Int) -> Turns {
  claim result.paid_ms == @paid_ms and result.end() == @end()
  claim if @is_all_urgent() { result.is_all_urgent() }

  var begins_ms = @begins_ms, queue = List<Turn>()
  for at, turn in @queue {
    invariant begins_ms + queue.sum(kept => kept.ms)
      == @begins_ms + @queue[..at].sum(seen => seen.ms)

    passed_ms = if queue.is_empty() { (now_ms - begins_ms).clamp(0, turn.ms) } else { 0 }
    begins_ms += passed_ms
    if passed_ms < turn.ms { queue.push(Turn { ..turn, ms: turn.ms - passed_ms }) }
  }

  Turns { paid_ms: @paid_ms, begins_ms, queue }
}

// Ends or cancels the turns of these calls. Later ones move up, and the controller sleeps sooner.
// A turn that's over is removed too, or it would come back if the relay's clock were set back.
pub fn Turns.remove(edit self, now_ms: Int, is_removed: fn(Call) -> Bool) {
  claim @paid_ms == old @paid_ms and @end() <= old @end()
  claim if (old self).is_all_urgent() { @is_all_urgent() }
  claim every turn in @queue { not is_removed(turn.call) }

  if not @queue.any(turn => is_removed(turn.call)) { return }
  self = @from(now_ms)
  @queue.retain(turn => not is_removed(turn.call))
}

// Gives an urgent call time from the routine turns, including one that's under way, and from any
// turn that its caller already has. The waking can't be made longer, since the controller might not
// hear of that. Returns the calls that no longer fit, or none if there isn't enough time to take.
pub fn Turns.cut_in(edit self, call: Call, now_ms: Int) -> List<Call>? {
  claim @paid_ms == old @paid_ms and @end() <= old @end()
  claim if (old self).is_all_urgent() and call.priority is :urgent { @is_all_urgent() }
  claim if result is none { identical(self, old self) }
  claim if result is not none and call.priority is :urgent {
    @queue.any(turn => turn.call == call) and line.is_urgent_first(@calls())
  }

  ahead = @from(now_ms)
  others = ahead.queue.filter(turn => turn.call.caller != call.caller)
  urgent =
    others.filter(turn => turn.call.priority is :urgent) + [Turn { call, ms: call.seconds * 1000 }]
  var room_ms = ahead.queue.sum(turn => turn.ms) - urgent.sum(turn => turn.ms)
  if room_ms < 0 { return none }

  var routine = List<Turn>(), displaced = List<Call>()
  for turn in others.filter(turn => turn.call.priority is :routine) {
    if turn.ms <= room_ms {
      routine.push(turn)
      room_ms -= turn.ms
    } else {
      displaced.push(turn.call)
    }
  }

  self = Turns { ..ahead, queue: urgent + routine }
  displaced
}
