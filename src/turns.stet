// The conversations of one waking, which follow one another with no gaps. Times are in milliseconds
// since the check-in. A turn ends just because its time has passed, so live calls need no timers.
import server/store
import ./line { Call }
import ./units { Name, seconds_per_day }

type Milliseconds = Int where 0 <= it <= seconds_per_day * 1000

// A short turn has `short_ms` less than its call asked for. Any other is a full turn.
pub data Turn { call: Call, ms: Milliseconds, short_ms: Milliseconds = 0 }

// The call as it goes back in the line, if it loses this turn.
pub fn Turn.lost_call(self) -> Call { Call { ..@call, is_counted: true } }

// `starts_in_ms` is 0 during the turn, and `lasts_ms` is then what's left of it.
pub data Span { starts_in_ms: Int, lasts_ms: Int }

// The first turn of `queue` runs from `begins_ms`.
pub type Turns {
  pub readonly paid_ms: Milliseconds,
  pub readonly begins_ms: Milliseconds,
  pub readonly queue: List<Turn>,
}
  // However the turns are rearranged, they end within the time that was paid for.
  claim @begins_ms + @queue.sum(turn => turn.ms) <= @paid_ms

pub Turns is store.Row, Equal

pub fn Turns.new(calls: [Call]) -> Turns {
  require calls.sum(call => call.seconds) <= seconds_per_day

  claim result.paid_ms == line.total_seconds(calls) * 1000
  claim result.end() == result.paid_ms
  claim every turn in result.queue { turn.ms == turn.call.seconds * 1000 and turn.short_ms == 0 }
  claim result.begins_ms == 0 and result.calls() == calls

  queue = calls.map(call => Turn { call, ms: call.seconds * 1000 })
  Turns { paid_ms: queue.sum(turn => turn.ms), begins_ms: 0, queue }
}

pub fn Turns.calls(self) -> List<Call> { @queue.map(turn => turn.call) }

pub spec fn Turns.end(self) -> Int { @begins_ms + @queue.sum(turn => turn.ms) }

pub spec fn Turns.is_all_urgent(self) -> Bool { @queue.all(turn => turn.call.priority is :urgent) }

// When the last turn is over, and the controller can sleep.
pub fn Turns.ends_ms(self) -> Size {
  claim result == @end() and result <= @paid_ms

  @begins_ms + @queue.sum(turn => turn.ms)
}

// ## When turns start and end

// A turn, with its start and its end counted from now. They're negative once they have passed.
data Timing { turn: read Turn, starts_in_ms: Int, ends_in_ms: Int }

fn Timing.is_over(self) -> Bool { @ends_in_ms <= 0 }

// One of these minus another needs no guard, which keeps the timetable as fast as a plain loop.
type Elapsed = Int where it >= 0

// Goes through the turns in order, without building a list. `passed_ms` have gone by since the
// first began, and the one at `index` is next.
type Timetable { queue: [Turn], passed_ms: Elapsed, index: Size = 0, earlier_ms: Elapsed = 0 }
  claim @index <= @queue.size and @earlier_ms == @queue[..@index].sum(turn => turn.ms)

Timetable is Iterator {
  fn next(edit self) -> Timing? {
    turn = try @queue.get(@index)
    starts_in_ms = @earlier_ms - @passed_ms
    @index += 1
    @earlier_ms += turn.ms
    Timing { turn, starts_in_ms, ends_in_ms: @earlier_ms - @passed_ms }
  }
}

// A time before the first turn, as after a step back of the clock, counts as its start.
fn Turns.timetable(self, now_ms: Int) -> Timetable {
  Timetable { queue: @queue, passed_ms: max(now_ms, @begins_ms) - @begins_ms }
}

// The claims work a turn's start out for themselves, so that they check the timetable too.
spec fn Turns.start_ms(self, index: Int) -> Int { @begins_ms + total_ms(@queue[..index]) }

pub spec fn Turns.is_under_way(self, caller: Name, now_ms: Int) -> Bool {
  any i in 0..@queue.size {
    @queue[i].call.caller == caller
      and @start_ms(i) <= max(now_ms, @begins_ms) < @start_ms(i) + @queue[i].ms
  }
}

// Returns none if the caller has no turn, or it's over.
pub fn Turns.span_of(self, caller: Name, now_ms: Int) -> Span? {
  claim if result is some(span) and span.starts_in_ms == 0 { @is_under_way(caller, now_ms) }
  claim if @queue.find_where(turn => turn.call.caller == caller) is some(i) {
    from_ms = max(max(now_ms, @begins_ms), @start_ms(i))
    left_ms = @start_ms(i) + @queue[i].ms - from_ms
    if result is some(span) {
      span.starts_in_ms == from_ms - max(now_ms, @begins_ms)
        and span.lasts_ms == left_ms
        and (left_ms > 0 or span.starts_in_ms > 0)
    } else {
      left_ms <= 0
    }
  } else {
    result is none
  }

  for timing in @timetable(now_ms) {
    if timing.turn.call.caller != caller { continue }
    if timing.is_over() { return none }
    starts_in_ms = max(timing.starts_in_ms, 0)
    return Span { starts_in_ms, lasts_ms: timing.ends_in_ms - starts_in_ms }
  }

  none
}

// `ends_in_ms` is negative for a turn that ran out a while ago.
pub data ShortTurn { call: Call, ends_in_ms: Int }

pub fn Turns.short_turns(self, now_ms: Int) -> List<ShortTurn> {
  var found = List<ShortTurn>()
  for Timing { turn, ends_in_ms, .. } in @timetable(now_ms) {
    if turn.short_ms > 0 { found.push(ShortTurn { call: turn.call, ends_in_ms }) }
  }

  found
}

pub spec fn Turns.has_run_out(self, index: Int, now_ms: Int) -> Bool {
  0 <= index < @queue.size
    and @queue[index].short_ms == 0
    and @start_ms(index) + @queue[index].ms <= now_ms
}

// The calls whose full turns have run out, earliest first.
pub fn Turns.run_out(self, now_ms: Int) -> List<Call> {
  claim every i in 0..@queue.size {
    if @has_run_out(i, now_ms) { result.has(@queue[i].call) }
  }

  var found = List<Call>()
  for timing in @timetable(now_ms) {
    if timing.turn.short_ms == 0 and timing.is_over() { found.push(timing.turn.call) }
  }

  found
}

pub spec fn Turns.is_in_full_turn(self, index: Int, now_ms: Int) -> Bool {
  0 <= index < @queue.size
    and @queue[index].short_ms == 0
    and @start_ms(index) <= max(now_ms, @begins_ms) < @start_ms(index) + @queue[index].ms
}

pub fn Turns.under_way(self, now_ms: Int) -> Turn? {
  claim if result is some(turn) { @is_under_way(turn.call.caller, now_ms) }
  claim every i in 0..@queue.size {
    if @is_in_full_turn(i, now_ms) { result == @queue[i] }
  }

  for timing in @timetable(now_ms) {
    if not timing.is_over() { return timing.turn }
  }

  none
}

// How long ago each turn began, by its caller, for the turns that have.
pub fn Turns.ages_ms(self, now_ms: Int) -> Map<Name, Int> {
  var ages = Map<Name, Int>()
  for timing in @timetable(now_ms) {
    if timing.starts_in_ms > 0 { break }
    ages[timing.turn.call.caller] = -timing.starts_in_ms
  }

  ages
}

pub proof fn one_caller_talks_at_a_time(turns: Turns, one: Name, other: Name, now_ms: Int) {
  claim if turns.span_of(one, now_ms)?.starts_in_ms == 0
      and turns.span_of(other, now_ms)?.starts_in_ms == 0 {
    one == other
  }
}

// ## Changing the turns

spec fn Turns.is_unfinished(self, index: Int, now_ms: Int) -> Bool {
  0 <= index < @queue.size and @queue[index].ms > 0 and now_ms < @start_ms(index) + @queue[index].ms
}

pub spec fn Turns.is_all_to_come(self, now_ms: Int) -> Bool {
  every turn in @queue { turn.ms > 0 and now_ms <= @begins_ms }
}

// The same turns, without the time that has passed.
pub fn Turns.from(self, now_ms: Int) -> Turns {
  claim result.paid_ms == @paid_ms and result.end() == @end()
  claim if @is_all_urgent() { result.is_all_urgent() }
  claim result.begins_ms == max(@begins_ms, min(now_ms, @end()))
  claim result.is_all_to_come(now_ms)
  claim if @is_all_to_come(now_ms) { result.queue == @queue }

  // It keeps the turns that aren't over, and only those.
  claim every i in 0..@queue.size {
    if @is_unfinished(i, now_ms) { result.queue.any(kept => kept.call == @queue[i].call) }
  }

  claim every kept in result.queue {
    any i in 0..@queue.size { @is_unfinished(i, now_ms) and kept.call == @queue[i].call }
  }

  var begins_ms = @begins_ms, queue = List<Turn>()
  for at, turn in @queue {
    invariant begins_ms + queue.sum(kept => kept.ms)
      == @begins_ms + @queue[..at].sum(seen => seen.ms)
    invariant queue.is_empty() or now_ms <= begins_ms

    passed_ms = if queue.is_empty() and now_ms > begins_ms {
      min(now_ms - begins_ms, turn.ms)
    } else {
      0
    }

    begins_ms += passed_ms
    if passed_ms < turn.ms { queue.push(Turn { ..turn, ms: turn.ms - passed_ms }) }
  }

  Turns { paid_ms: @paid_ms, begins_ms, queue }
}

// Ends or cancels the turns of these calls. Later ones move up, so the talk ends sooner.
// A turn that's over is removed too, or it would come back if the relay's clock were set back.
pub fn Turns.remove(edit self, now_ms: Int, is_removed: fn(Call) -> Bool) {
  claim @paid_ms == old @paid_ms and @end() <= old @end()
  claim if (old self).is_all_urgent() { @is_all_urgent() }
  claim every turn in @queue { not is_removed(turn.call) }
  claim identical(self, old self) or @begins_ms == (old self).from(now_ms).begins_ms
  claim if now_ms >= old @end() { @end() == old @end() }
  claim @from(now_ms).queue
    == (old self).from(now_ms).queue.filter(turn => not is_removed(turn.call))

  if not @queue.any(turn => is_removed(turn.call)) { return }
  self = @from(now_ms)
  @queue.retain(turn => not is_removed(turn.call))
}

// What's left of other callers' urgent turns.
pub spec fn Turns.closed_to(self, caller: Name, now_ms: Int) -> Int {
  @from(now_ms).queue
    .filter(turn => turn.call.caller != caller and turn.call.priority is :urgent)
    .sum(turn => turn.ms)
}

// All the rest of the talk that's still to come.
pub spec fn Turns.open_to(self, caller: Name, now_ms: Int) -> Int {
  @end() - max(now_ms, @begins_ms) - @closed_to(caller, now_ms)
}

// It's the same turn, with any part of what it lacked.
pub spec fn is_made_up(was: Turn, turn: Turn) -> Bool {
  turn.call == was.call and turn.ms >= was.ms and turn.ms + turn.short_ms == was.ms + was.short_ms
}

// The call has been given all of its seconds, or all that its turn lacked.
pub spec fn is_served(call: Call, before: [Turn], after: [Turn]) -> Bool {
  any turn in after {
    turn.call == call
      and turn.short_ms == 0
      and (turn.ms == call.seconds * 1000 or before.any(was => is_made_up(was, turn)))
  }
}

// The caller has a turn of this length. It waits only for urgent turns, and those are as they were
// unless a short one has been made up.
pub spec fn Turns.has_let_in(
  self,
  before: Turns,
  caller: Name,
  lasts_ms: Int,
  now_ms: Int,
) -> Bool {
  @span_of(caller, now_ms) is some(span)
    and span.lasts_ms == lasts_ms
    and line.is_urgent_first(@calls())
    and (span.starts_in_ms == before.closed_to(caller, now_ms)
      or before.from(now_ms).queue.any(turn => turn.short_ms > 0))
}

// `served` now have all the time that they asked for, and `displaced` have lost their turns.
pub data Moves { served: List<Call> = [], displaced: List<Call> = [] }

// Gives these urgent calls, in order, what each lacks of the time before `until_ms`. They take it
// from the routine turns too, including one that's under way. If some other urgent call `is_held`
// for a later waking, no routine turn is kept at all.
pub fn Turns.give(edit self, calls: [Call], is_held: Bool, now_ms: Int, until_ms: Int) -> Moves {
  proved require @end() <= until_ms <= @paid_ms and calls.all(call => call.priority is :urgent)
  proved require until_ms == @end() or now_ms <= @begins_ms

  spec before = (old self).from(now_ms).queue

  claim @paid_ms == old @paid_ms and @end() <= until_ms
  claim if (old self).is_all_urgent() { @is_all_urgent() and result.displaced.is_empty() }
  claim if is_held { @is_all_urgent() }
  claim if calls.is_empty() and not is_held {
    identical(self, old self) and result.displaced.is_empty()
  }

  claim every turn in @queue {
    calls.has(turn.call) or (old @queue).any(was => was.call == turn.call)
  }

  claim every call in result.served {
    calls.has(call) and is_served(call, before, @from(now_ms).queue)
  }

  claim every call in result.displaced {
    call.priority is :routine and before.any(turn => turn.lost_call() == call)
  }

  // If any of them still lacks time, the urgent turns have all that there is.
  claim calls.all(call => result.served.has(call)) or (@is_all_urgent() and @end() == until_ms)

  // Anybody else keeps their turn, unless it's a routine one and their call is returned.
  claim every was in before {
    @from(now_ms).queue.any(turn => is_made_up(was, turn))
      or (was.call.priority is :routine and result.displaced.has(was.lost_call()))
  }

  // A first call that has no turn yet has the pick of the time.
  claim if calls.first() is some(call)
      and (old @queue).all(turn => turn.call.caller != call.caller) {
    open_ms = until_ms - max(now_ms, old @begins_ms) - (old self).closed_to(call.caller, now_ms)
    result.served.has(call) == (call.seconds * 1000 <= open_ms)
      and if open_ms > 0 {
        @has_let_in(old self, call.caller, min(call.seconds * 1000, open_ms), now_ms)
      } else {
        result.served.is_empty() and result.displaced.is_empty()
      }
  }

  has_routine = @queue.any(turn => turn.call.priority is :routine)
  is_full = until_ms == @ends_ms() and not has_routine
  if is_full or (calls.is_empty() and not (is_held and has_routine)) { return Moves {} }

  ahead = @from(now_ms)
  var urgent = ahead.queue.filter(turn => turn.call.priority is :urgent)
  routine = ahead.queue.filter(turn => turn.call.priority is :routine)
  room_ms = until_ms - ahead.begins_ms
  spec earlier = urgent
  prove total_ms(earlier) + total_ms(routine) == total_ms(before) <= room_ms
  prove if room_ms == total_ms(earlier) { routine.is_empty() }
  served = make_up(edit urgent, calls, room_ms)
  routine_ms = if is_held { 0 } else { room_ms - urgent.sum(turn => turn.ms) }
  Squeeze { kept, displaced } = squeeze(routine, routine_ms)
  prove if (old self).is_all_urgent() {
    routine.is_empty() and kept.is_empty() and displaced.is_empty()
  }

  prove every turn in kept { turn.call.priority is :routine and turn.ms > 0 }
  prove every turn in urgent { turn.call.priority is :urgent and turn.ms > 0 }
  spec parts = (urgent, kept)
  self = Turns { ..ahead, queue: urgent + kept }
  prove @from(now_ms).queue == parts.0 + parts.1
  proof goes_between(self, earlier, parts.0, parts.1, calls, now_ms)
  prove if calls.size > 0 and (old @queue).all(turn => turn.call.caller != calls[0].caller) {
    before.all(turn => turn.call.caller != calls[0].caller)
      and (old self).closed_to(calls[0].caller, now_ms) == total_ms(earlier)
  }

  prove earlier.all(turn => turn.short_ms == 0) or before.any(turn => turn.short_ms > 0)
  Moves { served, displaced }
}

spec fn total_ms(turns: [Turn]) -> Int { turns.sum(turn => turn.ms) }

// The turns are the earlier ones in their order, and then new ones for some of these calls.
spec fn adds_to(before: [Turn], after: [Turn], calls: [Call]) -> Bool {
  after.size >= before.size
    and (every i in 0..before.size { is_made_up(before[i], after[i]) })
    and every i in before.size..after.size {
      calls.has(after[i].call)
        and after[i].ms > 0
        and after[i].ms + after[i].short_ms == after[i].call.seconds * 1000
    }
}

// Gives each call what it lacks, until the turns fill the room. Returns those that then lack
// nothing.
fn make_up(edit turns: List<Turn>, calls: [Call], room_ms: Milliseconds) -> List<Call> {
  proved require total_ms(turns) <= room_ms

  spec open_ms = room_ms - total_ms(old turns)
  spec is_first_new = calls.size > 0 and (old turns).all(turn => turn.call != calls[0])

  claim total_ms(turns) <= room_ms and adds_to(old turns, turns, calls)
  claim every call in result { calls.has(call) and is_served(call, old turns, turns) }
  claim total_ms(turns) == room_ms or calls.all(call => result.has(call))
  claim if open_ms == 0 { result.is_empty() }
  claim if is_first_new and open_ms > 0 {
    begins_with(calls[0], open_ms, turns[(old turns).size..], result)
  }

  var served = List<Call>(), free_ms = room_ms - turns.sum(turn => turn.ms)
  for at, call in calls {
    invariant free_ms >= 0 and free_ms == room_ms - total_ms(turns)
    invariant adds_to(old turns, turns, calls)

    // A call that has been served stays served, whatever the later ones are given.
    invariant every one in served { calls.has(one) and is_served(one, old turns, turns) }
    invariant free_ms == 0 or calls[..at].all(one => served.has(one))
    invariant if at == 0 or open_ms == 0 { turns == old turns and served.is_empty() }
    invariant if at > 0 and is_first_new and open_ms > 0 {
      begins_with(calls[0], open_ms, turns[(old turns).size..], served)
    }

    if free_ms == 0 { break }
    index = turns.find_where(turn => turn.call == call) else turns.size
    if index == turns.size {
      turns.push(Turn { call, ms: 0, short_ms: call.seconds * 1000 })
    }

    more_ms = min(turns[index].short_ms, free_ms)
    turns[index].ms += more_ms
    turns[index].short_ms -= more_ms
    free_ms -= more_ms
    if turns[index].short_ms == 0 { served.push(call) }
  }

  served
}

spec fn begins_with(call: Call, open_ms: Int, added: [Turn], served: [Call]) -> Bool {
  added.size > 0
    and added[0].call == call
    and added[0].ms == min(call.seconds * 1000, open_ms)
    and served.has(call) == (call.seconds * 1000 <= open_ms)
}

data Squeeze { kept: List<Turn>, displaced: List<Call> }

// Keeps each turn that fits in what's left of the room.
fn squeeze(turns: [Turn], room_ms: Size) -> Squeeze {
  claim result.kept.sum(turn => turn.ms) <= room_ms
  claim result.kept.size + result.displaced.size == turns.size
  claim every turn in turns {
    result.kept.has(turn) or result.displaced.has(turn.lost_call())
  }

  claim every turn in result.kept { turns.has(turn) }
  claim every call in result.displaced { turns.any(turn => turn.lost_call() == call) }

  var kept = List<Turn>(), displaced = List<Call>(), left_ms = room_ms
  for turn in turns {
    if turn.ms <= left_ms {
      kept.push(turn)
      left_ms -= turn.ms
    } else {
      displaced.push(turn.lost_call())
    }
  }

  Squeeze { kept, displaced }
}

proof fn goes_between(
  turns: Turns,
  earlier: [Turn],
  urgent: [Turn],
  routine: [Turn],
  calls: [Call],
  now_ms: Int,
) {
  require turns.queue == urgent + routine and turns.is_all_to_come(now_ms)
  require adds_to(earlier, urgent, calls)
  require every turn in urgent { turn.call.priority is :urgent }
  require every turn in routine { turn.call.priority is :routine }

  claim line.is_urgent_first(turns.calls())
  claim if urgent.get(earlier.size) is some(own)
      and earlier.all(turn => turn.call.caller != own.call.caller) {
    turns.span_of(own.call.caller, now_ms) is some(span)
      and span.lasts_ms == own.ms
      and (span.starts_in_ms == total_ms(earlier) or earlier.any(turn => turn.short_ms > 0))
  }
}
