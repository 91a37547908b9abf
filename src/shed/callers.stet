// What a call, a hang-up or a new config does to a shed's line and its turns.
part of shed

// A repeated or late request changes nothing. An urgent call is put through at once, if the
// controller is awake and there's any time for it.
pub fn Shed.call(edit self, caller: Name, wish: Wish, now: Moment) {
  spec is_new = (old @line).is_new(caller, wish.number)
  spec open = open_ms(old @waking, caller, wish, now)

  claim is_same_or_shorter(old @waking, @waking)
  claim sleeps_no_later((old self).sleep_plan(), @sleep_plan())
  claim if not is_new { identical(self, old self) }
  claim @keeps_calls_of(old self, now, call => call.caller != caller)
  claim if is_new {
    @line.latest_number(caller) == wish.number and spares_no_time(old self, self)
  }

  // A new call takes what's open to it, and is in the line unless that's all of its seconds.
  claim if is_new and open > 0 {
    has_cut_in(old @waking, @waking, caller, min(wish.seconds * 1000, open), now)
      and if open >= wish.seconds * 1000 {
        @line.place_of(caller, []) is none
      } else {
        @line.waiting.any(call => is_as_asked(call, caller, wish))
      }
  }

  // If nothing is, it waits behind the calls that go before it.
  claim if is_new and open <= 0 and (wish.priority is :urgent or (old self).keeps_urgent_first()) {
    is_last_of_its_kind(old @line, @line, caller, wish)
  }

  if not @line.is_new(caller, wish.number) { return }
  call = @line.join(caller, wish)
  spec own = call
  spec joined = @line.waiting
  newcomer = if call.priority is :urgent { some(call) } else { none }
  @hand_on_turns(now, newcomer, other => other.caller == caller)
  proof stays_last(old @line, joined, @line, own, wish)
}

// Ends this call and any earlier one, even if the hang-up has overtaken the call on its way here.
pub fn Shed.hang_up(edit self, caller: Name, number: Serial, now: Moment) {
  claim is_same_or_shorter(old @waking, @waking)
  claim sleeps_no_later((old self).sleep_plan(), @sleep_plan())
  claim @keeps_calls_of(old self, now, call => call.caller != caller)
  claim if number >= ((old @line).latest_number(caller) else 0) {
    @has_only(call => call.caller != caller)
      and @line.latest_number(caller) == number
      and spares_no_time(old self, self)
  } else {
    identical(self, old self)
  }

  if @line.latest_number(caller) is some(latest) and number < latest { return }
  @line.withdraw(caller, number)
  @hand_on_turns(now, none, call => call.caller == caller)
}

// Ends each call that isn't allowed any more, whether it's waiting or already has a turn.
pub fn Shed.end_forbidden_calls(edit self, now: Moment, is_allowed: fn(Call) -> Bool) {
  claim is_same_or_shorter(old @waking, @waking)
  claim sleeps_no_later((old self).sleep_plan(), @sleep_plan())
  claim spares_no_time(old self, self)
  claim @has_only(is_allowed)
  claim @keeps_allowed_calls(old self, now, is_allowed)

  forbidden = @calls_with_full_turns(now).filter(call => not is_allowed(call))
  @line.put_back(forbidden)
  @line.turn_away(call => if is_allowed(call) { none } else { :not_allowed })
  @hand_on_turns(now, none, call => not is_allowed(call))
}

// Gives the turns of calls that have ended, and the routine turns, to the urgent calls in the line.
// The oldest goes first, after any `newcomer`. The controller sleeps sooner by what remains, and
// never later, since it might not hear of that. Nor is anything refunded. Whatever it saves shows
// in its next reading. An order that has been tried at this waking gets nothing, but if it's urgent
// the routine turns are still lost.
fn Shed.hand_on_turns(edit self, now: Moment, newcomer: Call?, has_ended: fn(Call) -> Bool) {
  proved require if newcomer is some(call) { call.priority is :urgent and @line.waiting.has(call) }

  claim is_same_or_shorter(old @waking, @waking) and spares_no_time(old self, self)
  claim @keeps_calls_of(old self, now, call => not has_ended(call))
  claim every call in @line.waiting { (old @line).waiting.has(call) or not has_ended(call) }
  claim if @waking is some(waking) {
    every turn in waking.turns.queue {
      (old @line).waiting.has(turn.call) or not has_ended(turn.call)
    }
  }

  claim if (old @line).is_all_routine() {
    @unfinished_turns(now)
      == (old self).unfinished_turns(now).filter(turn => not has_ended(turn.call))
  }

  claim if (old self).keeps_urgent_first() {
    @line.waiting == still_in(@line.waiting, (old @line).waiting)
  }

  // A newcomer has the first pick of the time, and stays in the line unless it gets enough.
  claim if newcomer is some(call)
      and old @waking is some(was)
      and replaces_ended_turns(call, was.turns, has_ended) {
    open = was.turns.open_to(call.caller, was.elapsed_ms(now))
    @line.waiting.has(call) == (open < call.seconds * 1000)
      and if open > 0 {
        has_cut_in(was, @waking, call.caller, min(call.seconds * 1000, open), now)
      } else {
        @line.waiting == (old @line).waiting
      }
  }

  edit waking = @waking else return
  now_ms = waking.elapsed_ms(now)
  until_ms = waking.turns.ends_ms()
  wanting = @line.wanting_time(waking.number, newcomer)
  is_held = @line.holds_urgent_order(waking.number)

  spec before = waking.turns
  waking.turns.remove(now_ms, has_ended)
  spec freed = waking.turns
  Moves { served, displaced } = waking.turns.give(wanting, is_held, now_ms, until_ms)
  @line.exchange(served, displaced)

  // What `give` promises of the turns that it was handed also holds of them as they were before.
  proof other_turns_stay(before, freed, waking.turns, served, now_ms, has_ended)
  proof same_time_is_open(before, freed, waking.turns, newcomer, now_ms, has_ended)
}
