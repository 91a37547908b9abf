// How a shed's orders are left, sent, tried again and ended. Their own records are in orders.stet.
part of shed

// Places a call with these words attached. A repeated or late request changes nothing.
pub fn Shed.leave_order(edit self, caller: Name, wish: Wish, errand: Errand, now: Moment) {
  claim is_same_or_shorter(old @waking, @waking)
  claim sleeps_no_later((old self).sleep_plan(), @sleep_plan())
  claim if not (old @line).is_new(caller, wish.number) { identical(self, old self) }
  claim (old @orders).may_become(@orders)

  // It does just what the call would to the line, the turns and the budget.
  claim identical(self, Shed { ..(old self).with_call(caller, wish, now), orders: @orders })

  if not @line.is_new(caller, wish.number) { return }
  @call(caller, wish, now)
  @orders.add(caller, wish.number, errand)
}

// Only the claim above uses this, since a claim can't make a call that edits.
fn Shed.with_call(self, caller: Name, wish: Wish, now: Moment) -> Shed {
  var called = copy self
  called.call(caller, wish, now)
  called
}

// A late answer counts too, so long as the order is still its caller's latest.
pub fn Shed.answer_order(edit self, caller: Name, number: Serial, answer: Answer) {
  if @line.latest_number(caller) == number { @orders.answer(caller, number, answer) }
}

// Records what time and the latest change have done to the orders. Those that went unanswered wait
// again, and those that have ended give up their places and their time, as at a hang-up. This has
// to come before any other change, which may forget that a turn has begun or run out, and after it,
// so that no ending is told before it's saved.
pub fn Shed.catch_up(edit self, now: Moment) {
  claim if (old @orders).is_empty() { identical(self, old self) } else { @keeps_urgent_first() }
  claim (old @orders).may_become(@orders)
  claim (old @orders).is_empty() or spares_no_time(old self, self)
  claim @keeps_calls_of(old self, now, call => not @orders.has_ended(call))
  claim @drift == old @drift and is_same_or_shorter(old @waking, @waking)
  claim sleeps_no_later((old self).sleep_plan(), @sleep_plan())

  // Each full turn of an order that has run out is one of its three.
  claim every call in (old self).unanswered_orders(now) { @orders.has_spent_try(old @orders, call) }

  if @orders.is_empty() { return }
  var ages = @turn_ages_ms(now)
  @retry_orders(now)
  spec retried = @orders

  // A routine turn that has to give way to an urgent order doesn't count as having begun.
  if not @keeps_urgent_first() {
    for turn in @unfinished_turns(now) {
      if turn.call.priority is :routine { _ = ages.swap_remove(turn.call.caller) }
    }
  }

  @review_orders(ages, now)
  @drop_ended_orders(now)
  spec reviewed = @orders

  // Another order's turn may have moved up.
  @review_orders(@turn_ages_ms(now), now)

  // Each step only moves the orders forward, so a try that was spent in the first stays spent.
  proof steps_add_up(old @orders, retried, reviewed)
  proof steps_add_up(old @orders, reviewed, @orders)
  proof steps_add_up(retried, reviewed, @orders)
  proof tries_never_come_back(retried, @orders)
}

fn Shed.turn_ages_ms(self, now: Moment) -> Map<Name, Int> {
  waking = @waking else return Map()
  waking.turns.ages_ms(waking.elapsed_ms(now))
}

// The orders whose full turns have run out since the record last caught up.
pub fn Shed.unanswered_orders(self, now: Moment) -> List<Call> {
  claim if @waking is some(waking) {
    every i in 0..waking.turns.queue.size {
      call = waking.turns.queue[i].call
      if waking.turns.has_run_out(i, waking.elapsed_ms(now)) and @orders.is_open(call) {
        result.has(call)
      }
    }
  }

  waking = @waking else return []
  waking.turns.run_out(waking.elapsed_ms(now)).filter(call => @orders.is_open(call))
}

// The order whose full turn is under way, as `calls_with_full_turns` gives it.
fn Shed.order_in_full_turn(self, now: Moment) -> Call? {
  claim if result is some(call) {
    @orders.is_open(call)
      and @waking is some(waking)
      and waking.turns.is_under_way(call.caller, waking.elapsed_ms(now))
  }

  waking = try @waking
  turn = try waking.turns.under_way(waking.elapsed_ms(now))
  if turn.short_ms == 0 and @orders.is_open(turn.call) { turn.lost_call() } else { none }
}

// The routine calls that lose their turns if an urgent order ahead of them goes unanswered.
fn Shed.calls_behind_urgent_orders(self) -> List<Call> {
  calls = @waking?.turns.calls() else return []
  if not calls.any(call => call.priority is :urgent and @orders.is_open(call)) { return [] }
  calls.filter(call => call.priority is :routine)
}

// A turn is forgotten as it's counted, so it's neither counted twice, nor under way again if the
// relay's clock is set back.
fn Shed.retry_orders(edit self, now: Moment) {
  claim (old @orders).may_become(@orders)
  claim @drift == old @drift and is_same_or_shorter(old @waking, @waking)
  claim @waking?.turns.end() == (old @waking)?.turns.end()
  claim @unfinished_turns(now) == (old self).unfinished_turns(now)
  claim every call in (old @line).waiting { @line.waiting.has(call) }
  claim every call in (old self).unanswered_orders(now) {
    if (old @orders).is_live(call, now) { @orders.has_spent_try(old @orders, call) }
  }

  unanswered = @unanswered_orders(now)
  if unanswered.is_empty() { return }
  edit waking = @waking else never
  waking.turns = waking.turns.from(waking.elapsed_ms(now))
  for at, call in unanswered {
    invariant every one in unanswered[..at] {
      if (old @orders).is_live(one, now) { @orders.has_spent_try(old @orders, one) }
    }

    invariant (old @orders).may_become(@orders)
    invariant every one in (old @line).waiting { @line.waiting.has(one) }

    spec earlier = @orders
    @retry_order(call, now)
    proof tries_never_come_back(old @orders, earlier)
    proof tries_never_come_back(earlier, @orders)
  }
}

// The order's full turn in the latest waking has run out or been cut off. That spends a try, and if
// it has another it goes to the back of the line.
fn Shed.retry_order(edit self, call: Call, now: Moment) {
  tried_at = @waking?.number else panic("a turn is part of a waking")
  if @orders.spend_try(call, now) { @line.rejoin(call, tried_at) }
}

fn Shed.review_orders(edit self, ages: Map<Name, Int>, now: Moment) {
  claim (old @orders).may_become(@orders)
  claim every call: Call {
    if @orders.is_open(call) { @orders.is_live(call, now) }
  }

  going_on = Set.of(@calls(now).map(call => (call.caller, call.number)))
  @orders.review(now, (caller, number) => Progress {
    began_ms: ages.get(caller).map(age_ms => now.ms() - age_ms),
    ending: if going_on.has((caller, number)) { none } else { @line.ending(caller) },
  })
}

fn Shed.drop_ended_orders(edit self, now: Moment) {
  claim identical(@orders, old @orders)
  claim is_same_or_shorter(old @waking, @waking) and spares_no_time(old self, self)
  claim @has_only(call => not @orders.has_ended(call))
  claim @keeps_calls_of(old self, now, call => not @orders.has_ended(call))

  orders = copy @orders
  @line.turn_away(call => if orders.has_ended(call) { :over } else { none })
  @hand_on_turns(now, none, call => orders.has_ended(call))
}

// The Unix time at which an order may next begin a turn or end, if nothing else happens first.
pub fn Shed.next_event_ms(self, now: Moment) -> Int? {
  expiry_ms = try @orders.next_expiry_ms()
  waking = @waking else return expiry_ms
  left = waking.turns.from(waking.elapsed_ms(now))
  if not left.queue.any(turn => @orders.is_open(turn.call)) { return expiry_ms }
  min(expiry_ms, waking.at.ms() + left.begins_ms + left.queue[0].ms)
}

// An order that has the floor, and the words to say for it.
pub data OrderTurn { waking: Serial, caller: Name, number: Serial, text: Speech }

// Returns none until the record says that the order has begun, so that no later change can take it
// for one that was never sent.
pub fn Shed.order_to_send(self, now: Moment) -> OrderTurn? {
  claim if result is some(turn) {
    @waking?.number == turn.waking
      and @has_floor(turn.caller, turn.number, now)
      and @orders.get(turn.caller, turn.number) is some(order)
      and order.stage == :begun(turn.text)
      and now.ms() < order.until_ms
  }

  waking = try @waking
  caller = (try waking.turns.under_way(waking.elapsed_ms(now))).call.caller
  order = try @orders.get(caller, try @line.latest_number(caller))
  :begun(text) = order.stage else return none
  if now.ms() >= order.until_ms { return none }
  OrderTurn { waking: waking.number, caller, number: order.number, text }
}
