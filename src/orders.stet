// The orders that callers have left for a shed. Each is a call with its words attached. The line
// and the turns treat it as they do any call, and this module keeps what else there is to know.
import server/store
import ./line { Call, Ending }
import ./units { Name, Serial, Speech, UnixMs }

// What a caller attaches to a call to make it an order.
pub data Errand { until_ms: UnixMs, text: Speech }

// The controller's reply to an order, and when that arrived.
pub data Answer { at: Moment, text: Speech }

// An order has `begun` once any turn of it has, and from then on may have been carried out.
pub type Stage = not_begun(Speech) | begun(Speech) | ended(Ending) | done(Answer)

// An order has three tries in all. It spends one on each full turn that runs out, or that a new
// waking cuts off.
const max_retries = 2

type Retries = Int where 0 <= it <= max_retries

// `retries` counts the times that it has gone back in the line after a full turn.
pub data Order { number: Serial, until_ms: UnixMs, stage: Stage, retries: Retries = 0 }

// An order that may have been sent never ends as one that wasn't, and one that has ended is never
// opened again. Its words and its answer never change.
fn Stage.may_become(self, later: Stage) -> Bool {
  match (self, later) {
    (:not_begun(text), :begun(same)) => text == same
    (:not_begun(_), :ended(_) | :done(_)) => true
    (:begun(_) | :ended(:unconfirmed), :ended(:unconfirmed) | :done(_)) => true
    else => later == self
  }
}

fn Order.may_become(self, later: Order) -> Bool {
  later.number > @number
    or (later.number == @number
      and later.until_ms == @until_ms
      and later.retries >= @retries
      and @stage.may_become(later.stage))
}

fn Order.is_open(self) -> Bool { @stage is :not_begun(_) | :begun(_) }

pub fn Order.awaits_answer(self) -> Bool { @stage is :begun(_) | :ended(:unconfirmed) }

// What has become of an order's call. `began_ms` is a Unix time, and is none if the call has had no
// turn in this waking. `ending` is none if the call goes on.
pub data Progress { began_ms: Int?, ending: Ending? }

fn Order.review(edit self, progress: Progress, now: Moment) {
  if @stage is :not_begun(text) and progress.began_ms is some(began_ms) and began_ms < @until_ms {
    @stage = :begun(text)
  }

  why = reason_to_end(progress.ending, now.ms() >= @until_ms) else return
  if @is_open() {
    @stage = :ended(if @stage is :begun(_) { :unconfirmed } else { why })
  }
}

// This is for an order that hasn't begun. If its call is `over`, either its caller has hung up, or
// it had a turn that came after its UNTIL.
fn reason_to_end(ending: Ending?, has_expired: Bool) -> Ending? {
  match ending {
    none | some(:over) if has_expired => :expired
    some(:over) => :cancelled
    else => ending
  }
}

// Each caller's latest order, which is kept even after a live call has replaced it.
pub type Orders { latest: Map<Name, Order> = Map() }

pub Orders is store.Row, Equal

pub fn Orders.new() -> Orders { Orders {} }

// Returns none if that number isn't the caller's latest order.
pub fn Orders.get(self, caller: Name, number: Serial) -> read Order? {
  order = try @latest.get(caller)
  if order.number == number { order } else { none }
}

pub fn Orders.has(self, caller: Name, number: Serial) -> Bool { @get(caller, number) is not none }

// The caller has left an order with this number or a later one.
pub fn Orders.has_reached(self, caller: Name, number: Serial) -> Bool {
  @latest.get(caller) is some(order) and order.number >= number
}

pub fn Orders.has_ended(self, call: Call) -> Bool {
  @get(call.caller, call.number) is some(order) and not order.is_open()
}

pub fn Orders.is_open(self, call: Call) -> Bool {
  @get(call.caller, call.number)?.is_open() == true
}

// The order hasn't ended, and its UNTIL hasn't come.
pub spec fn Orders.is_live(self, call: Call, now: Moment) -> Bool {
  @get(call.caller, call.number) is some(order) and order.is_open() and now.ms() < order.until_ms
}

// The earliest UNTIL of the orders that haven't ended.
pub fn Orders.next_expiry_ms(self) -> Int? {
  @latest.filter_map((_, order) => if order.is_open() { some(order.until_ms) } else { none }).min()
}

pub fn Orders.is_empty(self) -> Bool { @latest.is_empty() }

// Each order has only moved forward, or been replaced by a later one.
pub fn Orders.may_become(self, later: Orders) -> Bool {
  @latest.all((caller, was) => later.latest.get(caller) is some(order) and was.may_become(order))
}

pub proof fn steps_add_up(first: Orders, second: Orders, third: Orders) {
  claim first.may_become(first)
  claim if first.may_become(second) and second.may_become(third) { first.may_become(third) }
}

// How many more full turns of this order may run out or be cut off. One that hasn't been left yet
// has all three.
pub spec fn Orders.tries_left(self, caller: Name, number: Serial) -> Int {
  match @get(caller, number) {
    some(order) => if order.is_open() { 3 - order.retries } else { 0 }
    none => if @has_reached(caller, number) { 0 } else { 3 }
  }
}

pub proof fn tries_never_come_back(before: Orders, after: Orders) {
  require before.may_become(after)

  claim every caller: Name {
    every number: Serial {
      0 <= after.tries_left(caller, number) <= before.tries_left(caller, number) <= 3
    }
  }
}

// Since `before`, this order has used up one of its three tries.
pub spec fn Orders.has_spent_try(self, before: Orders, call: Call) -> Bool {
  @tries_left(call.caller, call.number) < before.tries_left(call.caller, call.number)
}

pub fn Orders.add(edit self, caller: Name, number: Serial, errand: Errand) {
  require not @has_reached(caller, number)

  claim (old self).may_become(self)

  @latest[caller] = Order { number, until_ms: errand.until_ms, stage: :not_begun(errand.text) }
}

// Only the first answer counts, and only once a turn has begun.
pub fn Orders.answer(edit self, caller: Name, number: Serial, answer: Answer) {
  claim (old self).may_become(self)

  edit order = @latest.get(caller) else return
  if order.number == number and order.awaits_answer() { order.stage = :done(answer) }
}

// Notes that a full turn of this order has run out or been cut off, and returns whether it's to
// have another. One whose UNTIL has come is left for `review` to end.
pub fn Orders.spend_try(edit self, call: Call, now: Moment) -> Bool {
  spec left = (old self).tries_left(call.caller, call.number)

  claim (old self).may_become(self)
  claim if (old self).is_live(call, now) {
    @tries_left(call.caller, call.number) == left - 1 and result == (left > 1)
  } else {
    identical(self, old self) and not result
  }

  edit order = @latest.get(call.caller) else return false
  if order.number != call.number or not order.is_open() or now.ms() >= order.until_ms {
    return false
  }

  if order.retries == max_retries {
    order.stage = :ended(:unconfirmed)
    return false
  }

  order.retries += 1
  true
}

// Notes which orders have begun, and which have ended.
pub fn Orders.review(edit self, now: Moment, progress_of: fn(Name, Serial) -> Progress) {
  claim (old self).may_become(self)
  claim @latest.all((_, order) => not order.is_open() or now.ms() < order.until_ms)

  for caller, edit order in @latest {
    if order.is_open() { order.review(progress_of(caller, order.number), now) }
  }
}
