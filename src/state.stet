// The stored data, the ways to read and change it, and the five rules that every change has to
// follow. All five are proved, and the first four are also checked at each save.
import server/saved_state
import server/store
import ./config { Config }
import ./orders { steps_add_up }
import ./shed { Shed, is_same_or_shorter }
import ./units { Name, Serial }

pub type State { pub sheds: store.Table<Name, Shed> = store.Table() }

pub State is store.Tables

pub const database = saved_state.Database<State>.new()

pub State is saved_state.Stored {
  fn rules(before: State, after: State, edit tx: saved_state.Tx) {
    is_charged_once = after.sheds.all_changes(before.sheds, (_, was, now) => charges_once(was, now))
    kept_charged_once =
      tx.keeps_rule("a waking is charged once, and never forgotten", is_charged_once)
    proved require kept_charged_once

    is_no_longer = after.sheds.all_changes(before.sheds, (_, was, now) => sleeps_as_soon(was, now))
    kept_no_longer = tx.keeps_rule("a waking is never made longer", is_no_longer)
    proved require kept_no_longer

    is_urgent_first =
      after.sheds.all_changes(before.sheds, (_, _, now) => now?.keeps_urgent_first() != false)
    kept_urgent_first =
      tx.keeps_rule("no routine caller has a turn while an urgent one waits", is_urgent_first)
    proved require kept_urgent_first

    is_forward = after.sheds.all_changes(before.sheds, (_, was, now) => moves_orders_on(was, now))
    kept_forward = tx.keeps_rule("an order only moves forward", is_forward)
    proved require kept_forward

    // The store limits what one change may write, and any number of sheds may be saved. This rule
    // is only proved, since checking it would slow every change to a large shed.
    proved require tx.skips_proof or writes_one_shed(before, after)
  }
}

spec fn writes_one_shed(before: State, after: State) -> Bool {
  every one: Name {
    every other: Name {
      one == other
        or identical(after.sheds.row(one), before.sheds.row(one))
        or identical(after.sheds.row(other), before.sheds.row(other))
    }
  }
}

fn charges_once(before: Shed?, after: Shed?) -> Bool {
  was = before?.waking else return true
  now = after?.waking else return false
  now.number > was.number or (now.number == was.number and now.budget == was.budget)
}

fn sleeps_as_soon(before: Shed?, after: Shed?) -> Bool {
  was = (before else return true).sleep_plan() else return true
  now = (after else return false).sleep_plan() else return false
  now.waking > was.waking or (now.from <= was.from and now.until == was.until)
}

fn moves_orders_on(before: Shed?, after: Shed?) -> Bool {
  was = before else return true
  after is some(now) and was.orders.may_become(now.orders)
}

// A shed has no row until something happens to it. This copies the whole record, which may be
// megabytes, so it's for claims and for changes. Anything else uses `read_shed`.
pub fn State.shed(self, name: Name) -> Shed { @sheds.get(name) else Shed() }

// Looks at the same shed without copying it.
pub fn State.read_shed<T: Owned>(self, name: Name, look: fn(Shed) -> T) -> T {
  @sheds.read(name, shed => look(shed)) else look(Shed())
}

pub fn State.is_new(self, name: Name, caller: Name, number: Serial) -> Bool {
  claim result == @shed(name).line.is_new(caller, number)

  @read_shed(name, shed => shed.line.is_new(caller, number))
}

// A shed on either side of a change.
pub data Change { before: Shed, after: Shed, at: Moment }

// Every change goes through here. One that leaves the shed as it was, as a repeat usually does,
// isn't written.
fn State.edit_shed(edit self, name: Name, now: Moment, apply: fn(edit Shed)) -> Change {
  before = @shed(name)
  var after = copy before
  apply(edit after)
  if after != before { @sheds.put(name, after) }
  Change { before, after, at: now }
}

// The orders are brought up to date on either side of `apply`.
pub fn State.change_shed(
  edit self,
  name: Name,
  now: Moment,
  apply: pure fn(edit Shed, Moment) uses nothing,
) -> Change {
  // What people are told is what's stored, and no other shed is touched.
  claim result.before == (old self).shed(name) and result.after == @shed(name)
  claim @keeps_other_sheds(old self, name)
  claim result.before.orders.may_become(result.after.orders)

  @edit_shed(name, now, shed => {
    spec saved = shed.orders
    shed.catch_up(now)
    spec caught_up = shed.orders
    apply(edit shed, now)
    spec applied = shed.orders
    shed.catch_up(now)
    proof steps_add_up(saved, caught_up, applied)
    proof steps_add_up(saved, applied, shed.orders)
  })
}

pub fn State.catch_up(edit self, name: Name, now: Moment) {
  claim @keeps_other_sheds(old self, name)
  claim is_only_shortened((old self).sheds.row(name), @sheds.row(name))

  _ = @edit_shed(name, now, shed => shed.catch_up(now))
}

pub fn State.end_forbidden_calls(edit self, name: Name, config: Config, now: Moment) {
  claim @keeps_other_sheds(old self, name)
  claim @keeps_to(config, name)
  claim is_only_shortened((old self).sheds.row(name), @sheds.row(name))
  claim @keeps_allowed_calls(old self, config, name, now)

  _ = @edit_shed(
    name,
    now,
    shed => shed.end_forbidden_calls(now, call => config.allows(call.caller, call.priority)),
  )
}

spec fn State.keeps_other_sheds(self, before: State, name: Name) -> Bool {
  every other: Name {
    if other != name { identical(@sheds.row(other), before.sheds.row(other)) }
  }
}

// The shed has no call that the config forbids, and no routine turn ahead of an urgent call.
spec fn State.keeps_to(self, config: Config, name: Name) -> Bool {
  if @sheds.row(name) is some(shed) {
    shed.has_only(call => config.allows(call.caller, call.priority)) and shed.keeps_urgent_first()
  }
}

spec fn State.keeps_allowed_calls(
  self,
  before: State,
  config: Config,
  name: Name,
  now: Moment,
) -> Bool {
  if before.sheds.row(name) is some(was) {
    @sheds.row(name) is some(shed)
      and shed.keeps_allowed_calls(was, now, call => config.allows(call.caller, call.priority))
  }
}

spec fn is_only_shortened(before: Shed?, after: Shed?) -> Bool {
  match (before, after) {
    (some(was), some(now)) => now.drift == was.drift
      and was.orders.may_become(now.orders)
      and is_same_or_shorter(was.waking, now.waking)
    else => before is none and after is none
  }
}
