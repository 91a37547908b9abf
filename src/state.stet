// The stored data, and the rule that every change to it has to follow.
import server/saved_state
import server/store
import ./config { Config }
import ./shed { Shed }
import ./units { Name }

pub type State { pub sheds: store.Table<Name, Shed> = store.Table() }

pub State is store.Tables

pub const database = saved_state.Database<State>.new()

pub State is saved_state.Stored {
  fn rules(before: State, after: State, edit tx: saved_state.Tx) {
    is_charged_once = after.sheds.all_changes(before.sheds, (_, was, now) => charges_once(was, now))
    tx.guard_rule("a waking is charged once, and never forgotten", is_charged_once)
  }
}

fn charges_once(before: Shed?, after: Shed?) -> Bool {
  was = before?.waking else return true
  now = after?.waking else return false
  now.number > was.number or (now.number == was.number and now.budget == was.budget)
}

// A shed has no row until something happens to it.
pub fn State.shed(self, name: Name) -> Shed { @sheds.get(name) else Shed() }

pub fn State.end_forbidden_calls(edit self, config: Config, now: Moment) {
  claim every name: Name { @keeps_to(config, name) }

  names = @sheds.keys_in(:all)
  for done, name in names {
    invariant every other: Name { names[done..].has(other) or @keeps_to(config, other) }

    before = @shed(name)
    var after = copy before
    after.end_forbidden_calls(now, call => config.allows(call.caller, call.priority))
    if after != before { @sheds.put(name, after) }
  }
}

// The shed has no call that the config forbids.
spec fn State.keeps_to(self, config: Config, name: Name) -> Bool {
  if @sheds.row(name) is some(shed) {
    shed.has_only(call => config.allows(call.caller, call.priority))
  }
}
