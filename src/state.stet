// The stored data, and the rule that every change to it has to follow.
import server/saved_state
import server/store
import ./shed { Shed }
import ./units { Name }

pub type State { pub sheds: store.Table<Name, Shed> = store.Table() }

pub State is store.Tables

pub const database = saved_state.Database<State>.new()

pub State is saved_state.Stored {
  fn rules(before: State, after: State, edit tx: saved_state.Tx) {
    is_charged_once = after.sheds.all_changes(before.sheds, (_, was, now) => charges_once(was, now))
    tx.guard_rule("a waking is charged once, and never forgotten", is_charged_once)
  }
}

fn charges_once(before: Shed?, after: Shed?) -> Bool {
  was = before?.waking else return true
  now = after?.waking else return false
  now.number > was.number or (now.number == was.number and now.budget == was.budget)
}

// A shed has no row until something happens to it.
pub fn State.shed(self, name: Name) -> Shed { @sheds.get(name) else Shed() }
