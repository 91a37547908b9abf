// Where each controller and caller was last heard from. Addresses can't be saved, so after a
// restart the relay learns them again as check-ins and calls are repeated.
import net
import ./units { Name, Serial }

pub shared port Contacts = Directory { note, address }

// One end of a conversation with a shed. `name` and `number` are either a caller and its call, or
// the shed itself and its waking.
pub data Party { shed: Name, name: Name, number: Serial }

data Contact { number: Serial, peer: net.Peer }

pub type Directory { contacts: Map<(Name, Name), Contact> = Map() }

pub fn Directory.new() -> Directory { Directory {} }

// A late copy from an earlier call or waking doesn't move the address.
pub fn Directory.note(edit self, party: Party, peer: net.Peer) {
  key = (party.shed, party.name)
  if @contacts.get(key) is some(known) and party.number < known.number { return }
  @contacts[key] = Contact { number: party.number, peer }
}

fn Directory.contact(self, party: Party) -> Contact? {
  known = try @contacts.get((party.shed, party.name))
  if known.number == party.number { known } else { none }
}

pub fn Directory.address(self, party: Party) -> net.Peer? { @contact(party)?.peer }
