// Where each controller and caller was last heard from. Addresses can't be saved, so after a
// restart the relay learns them again as check-ins and calls are repeated.
import net
import ./units { Name, Serial }

// A waiting caller repeats its request every 30 seconds, so this allows for two to be lost.
const absent_after = 100s

pub shared port Contacts = Directory { note, excuse, address, is_absent }

// One end of a conversation with a shed. `name` and `number` are either a caller and its call, or
// the shed itself and its waking.
pub data Party { shed: Name, name: Name, number: Serial }

// `peer` is none for a caller who has been excused since a restart, but not heard.
data Contact { number: Serial, peer: net.Peer?, silent_since: MonotonicTime }

pub type Directory { started_at: MonotonicTime, contacts: Map<(Name, Name), Contact> = Map() }

pub fn Directory.new(now: MonotonicTime) -> Directory { Directory { started_at: now } }

// A late copy from an earlier call or waking doesn't move the address.
pub fn Directory.note(edit self, party: Party, peer: net.Peer, now: MonotonicTime) {
  // The request may yet be refused, so it affects no other call or waking, even its sender's.
  claim every other: Party {
    if other != party { @contact(other) == (old self).contact(other) }
  }

  claim @address(party) is none or @address(party) == peer

  key = (party.shed, party.name)
  if @contacts.get(key) is some(known) and party.number < known.number { return }
  @contacts[key] = Contact { number: party.number, peer, silent_since: now }
}

// The party's silence so far won't be held against it.
pub fn Directory.excuse(edit self, party: Party, now: MonotonicTime) {
  claim every other: Party {
    if other != party { @contact(other) == (old self).contact(other) }
  }

  claim @address(party) == (old self).address(party)

  key = (party.shed, party.name)
  if @contacts.get(key) is some(known) and party.number < known.number { return }
  @contacts[key] = Contact { number: party.number, peer: @address(party), silent_since: now }
}

fn Directory.contact(self, party: Party) -> Contact? {
  known = try @contacts.get((party.shed, party.name))
  if known.number == party.number { known } else { none }
}

pub fn Directory.address(self, party: Party) -> net.Peer? { @contact(party)?.peer }

// Nobody is blamed for the time that the relay was down.
pub fn Directory.is_absent(self, party: Party, now: MonotonicTime) -> Bool {
  now - (@contact(party)?.silent_since else @started_at) > absent_after
}
