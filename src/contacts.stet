// Where each controller and caller was last heard from. Addresses can't be saved, so after a
// restart the relay learns them again as check-ins and calls are repeated.
import net
import ./units { ClockReading, Name, Serial }

// A waiting caller repeats its request every 30 seconds, so this allows for two to be lost.
const absent_after = 100s

pub shared port Contacts = Directory { note, excuse, forget_earlier, address, is_absent }

// One end of a conversation with a shed. `name` and `number` are either a caller and its call, or
// the shed itself and its waking.
pub data Party { shed: Name, name: Name, number: Serial }

// `peer` is none for a caller who has been excused since a restart, but not heard. `clock` is
// the latest in a waking's check-ins, and is none for a caller.
data Contact { peer: net.Peer?, silent_since: MonotonicTime, clock: ClockReading? = none }

// One sender's calls or wakings at one shed, by number. Those before `earliest` are over. There's
// more than one only while the later ones haven't been saved.
type Trail { earliest: Serial = 0, contacts: Map<Serial, Contact> = Map() }
  claim @contacts.all((number, _) => number >= @earliest)

pub type Directory { started_at: MonotonicTime, trails: Map<(Name, Name), Trail> = Map() }

pub fn Directory.new(now: MonotonicTime) -> Directory { Directory { started_at: now } }

// A late copy from an earlier call or waking doesn't move the address. Nor does a check-in whose
// `clock` is no later than one that has been heard, since anybody could have sent it again.
pub fn Directory.note(
  edit self,
  party: Party,
  peer: net.Peer,
  clock: ClockReading?,
  now: MonotonicTime,
) {
  // The request may yet be refused, so it affects no other call or waking, even its sender's.
  claim every other: Party {
    if other != party { @contact(other) == (old self).contact(other) }
  }

  claim if (old self).contact(party)?.clock is some(latest)
      and clock is some(sent)
      and sent <= latest {
    @contact(party) == (old self).contact(party)
  } else {
    @contact(party) is none or (@address(party) == peer and @contact(party)?.clock == clock)
  }

  if @contact(party)?.clock is some(latest) and clock is some(sent) and sent <= latest { return }
  @put(party, Contact { peer, silent_since: now, clock })
}

// The party's silence up to that time won't be held against it.
pub fn Directory.excuse(edit self, party: Party, until: MonotonicTime) {
  claim every other: Party {
    if other != party { @contact(other) == (old self).contact(other) }
  }

  claim @address(party) == (old self).address(party)

  @put(party, Contact { peer: @address(party), silent_since: max(@silent_since(party), until) })
}

// This is for once the saved record has this call or waking, or a later one.
pub fn Directory.forget_earlier(edit self, party: Party) {
  claim every other: Party {
    if other.shed != party.shed or other.name != party.name or other.number >= party.number {
      @contact(other) == (old self).contact(other)
    }
  }

  edit trail = @trails.get_or_insert((party.shed, party.name), Trail {})
  trail.contacts.retain((number, _) => number >= party.number)
  trail.earliest = max(trail.earliest, party.number)
}

fn Directory.put(edit self, party: Party, contact: Contact) {
  edit trail = @trails.get_or_insert((party.shed, party.name), Trail {})
  if party.number >= trail.earliest { trail.contacts[party.number] = contact }
}

fn Directory.contact(self, party: Party) -> Contact? {
  (try @trails.get((party.shed, party.name))).contacts.get(party.number)
}

pub fn Directory.address(self, party: Party) -> net.Peer? { @contact(party)?.peer }

// Nobody is blamed for the time that the relay was down.
fn Directory.silent_since(self, party: Party) -> MonotonicTime {
  @contact(party)?.silent_since else @started_at
}

pub fn Directory.is_absent(self, party: Party, now: MonotonicTime) -> Bool {
  now - @silent_since(party) > absent_after
}
