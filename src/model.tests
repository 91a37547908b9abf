// A plain model of who is sent what, written from README.md and NOTES.md. It shares no code with
// the relay. Batteries are full and clocks are true, and times are milliseconds since 1970.

pub type Request =
  | check_in(waking: Int, clock: Int)
  | reply(caller: Text, call: Int, text: Text)
  | call(number: Int, is_urgent: Bool, seconds: Int)
  | say(call: Int, text: Text)
  | hang_up(number: Int)

// `words` stop short of the length of a sleep, and of an outlook.
pub data Delivery { socket: Text, to: Text, words: Text }

data Call {
  caller: Text,
  number: Int,
  is_urgent: Bool,
  seconds: Int,
  arrival: Int,
  missed: Int = 0,
  left_ms: Int = 0,
  given_ms: Int = 0,  // the whole length of the turn that it has now
}

fn Call.is_short(self) -> Bool { @given_ms < @seconds * 1000 }

fn Call.without_turn(self) -> Call { Call { ..self, left_ms: 0, given_ms: 0 } }

data Heard { number: Int, socket: Text, at: Int }

const max_awake_seconds = 60

// `talking` has the turns that aren't over at `now`.
pub type Model {
  name: Text,
  now: Int,
  started_at: Int,
  waking: Int = 0,
  sleeps_at: Int = 0,
  talking: List<Call> = [],
  waiting: List<Call> = [],
  arrivals: Int = 0,
  latest: Map<Text, Int> = Map(),
  absent: Set<(Text, Int)> = Set(),
  heard: Map<Text, Heard> = Map(),
  clocks_heard: List<(Int, Int)> = [],  // each check-in's waking and clock
  had_turn_at: Map<(Text, Int), Int> = Map(),
}

pub fn Model.new(name: Text, now: Int) -> Model { Model { name, now, started_at: now } }

pub fn Model.restart(edit self, now: Int) {
  @started_at = now
  @heard.clear()
  @clocks_heard.clear()
}

fn Model.pass_time(edit self, now: Int) {
  var ms = now - @now
  for edit call in @talking {
    used = min(ms, call.left_ms)
    call.left_ms -= used
    ms -= used
    @had_turn_at[(call.caller, call.number)] = now - ms
    if call.left_ms == 0 and call.is_short() { @waiting.push(call.without_turn()) }
  }

  @talking.retain(call => call.left_ms > 0)
  @now = now
}

fn Model.note(edit self, name: Text, number: Int, socket: Text) {
  if number >= (@heard.get(name)?.number else 0) {
    @heard[name] = Heard { number, socket, at: @now }
  }
}

fn Model.last_heard(self, name: Text, number: Int) -> Heard? {
  heard = try @heard.get(name)
  if heard.number == number { heard } else { none }
}

// A caller only has to repeat a call while it's waiting, and while the relay is there to hear it.
fn Model.is_absent(self, call: Call) -> Bool {
  excuses = [
    @started_at,
    @last_heard(call.caller, call.number)?.at else 0,
    @had_turn_at.get((call.caller, call.number)) else 0,
  ]
  excuses.all(at => @now - at > 100_000)
}

fn Model.send(self, to: Text, number: Int, words: Text) -> List<Delivery> {
  heard = @last_heard(to, number) else return []
  [Delivery { socket: heard.socket, to, words }]
}

fn in_line_order(calls: [Call]) -> List<Call> {
  calls.sorted_by(call => (not call.is_urgent, call.arrival))
}

fn Model.standing(self, caller: Text, number: Int) -> Text {
  if @talking.find_where(call => call.caller == caller and call.number == number) is some(i) {
    return "TURN {@name} {number} {@talking[..i].sum(call => call.left_ms)} {@talking[i].left_ms}"
  }

  line = in_line_order(@waiting)
  if line.find_where(call => call.caller == caller and call.number == number) is some(i) {
    return "WAITING {@name} {number} {i + 1}"
  }

  is_absent = @absent.has((caller, number)) and @latest.get(caller) == number
  "ENDED {@name} {number} {if is_absent { "absent" } else { "over" }}"
}

fn Model.wake(edit self, waking: Int) {
  @waking = waking
  calls = in_line_order(replace(edit @talking, []) + replace(edit @waiting, []))
  var room = max_awake_seconds, is_held_up = false
  for call in calls {
    is_behind_urgent = not call.is_urgent and @waiting.any(other => other.is_urgent)
    if @is_absent(call) {
      @absent.add((call.caller, call.number))
    } else if call.seconds <= room and not is_held_up and not is_behind_urgent {
      @talking.push(Call { ..call, left_ms: call.seconds * 1000, given_ms: call.seconds * 1000 })
      room -= call.seconds
    } else {
      @waiting.push(Call { ..call.without_turn(), missed: call.missed + 1 })
      if call.missed >= 3 { is_held_up = true }
    }
  }
}

// Returns the time that the caller has given up.
fn Model.drop(edit self, caller: Text, number: Int) -> Int {
  given_up_ms = @talking.filter(call => call.caller == caller).sum(call => call.left_ms)
  @latest[caller] = number
  @talking.retain(call => call.caller != caller)
  @waiting.retain(call => call.caller != caller)
  given_up_ms
}

// Time that was given up goes to the urgent calls that lack any, oldest first.
fn Model.hand_on(edit self, given_up_ms: Int) {
  var free_ms = given_up_ms
  for call in in_line_order(@talking + @waiting).filter(call => call.is_urgent) {
    ms = min(free_ms, call.seconds * 1000 - call.given_ms)
    if ms == 0 { continue }
    free_ms -= ms
    if @waiting.has(call) {
      @waiting.retain(other => other != call)
      @talking.push(call)
    }

    edit turn = @talking.first_where(other => other == call) else panic("it has a turn")
    turn.left_ms += ms
    turn.given_ms += ms
  }
}

fn Model.place(edit self, call: Call) {
  own_ms = @drop(call.caller, call.number)
  routine = @talking.filter(other => not other.is_urgent)
  open_ms = own_ms + routine.sum(other => other.left_ms)
  if not call.is_urgent or open_ms == 0 {
    @waiting.push(call)
    @hand_on(own_ms)
    return
  }

  ms = min(open_ms, call.seconds * 1000)
  @talking.retain(other => other.is_urgent)
  @talking.push(Call { ..call, left_ms: ms, given_ms: ms })
  var room_ms = open_ms - ms
  for other in routine {
    if other.left_ms <= room_ms {
      @talking.push(other)
      room_ms -= other.left_ms
    } else {
      @waiting.push(other.without_turn())
    }
  }

  @hand_on(max(own_ms - ms, 0))
}

fn Model.sleep(self) -> Text { "SLEEP {@waking} {@sleeps_at}" }

// Returns the replies to a request, and the words that it has carried.
fn Model.act(edit self, sender: Text, socket: Text, request: Request) -> List<Delivery> {
  words = match request {
    :check_in(waking, clock) => {
      if @clocks_heard.all(((number, heard)) => number != waking or heard < clock) {
        @note(sender, waking, socket)
      }

      @clocks_heard.push((waking, clock))
      if waking > @waking {
        @wake(waking)
        @sleeps_at = @now + @talking.sum(call => call.left_ms)
      }

      if waking < @waking { "STALE {waking} {@waking}" } else { @sleep() }
    }
    :reply(caller, call, text) => return @send(caller, call, "ANSWER {@name} {call} 1 {text}")
    :call(number, is_urgent, seconds) => {
      @note(sender, number, socket)
      if number > (@latest.get(sender) else -1) {
        @arrivals += 1
        @place(Call { caller: sender, number, is_urgent, seconds, arrival: @arrivals })
      }

      @standing(sender, number)
    }
    :say(number, text)
        if @talking.first() is some(call) and call.caller == sender and call.number == number => {
      @note(sender, number, socket)
      carried = @send(@name, @waking, "HEAR {@waking} {sender} {number} 1 {text}")
      if not carried.is_empty() { return carried }
      "REFUSED try_again"
    }
    :say(number, _) => @standing(sender, number)
    :hang_up(number) => {
      if number >= (@latest.get(sender) else -1) { @hand_on(@drop(sender, number)) }
      @standing(sender, number)
    }
  }

  [Delivery { socket, to: sender, words }]
}

// Returns all that has to be sent for a datagram that `sender` signed, and that came from `socket`.
pub fn Model.receive(
  edit self,
  sender: Text,
  socket: Text,
  request: Request,
  now: Int,
) -> List<Delivery> {
  @pass_time(now)
  before = copy self
  var deliveries = @act(sender, socket, request)
  if @waking == before.waking and @talking == before.talking { return deliveries }

  sleeps_at = now + @talking.sum(call => call.left_ms)
  if sleeps_at != @sleeps_at {
    @sleeps_at = sleeps_at
    deliveries.append(@send(@name, @waking, @sleep()))
  }

  for call in before.talking + before.waiting {
    standing = @standing(call.caller, call.number)
    was = before.standing(call.caller, call.number)
    still_waits = was.starts_with("WAITING") and standing.starts_with("WAITING")
    is_news = if still_waits { @waking != before.waking } else { standing != was }
    if is_news and call.caller != sender {
      deliveries.append(@send(call.caller, call.number, standing))
    }
  }

  deliveries
}
