// A plain model of who is sent what, written from README.md and NOTES.md. It shares no code with
// the relay. Batteries are full and clocks are true, and times are milliseconds since 1970.

pub type Request =
  | check_in(waking: Int, clock: Int)
  | reply(caller: Text, call: Int, text: Text)
  | call(number: Int, is_urgent: Bool, seconds: Int)
  | leave(number: Int, is_urgent: Bool, seconds: Int, until: Int, text: Text)
  | ask(number: Int)
  | say(call: Int, text: Text)
  | hang_up(number: Int)

// `words` stop short of the length of a sleep, and of an outlook.
pub data Delivery { socket: Text, to: Text, words: Text, is_optional: Bool = false }

data Call {
  caller: Text,
  number: Int,
  is_urgent: Bool,
  seconds: Int,
  arrival: Int,
  from: Int = 0,  // the first waking at which it may have a turn
  missed: Int = 0,
  left_ms: Int = 0,
  given_ms: Int = 0,  // the whole length of the turn that it has now
}

fn Call.is_short(self) -> Bool { @given_ms < @seconds * 1000 }

fn Call.without_turn(self) -> Call { Call { ..self, left_ms: 0, given_ms: 0 } }

// `outcome` is how the order stands, once it has ended or been answered.
pub data Order {
  number: Int,
  until: Int,
  text: Text,
  has_begun: Bool = false,
  full_turns: Int = 0,  // those that have run out, or been cut off by a new waking
  outcome: Text? = none,
}

data Heard { number: Int, socket: Text, at: Int }

const max_awake_seconds = 60

// An order's words may be this late, since the simulated disk takes a moment to sync.
pub const lag_ms = 10

// While the relay saves an expiry, the shed's next event waits this long.
const sync_ms = 4

// `talking` has the turns that aren't over at `now`.
pub type Model {
  name: Text,
  now: Int,
  started_at: Int,
  waking: Int = 0,
  first_clock: Int = 0,  // in the first copy of that waking's check-in
  sleeps_at: Int = 0,
  talking: List<Call> = [],
  waiting: List<Call> = [],
  arrivals: Int = 0,
  latest: Map<Text, Int> = Map(),
  absent: Set<(Text, Int)> = Set(),
  heard: Map<Text, Heard> = Map(),
  clocks_heard: List<(Int, Int)> = [],  // each check-in's waking and clock
  had_turn_at: Map<(Text, Int), Int> = Map(),
  pub readonly orders: Map<Text, Order> = Map(),  // each caller's latest
  pub readonly last_event: Int = 0,
  saving_until: Int = 0,
  last_said: (Text, Int)? = none,  // the words for the order that has the floor, and when they went
}

pub fn Model.new(name: Text, now: Int) -> Model { Model { name, now, started_at: now } }

pub fn Model.restart(edit self, now: Int) {
  @started_at = now
  @heard.clear()
  @clocks_heard.clear()
  @last_said = none
}

fn Model.pass_time(edit self, now: Int) {
  var ms = now - @now
  for edit call in @talking {
    used = min(ms, call.left_ms)
    call.left_ms -= used
    ms -= used
    @had_turn_at[(call.caller, call.number)] = now - ms
    if call.left_ms == 0 and call.is_short() { @waiting.push(call.without_turn()) }
  }

  for call in @talking.filter(call => call.left_ms == 0 and not call.is_short()) {
    if @order(call.caller, call.number) is not none { @try_again(call, now) }
  }

  @talking.retain(call => call.left_ms > 0)
  @now = now
}

// An order's full turn has run out or been cut off, unanswered.
fn Model.try_again(edit self, call: Call, now: Int) {
  Call { caller, number, is_urgent, seconds, .. } = copy call
  @orders[caller].full_turns += 1
  if @orders[caller].full_turns == 3 or now >= @orders[caller].until {
    @end_order(caller, "unconfirmed")
    return
  }

  @arrivals += 1
  @waiting.push(Call { caller, number, is_urgent, seconds, arrival: @arrivals, from: @waking + 1 })
}

// No routine caller has a turn while an urgent call waits.
fn Model.keep_urgent_first(edit self) {
  if not @waiting.any(call => call.is_urgent) { return }
  for call in @talking.filter(call => not call.is_urgent) { @waiting.push(call.without_turn()) }
  @talking.retain(call => call.is_urgent)
}

fn Model.order(self, caller: Text, number: Int) -> Order? {
  order = try @orders.get(caller)
  if order.number == number and @latest.get(caller) == number { order } else { none }
}

fn Model.end_order(edit self, caller: Text, why: Str) {
  edit order = @orders.get(caller) else return
  if order.outcome is not none { return }
  order.outcome = "ENDED {@name} {order.number} {if order.has_begun { "unconfirmed" } else { why }}"
}

fn Model.note(edit self, name: Text, number: Int, socket: Text) {
  if number >= (@heard.get(name)?.number else 0) {
    @heard[name] = Heard { number, socket, at: @now }
  }
}

fn Model.last_heard(self, name: Text, number: Int) -> Heard? {
  heard = try @heard.get(name)
  if heard.number == number { heard } else { none }
}

// A caller only has to repeat a call while it's waiting, and while the relay is there to hear it.
fn Model.is_absent(self, call: Call) -> Bool {
  if @order(call.caller, call.number) is not none { return false }
  excuses = [
    @started_at,
    @last_heard(call.caller, call.number)?.at else 0,
    @had_turn_at.get((call.caller, call.number)) else 0,
  ]
  excuses.all(at => @now - at > 100_000)
}

fn Model.send(self, to: Text, number: Int, words: Text) -> List<Delivery> {
  heard = @last_heard(to, number) else return []
  [Delivery { socket: heard.socket, to, words }]
}

fn in_line_order(calls: [Call]) -> List<Call> {
  calls.sorted_by(call => (not call.is_urgent, call.arrival))
}

fn Model.standing(self, caller: Text, number: Int) -> Text {
  if @order(caller, number)?.outcome is some(outcome) { return outcome }
  if @talking.find_where(call => call.caller == caller and call.number == number) is some(i) {
    return "TURN {@name} {number} {@talking[..i].sum(call => call.left_ms)} {@talking[i].left_ms}"
  }

  line = in_line_order(@waiting)
  if line.find_where(call => call.caller == caller and call.number == number) is some(i) {
    return "WAITING {@name} {number} {i + 1}"
  }

  is_absent = @absent.has((caller, number)) and @latest.get(caller) == number
  "ENDED {@name} {number} {if is_absent { "absent" } else { "over" }}"
}

fn Model.wake(edit self, waking: Int) {
  // It's as if an order's full turn had run out just before.
  if @talking.first() is some(call)
      and not call.is_short()
      and @order(call.caller, call.number) is not none {
    @try_again(@talking.remove(0), @now)
  }

  @waking = waking
  calls = in_line_order(replace(edit @talking, []) + replace(edit @waiting, []))
  var room = max_awake_seconds, is_held_up = false
  for call in calls {
    is_behind_urgent = not call.is_urgent and @waiting.any(other => other.is_urgent)
    if @is_absent(call) {
      @absent.add((call.caller, call.number))
    } else if call.seconds <= room and not is_held_up and not is_behind_urgent {
      @talking.push(Call { ..call, left_ms: call.seconds * 1000, given_ms: call.seconds * 1000 })
      room -= call.seconds
    } else {
      @waiting.push(Call { ..call.without_turn(), missed: call.missed + 1 })
      if call.missed >= 3 { is_held_up = true }
    }
  }
}

// Returns the time that the caller has given up.
fn Model.drop(edit self, caller: Text, number: Int) -> Int {
  given_up_ms = @talking.filter(call => call.caller == caller).sum(call => call.left_ms)
  @end_order(caller, "cancelled")
  @latest[caller] = number
  @talking.retain(call => call.caller != caller)
  @waiting.retain(call => call.caller != caller)
  given_up_ms
}

// Time that was given up goes to the urgent calls that lack any, oldest first.
fn Model.hand_on(edit self, given_up_ms: Int) {
  var free_ms = given_up_ms
  for call in in_line_order(@talking + @waiting).filter(call => call.is_urgent) {
    ms = min(free_ms, call.seconds * 1000 - call.given_ms)
    if ms == 0 or @waking < call.from { continue }
    free_ms -= ms
    if @waiting.has(call) {
      @waiting.retain(other => other != call)
      @talking.push(call)
    }

    edit turn = @talking.first_where(other => other == call) else panic("it has a turn")
    turn.left_ms += ms
    turn.given_ms += ms
  }
}

fn Model.place(edit self, call: Call) {
  own_ms = @drop(call.caller, call.number)
  routine = @talking.filter(other => not other.is_urgent)
  open_ms = own_ms + routine.sum(other => other.left_ms)
  if not call.is_urgent or open_ms == 0 {
    @waiting.push(call)
    @hand_on(own_ms)
    return
  }

  ms = min(open_ms, call.seconds * 1000)
  @talking.retain(other => other.is_urgent)
  @talking.push(Call { ..call, left_ms: ms, given_ms: ms })
  var room_ms = open_ms - ms
  for other in routine {
    if other.left_ms <= room_ms {
      @talking.push(other)
      room_ms -= other.left_ms
    } else {
      @waiting.push(other.without_turn())
    }
  }

  @hand_on(max(own_ms - ms, 0))
}

fn Model.sleep(self) -> Text { "SLEEP {@waking} {@sleeps_at}" }

fn Model.take_answer(edit self, caller: Text, number: Int, text: Text) -> List<Delivery> {
  order = @order(caller, number) else return []
  if not order.has_begun or (order.outcome else "").starts_with("DONE") { return [] }
  done = "DONE {@name} {number} {@now} {text}"
  @orders[caller].outcome = done
  @hand_on(@drop(caller, number))
  @send(caller, number, done)
}

// Returns the words of the order that has the floor, if it's time to send them.
fn Model.speak(edit self) -> List<Delivery> {
  last = @last_said.take()
  call = @talking.first() else return []
  order = @order(call.caller, call.number) else return []
  words = "HEAR {@waking} {call.caller} {call.number} 1 {order.text}"
  @orders[call.caller].has_begun = true
  if last is some((said, at)) and said == words and @now < at + 1000 {
    @last_said = last
    return []
  }

  deliveries = @send(@name, @waking, words)
  if not deliveries.is_empty() { @last_said = (words, @now) }
  is_optional = min(call.left_ms, order.until - @now) <= lag_ms
  deliveries.map(one => Delivery { ..one, is_optional })
}

// When something may next happen to an order, if nobody sends anything.
pub fn Model.next_event(self) -> Int? {
  var times = @orders.values().filter(order => order.outcome is none).map(order => order.until)
  if not times.is_empty() and @talking.first() is some(call) { times.push(@now + call.left_ms) }
  times = times.map(at => max(at, @saving_until))
  if @last_said is some((_, at)) { times.push(at + 1000) }
  times.min()
}

// Returns all that's sent up to this time, if nobody sends anything.
pub fn Model.run_until(edit self, now: Int) -> List<Delivery> {
  var deliveries = List<Delivery>()
  while @next_event() is some(at) and at <= now {
    @pass_time(at)
    @last_event = at
    before = copy self
    var given_up_ms = 0
    for caller, order in before.orders {
      if order.outcome is not none or order.until > at { continue }
      @end_order(caller, "expired")
      @saving_until = at + sync_ms
      given_up_ms += @drop(caller, order.number)
      for told in @send(caller, order.number, @standing(caller, order.number)) {
        deliveries.push(Delivery { ..told, is_optional: true })
      }
    }

    @hand_on(given_up_ms)
    @keep_urgent_first()
    deliveries.append(@news(before, ""))
    deliveries.append(@speak())
  }

  @pass_time(now)
  deliveries
}

// Returns the replies to a request, and the words that it has carried.
fn Model.act(edit self, sender: Text, socket: Text, request: Request) -> List<Delivery> {
  words = match request {
    :check_in(waking, clock) if waking == @waking and @first_clock - clock > 60_000 =>
      "STALE {waking} {waking}"
    :check_in(waking, clock) => {
      if @clocks_heard.all(((number, heard)) => number != waking or heard < clock) {
        @note(sender, waking, socket)
      }

      @clocks_heard.push((waking, clock))
      if waking > @waking {
        @wake(waking)
        @first_clock = clock
        @sleeps_at = @now + @talking.sum(call => call.left_ms)
      }

      if waking < @waking { "STALE {waking} {@waking}" } else { @sleep() }
    }
    :reply(caller, call, text) if call <= (@orders.get(caller)?.number else -1) =>
      return @take_answer(caller, call, text)
    :reply(caller, call, text) => return @send(caller, call, "ANSWER {@name} {call} 1 {text}")
    :call(number, is_urgent, seconds) => {
      @note(sender, number, socket)
      if number > (@latest.get(sender) else -1) {
        @arrivals += 1
        @place(Call { caller: sender, number, is_urgent, seconds, arrival: @arrivals })
      }

      @standing(sender, number)
    }
    :leave(number, is_urgent, seconds, until, text) => {
      is_new = number > (@latest.get(sender) else -1)
      replies = @act(sender, socket, :call(number, is_urgent, seconds))
      if is_new { @orders[sender] = Order { number, until, text } }
      return replies
    }
    :ask(number) => @standing(sender, number)
    :say(number, _) if @order(sender, number) is not none => @standing(sender, number)
    :say(number, text)
        if @talking.first() is some(call) and call.caller == sender and call.number == number => {
      @note(sender, number, socket)
      carried = @send(@name, @waking, "HEAR {@waking} {sender} {number} 1 {text}")
      if not carried.is_empty() { return carried }
      "REFUSED try_again"
    }
    :say(number, _) => @standing(sender, number)
    :hang_up(number) => {
      if number >= (@latest.get(sender) else -1) { @hand_on(@drop(sender, number)) }
      @standing(sender, number)
    }
  }

  [Delivery { socket, to: sender, words }]
}

fn Model.refusal(self, sender: Text, request: Request) -> Text? {
  match request {
    :call(number, _, _) | :leave(number, _, _, _, _) if number <= (@latest.get(sender) else -1) =>
      none
    :call(_, true, _) | :leave(_, true, _, _, _) if sender is "ann" | "bo" => "not_allowed"
    :call(_, _, seconds) | :leave(_, _, seconds, _, _) if seconds > max_awake_seconds => "too_long"
    :leave(_, _, _, until, _) if until <= @now => "expired"
    else => none
  }
}

// Returns all that has to be sent for a datagram that `sender` signed, and that came from `socket`.
pub fn Model.receive(edit self, sender: Text, socket: Text, request: Request) -> List<Delivery> {
  if @refusal(sender, request) is some(why) {
    return [Delivery { socket, to: sender, words: "REFUSED {why}" }]
  }

  before = copy self
  replies = @act(sender, socket, request)
  news = @news(before, sender)
  replies + news + @speak()
}

// What the others are told of a change. An order's answer and its expiry are told elsewhere.
fn Model.news(edit self, before: Model, sender: Str) -> List<Delivery> {
  var deliveries = List<Delivery>()
  if @waking == before.waking and @talking == before.talking { return deliveries }

  sleeps_at = @now + @talking.sum(call => call.left_ms)
  if sleeps_at != @sleeps_at {
    @sleeps_at = sleeps_at
    deliveries.append(@send(@name, @waking, @sleep()))
  }

  for call in before.talking + before.waiting {
    standing = @standing(call.caller, call.number)
    was = before.standing(call.caller, call.number)
    still_waits = was.starts_with("WAITING") and standing.starts_with("WAITING")
    is_news = if still_waits { @waking != before.waking } else { standing != was }
    is_told = @waking != before.waking or @order(call.caller, call.number)?.outcome is none
    if is_news and call.caller != sender and is_told {
      deliveries.append(@send(call.caller, call.number, standing))
    }
  }

  deliveries
}
