// Works out what to send for each datagram. Nothing is promised until it's safely on disk.
import net
import tasks
import server/rules
import server/saved_state
import ./alarms { Alarms, Duty }
import ./config { Config }
import ./contacts { Contacts, Party }
import ./envelope
import ./line { Call, Wish }
import ./orders { Answer, Errand }
import ./protocol { FromCaller, Message, Refusal, Remark }
import ./shed { OrderTurn, Report, Shed }
import ./state { Change, State, database }
import ./terms { Terms }
import ./turns { Span }
import ./units { ClockReading, Name, Serial }

pub data Datagram { peer: net.Peer, bytes: List<u8> }

// A message that's still to be signed.
data Post { to: Name, peer: net.Peer, message: Message }

// Whoever sent the datagram in hand, once its tag has been checked.
type Sender { name: Name, peer: net.Peer }

// The relay's dealings with one shed, whoever or whatever prompts them.
type Desk { shed: Name, terms: Terms }

// A sender's dealings with one shed.
type Visit { sender: Sender, desk: Desk }

// This many sheds share a sync of the disk as the relay starts, and are copied in memory at once.
const sheds_at_once = 100

// As the relay starts, this saves what became of the orders while it was down. It then ends the
// calls that this config forbids, since they were placed under one that may have allowed more.
pub fn bring_up_to_date(config: Config) {
  claim if succeeds {
    any saved_state.Database<State>.state(_) returned saved {
      any bring_sheds_up_to_date(names, used) returned _ {
        identical(used, config) and has_every_shed(names, saved)
      }
    }
  }

  bring_sheds_up_to_date(database.state().sheds.keys_in(:all), config)
}

spec fn has_every_shed(names: [Name], state: State) -> Bool {
  every name: Name { names.has(name) or state.sheds.row(name) is none }
}

fn bring_sheds_up_to_date(names: [Name], config: Config) {
  claim if succeeds {
    every name in names {
      any State.end_forbidden_calls(_, shed, used, _) returned _ {
        shed == name and identical(used, config)
      }
    }
  }

  _ = tasks.map(names, max_tasks: sheds_at_once, name => {
    database.change(rules.no_caller(), (state, tx) => {
      state.catch_up(name, tx.now)
      state.end_forbidden_calls(name, config, tx.now)
    })
  })
}

// Orders that were left before a restart are looked at straight away.
pub fn resume_orders(config: Config) {
  for name, _ in config.sheds {
    if desk_of(config, name).read(shed => shed.orders.next_expiry_ms()) is not none {
      Alarms.set(:catch_up(name), Clock.monotonic())
    }
  }
}

// Works out what to send when an alarm rings.
pub fn attend(config: Config, duty: Duty) -> List<Datagram> {
  seal(config, match duty {
    :catch_up(shed) => desk_of(config, shed).catch_up_and_tell()
    :speak(shed, turn) => desk_of(config, shed).speak(turn)
  })
}

fn desk_of(config: Config, shed: Name) -> Desk {
  Desk {
    shed,
    terms: config.terms_of(shed) else panic("alarms are only set for the config's sheds"),
  }
}

// A stranger gets no reply at all, so the relay can't be used to flood a forged address.
pub fn respond(config: Config, datagram: Datagram) -> List<Datagram> {
  // Nothing is read, saved, noted or sent unless the datagram has its sender's tag.
  claim before dispatch(used, sender, words) {
    identical(used, config)
      and sender.peer == datagram.peer
      and is_from(config, datagram, sender.name, words)
  }

  claim never uses saved_state.Store except [dispatch]
  claim never uses Contacts except [dispatch]
  claim never uses Alarms except [dispatch]
  claim result.is_empty() or dispatch called

  // Every datagram that does have it is dealt with.
  claim if any name: Name {
    any words: Text { is_from(config, datagram, name, words) }
  } {
    dispatch called
  }

  received = envelope.parse(datagram.bytes) else return []
  key = config.key_of(received.sender) else return []
  words = received.open(key) else return []
  sender = Sender { name: received.sender, peer: datagram.peer }
  posts = dispatch(config, sender, words) catch e {
    Log.line("can't save a change: {e}")
    sender.reply(:refused(:try_again))
  }

  seal(config, posts)
}

fn seal(config: Config, posts: [Post]) -> List<Datagram> {
  posts.map(post => {
    recipient_key = config.key_of(post.to) else panic("every address came from a signed datagram")
    Datagram { peer: post.peer, bytes: envelope.seal(post.to, recipient_key, post.message.words()) }
  })
}

spec fn is_from(config: Config, datagram: Datagram, name: Name, words: Str) -> Bool {
  envelope.parse(datagram.bytes) is some(received)
    and received.sender == name
    and (config.sheds.get(name)?.key else config.callers.get(name)?.key) is some(key)
    and received.open(key) is some(opened)
    and opened == words
}

fn dispatch(config: Config, sender: Sender, words: Str) -> List<Post> {
  // A sender acts only in its own name, and only as the config lets it.
  claim before Visit.check_in(visit, _) {
    visit.desk.shed == sender.name and config.terms_of(sender.name) == visit.desk.terms
  }

  claim before Visit.call(visit, wish, _) {
    visit.sender.name == sender.name and config.allows(sender.name, wish.priority)
  }

  claim before Visit.say(visit, _) { visit.sender.name == sender.name }
  claim before Visit.ask(visit, _) { visit.sender.name == sender.name }
  claim before Desk.reply(desk, _, _) { desk.shed == sender.name and config.sheds.has(sender.name) }
  claim before Visit.hang_up(visit, _) { visit.sender.name == sender.name }
  claim before Contacts.note(party, peer, _, _) {
    party.name == sender.name and peer == sender.peer
  }

  claim before Contacts.forget_earlier(party) { party.name == sender.name }
  claim never uses Shed.check_in except [Visit.check_in]
  claim never uses Shed.call except [Visit.call]

  claim if succeeds {
    every post in result { is_rightly_addressed(post, config, sender.name, words) }
  }

  // A request is only refused for what it asks if its number is new, even counting any change
  // that was on its way to the disk.
  claim if succeeds and result.any(post => is_refused_for_its_wish(post)) {
    any State.is_new(_, shed, caller, number) returned true {
      caller == sender.name and asks_under(words, shed, number)
    } and saved_state.Database.change returned _
  }

  if config.terms_of(sender.name) is some(terms) {
    visit = Visit { sender, desk: Desk { shed: sender.name, terms } }
    return match protocol.parse_from_controller(words) {
      some(:check_in(report)) => visit.check_in(report)
      some(:reply(caller, remark)) => visit.desk.reply(caller, remark)
      none => sender.reply(:refused(:malformed))
    }
  }

  FromCaller { shed, request } =
    protocol.parse_from_caller(words) else return sender.reply(:refused(:malformed))
  terms = config.terms_of(shed) else return sender.reply(:refused(:no_such_shed))
  visit = Visit { sender, desk: Desk { shed, terms } }
  match request {
    :status => visit.status()
    :call(wish) => visit.admit(config, wish, none)
    :leave(wish, errand) => visit.admit(config, wish, errand)
    :say(remark) => visit.say(remark)
    :ask(number) => visit.ask(number)
    :hang_up(number) => visit.hang_up(number)
  }
}

// Words and answers go unchanged to the one that they were addressed to, under their sender's name.
// Only a shed is ever told to sleep.
spec fn is_rightly_addressed(post: Post, config: Config, sender: Name, words: Str) -> Bool {
  match post.message {
    :hear(_, caller, remark) => caller == sender
      and protocol.parse_from_caller(words) is some(FromCaller { shed, request: :say(said) })
      and shed == post.to
      and said == remark
    :answer(shed, remark) => shed == sender
      and config.sheds.has(sender)
      and protocol.parse_from_controller(words) is some(:reply(caller, said))
      and caller == post.to
      and said == remark
    :sleep(_) => config.sheds.has(post.to)
    else => true
  }
}

spec fn is_refused_for_its_wish(post: Post) -> Bool {
  post.message is :refused(:not_allowed | :too_long | :expired)
}

spec fn asks_under(words: Str, shed: Name, number: Serial) -> Bool {
  protocol.parse_from_caller(words) is some(FromCaller { shed: named, request })
    and named == shed
    and request is :call(wish) | :leave(wish, _)
    and wish.number == number
}

fn Sender.reply(self, message: Message) -> List<Post> { [Post { to: @name, peer: @peer, message }] }

// ## Requests

fn Visit.check_in(self, report: Report) -> List<Post> {
  claim before Contacts.forget_earlier(_) { Desk.save returned _ }
  claim before Contacts.note(party, _, clock, _) {
    party.number == report.waking and clock == report.clock
  }

  // By the clock that this copy gives, its sender is kept up at most a minute more than was paid.
  claim if succeeds and result.first()?.message is some(:sleep(plan)) {
    any Desk.save returned change { change.after.pays_for(plan, report) }
  }

  // Such a copy mustn't give the controller's address, as the first after a restart would.
  if @desk.read(shed => shed.has_reset_clock(report)) {
    return @sender.reply(:stale(report.waking, report.waking))
  }

  change = @begin(report.waking, report.clock, () => @desk.check_in(report))

  // The waking's first copy may have been on its way to the disk until now.
  plan = change.after.sleep_plan() else panic("the controller has checked in")
  is_stale = report.waking < plan.waking or change.after.has_reset_clock(report)
  @sender.reply(if is_stale { :stale(report.waking, plan.waking) } else { :sleep(plan) })
    + @desk.tell_others(change, none)
}

fn Visit.status(self) -> List<Post> {
  outlook = @desk.read(shed => shed.outlook(@desk.terms, Clock.now()))
  @sender.reply(:status(@desk.shed, outlook))
}

// With an `errand`, the call is an order. Only a new number can be refused. Any other is a repeat,
// whatever it asks for.
fn Visit.admit(self, config: Config, wish: Wish, errand: Errand?) -> List<Post> {
  claim before Contacts.forget_earlier(_) { Desk.save returned _ }

  reason = @reason_to_refuse(config, wish, errand) else return @call(wish, errand)

  // This saves nothing, but unlike a read it waits for a first copy that's on its way to the disk.
  is_new = database.change(rules.no_caller(), (state, _) => {
    state.is_new(@desk.shed, @sender.name, wish.number)
  })

  if is_new { return @sender.reply(:refused(reason)) }
  @tell_everyone(wish.number, @begin(wish.number, none, () => @desk.catch_up()))
}

fn Visit.reason_to_refuse(self, config: Config, wish: Wish, errand: Errand?) -> Refusal? {
  if not config.allows(@sender.name, wish.priority) { return :not_allowed }
  if wish.seconds > @desk.terms.max_awake_seconds { return :too_long }
  if errand is some(Errand { until_ms, .. }) and until_ms <= Clock.now().ms() { return :expired }
  none
}

fn Visit.call(self, wish: Wish, errand: Errand?) -> List<Post> {
  change = @begin(wish.number, none, () => @desk.call(@sender.name, wish, errand))
  @tell_everyone(wish.number, change)
}

// The controller's answer is the only acknowledgment.
fn Visit.say(self, remark: Remark) -> List<Post> {
  // Words are only passed on if the shed's saved record says that it's their sender's turn now,
  // and that this is a live call.
  claim if succeeds {
    every post in result {
      if post.message is :hear(number, _, _) {
        any saved_state.Database<State>.state(_) returned state {
          any Clock.now() returned now {
            state.shed(post.to).waking?.number == number
              and state.shed(post.to).has_floor(@sender.name, remark.call, now)
              and not state.shed(post.to).orders.has(@sender.name, remark.call)
          }
        }
      }
    }
  }

  (is_order, standing, latest_waking) = @desk.read(
    shed => (
      shed.orders.has(@sender.name, remark.call),
      shed.standing(@desk.terms, @sender.name, remark.call, Clock.now()),
      shed.waking?.number,
    )
  )
  if is_order { return @ask(remark.call) }
  if standing is not :turn(Span { starts_in_ms: 0, .. }) {
    return @sender.reply(:standing(@desk.shed, remark.call, standing))
  }

  Contacts.note(@party(remark.call), @sender.peer, none, Clock.monotonic())
  Contacts.forget_earlier(@party(remark.call))
  waking = latest_waking else panic("a turn is part of a waking")
  posts = @desk.post(@desk.shed, waking, :hear(waking, @sender.name, remark))

  // Just after a restart, the controller's address isn't known.
  if posts.is_empty() { @sender.reply(:refused(:try_again)) } else { posts }
}

// The sender's address isn't noted, so asking neither keeps a place nor diverts any news. This
// goes through the store, so that an order's ending is saved before it's told.
fn Visit.ask(self, number: Serial) -> List<Post> { @tell_everyone(number, @desk.catch_up()) }

fn Visit.hang_up(self, number: Serial) -> List<Post> {
  @tell_everyone(number, @desk.change((shed, now) => shed.hang_up(@sender.name, number, now)))
}

fn Visit.party(self, number: Serial) -> Party {
  Party { shed: @desk.shed, name: @sender.name, number }
}

// Saves a call or a waking, or a repeat of one. Its address is noted first, since another task may
// need that as soon as it's saved. If it can't be saved, the sender's earlier one still stands.
fn Visit.begin<E>(
  self,
  number: Serial,
  clock: ClockReading?,
  save: fn() -> Change fails E,
) -> Change {
  Contacts.note(@party(number), @sender.peer, clock, Clock.monotonic())
  change = save()
  Contacts.forget_earlier(@party(number))
  change
}

// Tells the sender how its call stands, and tells the others whom its request has affected.
fn Visit.tell_everyone(self, number: Serial, change: Change) -> List<Post> {
  standing = change.after.standing(@desk.terms, @sender.name, number, change.at)
  @sender.reply(:standing(@desk.shed, number, standing)) + @desk.tell_others(change, @party(number))
}

// A live call's answer is passed on, and an order's is saved. A reply to an order that has been
// replaced goes nowhere, even if a late copy of its `LEAVE` has given it an address.
fn Desk.reply(self, caller: Name, remark: Remark) -> List<Post> {
  if not @read(shed => shed.orders.has_reached(caller, remark.call)) {
    return @post(caller, remark.call, :answer(@shed, remark))
  }

  if remark.sequence != protocol.order_sequence { return [] }
  answer = Answer { at: Clock.now(), text: remark.text }
  change = @change((shed, _) => shed.answer_order(caller, remark.call, answer))
  was = change.before.standing(@terms, caller, remark.call, change.at)
  standing = change.after.standing(@terms, caller, remark.call, change.at)
  if was is :done(_) or standing is not :done(_) { return @tell_others(change, none) }
  @post(caller, remark.call, :standing(@shed, remark.call, standing))
    + @tell_others(change, Party { shed: @shed, name: caller, number: remark.call })
}

// ## Alarms

fn Desk.catch_up_and_tell(self) -> List<Post> {
  claim every post in result {
    post.message is :standing(_, _, _) or (post.message is :sleep(_) and post.to == @shed)
  }

  change = @catch_up() catch e {
    Log.line("can't save a change: {e}")
    return []
  }

  @tell_others(change, none)
}

// If the controller's address isn't known, its next check-in starts the alarm again.
fn Desk.speak(self, turn: OrderTurn) -> List<Post> {
  claim every post in result { post.to == @shed and is_hearing(post.message, turn) }
  claim result.is_empty() or any saved_state.Database<State>.state(_) returned state {
    any Clock.now() returned now { state.shed(@shed).order_to_send(now) == turn }
  }

  posts = if @read(shed => shed.order_to_send(Clock.now())) == turn {
    remark = Remark { call: turn.number, sequence: protocol.order_sequence, text: turn.text }
    @post(@shed, turn.waking, :hear(turn.waking, turn.caller, remark))
  } else {
    []
  }

  if posts.is_empty() { Alarms.clear(:speak(@shed, turn)) }
  posts
}

spec fn is_hearing(message: Message, turn: OrderTurn) -> Bool {
  message is :hear(waking, caller, remark)
    and (waking, caller, remark.call, remark.text)
      == (turn.waking, turn.caller, turn.number, turn.text)
}

// These go by the latest record, since a later change may have been saved along with this one.
fn Desk.set_alarms(self, change: Change) {
  if change.after.orders.is_empty() { return }
  match @read(shed => shed.next_event_ms(change.at)) {
    some(ms) =>
      Alarms.set(:catch_up(@shed), Clock.monotonic() + Duration.from_ms(ms - Clock.now().ms()))
    none => Alarms.clear(:catch_up(@shed))
  }

  // An order that gets the floor back is sent at once, and not on its old beat.
  speaking = @read(shed => shed.order_to_send(change.at))
  if change.before.order_to_send(change.at) is some(turn) and speaking != turn {
    Alarms.clear(:speak(@shed, turn))
  }

  if speaking is some(turn) { Alarms.start(:speak(@shed, turn), Clock.monotonic()) }
}

// ## Reading and changing a shed

// Looks at what's saved, without waiting for any change that's still on its way to the disk.
fn Desk.read<T: Owned>(self, look: fn(Shed) -> T) -> T { database.state().read_shed(@shed, look) }

// Callers are excused first, so that nobody is found absent for having waited quietly for a turn.
fn Desk.check_in(self, report: Report) -> Change {
  @excuse_callers(may_take_turns: true)
  absent = @absent_tickets()
  @save((shed, now) => shed.check_in(@terms, report, absent, now))
}

fn Desk.call(self, caller: Name, wish: Wish, errand: Errand?) -> Change {
  @change(may_take_turns: wish.priority is :urgent, (shed, now) => match errand {
    some(attached) => shed.leave_order(caller, wish, attached, now)
    none => shed.call(caller, wish, now)
  })
}

// Every change also saves what time has done to the orders, and this one does nothing else.
fn Desk.catch_up(self) -> Change {
  @change((_, _) => {})
}

// Makes any change but a check-in.
fn Desk.change(
  self,
  may_take_turns: Bool = false,
  apply: pure fn(edit Shed, Moment) uses nothing,
) -> Change {
  @excuse_callers(may_take_turns)
  @save(apply)
}

// Returns once the change is on disk.
fn Desk.save(self, apply: pure fn(edit Shed, Moment) uses nothing) -> Change {
  claim if succeeds {
    any State.change_shed(_, name, _, _) returned change {
      name == @shed and identical(change, result)
    }
  }

  change =
    database.change(rules.no_caller(), (state, tx) => state.change_shed(@shed, tx.now, apply))
  @set_alarms(change)
  change
}

// This comes once before each change, since afterward the record may not show who had a turn.
fn Desk.excuse_callers(self, may_take_turns: Bool) {
  now = Clock.monotonic()
  for excuse in @read(shed => shed.excuses(may_take_turns, Clock.now())) {
    Contacts.excuse(@party_of(excuse.call), now - Duration.from_ms(excuse.ago_ms))
  }
}

// A call that's placed after this has a new ticket, so it's never mistaken for an absent one.
fn Desk.absent_tickets(self) -> Set<Int> {
  now = Clock.monotonic()
  absent = @read(shed => shed.calls(Clock.now()).filter(call => {
    not shed.orders.has(call.caller, call.number) and Contacts.is_absent(@party_of(call), now)
  }))

  Set.of(absent.map(call => call.ticket))
}

fn Desk.party_of(self, call: Call) -> Party {
  Party { shed: @shed, name: call.caller, number: call.number }
}

// ## Telling people

// Somebody whose address isn't known gets the news when they next repeat their request.
fn Desk.post(self, name: Name, number: Serial, message: Message) -> List<Post> {
  claim every post in result {
    post.to == name
      and post.message == message
      and any Contacts.address(party) returned found {
        party == Party { shed: @shed, name, number } and found == post.peer
      }
  }

  peer = Contacts.address(Party { shed: @shed, name, number }) else return []
  [Post { to: name, peer, message }]
}

// `told` already knows how its call stands, and so that its earlier ones are over.
fn Desk.tell_others(self, change: Change, told: Party?) -> List<Post> {
  @tell_controller(change) + @tell_callers(change, told)
}

// A waking's first `SLEEP` is the reply to its check-in.
fn Desk.tell_controller(self, change: Change) -> List<Post> {
  was = change.before.sleep_plan() else return []
  plan = change.after.sleep_plan() else return []
  if plan == was or plan.waking != was.waking { return [] }
  @post(@shed, plan.waking, :sleep(plan))
}

// Merely moving up or down the line isn't worth a datagram.
fn Desk.tell_callers(self, change: Change, told: Party?) -> List<Post> {
  claim every post in result { post.message is :standing(_, _, _) }

  Change { before, after, at } = change
  if after.waking == before.waking { return [] }
  has_woken = after.waking?.number != before.waking?.number

  // An order may have gone back in the line as part of this very change.
  retried = if has_woken { before.unanswered_orders(at) } else { [] }
  (before.calls(at) + retried).flat_map(call => {
    was = before.standing(@terms, call.caller, call.number, at)
    standing = after.standing(@terms, call.caller, call.number, at)
    still_waits = was is :waiting(_, _) and standing is :waiting(_, _)
    is_news = if still_waits { has_woken } else { standing != was }
    knows = told is some(party) and call.caller == party.name and call.number <= party.number
    if not is_news or knows { return [] }
    @post(call.caller, call.number, :standing(@shed, call.number, standing))
  })
}
