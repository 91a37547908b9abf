// Plays traffic against both the relay and the plain model in model.tests.
//
// Two sheds and five callers use the same few numbers, so that anything which is mixed up between
// them shows. Eve records every datagram. After each one, every socket has to have been sent just
// what the model says.
import server/scenarios { checkpoint, stored_rows, udp_connect_to, wait, write_bytes }
import ../main { ask, delivery, receive, restart, signed, wake, with_relay }
import ../model { Delivery, Model, Request }

pub type Site = north | west
pub type Person = ann | bo | cy | di | ed
pub type Length = Int where 1 <= it <= 60
pub type Age = Int where 1 <= it <= 150
pub type Numbering = earlier | latest | next

pub type Step =
  | wake(Site)
  | check_in_again(Site, is_from_eve: Bool, age: Age)
  | call(Person, Site, is_urgent: Bool, seconds: Length)
  | leave(Person, Site, is_urgent: Bool, seconds: Length, lasts: u8)
  | ask_for_anything(Person, Site, Numbering, is_urgent: Bool, seconds: u8, lasts: u8?)
  | ask(Person, Site, is_old: Bool)
  | hang_up(Person, Site, is_old: Bool)
  | talk(Site, is_old: Bool)
  | repeat(u8)
  | replay(u8)
  | forge(u8, Person)
  | pause(Length)
  | restart

const sockets: List<Text> = ["north", "west", "ann", "bo", "cy", "di", "ed", "eve"]

data Sent { site: Site, sender: Text, request: Request }

fn Sent.words(self) -> Text {
  shed = @site.name
  match @request {
    :check_in(waking, clock) => "CHECKIN {waking} 9000000 {clock}"
    :reply(caller, number, text) => "REPLY {caller} {number} 1 {text}"
    :call(number, is_urgent, seconds) => "CALL {shed} {number} {priority(is_urgent)} {seconds}"
    :leave(number, is_urgent, seconds, until, text) =>
      "LEAVE {shed} {number} {priority(is_urgent)} {seconds} {until} {text}"
    :ask(number) => "ASK {shed} {number}"
    :say(number, text) => "SAY {shed} {number} 1 {text}"
    :hang_up(number) => "HANGUP {shed} {number}"
  }
}

fn priority(is_urgent: Bool) -> Str {
  if is_urgent { "urgent" } else { "routine" }
}

fn Person.may_be_urgent(self) -> Bool { self is :cy | :di | :ed }

pub type Traffic {
  models: List<Model>,
  numbers: Map<(Text, Text), Int> = Map(),  // each party's latest waking or call, at each shed
  sent: List<Sent> = [],
  due: List<Delivery> = [],
  delivered: List<Text> = [],
  last_start: (Int, Int) = (0, 0),  // the relay started at some moment between these
}

// This opens the sockets that `with_relay` hasn't.
pub fn Traffic.new() -> Traffic {
  for socket in ["west", "di", "ed", "eve"] { udp_connect_to(socket, 8090) }
  Traffic { models: Site.all.map(site => Model(site.name, checkpoint().at)) }
}

fn Traffic.keep_up(edit self) {
  for edit shed in @models { @due.append(shed.run_until(checkpoint().at)) }
}

// If a step came just as an order was sent or ended, the relay could take the two in either order.
// So this waits until that's behind it, and nothing is due in the next `gap_ms`.
fn Traffic.wait_for_a_gap(edit self, gap_ms: Int = model.lag_ms) {
  loop {
    @keep_up()
    now = checkpoint().at
    events = @models.map(shed => shed.last_event) + @models.filter_map(shed => shed.next_event())
    near = events.first_where(at => now - model.lag_ms < at <= now + gap_ms) else return
    wait(Duration.from_ms(near + model.lag_ms - now))
  }
}

// Listening takes time, in which more may fall due. All that arrives has to be due, and a socket
// may only fall silent once it has had all that was due when the listening began.
fn Traffic.expect_deliveries(edit self, from: Text, datagram: Str, expected: [Delivery]) {
  @due.extend(expected)
  for i, socket in [from] + sockets {
    var outgoing = if i == 0 { datagram } else { "" }
    loop {
      missing = @due.filter(one => one.socket == socket and not one.is_optional)
      arrived = write_bytes(socket, outgoing, 1ms).bytes().utf8_lossy()
      outgoing = ""

      // Reading the scene's clock takes time too, and would spread live calls out.
      if @models.any(shed => shed.next_event() is not none) { @keep_up() }
      if arrived.is_empty() {
        expect missing == []
        break
      }

      actual = delivery(socket, arrived)
      index = @due.find(actual)
        else @due.find(Delivery { ..actual, is_optional: true })
        else panic("{actual} isn't one of {@due}")
      _ = @due.remove(index)
      @delivered.push(arrived)
    }
  }
}

// Sends a request from this socket, whether it's a first copy or not.
fn Traffic.transmit(edit self, socket: Text, sent: Sent) {
  @wait_for_a_gap()
  expected = @models[Int(sent.site)].receive(sent.sender, socket, sent.request)
  @expect_deliveries(socket, signed(sent.sender, "{sent.sender} {sent.words()}"), expected)
}

// The store doesn't change, unless the model says that an order has moved on in the meantime.
fn Traffic.expect_no_change(edit self, act: fn(edit Traffic)) {
  @wait_for_a_gap()
  (orders, saved) = (@models.map(shed => copy shed.orders), stored_rows())
  act(edit self)
  @wait_for_a_gap()
  expect stored_rows() == saved or @models.map(shed => copy shed.orders) != orders
}

// Sends a new request, from its sender's own socket unless another is given, and records it.
pub fn Traffic.send(edit self, site: Site, sender: Text, request: Request, socket: Text? = none) {
  sent = Sent { site, sender, request }
  @sent.push(sent)
  @transmit(socket else sender, sent)
}

// Counts back from the latest request. Returns none if there hasn't been any.
fn Traffic.recorded(self, back: Int) -> Sent? {
  if @sent.is_empty() { none } else { @sent[@sent.size - 1 - back % @sent.size] }
}

fn Traffic.number(self, site: Site, name: Text, is_old: Bool) -> Int {
  max((@numbers.get((site.name, name)) else 0) - if is_old { 1 } else { 0 }, 0)
}

fn Traffic.next_number(edit self, site: Site, name: Text) -> Int {
  @numbers.increment((site.name, name))
  @number(site, name, false)
}

// With `lasts`, the call is an order that's good for that many seconds.
fn Traffic.call(
  edit self,
  person: Person,
  site: Site,
  number: Int,
  is_urgent: Bool,
  seconds: Int,
  lasts: u8?,
) {
  request = match lasts.map(left => checkpoint().at + Int(left) * 1000) {
    some(until) => Request.leave(number, is_urgent, seconds, until, "order {@sent.size}")
    none => :call(number, is_urgent, seconds)
  }

  @send(site, person.name, request)
}

// Everybody speaks to the shed, and it answers them all.
fn Traffic.talk(edit self, site: Site, is_old: Bool) {
  for person in Person.all {
    (name, text) = (person.name, "remark {@sent.size}")
    number = @number(site, name, is_old)
    @send(site, name, :say(number, text))
    @send(site, site.name, :reply(name, number, text))
  }
}

// Eve sends a recorded datagram again, and bounces one of the relay's own back at it.
fn Traffic.replay(edit self, back: Int) {
  sent = @recorded(back) else return
  @transmit("eve", sent)
  if @delivered.last() is some(reply) { @expect_deliveries("eve", copy reply, []) }
}

// A caller signs somebody else's request, and Eve raises the numbers in one without signing it.
fn Traffic.forge(edit self, back: Int, forger: Text) {
  sent = @recorded(back) else return
  (sender, words) = (sent.sender, sent.words())
  (verb, rest) = words.cut(' ')
  altered = "{sender} {verb} {(rest else "").replace("1", "9")}0"
  if forger != sender {
    @expect_deliveries(forger, signed(forger, "{sender} {words}"), [])
  }

  @expect_deliveries(
    "eve",
    signed(sender, "{sender} {words}").replace("{sender} {words}", altered),
    [],
  )
}

pub fn Traffic.play(edit self, step: Step) {
  // The model can't tell whether it's yet 100 seconds since the relay started.
  while @last_start.0 < checkpoint().at - 100_000 <= @last_start.1 { wait(100ms) }
  @wait_for_a_gap()
  match step {
    :wake(site) => @send(site, site.name, :check_in(@next_number(site, site.name), checkpoint().at))
    :check_in_again(site, is_from_eve, age) => if @number(site, site.name, false) > 0 {
      socket = if is_from_eve { "eve" } else { site.name }
      clock = checkpoint().at - (age - 1) * 1000
      @send(site, site.name, :check_in(@number(site, site.name, false), clock), socket)
    }
    :call(person, site, wants_urgent, seconds) => {
      number = @next_number(site, person.name)
      @call(person, site, number, wants_urgent and person.may_be_urgent(), seconds, none)
    }
    :leave(person, site, wants_urgent, seconds, lasts) => {
      number = @next_number(site, person.name)
      @call(person, site, number, wants_urgent and person.may_be_urgent(), seconds, lasts)
    }
    :ask_for_anything(person, site, numbering, is_urgent, more_seconds, lasts) => {
      if numbering is :next { _ = @next_number(site, person.name) }
      number = @number(site, person.name, numbering is :earlier)
      @call(person, site, number, is_urgent, 1 + Int(more_seconds), lasts)
    }
    :ask(person, site, is_old) => @send(site, person.name, :ask(@number(site, person.name, is_old)))
    :hang_up(person, site, is_old) =>
      @send(site, person.name, :hang_up(@number(site, person.name, is_old)))
    :talk(site, is_old) => @talk(site, is_old)
    :repeat(back) => if @recorded(back) is some(sent) { @transmit(sent.sender, sent) }
    :replay(back) => @expect_no_change(traffic => traffic.replay(back))
    :forge(back, forger) => @expect_no_change(traffic => traffic.forge(back, forger.name))
    :pause(seconds) => wait(Duration.from_seconds(seconds))
    :restart => {
      @wait_for_a_gap(200)
      stopped_at = checkpoint().at
      restart()
      @last_start = (stopped_at, checkpoint().at)
      for edit shed in @models { shed.restart(checkpoint().at) }
    }
  }
}

pub fn play_traffic(steps: [Step]) {
  with_relay(() => {
    var traffic = Traffic()
    for step in steps { traffic.play(step) }
  })
}
