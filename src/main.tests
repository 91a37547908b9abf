// The rig that runs the real main on a simulated network, disk and clock. The tests that use it are
// in scenes/, where they're scripted, and in traffic/, where they're generated.
import codec
import json
import sha256
import server/scenarios {
  checkpoint, kill, power_loss, start, udp_connect_to, wait, write_bytes, write_file,
}
import ./model { Delivery }

// ## Configs

// What goes in a config file. Its sheds all have the same terms.
pub data Setup {
  sheds: List<Text>,
  callers: List<Text>,
  may_be_urgent: List<Text>,
  storage_ends: Text,
  max_awake_seconds: Int,
  check_in_cost: Int,
  cost_per_second: Int,
  emergency_reserve: Int,
  keys: Map<Text, Text> = Map(),  // for any name that doesn't have its usual one
}

pub const two_sheds = Setup {
  sheds: ["north", "west"],
  callers: ["ann", "bo", "cy", "di", "ed"],
  may_be_urgent: ["cy", "di", "ed"],
  storage_ends: "2027-03-01T20:00:00Z",
  max_awake_seconds: 60,
  check_in_cost: 10,
  cost_per_second: 2,
  emergency_reserve: 120,
}

// The terms in example.json, with 114 days of storage to go.
pub const example = Setup {
  sheds: ["north"],
  callers: ["ann", "bo", "cy"],
  may_be_urgent: ["ann", "cy"],
  storage_ends: "2027-06-23T10:00:00Z",
  max_awake_seconds: 120,
  check_in_cost: 50,
  cost_per_second: 30,
  emergency_reserve: 54_000,
}

pub fn key_of(name: Str) -> Text { "the secret key of {name}" }

pub fn Setup.with_key(self, name: Text, key: Text) -> Setup {
  var changed = copy self
  changed.keys[name] = key
  changed
}

fn Setup.config_text(self) -> Text {
  var sheds = json.object(), callers = json.object()
  for name in @sheds {
    shed = json.object()
      .put("key", @keys.get(name) else key_of(name))
      .put("storage_ends", @storage_ends)
      .put("interval_seconds", 1800)
      .put("max_awake_seconds", @max_awake_seconds)
      .put("check_in_cost", @check_in_cost)
      .put("cost_per_second", @cost_per_second)
      .put("emergency_reserve", @emergency_reserve)
    sheds = sheds.object(name, shed)
  }

  for name in @callers {
    caller = json.object().put("key", @keys.get(name) else key_of(name))
    is_urgent = @may_be_urgent.has(name)
    callers =
      callers.object(name, if is_urgent { caller.put("may_be_urgent", true) } else { caller })
  }

  json.object().object("sheds", sheds).object("callers", callers).finish()
}

// The relay reads this when it next starts.
pub fn write_config(setup: Setup) { write_file("config.json", setup.config_text()) }

// ## Starting and restarting

pub fn with_relay(scene: fn()) {
  scenarios.run(
    main,
    settings: ["--listen", "127.0.0.1:8090", "--config", "config.json", "--data", "data"],
    files: [("config.json", two_sheds.config_text())],
    () => {
      for name in ["north", "ann", "bo", "cy"] { udp_connect_to(name, 8090) }
      wait_until(0s)
      scene()
    },
  )
}

pub fn with_example(scene: fn()) {
  with_relay(() => {
    restart_with(example)
    scene()
  })
}

pub fn restart() {
  power_loss()
  start([])
}

pub fn restart_with(setup: Setup) {
  kill()
  write_config(setup)
  start([])
}

// ## Time

// Each scene begins at 10:00, with twenty check-ins to come.
pub const opening = Moment.from_seconds(1_803_895_200)

pub fn wait_until(time: Duration) { wait(opening + time - Moment.from_ms(checkpoint().at)) }

// Scenes on the example's terms count their times from the first check-in, ten seconds after that.
pub fn wait_into_waking(time: Duration) { wait_until(10s + time) }

// The Unix time at that point in the first waking.
pub fn unix_ms(time: Duration) -> Int { (opening + 10s + time).ms() }

// ## Datagrams

pub fn signed(name: Str, text: Str) -> Text {
  "{text} {codec.hex(sha256.hmac_bytes(key_of(name), text))}\n"
}

// Sends a datagram from `name`'s socket, unless it's empty. Returns the words of the next one that
// arrives there, whose address and tag it checks, or "" if none does.
pub fn exchange(name: Str, datagram: Str) -> Text {
  reply = write_bytes(name, datagram, 100ms).bytes().utf8_lossy()
  if reply.is_empty() { return "" }
  (text, _) = reply.cut_last(' ')
  expect reply == signed(name, text) and text.starts_with("@{name} ")
  text.trim_prefix("@{name} ")
}

pub fn send(name: Str, words: Str) -> Text { exchange(name, signed(name, "{name} {words}")) }

// Sends `name`'s request from some other socket, and returns the whole of any reply.
pub fn send_from(socket: Str, name: Str, words: Str, patience: Duration = 100ms) -> List<u8> {
  write_bytes(socket, signed(name, "{name} {words}"), patience).bytes()
}

pub fn receive(name: Str) -> Text { exchange(name, "") }

// Returns all that's waiting at the socket.
pub fn drain(name: Str) -> List<Text> {
  var all = List<Text>()
  loop {
    words = receive(name)
    if words == "" { return all }
    all.push(words)
  }
}

// Checks a datagram's tag, and cuts its words short as the model does.
pub fn delivery(socket: Text, datagram: Str) -> Delivery {
  (text, _) = datagram.cut_last(' ')
  words = text.words().list()
  to = words[0].trim_prefix("@")
  expect datagram == signed(to, text)
  end = match words[1] {
    "SLEEP" => 4
    "WAITING" => 5
    else => words.size
  }

  Delivery { socket, to, words: words[1..end].join(" ") }
}

// ## North's controller

const full_charge = 19_000_000

pub fn expect_sleep(words: Str, waking: Int, from: Int) {
  expect words.starts_with("SLEEP {waking} {from} ")
}

// The controller checks in at this time, with its clock at 0, and is told to sleep at `sleeps_at`.
// What it was sent in earlier wakings is thrown away first.
pub fn wake(waking: Int, time: Duration, sleeps_at: Int, charge: Int = full_charge) {
  if waking > 1 {
    wait_into_waking(time - 300ms)
    _ = drain("north")
  }

  wait_into_waking(time)
  expect_sleep(send("north", "CHECKIN {waking} {charge} 0"), waking, sleeps_at)
}

// The controller is sent just these before `end`, each at its time or under 250 ms later. A sleep's
// length is left out. Listening can run over by a tenth of a second.
pub fn expect_until(end: Duration, expected: [(Int, Text)]) {
  var heard = List<(Int, Text)>()
  while checkpoint().at < unix_ms(end) {
    left = Duration.from_ms(unix_ms(end) - checkpoint().at)
    datagram = write_bytes("north", "", left).bytes().utf8_lossy()
    if datagram.is_empty() { continue }
    heard.push((checkpoint().at - unix_ms(0s), delivery("north", datagram).words))
  }

  expect heard.map(one => one.1) == expected.map(one => one.1)
  for i, (ms, _) in expected { expect ms <= heard[i].0 < ms + 250 }
}

pub fn at(times: [Int], words: Str = "HEAR 1 bo 1 1 vent 40") -> List<(Int, Text)> {
  times.map(ms => (ms, copy words))
}

pub fn charge_left() -> Int {
  field = send("bo", "STATUS north").words().first_where(word => word.starts_with("charge="))
  field?.trim_prefix("charge=").to_int() else panic("the shed has checked in")
}

// ## North's callers

pub fn order(wish: Str, until: Duration = 24h, text: Str = "vent 40", number: Int = 1) -> Text {
  "LEAVE north {number} {wish} {unix_ms(until)} {text}"
}

pub fn ask(caller: Str, number: Int = 1) -> Text {
  _ = drain(caller)
  send(caller, "ASK north {number}")
}

pub fn expect_place(caller: Str, place: Int) {
  expect ask(caller).starts_with("WAITING north 1 {place} wakes_in_ms=")
}

pub fn done(time: Duration, text: Str = "vent at 40") -> Text {
  "DONE north 1 {unix_ms(time)} {text}"
}

// ## Openings that several scenes share

// These calls are waiting when the controller first checks in.
pub fn with_first_waking(
  calls: [(Str, Str)],
  sleeps_at: Int,
  charge: Int = full_charge,
  scene: fn(),
) {
  with_example(() => {
    for (caller, wish) in calls { _ = send(caller, "CALL north 1 {wish}") }
    wake(1, 0s, sleeps_at, charge)
    scene()
  })
}

// Bo's order has the first two seconds of the first waking.
pub fn with_first_try(until: Duration = 24h, scene: fn()) {
  with_example(() => {
    _ = send("bo", order("routine 2", until))
    wake(1, 0s, 2000)
    scene()
  })
}

pub fn expect_try(waking: Int, time: Duration) {
  wake(waking, time, 2000)
  expect receive("north") == "HEAR {waking} bo 1 1 vent 40"
}

pub fn expect_no_try(waking: Int, time: Duration, charge: Int = full_charge) {
  wake(waking, time, 0, charge)
  expect receive("north") == ""
}
