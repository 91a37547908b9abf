// These tests run the real main on a simulated network, disk and clock.
import codec
import sha256
import server/scenarios {
  checkpoint, kill, move_clock, power_loss, send_sigterm, set_disk_fault, start, stored_rows,
  udp_connect_to, wait, write_bytes, write_file,
}
import ./model { Delivery }

with scenarios

const config_text = `
  {
    "sheds": {
      "north": {
        "key": "the secret key of north",
        "storage_ends": "2027-03-01T20:00:00Z",
        "interval_seconds": 1800,
        "max_awake_seconds": 60,
        "check_in_cost": 10,
        "cost_per_second": 2,
        "emergency_reserve": 120
      },
      "west": {
        "key": "the secret key of west",
        "storage_ends": "2027-03-01T20:00:00Z",
        "interval_seconds": 1800,
        "max_awake_seconds": 60,
        "check_in_cost": 10,
        "cost_per_second": 2,
        "emergency_reserve": 120
      }
    },
    "callers": {
      "ann": {"key": "the secret key of ann"},
      "bo": {"key": "the secret key of bo"},
      "cy": {"key": "the secret key of cy", "may_be_urgent": true},
      "di": {"key": "the secret key of di", "may_be_urgent": true},
      "ed": {"key": "the secret key of ed", "may_be_urgent": true}
    }
  }
  `

fn key_of(name: Str) -> Text { "the secret key of {name}" }

// Each scene begins at 10:00, with twenty check-ins to come.
const opening = Moment.from_seconds(1_803_895_200)

fn wait_until(time: Duration) { wait(opening + time - Moment.from_ms(checkpoint().at)) }

pub fn with_relay(scene: fn()) {
  scenarios.run(
    main,
    settings: ["--listen", "127.0.0.1:8090", "--config", "config.json", "--data", "data"],
    files: [("config.json", config_text)],
    () => {
      for name in ["north", "ann", "bo", "cy"] { udp_connect_to(name, 8090) }
      wait_until(0s)
      scene()
    },
  )
}

pub fn signed(name: Str, text: Str) -> Text {
  "{text} {codec.hex(sha256.hmac_bytes(key_of(name), text))}\n"
}

// Sends a datagram from `name`'s socket, unless it's empty. Returns the words of the next one that
// arrives there, whose address and tag it checks, or "" if none does.
fn exchange(name: Str, datagram: Str) -> Text {
  reply = write_bytes(name, datagram, 100ms).bytes().utf8_lossy()
  if reply.is_empty() { return "" }
  (text, _) = reply.cut_last(' ')
  expect reply == signed(name, text) and text.starts_with("@{name} ")
  text.trim_prefix("@{name} ")
}

fn send(name: Str, words: Str) -> Text { exchange(name, signed(name, "{name} {words}")) }

fn receive(name: Str) -> Text { exchange(name, "") }

test "a controller that checks in is told to sleep, and a late copy is known for one" {
  with_relay(() => {
    expect send("north", "CHECKIN 1 5000 70") == "SLEEP 1 70 1800000"
    expect send("north", "CHECKIN 1 5000 570") == "SLEEP 1 70 1800000"
    wait_until(29m)
    expect send("north", "CHECKIN 2 4990 1740070") == "SLEEP 2 1740070 1860000"
    expect send("north", "CHECKIN 1 5000 70") == "STALE 1 2"
    expect send("north", "CHECKIN 3 -1 0") == "REFUSED malformed"
  })
}

test "a slow clock is told a shorter sleep, even after it misses a check-in or is reset" {
  with_relay(() => {
    expect send("north", "CHECKIN 1 5000 0") == "SLEEP 1 0 1800000"
    wait_until(1h)
    expect send("north", "CHECKIN 3 4980 3420000") == "SLEEP 3 3420000 1710000"
    wait_until(90m)
    expect send("north", "CHECKIN 4 9000 0") == "SLEEP 4 0 1710000"
  })
}

test "a caller can ask when a shed will wake, and what its battery can afford" {
  with_relay(() => {
    expect send("ann", "STATUS south") == "REFUSED no_such_shed"
    expect send("ann", "STATUS north") == "SHED north unheard"
    wait_until(30m)
    _ = send("north", "CHECKIN 1 1000 0")
    wait_until(40m)
    expect send("ann", "STATUS north")
      == "SHED north wakes_in_ms=1200000 missed=0 drift_ppm=unknown"
        + " charge=990 urgent_seconds=360 routine_seconds=306"
    wait_until(1h)
    _ = send("north", "CHECKIN 2 990 1818000")
    wait_until(110m)
    expect send("ann", "STATUS north").contains("wakes_in_ms=582178 missed=1 drift_ppm=10000")
  })
}

test "callers keep their places in line, behind urgent ones" {
  with_relay(() => {
    expect send("ann", "CALL north 1 routine 10") == "WAITING north 1 1 unheard"
    expect send("bo", "CALL north 7 routine 10") == "WAITING north 7 2 unheard"
    expect send("cy", "CALL north 1 urgent 10") == "WAITING north 1 1 unheard"
    expect send("ann", "CALL north 1 routine 10") == "WAITING north 1 2 unheard"

    // A new call replaces the old one.
    expect send("ann", "CALL north 2 routine 20") == "WAITING north 2 3 unheard"
    expect send("ann", "CALL north 1 routine 10") == "ENDED north 1 over"
    expect send("ann", "HANGUP north 1") == "ENDED north 1 over"
    expect send("cy", "HANGUP north 1") == "ENDED north 1 over"
    expect send("ann", "CALL north 2 routine 20") == "WAITING north 2 2 unheard"
  })
}

test "waiting callers hear of a waking once, and of a hang-up that moves their turn" {
  with_relay(() => {
    _ = send("ann", "CALL north 1 routine 40")
    _ = send("bo", "CALL north 1 routine 30")
    _ = send("cy", "CALL north 1 urgent 20")
    wait_until(1m)
    expect send("north", "CHECKIN 1 5000 0") == "SLEEP 1 60000 1680000"
    expect receive("cy") == "TURN north 1 0 20000"
    expect receive("ann") == "TURN north 1 20000 40000"
    expect receive("bo").starts_with("WAITING north 1 1 wakes_in_ms=1740000")

    expect send("north", "CHECKIN 1 5000 500") == "SLEEP 1 60000 1680000"
    for caller in ["ann", "bo", "cy"] { expect receive(caller) == "" }

    wait_until(1m + 5s)
    expect send("cy", "HANGUP north 1") == "ENDED north 1 over"
    expect receive("ann") == "TURN north 1 0 40000"
    expect receive("north") == "SLEEP 1 45000 1695000"
    expect receive("bo") == "" and receive("cy") == ""
  })
}

test "a caller is heard only during its own turn, and only it gets the answer" {
  with_relay(() => {
    _ = send("ann", "CALL north 1 routine 10")
    _ = send("bo", "CALL north 1 routine 10")
    expect send("ann", "SAY north 1 1 too soon") == "WAITING north 1 1 unheard"
    wait_until(1m)
    _ = send("north", "CHECKIN 4 5000 0")
    for caller in ["ann", "bo"] { expect receive(caller).starts_with("TURN") }

    wait_until(1m + 2s)
    expect send("bo", "SAY north 1 1 me first") == "TURN north 1 8000 10000"
    expect send("cy", "SAY north 1 1 me too") == "ENDED north 1 over"
    expect send("ann", "SAY north 0 1 an old call") == "ENDED north 0 over"
    expect send("ann", "SAY north 1 1 vent  to 40°") == ""
    expect receive("north") == "HEAR 4 ann 1 1 vent  to 40°"
    expect send("north", "REPLY ann 1 1 vent at 40°") == ""
    expect receive("ann") == "ANSWER north 1 1 vent at 40°"
    expect receive("bo") == "" and receive("cy") == ""

    wait_until(1m + 10s)
    expect send("ann", "SAY north 1 2 one more thing") == "ENDED north 1 over"
    expect send("bo", "SAY north 1 1 temperature?") == ""
    expect receive("north") == "HEAR 4 bo 1 1 temperature?"

    // An answer for some other call goes nowhere.
    _ = send("north", "REPLY bo 0 1 long ago")
    expect receive("bo") == ""

    // An answer that comes just after its turn is still delivered.
    _ = send("north", "REPLY ann 1 1 vent at 40°")
    expect receive("ann") == "ANSWER north 1 1 vent at 40°" and receive("bo") == ""
  })
}

test "the controller stays awake for a caller who keeps asking, and not for one who has gone" {
  with_relay(() => {
    _ = send("ann", "CALL north 1 routine 10")
    for _ in 0..6 {
      _ = send("bo", "CALL north 1 routine 20")
      wait(30s)
    }

    expect send("north", "CHECKIN 1 5000 0").starts_with("SLEEP 1 20000 ")
    expect receive("bo") == "TURN north 1 0 20000"
    expect receive("ann") == "ENDED north 1 absent"
    expect send("ann", "CALL north 1 routine 10") == "ENDED north 1 absent"
  })
}

test "asking how a call stands changes nothing, and doesn't keep its place" {
  with_relay(() => {
    udp_connect_to("eve", 8090)
    _ = send("ann", "CALL north 1 routine 10")
    saved = stored_rows()
    expect send("ann", "ASK south 1") == "REFUSED no_such_shed"
    expect send("ann", "ASK west 1") == "ENDED west 1 over"
    expect send("ann", "ASK north 2") == "ENDED north 2 over"
    for _ in 0..4 {
      wait(30s)
      expect send("ann", "ASK north 1") == "WAITING north 1 1 unheard"
    }

    _ = write_bytes("eve", signed("ann", "ann ASK north 1"), 100ms)
    expect stored_rows() == saved
    expect send("north", "CHECKIN 1 5000 0").starts_with("SLEEP 1 0 ")
    expect receive("ann") == "ENDED north 1 absent" and receive("eve") == ""
  })
}

test "everyone is told when an urgent caller cuts in" {
  with_relay(() => {
    _ = send("ann", "CALL north 1 routine 60")
    wait_until(1m)
    _ = send("north", "CHECKIN 1 5000 0")
    expect receive("ann") == "TURN north 1 0 60000"
    wait_until(1m + 10s)
    expect send("cy", "CALL north 1 urgent 20") == "TURN north 1 0 20000"
    expect receive("ann").starts_with("WAITING north 1 1 ")
    expect receive("north") == "SLEEP 1 30000 1710000"
  })
}

test "the line isn't told when a caller whose turn is over calls again, and goes ahead" {
  with_relay(() => {
    _ = send("cy", "CALL north 1 urgent 10")
    _ = send("north", "CHECKIN 1 5000 0")
    expect receive("cy") == "TURN north 1 0 10000"
    wait_until(1m)
    _ = send("ann", "CALL north 1 routine 10")
    expect send("cy", "CALL north 2 urgent 10").starts_with("WAITING north 2 1 ")
    expect receive("ann") == "" and receive("north") == ""
  })
}

test "news follows a caller who moves, and not a late copy of an earlier call" {
  with_relay(() => {
    for socket in ["ann-at-home", "eve"] { udp_connect_to(socket, 8090) }
    _ = write_bytes("ann-at-home", signed("ann", "ann CALL north 2 routine 10"), 100ms)
    _ = send("ann", "CALL north 2 routine 10")
    _ = write_bytes("eve", signed("ann", "ann CALL north 1 routine 10"), 100ms)
    _ = send("north", "CHECKIN 1 5000 0")
    expect receive("ann") == "TURN north 2 0 10000"
    expect receive("ann-at-home") == "" and receive("eve") == ""
  })
}

test "a call that arrives after its own hang-up doesn't join the line" {
  with_relay(() => {
    expect send("ann", "HANGUP north 1") == "ENDED north 1 over"
    expect send("ann", "CALL north 1 routine 10") == "ENDED north 1 over"
  })
}

test "a call that could never be granted is refused" {
  with_relay(() => {
    expect send("ann", "CALL north 1 urgent 10") == "REFUSED not_allowed"
    expect send("ann", "CALL north 1 routine 61") == "REFUSED too_long"
    expect send("ann", "CALL north 1 routine 0") == "REFUSED malformed"
    expect send("ann", "CALL north 1 routine 60") == "WAITING north 1 1 unheard"
  })
}

fn restart_with(config: Str) {
  kill()
  write_file("config.json", config)
  start([])
}

fn with_nobody_urgent() -> Text { config_text.replace("true", "false") }

test "a waiting urgent call is ended when its caller may no longer be urgent" {
  with_relay(() => {
    _ = send("ann", "CALL north 1 routine 10")
    _ = send("cy", "CALL north 1 urgent 30")
    restart_with(with_nobody_urgent())
    expect send("cy", "CALL north 1 urgent 30") == "ENDED north 1 not_allowed"
    expect send("ann", "CALL north 1 routine 10") == "WAITING north 1 1 unheard"

    // This pays for the check-ins and the reserve, and nothing more.
    expect send("north", "CHECKIN 1 330 0").starts_with("SLEEP 1 0 ")
    expect charge_left() == 320
    expect send("cy", "SAY north 1 1 hello") == "ENDED north 1 not_allowed"
    expect send("cy", "CALL north 2 routine 30").starts_with("WAITING north 2 1 ")
  })
}

test "an urgent turn that's under way is ended too, and the next one moves up" {
  with_relay(() => {
    _ = send("ann", "CALL north 1 routine 10")
    _ = send("cy", "CALL north 1 urgent 50")
    wait_until(1m)
    expect send("north", "CHECKIN 1 5000 0").starts_with("SLEEP 1 60000 ")
    for caller in ["ann", "cy"] { expect receive(caller).starts_with("TURN") }
    wait_until(1m + 5s)
    restart_with(with_nobody_urgent())

    // Ann's ten seconds began during the restart, which itself takes a few milliseconds.
    restart_ms = checkpoint().at - (opening + 1m + 5s).ms()
    order = send("north", "CHECKIN 1 5000 5000")
    expect order.words().list() is ["SLEEP", "1", from, _]
      and from.to_int() is some(ms)
      and 15_000 <= ms <= 15_000 + restart_ms
    expect send("cy", "SAY north 1 1 hello") == "ENDED north 1 not_allowed"
    expect send("ann", "SAY north 1 1 hello") == ""
    expect receive("north") == "HEAR 1 ann 1 1 hello"
  })
}

// Ann has the first 200 seconds, and Bo has waited quietly through most of them, as he may.
fn wait_quietly_for_a_turn() {
  restart_with(config_text.replace(`"max_awake_seconds": 60`, `"max_awake_seconds": 300`))
  _ = send("ann", "CALL north 1 routine 200")
  _ = send("bo", "CALL north 1 routine 30")
  _ = send("north", "CHECKIN 1 5000 0")
  expect receive("bo") == "TURN north 1 200000 30000"
  wait(150s)
}

test "a caller who's waiting quietly for a turn gets it again if the controller restarts" {
  with_relay(() => {
    wait_quietly_for_a_turn()
    _ = send("north", "CHECKIN 2 4700 0")
    expect receive("bo") == "TURN north 1 200000 30000"
  })
}

test "a caller who has just lost a turn to an urgent one isn't absent" {
  with_relay(() => {
    wait_quietly_for_a_turn()
    expect send("cy", "CALL north 1 urgent 70") == "TURN north 1 0 70000"
    expect receive("bo").starts_with("WAITING north 1 2 ")

    // He has the usual time in which to repeat his call, and no more.
    (silence, news) = each((99s, "TURN north 1 200000 30000"), (101s, "ENDED north 1 absent"))
    wait(silence)
    _ = send("north", "CHECKIN 2 4500 0")
    expect receive("bo") == news
  })
}

test "a caller who's taken out of the config gets no turn" {
  with_relay(() => {
    _ = send("ann", "CALL north 1 routine 10")
    _ = send("cy", "CALL north 1 urgent 20")
    restart_with(config_text.replace("ann", "flo"))
    expect send("north", "CHECKIN 1 5000 0").starts_with("SLEEP 1 20000 ")
    expect send("ann", "SAY north 1 1 hello") == "" and receive("north") == ""
  })
}

test "whatever fails as the relay starts, it answers nobody until every shed's endings are saved" {
  with_relay(() => {
    for shed in ["north", "west"] { _ = send("cy", "CALL {shed} 1 urgent 30") }
    kill()
    write_file("config.json", with_nobody_urgent())
    reply = simulate(() => {
      start([])
      send("ann", "STATUS north")
    })

    // If it has answered, the old config can't bring the calls back.
    power_loss()
    if reply != "" { write_file("config.json", config_text) }
    start([])
    for shed in ["north", "west"] {
      expect send("cy", "ASK {shed} 1") == "ENDED {shed} 1 not_allowed"
    }
  })
}

test "a caller can't check in, and a controller can't call" {
  with_relay(() => {
    expect send("ann", "CHECKIN 1 5000 0") == "REFUSED malformed"
    expect send("north", "STATUS north") == "REFUSED malformed"
  })
}

test "a stranger gets no reply, and changes nothing" {
  with_relay(() => {
    udp_connect_to("eve", 8090)
    expect send("eve", "CHECKIN 9 5000 0") == ""
    expect exchange("eve", signed("eve", "north CHECKIN 9 5000 0")) == ""
    expect exchange("eve", "north CHECKIN 9 5000 0") == ""
    wait_until(1m)
    expect send("north", "CHECKIN 1 5000 0") == "SLEEP 1 0 1740000"
  })
}

test "the grower is warned of a season that's already over" {
  with_relay(() => {
    since = checkpoint()
    kill()
    start([])
    expect not since.was_logged("storage has ended")
    kill()
    move_clock(24h)
    start([])
    expect since.was_logged("storage has ended")
  })
}

test "the relay won't start if two names share a key, and names both without showing it" {
  (one, other) = each(("north", "bo"), ("ann", "ed"), ("north", "west"))
  with_relay(() => {
    kill()
    write_file("config.json", config_text.replace(key_of(other), key_of(one)))
    since = checkpoint()
    start([])
    expect since.exit_codes() == [2] and not since.was_logged("listening")
    expect since.was_logged("both {one} and {other}") and not since.was_logged("secret")
  })
}

test "a shutdown is prompt" {
  with_relay(() => {
    since = checkpoint()
    send_sigterm()
    expect since.exit_codes() == [0] and checkpoint().at - since.at < 1000
  })
}

// ## Whole wakings, on the terms in example.json

const example_config = `
  {
    "sheds": {
      "north": {
        "key": "the secret key of north",
        "storage_ends": "2027-06-23T10:00:00Z",
        "interval_seconds": 1800,
        "max_awake_seconds": 120,
        "check_in_cost": 50,
        "cost_per_second": 30,
        "emergency_reserve": 54000
      }
    },
    "callers": {
      "ann": {"key": "the secret key of ann", "may_be_urgent": true},
      "bo": {"key": "the secret key of bo"},
      "cy": {"key": "the secret key of cy", "may_be_urgent": true}
    }
  }
  `

// These calls are waiting when the controller first checks in, with 114 days of storage to go.
fn with_first_waking(calls: [(Str, Str)], charge: Int = 19_000_000, scene: fn()) {
  with_relay(() => {
    restart_with(example_config)
    for (caller, wish) in calls { _ = send(caller, "CALL north 1 {wish}") }
    wait_into_waking(0s)
    expect send("north", "CHECKIN 1 {charge} 0").starts_with("SLEEP 1 ")
    scene()
  })
}

fn wait_into_waking(time: Duration) { wait_until(10s + time) }

test "an urgent call takes what's left of a routine turn, though that's less than it asked for" {
  with_first_waking([("bo", "routine 120")], scene: () => {
    expect receive("bo") == "TURN north 1 0 120000"
    wait_into_waking(2s)
    expect send("ann", "CALL north 1 urgent 120") == "TURN north 1 0 118000"
    expect receive("bo").starts_with("WAITING north 1 1 ")
    expect send("bo", "SAY north 1 1 vent 10").starts_with("WAITING north 1 1 ")
    expect send("ann", "SAY north 1 1 vent 40") == ""
    expect receive("north") == "HEAR 1 ann 1 1 vent 40" and receive("north") == ""
    expect send("north", "CHECKIN 1 19000000 3000").starts_with("SLEEP 1 120000 ")
  })
}

fn with_short_turn(scene: fn()) {
  with_first_waking([("bo", "routine 6")], scene: () => {
    expect receive("bo") == "TURN north 1 0 6000"
    wait_into_waking(2s)
    expect send("ann", "CALL north 1 urgent 30") == "TURN north 1 0 4000"
    expect receive("bo").starts_with("WAITING north 1 1 ")
    wait_into_waking(3s)
    scene()
  })
}

test "a caller whose short turn runs out waits in the old place, for the full time" {
  with_short_turn(() => {
    if each(false, true) { restart_with(example_config) }
    wait_into_waking(7s)
    expect send("ann", "CALL north 1 urgent 30").starts_with("WAITING north 1 1 ")
    expect send("bo", "CALL north 1 routine 6").starts_with("WAITING north 1 2 ")
    expect send("north", "CHECKIN 2 19000000 0").starts_with("SLEEP 2 36000 ")
    expect receive("ann") == "TURN north 1 0 30000" and receive("bo") == "TURN north 1 30000 6000"
  })
}

test "a hang-up ends a call that has had a short turn" {
  with_short_turn(() => {
    wait_into_waking(each(3s, 7s))
    expect send("ann", "HANGUP north 1") == "ENDED north 1 over"
    while receive("north") != "" {}
    expect send("north", "CHECKIN 2 19000000 0").starts_with("SLEEP 2 6000 ")
    expect receive("bo") == "TURN north 1 0 6000" and receive("ann") == ""
  })
}

test "silence counts from when a short turn runs out" {
  with_short_turn(() => {
    wait_into_waking(50s)
    if each(false, true) { _ = send("bo", "CALL north 2 routine 6") }
    (silence, news) = each((100s, "TURN north 1 0 30000"), (100s + 1ms, "ENDED north 1 absent"))
    wait_into_waking(6s + silence)
    _ = send("north", "CHECKIN 2 19000000 0")
    expect receive("ann") == news
  })
}

test "the time that a hang-up frees goes to a waiting urgent call" {
  (seconds, lasts, sleeps_at) = each((60, 60_000, 62_000), (120, 98_000, 100_000))
  with_first_waking([("cy", "urgent 100"), ("ann", "urgent {seconds}")], scene: () => {
    expect receive("cy") == "TURN north 1 0 100000"
    expect receive("ann").starts_with("WAITING north 1 1 ")
    wait_into_waking(2s)
    expect send("cy", "HANGUP north 1") == "ENDED north 1 over"
    expect receive("ann") == "TURN north 1 0 {lasts}"
    if sleeps_at < 100_000 { expect receive("north").starts_with("SLEEP 1 {sleeps_at} ") }
    expect receive("north") == ""
    expect send("north", "CHECKIN 1 19000000 3000").starts_with("SLEEP 1 {sleeps_at} ")
  })
}

test "the time that a hang-up frees makes up a short turn, and isn't given to a routine caller" {
  with_first_waking([("cy", "urgent 50"), ("bo", "routine 20")], scene: () => {
    for caller in ["cy", "bo"] { expect receive(caller).starts_with("TURN") }
    wait_into_waking(2s)
    expect send("ann", "CALL north 1 urgent 60") == "TURN north 1 48000 20000"
    expect receive("bo").starts_with("WAITING north 1 1 ")
    wait_into_waking(4s)
    expect send("cy", "HANGUP north 1") == "ENDED north 1 over"
    expect receive("ann") == "TURN north 1 0 60000"
    expect receive("north").starts_with("SLEEP 1 64000 ")
    expect send("bo", "CALL north 1 routine 20").starts_with("WAITING north 1 1 ")
    wait_into_waking(64s)
    expect send("ann", "CALL north 1 urgent 60") == "ENDED north 1 over"
  })
}

test "a routine caller who lost a turn doesn't wait for shares again, but needs spare charge" {
  with_first_waking([("bo", "routine 30")], 447_600, () => {
    expect receive("bo") == "TURN north 1 0 30000"
    expect send("ann", "CALL north 1 urgent 10") == "TURN north 1 0 10000"
    expect receive("bo").starts_with("WAITING north 1 1 ")
    expect send("ann", "HANGUP north 1") == "ENDED north 1 over"
    (charge, news) = each((447_600, "TURN north 1 0 30000"), (328_000, "ENDED north 1 battery"))
    _ = send("north", "CHECKIN 2 {charge} 0")
    expect receive("bo") == news
  })
}

test "one wild reading doesn't release a tight battery's shares" {
  with_first_waking([("bo", "routine 120")], 447_600, () => {
    for waking in 2..=50 {
      charge = if waking == 2 { 4_294_967_295 } else { 447_600 }
      expect_sleep(send("north", "CHECKIN {waking} {charge} 0"), waking, 0)
    }

    expect_place("bo", 1)
  })
}

test "a fresh battery's shares are released from its second reading, even across a restart" {
  with_first_waking([("bo", "routine 120")], 447_600, () => {
    expect_sleep(send("north", "CHECKIN 1 {each(447_600, 19_000_000)} 0"), 1, 0)
    restart()
    expect_sleep(send("north", "CHECKIN 2 19000000 0"), 2, 0)
    expect_sleep(send("north", "CHECKIN 3 19000000 0"), 3, 120_000)
  })
}

test "an urgent caller can use a fresh battery at once" {
  with_first_waking([("bo", "routine 120")], 250_000, () => {
    _ = send("ann", "CALL north 1 urgent 120")
    expect_sleep(send("north", "CHECKIN 2 19000000 0"), 2, 120_000)
  })
}

fn check_in_from(socket: Str, clock: Int) {
  reply = write_bytes(socket, signed("north", "north CHECKIN 1 19000000 {clock}"), 100ms).bytes()
  expect reply.starts_with("@north SLEEP 1 120000 ")
}

fn sockets_that_hear(sequence: Int) -> List<Text> {
  expect send("ann", "SAY north 1 {sequence} vent 40") == ""
  all: List<Text> = ["north", "second", "third"]
  all.filter(socket => {
    write_bytes(socket, "", 100ms).bytes().starts_with("@north HEAR 1 ann 1 {sequence} vent 40 ")
  })
}

test "only a check-in with a later clock moves the controller's address" {
  with_first_waking([("ann", "routine 120")], scene: () => {
    expect receive("ann") == "TURN north 1 0 120000"
    for socket in ["second", "third"] { udp_connect_to(socket, 8090) }
    check_in_from("second", 0)
    expect sockets_that_hear(1) == ["north"]
    check_in_from("third", 3000)
    expect sockets_that_hear(2) == ["third"]
    for clock in [0, 3000] { check_in_from("second", clock) }
    expect sockets_that_hear(3) == ["third"]

    // The relay forgets addresses when it restarts, and then takes the first that it hears.
    restart_with(example_config)
    check_in_from("north", 0)
    check_in_from("second", 0)
    expect sockets_that_hear(4) == ["north"]
  })
}

test "a check-in whose clock has gone back by over a minute is stale, even after a restart" {
  with_example(() => {
    first = send("north", "CHECKIN 2 19000000 864000000")
    expect_sleep(first, 2, 864_000_000)
    saved = stored_rows()
    for clock in [40, 863_939_999] {
      expect send("north", "CHECKIN 2 19000000 {clock}") == "STALE 2 2"
    }

    expect send("north", "CHECKIN 2 19000000 863940000") == first

    // The minute is counted from the first copy, and not from a later one.
    for clock in [864_100_000, 863_940_000] {
      expect send("north", "CHECKIN 2 19000000 {clock}") == first
    }

    restart()
    expect send("north", "CHECKIN 2 19000000 40") == "STALE 2 2" and stored_rows() == saved
    expect_sleep(send("north", "CHECKIN 3 19000000 90"), 3, 90)
  })
}

test "a stale check-in doesn't give the controller's address after a restart" {
  with_example(() => {
    _ = send("ann", "CALL north 1 routine 120")
    _ = send("north", "CHECKIN 1 19000000 864000000")
    expect receive("ann") == "TURN north 1 0 120000"
    restart()
    expect send("north", "CHECKIN 1 19000000 40") == "STALE 1 1"
    expect send("ann", "SAY north 1 1 hello") == "REFUSED try_again" and receive("north") == ""
  })
}

// ## Orders, on the same terms

// The first check-in is at time 0.
fn unix_ms(time: Duration) -> Int { (opening + 10s + time).ms() }

fn order(wish: Str, until: Duration = 24h, text: Str = "vent 40", number: Int = 1) -> Text {
  "LEAVE north {number} {wish} {unix_ms(until)} {text}"
}

fn with_example(scene: fn()) {
  with_relay(() => {
    restart_with(example_config)
    scene()
  })
}

pub fn restart() {
  power_loss()
  start([])
}

fn tighten() {
  restart_with(example_config.replace("true", "false").replace("120", "100"))
}

fn expect_sleep(words: Str, waking: Int, from: Int) {
  expect words.starts_with("SLEEP {waking} {from} ")
}

fn wake_up(sleeps_at: Int, charge: Int = 19_000_000) {
  wait_into_waking(0s)
  expect_sleep(send("north", "CHECKIN 1 {charge} 0"), 1, sleeps_at)
}

// Returns all that's waiting at the socket.
fn drain(name: Str) -> List<Text> {
  var all = List<Text>()
  loop {
    words = receive(name)
    if words == "" { return all }
    all.push(words)
  }
}

fn ask(caller: Str, number: Int = 1) -> Text {
  _ = drain(caller)
  send(caller, "ASK north {number}")
}

test "an order that expires gives up its place, and one that has already expired changes nothing" {
  with_example(() => {
    expect send("ann", order("urgent 100", -8s)) == "WAITING north 1 1 unheard"
    expect send("bo", "CALL north 1 routine 30") == "WAITING north 1 2 unheard"
    wait(3s)
    expect ask("ann") == "ENDED north 1 expired"
    expect send("ann", order("urgent 100", -8s)) == "ENDED north 1 expired"
    expect ask("bo") == "WAITING north 1 1 unheard"
    saved = stored_rows()
    expect send("bo", order("routine 5", -8s, number: 2)) == "REFUSED expired"
    expect send("bo", order("urgent 5", -8s, number: 2)) == "REFUSED not_allowed"
    expect send("bo", order("routine 121", -8s, number: 2)) == "REFUSED too_long"
    expect stored_rows() == saved
    wake_up(30_000)
    expect drain("north") == [] and drain("bo") == ["TURN north 1 0 30000"]
  })
}

test "an order and a call with one number are repeats of each other" {
  with_example(() => {
    _ = send("ann", "CALL north 1 routine 10")
    _ = send("bo", "LEAVE north 1 routine 5 999999999999999 vent 40")
    expect send("ann", order("routine 1", -1h)) == "WAITING north 1 1 unheard"
    expect send("bo", "CALL north 1 routine 60") == "WAITING north 1 2 unheard"
    expect send("ann", "HANGUP north 1") == "ENDED north 1 over"
    expect send("bo", "HANGUP north 1") == "ENDED north 1 cancelled"
  })
}

test "an order's first ending stays, through its UNTIL, a restart and a step back of the clock" {
  with_example(() => {
    _ = send("bo", order("routine 5", -5s))
    why = each("cancelled", "expired")
    if why == "expired" { wait(6s) }
    expect send("bo", "HANGUP north 1") == "ENDED north 1 {why}"
    wait(6s)
    restart()
    move_clock(-1h)
    expect_sleep(send("north", "CHECKIN 1 19000000 0"), 1, 0)
    expect ask("bo") == "ENDED north 1 {why}" and drain("north") == []
  })
}

test "an order that the config forbids is ended, and is unconfirmed if its turn had begun" {
  with_example(() => {
    _ = send("ann", order("urgent 5"))
    _ = send("cy", order("urgent 5"))
    _ = send("bo", order("routine 120"))
    wake_up(10_000)
    tighten()
    expect ask("ann") == "ENDED north 1 unconfirmed" and ask("cy") == "ENDED north 1 not_allowed"
    expect drain("north") == ["HEAR 1 ann 1 1 vent 40"]
    expect_sleep(send("north", "CHECKIN 2 19000000 0"), 2, 0)
    expect ask("bo") == "ENDED north 1 too_long"
  })
}

test "a turn that passes while the relay is down has begun, unless it came after UNTIL" {
  with_example(() => {
    _ = send("cy", "CALL north 1 routine 4")
    (until, why) = each((4s, "expired"), (4s + 1ms, "unconfirmed"), (90s, "unconfirmed"))
    _ = send("bo", order("routine 10", until))
    wake_up(14_000)
    kill()
    wait(each(6s, 1m))
    start([])
    wait_into_waking(2m)
    expect ask("bo") == "ENDED north 1 {why}" and drain("north") == []
    expect_sleep(send("north", "CHECKIN 2 19000000 0"), 2, 0)
  })
}

// The controller is sent just these before `end`, each at its time or under 250 ms later. A sleep's
// length is left out. Listening can run over by a tenth of a second.
fn expect_until(end: Duration, expected: [(Int, Text)]) {
  var heard = List<(Int, Text)>()
  while checkpoint().at < unix_ms(end) {
    left = Duration.from_ms(unix_ms(end) - checkpoint().at)
    datagram = write_bytes("north", "", left).bytes().utf8_lossy()
    if datagram.is_empty() { continue }
    heard.push((checkpoint().at - unix_ms(0s), delivery("north", datagram).words))
  }

  expect heard.map(one => one.1) == expected.map(one => one.1)
  for i, (ms, _) in expected { expect ms <= heard[i].0 < ms + 250 }
}

fn at(times: [Int], words: Str = "HEAR 1 bo 1 1 vent 40") -> List<(Int, Text)> {
  times.map(ms => (ms, copy words))
}

test "an order is sent as its turn begins and each second after, though nobody sends anything" {
  with_example(() => {
    _ = send("cy", "CALL north 1 routine 2")
    _ = send("bo", order("routine 3"))
    wake_up(5000)
    expect drain("bo") == ["TURN north 1 2000 3000"]
    expect_until(3300ms, at([2000, 3000]))
    wait_into_waking(3500ms)
    expect send("bo", "SAY north 1 2 hello") == "TURN north 1 0 1500"
    expect_sleep(send("north", "CHECKIN 1 19000000 3550"), 1, 5000)
    expect_until(6s, at([4000]))
    expect send("bo", "ASK north 1").starts_with("WAITING north 1 1 ")

    // That turn stays over, even if the relay's clock is set back into it.
    if each(false, true) { restart() }
    move_clock(-3s)
    expect_sleep(send("north", "CHECKIN 1 19000000 6000"), 1, 5000)
    expect_until(10s, [])
    expect ask("bo").starts_with("WAITING north 1 1 ")
  })
}

test "an order that expires before its turn is never sent, and the controller sleeps sooner" {
  with_example(() => {
    _ = send("cy", "CALL north 1 routine 4")
    _ = send("bo", order("routine 10", 1500ms))
    wake_up(14_000)
    expect_until(20s, at([1500], "SLEEP 1 4000"))
    expect ask("bo") == "ENDED north 1 expired"
  })
}

test "an order that expires in its turn is sent no more, and is unconfirmed" {
  with_example(() => {
    until_ms = each(1500, 2000)
    _ = send("bo", order("routine 10", Duration.from_ms(until_ms)))
    wake_up(10_000)
    expect_until(20s, at([0, 1000]) + at([until_ms], "SLEEP 1 {until_ms}"))
    expect ask("bo") == "ENDED north 1 unconfirmed"
  })
}

fn with_lost_turn(scene: fn()) {
  with_example(() => {
    _ = send("bo", order("routine 10"))
    wake_up(10_000)
    expect_until(1300ms, at([0, 1000]))
    wait_into_waking(1500ms)
    expect send("ann", "CALL north 1 urgent 30") == "TURN north 1 0 8500"
    expect ask("bo").starts_with("WAITING north 1 1 ")
    wait_into_waking(4s)
    expect send("ann", "HANGUP north 1") == "ENDED north 1 over"
    expect_until(5m, at([4000], "SLEEP 1 4000"))
    scene()
  })
}

test "an order that loses its turn is sent again at the next waking" {
  with_lost_turn(() => {
    expect_sleep(send("north", "CHECKIN 2 19000000 0"), 2, 10_000)
    expect receive("north") == "HEAR 2 bo 1 1 vent 40"
  })
}

test "an order that has lost a turn is unconfirmed, however it then ends" {
  with_lost_turn(() => {
    if each(false, true) { restart() }
    _ = match each(0..3) {
      0 => send("bo", "HANGUP north 1")
      1 => send("north", "CHECKIN 2 327000 0")
      else => {
        move_clock(24h)
        ""
      }
    }

    expect ask("bo") == "ENDED north 1 unconfirmed"
    restart()
    expect ask("bo") == "ENDED north 1 unconfirmed" and drain("north") == []
  })
}

test "an order that's interrupted is sent again as its turn goes on" {
  with_example(() => {
    _ = send("bo", order("routine 3"))
    _ = send("cy", "CALL north 1 routine 10")
    wake_up(13_000)
    expect receive("north") == "HEAR 1 bo 1 1 vent 40"
    wait_into_waking(200ms)
    expect send("ann", "CALL north 1 urgent 5") == "TURN north 1 0 5000"
    expect_sleep(receive("north"), 1, 8000)
    if each(false, true) {
      wait_into_waking(600ms)
      _ = send("ann", "HANGUP north 1")
      expect_until(20s, at([600], "SLEEP 1 3400") + at([600, 1600, 2600]))
    } else {
      expect_until(20s, at([5200, 6200, 7200]))
    }
  })
}

test "after a restart, an order is sent once the controller's address is known" {
  with_example(() => {
    _ = send("cy", "CALL north 1 routine 2")
    _ = send("bo", order("routine 5"))
    wake_up(7000)
    wait_into_waking(each(1s, 2500ms))
    restart()
    _ = drain("north")
    expect_until(4300ms, [])
    wait_into_waking(4500ms)
    expect_sleep(send("north", "CHECKIN 1 19000000 4500"), 1, 7000)
    expect_until(20s, at([4500, 5500, 6500]))
  })
}

test "an order is refused, ended and replaced as a call is" {
  with_example(() => {
    _ = send("bo", order("routine 5"))
    _ = send("ann", order("urgent 5", text: "shut vents"))
    wake_up(5000, 300_000)
    expect_until(6s, at([0, 1000, 2000, 3000, 4000], "HEAR 1 ann 1 1 shut vents"))
    expect drain("bo") == ["ENDED north 1 battery"] and ask("bo") == "ENDED north 1 battery"
    _ = send("ann", "HANGUP north 1")
    expect send("bo", order("urgent 5", number: 2)) == "REFUSED not_allowed"
    expect send("bo", order("routine 121", number: 2)) == "REFUSED too_long"
    expect send("bo", "LEAVE north 2 routine 5 {unix_ms(24h)}") == "REFUSED malformed"
    expect send("bo", order("routine 5", number: 2)).starts_with("WAITING north 2 1 ")
    expect send("bo", "CALL north 3 routine 7").starts_with("WAITING north 3 1 ")
    expect ask("bo", 2) == "ENDED north 2 over"

    // The fresh battery has no shares until its second reading.
    expect_sleep(send("north", "CHECKIN 2 19000000 0"), 2, 0)
    expect_sleep(send("north", "CHECKIN 3 19000000 0"), 3, 7000)
    expect_until(20s, [])
  })
}

fn done(time: Duration, text: Str = "vent at 40") -> Text { "DONE north 1 {unix_ms(time)} {text}" }

test "an order outlasts a restart and its caller's silence, and its first answer is kept" {
  with_example(() => {
    expect send("bo", order("routine 5")) == "WAITING north 1 1 unheard"
    restart()
    wait_into_waking(10m)
    expect send("cy", "CALL north 1 routine 20") == "WAITING north 1 2 unheard"
    wait_into_waking(11m)
    expect_sleep(send("north", "CHECKIN 1 19000000 0"), 1, 25_000)
    expect receive("north") == "HEAR 1 bo 1 1 vent 40"
      and receive("cy") == "TURN north 1 5000 20000"
    wait_into_waking(11m + 500ms)
    expect_sleep(send("north", "REPLY bo 1 1 vent at 40"), 1, 20_500)
    expect drain("cy") == ["TURN north 1 0 20000"]
    expect send("north", "REPLY bo 1 1 vent stuck") == ""
    expect_until(12m, [])
    restart()
    for request in ["ASK north 1", order("routine 5"), "HANGUP north 1", "SAY north 1 1 hello"] {
      expect send("bo", request) == done(11m + 500ms)
    }

    _ = send("bo", each("CALL north 2 routine 5", order("routine 5", number: 2), "HANGUP north 2"))
    expect ask("bo") == "ENDED north 1 over"
  })
}

test "a late answer counts, but not an early one, or one with another sequence" {
  with_example(() => {
    _ = send("cy", "CALL north 1 routine 2")
    _ = send("bo", order("routine 3"))
    wake_up(5000)
    expect drain("bo") == ["TURN north 1 2000 3000"]
    wait_into_waking(1s)
    expect send("north", "REPLY bo 1 1 too soon") == ""
    expect_until(2300ms, at([2000]))
    expect send("north", "REPLY bo 1 2 something else") == ""
    expect_until(6s, at([3000, 4000]))
    expect drain("bo") == [] and ask("bo").starts_with("WAITING north 1 1 ")
    wait_into_waking(7s)
    for _ in 0..2 { expect send("north", "REPLY bo 1 1 vent at 40") == "" }
    expect drain("bo") == [done(7s)] and ask("bo") == done(7s)
  })
}

test "a late answer takes an order that lost its turn out of the line, or outdoes its hang-up" {
  with_lost_turn(() => {
    if each(false, true) {
      expect send("bo", "HANGUP north 1") == "ENDED north 1 unconfirmed"
    }

    wait_into_waking(6m)
    _ = send("north", "REPLY bo 1 1 vent at 40")
    expect drain("bo") == [done(6m)]
    expect_sleep(send("north", "CHECKIN 2 19000000 0"), 2, 0)
  })
}

test "a reply to an order that never began, or that has been replaced, reaches nobody" {
  with_lost_turn(() => {
    _ = send("cy", order("routine 5"))
    expect send("cy", "HANGUP north 1") == "ENDED north 1 cancelled"
    _ = send("bo", each("CALL north 2 routine 5", order("routine 5", number: 2), "HANGUP north 2"))
    if each(false, true) {
      restart()
      expect send("bo", order("routine 10")) == "ENDED north 1 over"
    }

    saved = stored_rows()
    for caller in ["bo", "cy"] {
      expect send("north", "REPLY {caller} 1 1 vent at 40") == "" and drain(caller) == []
    }

    expect stored_rows() == saved
  })
}

test "an urgent order cuts in, and its answer hands its time to an urgent call" {
  with_first_waking([("bo", "routine 60")], scene: () => {
    expect receive("bo") == "TURN north 1 0 60000"
    wait_into_waking(2s)
    expect send("ann", order("urgent 5", text: "shut vents")) == "TURN north 1 0 5000"
    expect_until(2300ms, at([2000], "SLEEP 1 7000") + at([2000], "HEAR 1 ann 1 1 shut vents"))
    expect receive("bo").starts_with("WAITING north 1 1 ")
    wait_into_waking(3s)
    expect send("cy", "CALL north 1 urgent 20").starts_with("WAITING north 1 1 ")
    wait_into_waking(4s)
    heard = [send("north", "REPLY ann 1 1 shut")] + drain("north")
    expect heard.all(words => words == "HEAR 1 ann 1 1 shut vents")
    expect drain("ann") == [done(4s, "shut")] and drain("cy") == ["TURN north 1 0 3000"]
    expect_until(10s, [])
    expect_sleep(send("north", "CHECKIN 1 19000000 10000"), 1, 7000)
  })
}

test "a repeated order isn't refused for being too long for a new config" {
  with_example(() => {
    _ = send("bo", order("routine 120"))
    wake_up(120_000)
    tighten()
    for name in ["north", "bo"] { _ = drain(name) }
    wait_into_waking(1s)
    expect send("bo", order("routine 120")) == "TURN north 1 0 119000"
    wait_into_waking(2s)
    _ = send("north", "REPLY bo 1 1 vent at 40")
    expect drain("bo") == [done(2s)] and send("bo", order("routine 120")) == done(2s)
    expect send("bo", "CALL north 2 routine 120") == "REFUSED too_long"
    expect send("bo", "CALL north 0 urgent 120") == "ENDED north 0 over"
  })
}

test "a repeat isn't refused for what it asks, or because its caller may no longer be urgent" {
  with_example(() => {
    _ = send("ann", order("urgent 2"))
    wake_up(2000)
    wait_into_waking(500ms)
    _ = send("north", "REPLY ann 1 1 vent at 40")
    for seconds in [5, 500] {
      expect send("cy", "CALL north 1 urgent {seconds}").starts_with("WAITING north 1 1 ")
    }

    tighten()
    _ = drain("ann")
    expect send("ann", order("urgent 2")) == done(500ms)
    expect send("cy", "CALL north 1 urgent 5") == "ENDED north 1 not_allowed"
    expect send("cy", "CALL north 2 urgent 5") == "REFUSED not_allowed"
  })
}

// ## Trying an order again

// Bo's order has the first two seconds of the first waking.
fn with_first_try(until: Duration = 24h, scene: fn()) {
  with_example(() => {
    _ = send("bo", order("routine 2", until))
    wake_up(2000)
    scene()
  })
}

fn wake_again(waking: Int, time: Duration, sleeps_at: Int, charge: Int = 19_000_000) {
  wait_into_waking(time - 300ms)
  _ = drain("north")
  wait_into_waking(time)
  expect_sleep(send("north", "CHECKIN {waking} {charge} 0"), waking, sleeps_at)
}

fn expect_try(waking: Int, time: Duration) {
  wake_again(waking, time, 2000)
  expect receive("north") == "HEAR {waking} bo 1 1 vent 40"
}

fn expect_no_try(waking: Int, time: Duration, charge: Int = 19_000_000) {
  wake_again(waking, time, 0, charge)
  expect receive("north") == ""
}

fn expect_place(caller: Str, place: Int) {
  expect ask(caller).starts_with("WAITING north 1 {place} wakes_in_ms=")
}

test "an unanswered order waits again, and is sent at the next waking until it's answered" {
  with_first_try(scene: () => {
    expect_until(2800ms, at([0, 1000]))
    expect drain("bo") == ["TURN north 1 0 2000"]
    expect_place("bo", 1)
    expect_try(2, 4s)
    wait_into_waking(4500ms)
    expect_sleep(send("north", "REPLY bo 1 1 vent at 40"), 2, 500)
    expect drain("bo") == ["TURN north 1 0 2000", done(4500ms)]
    expect_no_try(3, 7s)
  })
}

test "an order has three full turns, counting one that runs out while the relay is down" {
  with_first_try(scene: () => {
    expect_try(2, 4s)
    wait_into_waking(5s)
    kill()
    wait_into_waking(7s)
    start([])
    _ = drain("bo")
    wait_into_waking(7500ms)
    expect send("bo", order("routine 2")).starts_with("WAITING north 1 1 ")
    expect_try(3, 8s)
    wait_into_waking(11s)
    expect ask("bo") == "ENDED north 1 unconfirmed"
    expect_no_try(4, 12s)
    wait_into_waking(13s)
    _ = send("north", "REPLY bo 1 1 vent at 40")
    expect drain("bo") == [done(13s)]
  })
}

test "an order gets no fourth turn, even if the relay restarts with its clock back in the third" {
  with_first_try(scene: () => {
    for waking in [2, 3] {
      expect_try(waking, 4s * (waking - 1))
      restart()
    }

    wait_into_waking(11s)
    restart()
    move_clock(-2500ms)
    expect_sleep(send("north", "CHECKIN 3 19000000 3000"), 3, 2000)
    expect_sleep(send("north", "CHECKIN 4 19000000 0"), 4, 0)
    expect_until(20s, [])
    expect ask("bo") == "ENDED north 1 unconfirmed"
  })
}

test "an unanswered order goes behind those who called in its turn, and ahead of later callers" {
  with_first_try(scene: () => {
    wait_into_waking(1s)
    expect send("cy", "CALL north 1 routine 20").starts_with("WAITING north 1 1 ")
    if each(false, true) {
      kill()
      wait_into_waking(2500ms)
      start([])
    }

    wait_into_waking(3s)
    expect send("ann", "CALL north 1 routine 10").starts_with("WAITING north 1 3 ")
    _ = drain("bo")
    expect send("bo", order("routine 2")).starts_with("WAITING north 1 2 ")
    wake_again(2, 4s, 32_000)
    expect drain("bo") == ["TURN north 1 20000 2000"]
  })
}

test "between its turns, an answer, a hang-up, its UNTIL or a weak battery ends an order" {
  cause = each("answer", "hang-up", "until", "battery")
  with_first_try(if cause == "until" { 3s } else { 24h }, () => {
    wait_into_waking(3s)
    if cause == "answer" { _ = send("north", "REPLY bo 1 1 vent at 40") }
    if cause == "hang-up" { _ = send("bo", "HANGUP north 1") }
    expect_no_try(2, 4s, if cause == "battery" { 300_000 } else { 19_000_000 })
    expect ask("bo") == if cause == "answer" { done(3s) } else { "ENDED north 1 unconfirmed" }
    expect_no_try(3, 8s)
  })
}

test "each try counts against the routine shares, even after a turn that was lost" {
  with_example(() => {
    _ = send("bo", order("routine 30"))
    wake_up(30_000, 447_600)
    if each(false, true) {
      expect send("ann", "CALL north 1 urgent 10") == "TURN north 1 0 10000"
      _ = send("ann", "HANGUP north 1")
      wake_again(2, 700ms, 30_000, 447_600)
    }

    // That turn is either cut off or runs out.
    expect_no_try(3, each(1500ms, 32s), 447_600)
    expect_place("bo", 1)
  })
}

test "a turn that's cut off by a new waking is one of the three, even across restarts" {
  has_restarts = each(false, true)
  second_at = each(500ms, 3s)
  with_first_try(scene: () => {
    for (waking, time) in [(2, second_at), (3, second_at + 600ms)] {
      if has_restarts { restart() }
      expect_try(waking, time)
    }

    if has_restarts { restart() }
    expect_no_try(4, second_at + 1200ms)
    expect ask("bo") == "ENDED north 1 unconfirmed"
  })
}

test "an order that restarts its controller goes to the back of the line, and is sent three times" {
  with_example(() => {
    for caller in ["bo", "cy"] { _ = send(caller, order("routine 5")) }
    wake_up(10_000)
    expect receive("north") == "HEAR 1 bo 1 1 vent 40"
    wake_again(2, 500ms, 10_000)
    expect receive("north") == "HEAR 2 cy 1 1 vent 40"
    wait_into_waking(600ms)
    expect_sleep(send("north", "REPLY cy 1 1 vent at 40"), 2, 5100)
    expect receive("north") == "HEAR 2 bo 1 1 vent 40"
    wake_again(3, 1s, 5000)
    expect receive("north") == "HEAR 3 bo 1 1 vent 40"
    expect_no_try(4, 1500ms)
    expect drain("bo").last() == "ENDED north 1 unconfirmed"
    expect ask("bo") == "ENDED north 1 unconfirmed" and ask("cy") == done(600ms)
  })
}

test "a new waking doesn't count a live call's turn, or an order's that's yet to start" {
  with_example(() => {
    _ = send("cy", "CALL north 1 routine 5")
    _ = send("bo", order("routine 5"))
    for waking in 1..=5 {
      wake_again(waking, 500ms * (waking - 1), 10_000)
      expect receive("cy") == "TURN north 1 0 5000" and receive("bo") == "TURN north 1 5000 5000"
    }

    expect send("bo", "HANGUP north 1") == "ENDED north 1 cancelled"
  })
}

test "a new waking doesn't count an order's turn that's short, or that an urgent call has paused" {
  with_example(() => {
    is_short = each(true, false)
    if not is_short { _ = send("cy", order("routine 5")) }
    _ = send("bo", "CALL north 1 routine 3")
    wake_up(if is_short { 3000 } else { 8000 })
    wait_into_waking(100ms)
    if is_short {
      expect send("cy", order("urgent 5")) == "TURN north 1 0 2900"
    } else {
      expect send("ann", "CALL north 1 urgent 1") == "TURN north 1 0 1000"
    }

    // It still has all three.
    for waking in 2..=5 {
      wait_into_waking(500ms + 10s * (waking - 2))
      _ = drain("north")
      _ = send("north", "CHECKIN {waking} 19000000 0")
      wait(1s)
      expect drain("north").has("HEAR {waking} cy 1 1 vent 40") == (waking < 5)
    }
  })
}

test "orders whose turns pass unseen while the relay is down wait again in the same order" {
  with_example(() => {
    _ = send("cy", "CALL north 1 routine 2")
    for caller in ["bo", "ann"] { _ = send(caller, order("routine 2")) }
    wake_up(6000)
    kill()
    wait_into_waking(7s)
    start([])
    expect_place("bo", 1)
    expect_place("ann", 2)
    expect ask("cy") == "ENDED north 1 over"
    expect send("ann", "HANGUP north 1") == "ENDED north 1 unconfirmed"
  })
}

test "an urgent order is tried again from the reserve, and a live call isn't" {
  with_example(() => {
    is_order = each(true, false)
    _ = send("ann", if is_order { order("urgent 2") } else { "CALL north 1 urgent 2" })
    wake_up(2000, 300_000)
    wait_into_waking(3s)
    if is_order { expect_place("ann", 1) } else { expect ask("ann") == "ENDED north 1 over" }
    wake_again(2, 4s, if is_order { 2000 } else { 0 }, 300_000)
    expect receive("north") == if is_order { "HEAR 2 ann 1 1 vent 40" } else { "" }
  })
}

test "an unanswered urgent order gets none of the time that's given up later in its waking" {
  with_example(() => {
    _ = send("ann", order("urgent 2"))
    _ = send("cy", "CALL north 1 urgent 20")
    wake_up(22_000)
    expect_until(2800ms, at([0, 1000], "HEAR 1 ann 1 1 vent 40"))
    wait_into_waking(3s)
    _ = send("cy", "HANGUP north 1")
    expect_until(30s, at([3000], "SLEEP 1 3000"))
    expect_place("ann", 1)
  })
}

test "routine turns give way to an unanswered urgent order, until it has had its three" {
  with_example(() => {
    _ = send("bo", "CALL north 1 routine 20")
    _ = send("ann", order("urgent 2"))
    for waking in [1, 2] {
      start_ms = (waking - 1) * 4000
      wake_again(waking, Duration.from_ms(start_ms), 22_000)
      expect receive("north") == "HEAR {waking} ann 1 1 vent 40"
      expect drain("bo") == ["TURN north 1 2000 20000"]
      expect_until(
        Duration.from_ms(start_ms + 2500),
        at([start_ms + 1000], "HEAR {waking} ann 1 1 vent 40")
          + at([start_ms + 2000], "SLEEP {waking} 2000"),
      )
      expect receive("bo").starts_with("WAITING north 1 2 ")
      expect send("bo", "SAY north 1 1 hello").starts_with("WAITING north 1 2 ")
      expect_place("ann", 1)
    }

    wake_again(3, 8s, 22_000)
    wait_into_waking(11s)
    _ = drain("north")
    _ = send("bo", "SAY north 1 1 hello")
    expect drain("north") == ["HEAR 3 bo 1 1 hello"] and ask("ann") == "ENDED north 1 unconfirmed"
  })
}

test "a routine order that gives way to an unanswered urgent one hasn't begun" {
  with_example(() => {
    _ = send("bo", order("routine 5"))
    _ = send("ann", order("urgent 1"))
    wake_up(6000)
    expect_until(10s, at([0], "HEAR 1 ann 1 1 vent 40") + at([1000], "SLEEP 1 1000"))
    expect_place("bo", 2)
    expect send("bo", "HANGUP north 1") == "ENDED north 1 cancelled"
  })
}

test "a caller who gives way to an unanswered urgent order has 100 seconds again" {
  with_example(() => {
    _ = send("bo", "CALL north 1 routine 10")
    _ = send("ann", order("urgent 110"))
    wake_up(120_000)
    (silence, news) =
      each((100s, "TURN north 1 110000 10000"), (100s + 1ms, "ENDED north 1 absent"))
    wait_into_waking(2m)
    _ = drain("bo")
    wait_into_waking(110s + silence)
    _ = send("north", "CHECKIN 2 19000000 0")
    expect drain("bo") == [news]
  })
}

test "if the relay was down, only the routine turns that are left give way to an urgent order" {
  with_example(() => {
    _ = send("bo", "CALL north 1 routine 2")
    _ = send("cy", "CALL north 1 routine 20")
    _ = send("ann", order("urgent 2"))
    wake_up(24_000)
    kill()
    wait_into_waking(5s)
    start([])
    expect ask("bo") == "ENDED north 1 over"
    expect_place("ann", 1)
    expect_place("cy", 2)
  })
}

// ## Races and failures

fn charge_left() -> Int {
  field = send("bo", "STATUS north").words().first_where(word => word.starts_with("charge="))
  field?.trim_prefix("charge=").to_int() else panic("the shed has checked in")
}

test "a power failure loses neither the line nor the waking" {
  with_relay(() => {
    _ = send("ann", "CALL north 1 routine 30")
    wait_until(80s)
    power_loss()
    start([])
    wait_until(2m)
    expect send("north", "CHECKIN 1 5000 0") == "SLEEP 1 30000 1650000"

    power_loss()
    start([])
    wait_until(2m + 10s)
    expect send("ann", "CALL north 1 routine 30") == "TURN north 1 0 20000"
    expect send("ann", "SAY north 1 1 hello") == "REFUSED try_again"
    expect send("north", "CHECKIN 1 4980 10000") == "SLEEP 1 30000 1650000"
    expect send("ann", "SAY north 1 1 hello") == ""
    expect receive("north") == "HEAR 1 ann 1 1 hello"
    expect charge_left() == 4923
  })
}

test "nothing is granted that couldn't be saved" {
  with_relay(() => {
    _ = send("ann", "CALL north 1 routine 30")
    set_disk_fault(:full)
    expect send("north", "CHECKIN 1 5000 0") == "REFUSED try_again"
    expect receive("ann") == ""

    set_disk_fault(:ok)
    expect send("north", "CHECKIN 1 5000 500").starts_with("SLEEP 1 30500 ")
    expect receive("ann") == "TURN north 1 0 30000"
  })
}

fn refuse_a_call(caller: Str, words: Str) {
  set_disk_fault(:full)
  expect send(caller, words) == "REFUSED try_again"
  set_disk_fault(:ok)
}

test "a call keeps its place if the one that was to replace it couldn't be saved" {
  with_relay(() => {
    wait_until(3m)
    _ = send("cy", "CALL north 1 urgent 30")
    refuse_a_call("cy", "CALL north 2 urgent 40")
    expect send("cy", "CALL north 1 urgent 30") == "WAITING north 1 1 unheard"
    _ = send("north", "CHECKIN 1 5000 0")
    expect receive("cy") == "TURN north 1 0 30000"
  })
}

test "a call gets its answers if the one that was to replace it couldn't be saved" {
  with_relay(() => {
    _ = send("ann", "CALL north 1 routine 30")
    _ = send("north", "CHECKIN 1 5000 0")
    expect receive("ann") == "TURN north 1 0 30000"
    refuse_a_call("ann", "CALL north 2 routine 40")
    _ = send("ann", "SAY north 1 1 vent to 40")
    expect receive("north") == "HEAR 1 ann 1 1 vent to 40"
    _ = send("north", "REPLY ann 1 1 done")
    expect receive("ann") == "ANSWER north 1 1 done"
  })
}

test "a repeat isn't refused while its first copy is still on its way to the disk" {
  with_example(() => {
    wait_into_waking(0s)
    set_disk_fault(:slow(1s))
    expect send("bo", order("routine 5", 50ms)) == ""
    repeat = each(order("routine 5", 50ms), order("routine 500"), order("urgent 5"))
    expect send("bo", repeat) == ""
    wait(5s)
    expect drain("bo").sorted() == ["ENDED north 1 expired", "WAITING north 1 1 unheard"]
  })
}

test "a new call is refused for what it asks even on a full disk, and the earlier one stands" {
  with_relay(() => {
    _ = send("ann", "CALL north 1 routine 30")
    set_disk_fault(each(:ok, :full))
    _ = send("bo", "CALL north 1 routine 40")
    expect send("ann", "CALL north 2 routine 61") == "REFUSED too_long"
    set_disk_fault(:ok)
    _ = send("north", "CHECKIN 1 5000 0")
    expect receive("ann") == "TURN north 1 0 30000"
  })
}

test "an order isn't sent until it's saved that its turn has begun" {
  with_example(() => {
    _ = send("cy", "CALL north 1 routine 2")
    _ = send("bo", order("routine 3"))
    wake_up(5000)
    set_disk_fault(:full)
    expect_until(2500ms, [])
    set_disk_fault(:ok)
    expect_until(6s, at([3000, 4000]))
  })
}

test "an expiry isn't told until it's saved, and is saved as soon as it can be" {
  with_example(() => {
    _ = send("cy", "CALL north 1 routine 4")
    _ = send("bo", order("routine 10", 1500ms))
    wake_up(14_000)
    set_disk_fault(:full)
    expect_until(2s, [])
    expect ask("bo") == "REFUSED try_again"
    set_disk_fault(:ok)
    expect_until(20s, at([2500], "SLEEP 1 4000"))
    expect ask("bo") == "ENDED north 1 expired"
  })
}

test "a waking that's the first to save that an order went unanswered counts it, and tells of it" {
  with_first_try(scene: () => {
    set_disk_fault(:full)
    wait_into_waking(3s)
    expect ask("bo") == "REFUSED try_again"
    set_disk_fault(:ok)
    expect_try(2, 3700ms)
    expect drain("bo") == ["TURN north 1 0 2000"]
    expect_try(3, 8s)
    expect_no_try(4, 12s)
  })
}

test "an order isn't sent while its hang-up is on its way to the disk" {
  with_example(() => {
    _ = send("cy", "CALL north 1 routine 2")
    _ = send("bo", order("routine 3"))
    wake_up(5000)
    _ = drain("bo")
    wait_into_waking(1900ms)
    set_disk_fault(:slow(1s))
    _ = send("bo", "HANGUP north 1")
    expect_until(6s, at([2900], "SLEEP 1 2000"))
    expect drain("bo") == ["ENDED north 1 cancelled"]
  })
}

test "an answer that can't be saved isn't told, and the order is sent again" {
  with_example(() => {
    _ = send("bo", order("routine 5"))
    wake_up(5000)
    for name in ["north", "bo"] { _ = drain(name) }
    refuse_a_call("north", "REPLY bo 1 1 vent at 40")
    expect drain("bo") == []
    expect_until(1300ms, at([1000]))
    wait_into_waking(1500ms)
    expect_sleep(send("north", "REPLY bo 1 1 vent at 40"), 1, 1500)
    expect drain("bo") == [done(1500ms)]
  })
}

test "whatever fails or races as an order's turn begins, it's never both heard and called off" {
  set_time_limit(120s)
  with_example(() => {
    _ = send("cy", "CALL north 1 routine 2")
    _ = send("bo", order("routine 3", each(2s, 2s + 5ms, 24h)))
    wake_up(5000)
    wait_into_waking(1990ms)
    requests = [
      ("bo", "HANGUP north 1"),
      ("cy", "HANGUP north 1"),
      ("north", "CHECKIN 1 19000000 9"),
    ]
    replies = simulate(() => tasks.map(requests, ((name, words)) => send(name, words)))
    wait(1m)

    // If its hang-up was lost, the order may be waiting for another turn until its UNTIL.
    move_clock(24h)
    told = [replies[0]] + drain("bo") + [ask("bo")]
    heard = [replies[2]] + drain("north")
    endings = Set.of(told.filter(words => words.starts_with("ENDED")))
    expect endings.size == 1
    if heard.any(words => words.starts_with("HEAR")) {
      expect endings.has("ENDED north 1 unconfirmed")
    }
  })
}

test "whatever fails or races as an order's turn runs out, it counts as one of the three" {
  set_time_limit(120s)
  with_first_try(scene: () => {
    wait_into_waking(1990ms)
    requests = [
      ("bo", order("routine 2")),
      ("cy", "HANGUP north 1"),
      ("north", "CHECKIN 1 19000000 9"),
    ]
    simulate(() => {
      _ = tasks.map(requests, ((name, words)) => {
        wait(10ms)
        send(name, words)
      })
    })

    for waking in [2, 3] { expect_try(waking, 10m * waking) }
    expect_no_try(4, 40m)
    expect ask("bo") == "ENDED north 1 unconfirmed"
  })
}

test "of answers that race each other and a hang-up, one is saved and told" {
  with_example(() => {
    _ = send("bo", order("routine 5"))
    wake_up(5000)
    for i in 0..3 { udp_connect_to("copy-{i}", 8090) }
    simulate(only: [], () => tasks.each_index(3, i => {
      (name, words) = if i == 0 { ("bo", "HANGUP north 1") } else { ("north", "REPLY bo 1 1 {i}") }
      _ = write_bytes("copy-{i}", signed(name, "{name} {words}"), 5s)
    }))

    told = drain("bo").filter(words => words.starts_with("DONE"))
    restart()
    expect told == [ask("bo")]
  })
}

test "whatever fails during a check-in, its repeat gets the same order and is charged once" {
  with_relay(() => {
    _ = send("ann", "CALL north 1 routine 30")
    first = simulate(() => send("north", "CHECKIN 1 5000 0"))

    // A reply may have been held up.
    while receive("north") != "" {}
    second = send("north", "CHECKIN 1 4000 0")
    expect second.starts_with("SLEEP 1 30000 ")
    if first.starts_with("SLEEP") {
      expect second == first and charge_left() == 4923
    } else {
      expect charge_left() is 4923 | 3923
    }
  })
}

test "copies of a check-in that arrive together are one waking" {
  with_relay(() => {
    _ = send("ann", "CALL north 1 routine 30")
    for i in 0..3 { udp_connect_to("copy-{i}", 8090) }
    replies = simulate(only: [], () => tasks.map_index(3, i => {
      write_bytes("copy-{i}", signed("north", "north CHECKIN 1 5000 {i}"), 5s).bytes()
    }))

    expect replies[0].starts_with("@north SLEEP 1 ") and replies.all(reply => reply == replies[0])
    expect receive("ann") == "TURN north 1 0 30000" and receive("ann") == ""
    expect charge_left() == 4923
  })
}

test "a reset clock is stale even if the first copy is still on its way to the disk" {
  with_example(() => {
    set_disk_fault(:slow(1s))
    for clock in [864_000_000, 40] { expect send("north", "CHECKIN 2 19000000 {clock}") == "" }
    wait(3s)
    expect drain("north").sorted() is [sleep, "STALE 2 2"]
      and sleep.starts_with("SLEEP 2 864000000 ")
  })
}

test "callers who race a check-in each get a turn or a place, and only turns are charged" {
  with_relay(() => {
    requests = [
      ("ann", "CALL north 1 routine 30"),
      ("bo", "CALL north 1 routine 30"),
      ("cy", "CALL north 1 routine 30"),
      ("north", "CHECKIN 1 5000 0"),
    ]
    simulate(only: [], () => {
      _ = tasks.map(requests, ((name, words)) => send(name, words))
    })

    for (name, _) in requests {
      while receive(name) != "" {}
    }

    replies = requests[..3].map(((name, words)) => send(name, words))
    turns = replies.count(reply => reply.starts_with("TURN"))
    expect turns <= 2 and replies.count(reply => reply.starts_with("WAITING")) == 3 - turns
    expect charge_left() == [4990, 4923, 4856][turns]
  })
}

test "urgent callers who race to cut in share all of the time, and no more" {
  with_relay(() => {
    for socket in ["di", "ed"] { udp_connect_to(socket, 8090) }
    _ = send("ann", "CALL north 1 routine 20")
    _ = send("bo", "CALL north 1 routine 40")
    order = send("north", "CHECKIN 1 5000 0")
    racers = ["cy", "di", "ed"]
    simulate(only: [], () => {
      _ = tasks.map(racers, name => send(name, "CALL north 1 urgent 40"))
    })

    for name in ["ann", "bo", "cy", "di", "ed"] {
      while receive(name) != "" {}
    }

    expect racers.count(name => send(name, "CALL north 1 urgent 40").starts_with("TURN")) == 2
    expect send("ann", "CALL north 1 routine 20").starts_with("WAITING north 1 2 ")
    expect send("north", "CHECKIN 1 5000 1") == order and charge_left() == 4856

    // One had all 40 seconds, one had a short turn, and one had nothing.
    wait(1m)
    replies = racers.map(name => send(name, "CALL north 1 urgent 40")).sorted()
    expect replies.map(reply => reply.first_bytes(18))
      == ["ENDED north 1 over", "WAITING north 1 1 ", "WAITING north 1 2 "]
  })
}

pub fn delivery(socket: Text, datagram: Str) -> Delivery {
  (text, _) = datagram.cut_last(' ')
  words = text.words().list()
  to = words[0].trim_prefix("@")
  expect datagram == signed(to, text)
  end = match words[1] {
    "SLEEP" => 4
    "WAITING" => 5
    else => words.size
  }

  Delivery { socket, to, words: words[1..end].join(" ") }
}
