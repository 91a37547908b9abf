// Live calls: the line, turns, words and answers, and callers who go quiet.
import server/scenarios { stored_rows, udp_connect_to, wait }
import ../main {
  Setup, expect_sleep, receive, restart_with, send, send_from, two_sheds, wait_until, with_relay,
}

with scenarios

// Ann has the first 200 seconds, and Bo has waited quietly through most of them, as he may.
fn wait_quietly_for_a_turn() {
  restart_with(Setup { ..two_sheds, max_awake_seconds: 300 })
  _ = send("ann", "CALL north 1 routine 200")
  _ = send("bo", "CALL north 1 routine 30")
  _ = send("north", "CHECKIN 1 5000 0")
  expect receive("bo") == "TURN north 1 200000 30000"
  wait(150s)
}

test "callers keep their places in line, behind urgent ones" {
  with_relay(() => {
    expect send("ann", "CALL north 1 routine 10") == "WAITING north 1 1 unheard"
    expect send("bo", "CALL north 7 routine 10") == "WAITING north 7 2 unheard"
    expect send("cy", "CALL north 1 urgent 10") == "WAITING north 1 1 unheard"
    expect send("ann", "CALL north 1 routine 10") == "WAITING north 1 2 unheard"

    // A new call replaces the old one.
    expect send("ann", "CALL north 2 routine 20") == "WAITING north 2 3 unheard"
    expect send("ann", "CALL north 1 routine 10") == "ENDED north 1 over"
    expect send("ann", "HANGUP north 1") == "ENDED north 1 over"
    expect send("cy", "HANGUP north 1") == "ENDED north 1 over"
    expect send("ann", "CALL north 2 routine 20") == "WAITING north 2 2 unheard"
  })
}

test "waiting callers hear of a waking once, and of a hang-up that moves their turn" {
  with_relay(() => {
    _ = send("ann", "CALL north 1 routine 40")
    _ = send("bo", "CALL north 1 routine 30")
    _ = send("cy", "CALL north 1 urgent 20")
    wait_until(1m)
    expect send("north", "CHECKIN 1 5000 0") == "SLEEP 1 60000 1680000"
    expect receive("cy") == "TURN north 1 0 20000"
    expect receive("ann") == "TURN north 1 20000 40000"
    expect receive("bo").starts_with("WAITING north 1 1 wakes_in_ms=1740000")

    expect send("north", "CHECKIN 1 5000 500") == "SLEEP 1 60000 1680000"
    for caller in ["ann", "bo", "cy"] { expect receive(caller) == "" }

    wait_until(1m + 5s)
    expect send("cy", "HANGUP north 1") == "ENDED north 1 over"
    expect receive("ann") == "TURN north 1 0 40000"
    expect receive("north") == "SLEEP 1 45000 1695000"
    expect receive("bo") == "" and receive("cy") == ""
  })
}

test "a caller is heard only during its own turn, and only it gets the answer" {
  with_relay(() => {
    _ = send("ann", "CALL north 1 routine 10")
    _ = send("bo", "CALL north 1 routine 10")
    expect send("ann", "SAY north 1 1 too soon") == "WAITING north 1 1 unheard"
    wait_until(1m)
    _ = send("north", "CHECKIN 4 5000 0")
    for caller in ["ann", "bo"] { expect receive(caller).starts_with("TURN") }

    wait_until(1m + 2s)
    expect send("bo", "SAY north 1 1 me first") == "TURN north 1 8000 10000"
    expect send("cy", "SAY north 1 1 me too") == "ENDED north 1 over"
    expect send("ann", "SAY north 0 1 an old call") == "ENDED north 0 over"
    expect send("ann", "SAY north 1 1 vent  to 40°") == ""
    expect receive("north") == "HEAR 4 ann 1 1 vent  to 40°"
    expect send("north", "REPLY ann 1 1 vent at 40°") == ""
    expect receive("ann") == "ANSWER north 1 1 vent at 40°"
    expect receive("bo") == "" and receive("cy") == ""

    wait_until(1m + 10s)
    expect send("ann", "SAY north 1 2 one more thing") == "ENDED north 1 over"
    expect send("bo", "SAY north 1 1 temperature?") == ""
    expect receive("north") == "HEAR 4 bo 1 1 temperature?"

    // An answer for some other call goes nowhere.
    _ = send("north", "REPLY bo 0 1 long ago")
    expect receive("bo") == ""

    // An answer that comes just after its turn is still delivered.
    _ = send("north", "REPLY ann 1 1 vent at 40°")
    expect receive("ann") == "ANSWER north 1 1 vent at 40°" and receive("bo") == ""
  })
}

test "the controller stays awake for a caller who keeps asking, and not for one who has gone" {
  with_relay(() => {
    _ = send("ann", "CALL north 1 routine 10")
    for _ in 0..6 {
      _ = send("bo", "CALL north 1 routine 20")
      wait(30s)
    }

    expect_sleep(send("north", "CHECKIN 1 5000 0"), 1, 20_000)
    expect receive("bo") == "TURN north 1 0 20000"
    expect receive("ann") == "ENDED north 1 absent"
    expect send("ann", "CALL north 1 routine 10") == "ENDED north 1 absent"
  })
}

test "asking how a call stands changes nothing, and doesn't keep its place" {
  with_relay(() => {
    udp_connect_to("eve", 8090)
    _ = send("ann", "CALL north 1 routine 10")
    saved = stored_rows()
    expect send("ann", "ASK south 1") == "REFUSED no_such_shed"
    expect send("ann", "ASK west 1") == "ENDED west 1 over"
    expect send("ann", "ASK north 2") == "ENDED north 2 over"
    for _ in 0..4 {
      wait(30s)
      expect send("ann", "ASK north 1") == "WAITING north 1 1 unheard"
    }

    _ = send_from("eve", "ann", "ASK north 1")
    expect stored_rows() == saved
    expect_sleep(send("north", "CHECKIN 1 5000 0"), 1, 0)
    expect receive("ann") == "ENDED north 1 absent" and receive("eve") == ""
  })
}

test "the line isn't told when a caller whose turn is over calls again, and goes ahead" {
  with_relay(() => {
    _ = send("cy", "CALL north 1 urgent 10")
    _ = send("north", "CHECKIN 1 5000 0")
    expect receive("cy") == "TURN north 1 0 10000"
    wait_until(1m)
    _ = send("ann", "CALL north 1 routine 10")
    expect send("cy", "CALL north 2 urgent 10").starts_with("WAITING north 2 1 ")
    expect receive("ann") == "" and receive("north") == ""
  })
}

test "a call that arrives after its own hang-up doesn't join the line" {
  with_relay(() => {
    expect send("ann", "HANGUP north 1") == "ENDED north 1 over"
    expect send("ann", "CALL north 1 routine 10") == "ENDED north 1 over"
  })
}

test "a call that could never be granted is refused" {
  with_relay(() => {
    expect send("ann", "CALL north 1 urgent 10") == "REFUSED not_allowed"
    expect send("ann", "CALL north 1 routine 61") == "REFUSED too_long"
    expect send("ann", "CALL north 1 routine 0") == "REFUSED malformed"
    expect send("ann", "CALL north 1 routine 60") == "WAITING north 1 1 unheard"
  })
}

test "a caller who's waiting quietly for a turn gets it again if the controller restarts" {
  with_relay(() => {
    wait_quietly_for_a_turn()
    _ = send("north", "CHECKIN 2 4700 0")
    expect receive("bo") == "TURN north 1 200000 30000"
  })
}

test "a caller who has just lost a turn to an urgent one isn't absent" {
  with_relay(() => {
    wait_quietly_for_a_turn()
    expect send("cy", "CALL north 1 urgent 70") == "TURN north 1 0 70000"
    expect receive("bo").starts_with("WAITING north 1 2 ")

    // He has the usual time in which to repeat his call, and no more.
    (silence, news) = each((99s, "TURN north 1 200000 30000"), (101s, "ENDED north 1 absent"))
    wait(silence)
    _ = send("north", "CHECKIN 2 4500 0")
    expect receive("bo") == news
  })
}
