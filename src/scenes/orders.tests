// Orders: when they're sent, how they end, and which reply is their answer.
import server/scenarios { kill, move_clock, start, stored_rows, wait }
import ../main {
  Setup, ask, at, done, drain, example, expect_sleep, expect_until, order, receive, restart,
  restart_with, send, unix_ms, wait_into_waking, wake, with_example, with_first_waking,
}

with scenarios

const stricter = Setup { ..example, may_be_urgent: [], max_awake_seconds: 100 }

fn with_lost_turn(scene: fn()) {
  with_example(() => {
    _ = send("bo", order("routine 10"))
    wake(1, 0s, 10_000)
    expect_until(1300ms, at([0, 1000]))
    wait_into_waking(1500ms)
    expect send("ann", "CALL north 1 urgent 30") == "TURN north 1 0 8500"
    expect ask("bo").starts_with("WAITING north 1 1 ")
    wait_into_waking(4s)
    expect send("ann", "HANGUP north 1") == "ENDED north 1 over"
    expect_until(5m, at([4000], "SLEEP 1 4000"))
    scene()
  })
}

test "an order that expires gives up its place, and one that has already expired changes nothing" {
  with_example(() => {
    expect send("ann", order("urgent 100", -8s)) == "WAITING north 1 1 unheard"
    expect send("bo", "CALL north 1 routine 30") == "WAITING north 1 2 unheard"
    wait(3s)
    expect ask("ann") == "ENDED north 1 expired"
    expect send("ann", order("urgent 100", -8s)) == "ENDED north 1 expired"
    expect ask("bo") == "WAITING north 1 1 unheard"
    saved = stored_rows()
    expect send("bo", order("routine 5", -8s, number: 2)) == "REFUSED expired"
    expect send("bo", order("urgent 5", -8s, number: 2)) == "REFUSED not_allowed"
    expect send("bo", order("routine 121", -8s, number: 2)) == "REFUSED too_long"
    expect stored_rows() == saved
    wake(1, 0s, 30_000)
    expect drain("north") == [] and drain("bo") == ["TURN north 1 0 30000"]
  })
}

test "an order and a call with one number are repeats of each other" {
  with_example(() => {
    _ = send("ann", "CALL north 1 routine 10")
    _ = send("bo", "LEAVE north 1 routine 5 999999999999999 vent 40")
    expect send("ann", order("routine 1", -1h)) == "WAITING north 1 1 unheard"
    expect send("bo", "CALL north 1 routine 60") == "WAITING north 1 2 unheard"
    expect send("ann", "HANGUP north 1") == "ENDED north 1 over"
    expect send("bo", "HANGUP north 1") == "ENDED north 1 cancelled"
  })
}

test "an order's first ending stays, through its UNTIL, a restart and a step back of the clock" {
  with_example(() => {
    _ = send("bo", order("routine 5", -5s))
    why = each("cancelled", "expired")
    if why == "expired" { wait(6s) }
    expect send("bo", "HANGUP north 1") == "ENDED north 1 {why}"
    wait(6s)
    restart()
    move_clock(-1h)
    expect_sleep(send("north", "CHECKIN 1 19000000 0"), 1, 0)
    expect ask("bo") == "ENDED north 1 {why}" and drain("north") == []
  })
}

test "an order that the config forbids is ended, and is unconfirmed if its turn had begun" {
  with_example(() => {
    _ = send("ann", order("urgent 5"))
    _ = send("cy", order("urgent 5"))
    _ = send("bo", order("routine 120"))
    wake(1, 0s, 10_000)
    restart_with(stricter)
    expect ask("ann") == "ENDED north 1 unconfirmed" and ask("cy") == "ENDED north 1 not_allowed"
    expect drain("north") == ["HEAR 1 ann 1 1 vent 40"]
    expect_sleep(send("north", "CHECKIN 2 19000000 0"), 2, 0)
    expect ask("bo") == "ENDED north 1 too_long"
  })
}

test "a turn that passes while the relay is down has begun, unless it came after UNTIL" {
  with_example(() => {
    _ = send("cy", "CALL north 1 routine 4")
    (until, why) = each((4s, "expired"), (4s + 1ms, "unconfirmed"), (90s, "unconfirmed"))
    _ = send("bo", order("routine 10", until))
    wake(1, 0s, 14_000)
    kill()
    wait(each(6s, 1m))
    start([])
    wait_into_waking(2m)
    expect ask("bo") == "ENDED north 1 {why}" and drain("north") == []
    expect_sleep(send("north", "CHECKIN 2 19000000 0"), 2, 0)
  })
}

test "an order is sent as its turn begins and each second after, though nobody sends anything" {
  with_example(() => {
    _ = send("cy", "CALL north 1 routine 2")
    _ = send("bo", order("routine 3"))
    wake(1, 0s, 5000)
    expect drain("bo") == ["TURN north 1 2000 3000"]
    expect_until(3300ms, at([2000, 3000]))
    wait_into_waking(3500ms)
    expect send("bo", "SAY north 1 2 hello") == "TURN north 1 0 1500"
    expect_sleep(send("north", "CHECKIN 1 19000000 3550"), 1, 5000)
    expect_until(6s, at([4000]))
    expect send("bo", "ASK north 1").starts_with("WAITING north 1 1 ")

    // That turn stays over, even if the relay's clock is set back into it.
    if each(false, true) { restart() }
    move_clock(-3s)
    expect_sleep(send("north", "CHECKIN 1 19000000 6000"), 1, 5000)
    expect_until(10s, [])
    expect ask("bo").starts_with("WAITING north 1 1 ")
  })
}

test "an order that expires before its turn is never sent, and the controller sleeps sooner" {
  with_example(() => {
    _ = send("cy", "CALL north 1 routine 4")
    _ = send("bo", order("routine 10", 1500ms))
    wake(1, 0s, 14_000)
    expect_until(20s, at([1500], "SLEEP 1 4000"))
    expect ask("bo") == "ENDED north 1 expired"
  })
}

test "an order that expires in its turn is sent no more, and is unconfirmed" {
  with_example(() => {
    until_ms = each(1500, 2000)
    _ = send("bo", order("routine 10", Duration.from_ms(until_ms)))
    wake(1, 0s, 10_000)
    expect_until(20s, at([0, 1000]) + at([until_ms], "SLEEP 1 {until_ms}"))
    expect ask("bo") == "ENDED north 1 unconfirmed"
  })
}

test "an order that loses its turn is sent again at the next waking" {
  with_lost_turn(() => {
    expect_sleep(send("north", "CHECKIN 2 19000000 0"), 2, 10_000)
    expect receive("north") == "HEAR 2 bo 1 1 vent 40"
  })
}

test "an order that has lost a turn is unconfirmed, however it then ends" {
  with_lost_turn(() => {
    if each(false, true) { restart() }
    _ = match each(0..3) {
      0 => send("bo", "HANGUP north 1")
      1 => send("north", "CHECKIN 2 327000 0")
      else => {
        move_clock(24h)
        ""
      }
    }

    expect ask("bo") == "ENDED north 1 unconfirmed"
    restart()
    expect ask("bo") == "ENDED north 1 unconfirmed" and drain("north") == []
  })
}

test "an order that's interrupted is sent again as its turn goes on" {
  with_example(() => {
    _ = send("bo", order("routine 3"))
    _ = send("cy", "CALL north 1 routine 10")
    wake(1, 0s, 13_000)
    expect receive("north") == "HEAR 1 bo 1 1 vent 40"
    wait_into_waking(200ms)
    expect send("ann", "CALL north 1 urgent 5") == "TURN north 1 0 5000"
    expect_sleep(receive("north"), 1, 8000)
    if each(false, true) {
      wait_into_waking(600ms)
      _ = send("ann", "HANGUP north 1")
      expect_until(20s, at([600], "SLEEP 1 3400") + at([600, 1600, 2600]))
    } else {
      expect_until(20s, at([5200, 6200, 7200]))
    }
  })
}

test "after a restart, an order is sent once the controller's address is known" {
  with_example(() => {
    _ = send("cy", "CALL north 1 routine 2")
    _ = send("bo", order("routine 5"))
    wake(1, 0s, 7000)
    wait_into_waking(each(1s, 2500ms))
    restart()
    _ = drain("north")
    expect_until(4300ms, [])
    wait_into_waking(4500ms)
    expect_sleep(send("north", "CHECKIN 1 19000000 4500"), 1, 7000)
    expect_until(20s, at([4500, 5500, 6500]))
  })
}

test "an order is refused, ended and replaced as a call is" {
  with_example(() => {
    _ = send("bo", order("routine 5"))
    _ = send("ann", order("urgent 5", text: "shut vents"))
    wake(1, 0s, 5000, 300_000)
    expect_until(6s, at([0, 1000, 2000, 3000, 4000], "HEAR 1 ann 1 1 shut vents"))
    expect drain("bo") == ["ENDED north 1 battery"] and ask("bo") == "ENDED north 1 battery"
    _ = send("ann", "HANGUP north 1")
    expect send("bo", order("urgent 5", number: 2)) == "REFUSED not_allowed"
    expect send("bo", order("routine 121", number: 2)) == "REFUSED too_long"
    expect send("bo", "LEAVE north 2 routine 5 {unix_ms(24h)}") == "REFUSED malformed"
    expect send("bo", order("routine 5", number: 2)).starts_with("WAITING north 2 1 ")
    expect send("bo", "CALL north 3 routine 7").starts_with("WAITING north 3 1 ")
    expect ask("bo", 2) == "ENDED north 2 over"

    // The fresh battery has no shares until its second reading.
    expect_sleep(send("north", "CHECKIN 2 19000000 0"), 2, 0)
    expect_sleep(send("north", "CHECKIN 3 19000000 0"), 3, 7000)
    expect_until(20s, [])
  })
}

test "an order outlasts a restart and its caller's silence, and its first answer is kept" {
  with_example(() => {
    expect send("bo", order("routine 5")) == "WAITING north 1 1 unheard"
    restart()
    wait_into_waking(10m)
    expect send("cy", "CALL north 1 routine 20") == "WAITING north 1 2 unheard"
    wait_into_waking(11m)
    expect_sleep(send("north", "CHECKIN 1 19000000 0"), 1, 25_000)
    expect receive("north") == "HEAR 1 bo 1 1 vent 40"
      and receive("cy") == "TURN north 1 5000 20000"
    wait_into_waking(11m + 500ms)
    expect_sleep(send("north", "REPLY bo 1 1 vent at 40"), 1, 20_500)
    expect drain("cy") == ["TURN north 1 0 20000"]
    expect send("north", "REPLY bo 1 1 vent stuck") == ""
    expect_until(12m, [])
    restart()
    for request in ["ASK north 1", order("routine 5"), "HANGUP north 1", "SAY north 1 1 hello"] {
      expect send("bo", request) == done(11m + 500ms)
    }

    _ = send("bo", each("CALL north 2 routine 5", order("routine 5", number: 2), "HANGUP north 2"))
    expect ask("bo") == "ENDED north 1 over"
  })
}

test "a late answer counts, but not an early one, or one with another sequence" {
  with_example(() => {
    _ = send("cy", "CALL north 1 routine 2")
    _ = send("bo", order("routine 3"))
    wake(1, 0s, 5000)
    expect drain("bo") == ["TURN north 1 2000 3000"]
    wait_into_waking(1s)
    expect send("north", "REPLY bo 1 1 too soon") == ""
    expect_until(2300ms, at([2000]))
    expect send("north", "REPLY bo 1 2 something else") == ""
    expect_until(6s, at([3000, 4000]))
    expect drain("bo") == [] and ask("bo").starts_with("WAITING north 1 1 ")
    wait_into_waking(7s)
    for _ in 0..2 { expect send("north", "REPLY bo 1 1 vent at 40") == "" }
    expect drain("bo") == [done(7s)] and ask("bo") == done(7s)
  })
}

test "a late answer takes an order that lost its turn out of the line, or outdoes its hang-up" {
  with_lost_turn(() => {
    if each(false, true) {
      expect send("bo", "HANGUP north 1") == "ENDED north 1 unconfirmed"
    }

    wait_into_waking(6m)
    _ = send("north", "REPLY bo 1 1 vent at 40")
    expect drain("bo") == [done(6m)]
    expect_sleep(send("north", "CHECKIN 2 19000000 0"), 2, 0)
  })
}

test "a reply to an order that never began, or that has been replaced, reaches nobody" {
  with_lost_turn(() => {
    _ = send("cy", order("routine 5"))
    expect send("cy", "HANGUP north 1") == "ENDED north 1 cancelled"
    _ = send("bo", each("CALL north 2 routine 5", order("routine 5", number: 2), "HANGUP north 2"))
    if each(false, true) {
      restart()
      expect send("bo", order("routine 10")) == "ENDED north 1 over"
    }

    saved = stored_rows()
    for caller in ["bo", "cy"] {
      expect send("north", "REPLY {caller} 1 1 vent at 40") == "" and drain(caller) == []
    }

    expect stored_rows() == saved
  })
}

test "an urgent order cuts in, and its answer hands its time to an urgent call" {
  with_first_waking([("bo", "routine 60")], 60_000, scene: () => {
    expect receive("bo") == "TURN north 1 0 60000"
    wait_into_waking(2s)
    expect send("ann", order("urgent 5", text: "shut vents")) == "TURN north 1 0 5000"
    expect_until(2300ms, at([2000], "SLEEP 1 7000") + at([2000], "HEAR 1 ann 1 1 shut vents"))
    expect receive("bo").starts_with("WAITING north 1 1 ")
    wait_into_waking(3s)
    expect send("cy", "CALL north 1 urgent 20").starts_with("WAITING north 1 1 ")
    wait_into_waking(4s)
    heard = [send("north", "REPLY ann 1 1 shut")] + drain("north")
    expect heard.all(words => words == "HEAR 1 ann 1 1 shut vents")
    expect drain("ann") == [done(4s, "shut")] and drain("cy") == ["TURN north 1 0 3000"]
    expect_until(10s, [])
    expect_sleep(send("north", "CHECKIN 1 19000000 10000"), 1, 7000)
  })
}

test "a repeated order isn't refused for being too long for a new config" {
  with_example(() => {
    _ = send("bo", order("routine 120"))
    wake(1, 0s, 120_000)
    restart_with(stricter)
    for name in ["north", "bo"] { _ = drain(name) }
    wait_into_waking(1s)
    expect send("bo", order("routine 120")) == "TURN north 1 0 119000"
    wait_into_waking(2s)
    _ = send("north", "REPLY bo 1 1 vent at 40")
    expect drain("bo") == [done(2s)] and send("bo", order("routine 120")) == done(2s)
    expect send("bo", "CALL north 2 routine 120") == "REFUSED too_long"
    expect send("bo", "CALL north 0 urgent 120") == "ENDED north 0 over"
  })
}

test "a repeat isn't refused for what it asks, or because its caller may no longer be urgent" {
  with_example(() => {
    _ = send("ann", order("urgent 2"))
    wake(1, 0s, 2000)
    wait_into_waking(500ms)
    _ = send("north", "REPLY ann 1 1 vent at 40")
    for seconds in [5, 500] {
      expect send("cy", "CALL north 1 urgent {seconds}").starts_with("WAITING north 1 1 ")
    }

    restart_with(stricter)
    _ = drain("ann")
    expect send("ann", order("urgent 2")) == done(500ms)
    expect send("cy", "CALL north 1 urgent 5") == "ENDED north 1 not_allowed"
    expect send("cy", "CALL north 2 urgent 5") == "REFUSED not_allowed"
  })
}

test "an order that an ASK has overtaken is still sent, unlike one that a hang-up has" {
  with_example(() => {
    expect ask("bo") == "ENDED north 1 over"
    expect send("bo", order("routine 5")) == "WAITING north 1 1 unheard"
    for request in ["HANGUP north 1", order("routine 5")] {
      expect send("cy", request) == "ENDED north 1 over"
    }

    wake(1, 0s, 5000)
    expect receive("north") == "HEAR 1 bo 1 1 vent 40"
  })
}

test "one reading of 0 ends even an urgent order, and puts the controller to sleep for a day" {
  with_example(() => {
    _ = send("ann", order("urgent 5"))
    expect send("north", "CHECKIN 1 0 0").strip_prefix("SLEEP 1 0 ")?.to_int() is some(ms)
      and 85_500_000 <= ms <= 87_300_000
    expect receive("ann") == "ENDED north 1 battery"
    expect_sleep(send("north", "CHECKIN 2 19000000 0"), 2, 0)
    expect_until(10s, [])
    expect ask("ann") == "ENDED north 1 battery"
  })
}
