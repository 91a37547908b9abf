// Orders that go unanswered, and are tried again.
import server/scenarios { kill, move_clock, start, wait }
import ../main {
  ask, at, done, drain, expect_no_try, expect_place, expect_sleep, expect_try, expect_until, order,
  receive, restart, send, wait_into_waking, wake, with_example, with_first_try,
}

with scenarios

test "an unanswered order waits again, and is sent at the next waking until it's answered" {
  with_first_try(scene: () => {
    expect_until(2800ms, at([0, 1000]))
    expect drain("bo") == ["TURN north 1 0 2000"]
    expect_place("bo", 1)
    expect_try(2, 4s)
    wait_into_waking(4500ms)
    expect_sleep(send("north", "REPLY bo 1 1 vent at 40"), 2, 500)
    expect drain("bo") == ["TURN north 1 0 2000", done(4500ms)]
    expect_no_try(3, 7s)
  })
}

test "an order has three full turns, counting one that runs out while the relay is down" {
  with_first_try(scene: () => {
    expect_try(2, 4s)
    wait_into_waking(5s)
    kill()
    wait_into_waking(7s)
    start([])
    _ = drain("bo")
    wait_into_waking(7500ms)
    expect send("bo", order("routine 2")).starts_with("WAITING north 1 1 ")
    expect_try(3, 8s)
    wait_into_waking(11s)
    expect ask("bo") == "ENDED north 1 unconfirmed"
    expect_no_try(4, 12s)
    wait_into_waking(13s)
    _ = send("north", "REPLY bo 1 1 vent at 40")
    expect drain("bo") == [done(13s)]
  })
}

test "an order gets no fourth turn, even if the relay restarts with its clock back in the third" {
  with_first_try(scene: () => {
    for waking in [2, 3] {
      expect_try(waking, 4s * (waking - 1))
      restart()
    }

    wait_into_waking(11s)
    restart()
    move_clock(-2500ms)
    expect_sleep(send("north", "CHECKIN 3 19000000 3000"), 3, 2000)
    expect_sleep(send("north", "CHECKIN 4 19000000 0"), 4, 0)
    expect_until(20s, [])
    expect ask("bo") == "ENDED north 1 unconfirmed"
  })
}

test "an unanswered order goes behind those who called in its turn, and ahead of later callers" {
  with_first_try(scene: () => {
    wait_into_waking(1s)
    expect send("cy", "CALL north 1 routine 20").starts_with("WAITING north 1 1 ")
    if each(false, true) {
      kill()
      wait_into_waking(2500ms)
      start([])
    }

    wait_into_waking(3s)
    expect send("ann", "CALL north 1 routine 10").starts_with("WAITING north 1 3 ")
    _ = drain("bo")
    expect send("bo", order("routine 2")).starts_with("WAITING north 1 2 ")
    wake(2, 4s, 32_000)
    expect drain("bo") == ["TURN north 1 20000 2000"]
  })
}

test "between its turns, an answer, a hang-up, its UNTIL or a weak battery ends an order" {
  cause = each("answer", "hang-up", "until", "battery")
  with_first_try(if cause == "until" { 3s } else { 24h }, () => {
    wait_into_waking(3s)
    if cause == "answer" { _ = send("north", "REPLY bo 1 1 vent at 40") }
    if cause == "hang-up" { _ = send("bo", "HANGUP north 1") }
    expect_no_try(2, 4s, if cause == "battery" { 300_000 } else { 19_000_000 })
    expect ask("bo") == if cause == "answer" { done(3s) } else { "ENDED north 1 unconfirmed" }
    expect_no_try(3, 8s)
  })
}

test "each try counts against the routine shares, even after a turn that was lost" {
  with_example(() => {
    _ = send("bo", order("routine 30"))
    wake(1, 0s, 30_000, 447_600)
    if each(false, true) {
      expect send("ann", "CALL north 1 urgent 10") == "TURN north 1 0 10000"
      _ = send("ann", "HANGUP north 1")
      wake(2, 700ms, 30_000, 447_600)
    }

    // That turn is either cut off or runs out.
    expect_no_try(3, each(1500ms, 32s), 447_600)
    expect_place("bo", 1)
  })
}

test "a turn that's cut off by a new waking is one of the three, even across restarts" {
  has_restarts = each(false, true)
  second_at = each(500ms, 3s)
  with_first_try(scene: () => {
    for (waking, time) in [(2, second_at), (3, second_at + 600ms)] {
      if has_restarts { restart() }
      expect_try(waking, time)
    }

    if has_restarts { restart() }
    expect_no_try(4, second_at + 1200ms)
    expect ask("bo") == "ENDED north 1 unconfirmed"
  })
}

test "an order that restarts its controller goes to the back of the line, and is sent three times" {
  with_example(() => {
    for caller in ["bo", "cy"] { _ = send(caller, order("routine 5")) }
    wake(1, 0s, 10_000)
    expect receive("north") == "HEAR 1 bo 1 1 vent 40"
    wake(2, 500ms, 10_000)
    expect receive("north") == "HEAR 2 cy 1 1 vent 40"
    wait_into_waking(600ms)
    expect_sleep(send("north", "REPLY cy 1 1 vent at 40"), 2, 5100)
    expect receive("north") == "HEAR 2 bo 1 1 vent 40"
    wake(3, 1s, 5000)
    expect receive("north") == "HEAR 3 bo 1 1 vent 40"
    expect_no_try(4, 1500ms)
    expect drain("bo").last() == "ENDED north 1 unconfirmed"
    expect ask("bo") == "ENDED north 1 unconfirmed" and ask("cy") == done(600ms)
  })
}

test "a new waking doesn't count a live call's turn, or an order's that's yet to start" {
  with_example(() => {
    _ = send("cy", "CALL north 1 routine 5")
    _ = send("bo", order("routine 5"))
    for waking in 1..=5 {
      wake(waking, 500ms * (waking - 1), 10_000)
      expect receive("cy") == "TURN north 1 0 5000" and receive("bo") == "TURN north 1 5000 5000"
    }

    expect send("bo", "HANGUP north 1") == "ENDED north 1 cancelled"
  })
}

test "a new waking doesn't count an order's turn that's short, or that an urgent call has paused" {
  with_example(() => {
    is_short = each(true, false)
    if not is_short { _ = send("cy", order("routine 5")) }
    _ = send("bo", "CALL north 1 routine 3")
    wake(1, 0s, if is_short { 3000 } else { 8000 })
    wait_into_waking(100ms)
    if is_short {
      expect send("cy", order("urgent 5")) == "TURN north 1 0 2900"
    } else {
      expect send("ann", "CALL north 1 urgent 1") == "TURN north 1 0 1000"
    }

    // It still has all three.
    for waking in 2..=5 {
      wait_into_waking(500ms + 10s * (waking - 2))
      _ = drain("north")
      _ = send("north", "CHECKIN {waking} 19000000 0")
      wait(1s)
      expect drain("north").has("HEAR {waking} cy 1 1 vent 40") == (waking < 5)
    }
  })
}

test "orders whose turns pass unseen while the relay is down wait again in the same order" {
  with_example(() => {
    _ = send("cy", "CALL north 1 routine 2")
    for caller in ["bo", "ann"] { _ = send(caller, order("routine 2")) }
    wake(1, 0s, 6000)
    kill()
    wait_into_waking(7s)
    start([])
    expect_place("bo", 1)
    expect_place("ann", 2)
    expect ask("cy") == "ENDED north 1 over"
    expect send("ann", "HANGUP north 1") == "ENDED north 1 unconfirmed"
  })
}

test "an urgent order is tried again from the reserve, and a live call isn't" {
  with_example(() => {
    is_order = each(true, false)
    _ = send("ann", if is_order { order("urgent 2") } else { "CALL north 1 urgent 2" })
    wake(1, 0s, 2000, 300_000)
    wait_into_waking(3s)
    if is_order { expect_place("ann", 1) } else { expect ask("ann") == "ENDED north 1 over" }
    wake(2, 4s, if is_order { 2000 } else { 0 }, 300_000)
    expect receive("north") == if is_order { "HEAR 2 ann 1 1 vent 40" } else { "" }
  })
}

test "an unanswered urgent order gets none of the time that's given up later in its waking" {
  with_example(() => {
    _ = send("ann", order("urgent 2"))
    _ = send("cy", "CALL north 1 urgent 20")
    wake(1, 0s, 22_000)
    expect_until(2800ms, at([0, 1000], "HEAR 1 ann 1 1 vent 40"))
    wait_into_waking(3s)
    _ = send("cy", "HANGUP north 1")
    expect_until(30s, at([3000], "SLEEP 1 3000"))
    expect_place("ann", 1)
  })
}

test "routine turns give way to an unanswered urgent order, until it has had its three" {
  with_example(() => {
    _ = send("bo", "CALL north 1 routine 20")
    _ = send("ann", order("urgent 2"))
    for waking in [1, 2] {
      start_ms = (waking - 1) * 4000
      wake(waking, Duration.from_ms(start_ms), 22_000)
      expect receive("north") == "HEAR {waking} ann 1 1 vent 40"
      expect drain("bo") == ["TURN north 1 2000 20000"]
      expect_until(
        Duration.from_ms(start_ms + 2500),
        at([start_ms + 1000], "HEAR {waking} ann 1 1 vent 40")
          + at([start_ms + 2000], "SLEEP {waking} 2000"),
      )
      expect receive("bo").starts_with("WAITING north 1 2 ")
      expect send("bo", "SAY north 1 1 hello").starts_with("WAITING north 1 2 ")
      expect_place("ann", 1)
    }

    wake(3, 8s, 22_000)
    wait_into_waking(11s)
    _ = drain("north")
    _ = send("bo", "SAY north 1 1 hello")
    expect drain("north") == ["HEAR 3 bo 1 1 hello"] and ask("ann") == "ENDED north 1 unconfirmed"
  })
}

test "a routine order that gives way to an unanswered urgent one hasn't begun" {
  with_example(() => {
    _ = send("bo", order("routine 5"))
    _ = send("ann", order("urgent 1"))
    wake(1, 0s, 6000)
    expect_until(10s, at([0], "HEAR 1 ann 1 1 vent 40") + at([1000], "SLEEP 1 1000"))
    expect_place("bo", 2)
    expect send("bo", "HANGUP north 1") == "ENDED north 1 cancelled"
  })
}

test "a caller who gives way to an unanswered urgent order has 100 seconds again" {
  with_example(() => {
    _ = send("bo", "CALL north 1 routine 10")
    _ = send("ann", order("urgent 110"))
    wake(1, 0s, 120_000)
    (silence, news) =
      each((100s, "TURN north 1 110000 10000"), (100s + 1ms, "ENDED north 1 absent"))
    wait_into_waking(2m)
    _ = drain("bo")
    wait_into_waking(110s + silence)
    _ = send("north", "CHECKIN 2 19000000 0")
    expect drain("bo") == [news]
  })
}

test "if the relay was down, only the routine turns that are left give way to an urgent order" {
  with_example(() => {
    _ = send("bo", "CALL north 1 routine 2")
    _ = send("cy", "CALL north 1 routine 20")
    _ = send("ann", order("urgent 2"))
    wake(1, 0s, 24_000)
    kill()
    wait_into_waking(5s)
    start([])
    expect ask("bo") == "ENDED north 1 over"
    expect_place("ann", 1)
    expect_place("cy", 2)
  })
}

test "an order is tried again even after a newer one has been carried out" {
  with_example(() => {
    _ = send("ann", order("routine 1"))
    _ = send("bo", order("routine 5", text: "vent 0"))
    wake(1, 0s, 6000)
    wait_into_waking(1500ms)
    _ = send("north", "REPLY bo 1 1 vent at 0")
    expect drain("bo") == ["TURN north 1 1000 5000", done(1500ms, "vent at 0")]
    wake(2, 3s, 1000)
    expect receive("north") == "HEAR 2 ann 1 1 vent 40" and drain("bo") == []
  })
}
