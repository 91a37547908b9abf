// Urgent calls that come during a waking, short turns, and time that's given up.
import server/scenarios
import ../main {
  drain, example, expect_sleep, receive, restart_with, send, wait_into_waking, wait_until,
  with_first_waking, with_relay,
}

with scenarios

fn with_short_turn(scene: fn()) {
  with_first_waking([("bo", "routine 6")], 6000, scene: () => {
    expect receive("bo") == "TURN north 1 0 6000"
    wait_into_waking(2s)
    expect send("ann", "CALL north 1 urgent 30") == "TURN north 1 0 4000"
    expect receive("bo").starts_with("WAITING north 1 1 ")
    wait_into_waking(3s)
    scene()
  })
}

test "everyone is told when an urgent caller cuts in" {
  with_relay(() => {
    _ = send("ann", "CALL north 1 routine 60")
    wait_until(1m)
    _ = send("north", "CHECKIN 1 5000 0")
    expect receive("ann") == "TURN north 1 0 60000"
    wait_until(1m + 10s)
    expect send("cy", "CALL north 1 urgent 20") == "TURN north 1 0 20000"
    expect receive("ann").starts_with("WAITING north 1 1 ")
    expect receive("north") == "SLEEP 1 30000 1710000"
  })
}

test "an urgent call takes what's left of a routine turn, though that's less than it asked for" {
  with_first_waking([("bo", "routine 120")], 120_000, scene: () => {
    expect receive("bo") == "TURN north 1 0 120000"
    wait_into_waking(2s)
    expect send("ann", "CALL north 1 urgent 120") == "TURN north 1 0 118000"
    expect receive("bo").starts_with("WAITING north 1 1 ")
    expect send("bo", "SAY north 1 1 vent 10").starts_with("WAITING north 1 1 ")
    expect send("ann", "SAY north 1 1 vent 40") == ""
    expect receive("north") == "HEAR 1 ann 1 1 vent 40" and receive("north") == ""
    expect_sleep(send("north", "CHECKIN 1 19000000 3000"), 1, 120_000)
  })
}

test "a caller whose short turn runs out waits in the old place, for the full time" {
  with_short_turn(() => {
    if each(false, true) { restart_with(example) }
    wait_into_waking(7s)
    expect send("ann", "CALL north 1 urgent 30").starts_with("WAITING north 1 1 ")
    expect send("bo", "CALL north 1 routine 6").starts_with("WAITING north 1 2 ")
    expect_sleep(send("north", "CHECKIN 2 19000000 0"), 2, 36_000)
    expect receive("ann") == "TURN north 1 0 30000" and receive("bo") == "TURN north 1 30000 6000"
  })
}

test "a hang-up ends a call that has had a short turn" {
  with_short_turn(() => {
    wait_into_waking(each(3s, 7s))
    expect send("ann", "HANGUP north 1") == "ENDED north 1 over"
    _ = drain("north")
    expect_sleep(send("north", "CHECKIN 2 19000000 0"), 2, 6000)
    expect receive("bo") == "TURN north 1 0 6000" and receive("ann") == ""
  })
}

test "silence counts from when a short turn runs out" {
  with_short_turn(() => {
    wait_into_waking(50s)
    if each(false, true) { _ = send("bo", "CALL north 2 routine 6") }
    (silence, news) = each((100s, "TURN north 1 0 30000"), (100s + 1ms, "ENDED north 1 absent"))
    wait_into_waking(6s + silence)
    _ = send("north", "CHECKIN 2 19000000 0")
    expect receive("ann") == news
  })
}

test "the time that a hang-up frees goes to a waiting urgent call" {
  (seconds, lasts, sleeps_at) = each((60, 60_000, 62_000), (120, 98_000, 100_000))
  with_first_waking([("cy", "urgent 100"), ("ann", "urgent {seconds}")], 100_000, scene: () => {
    expect receive("cy") == "TURN north 1 0 100000"
    expect receive("ann").starts_with("WAITING north 1 1 ")
    wait_into_waking(2s)
    expect send("cy", "HANGUP north 1") == "ENDED north 1 over"
    expect receive("ann") == "TURN north 1 0 {lasts}"
    if sleeps_at < 100_000 { expect_sleep(receive("north"), 1, sleeps_at) }
    expect receive("north") == ""
    expect_sleep(send("north", "CHECKIN 1 19000000 3000"), 1, sleeps_at)
  })
}

test "the time that a hang-up frees makes up a short turn, and isn't given to a routine caller" {
  with_first_waking([("cy", "urgent 50"), ("bo", "routine 20")], 70_000, scene: () => {
    for caller in ["cy", "bo"] { expect receive(caller).starts_with("TURN") }
    wait_into_waking(2s)
    expect send("ann", "CALL north 1 urgent 60") == "TURN north 1 48000 20000"
    expect receive("bo").starts_with("WAITING north 1 1 ")
    wait_into_waking(4s)
    expect send("cy", "HANGUP north 1") == "ENDED north 1 over"
    expect receive("ann") == "TURN north 1 0 60000"
    expect_sleep(receive("north"), 1, 64_000)
    expect send("bo", "CALL north 1 routine 20").starts_with("WAITING north 1 1 ")
    wait_into_waking(64s)
    expect send("ann", "CALL north 1 urgent 60") == "ENDED north 1 over"
  })
}

test "a routine caller who lost a turn doesn't wait for shares again, but needs spare charge" {
  with_first_waking([("bo", "routine 30")], 30_000, 447_600, () => {
    expect receive("bo") == "TURN north 1 0 30000"
    expect send("ann", "CALL north 1 urgent 10") == "TURN north 1 0 10000"
    expect receive("bo").starts_with("WAITING north 1 1 ")
    expect send("ann", "HANGUP north 1") == "ENDED north 1 over"
    (charge, news) = each((447_600, "TURN north 1 0 30000"), (328_000, "ENDED north 1 battery"))
    _ = send("north", "CHECKIN 2 {charge} 0")
    expect receive("bo") == news
  })
}
