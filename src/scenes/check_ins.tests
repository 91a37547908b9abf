// A controller's check-ins, and what the relay makes of its clock and its battery's readings.
import server/scenarios { stored_rows }
import ../main {
  expect_place, expect_sleep, restart, send, wait_until, with_example, with_first_waking,
  with_relay,
}

with scenarios

test "a controller that checks in is told to sleep, and a late copy is known for one" {
  with_relay(() => {
    expect send("north", "CHECKIN 1 5000 70") == "SLEEP 1 70 1800000"
    expect send("north", "CHECKIN 1 5000 570") == "SLEEP 1 70 1800000"
    wait_until(29m)
    expect send("north", "CHECKIN 2 4990 1740070") == "SLEEP 2 1740070 1860000"
    expect send("north", "CHECKIN 1 5000 70") == "STALE 1 2"
    expect send("north", "CHECKIN 3 -1 0") == "REFUSED malformed"
  })
}

test "a slow clock is told a shorter sleep, even after it misses a check-in or is reset" {
  with_relay(() => {
    expect send("north", "CHECKIN 1 5000 0") == "SLEEP 1 0 1800000"
    wait_until(1h)
    expect send("north", "CHECKIN 3 4980 3420000") == "SLEEP 3 3420000 1710000"
    wait_until(90m)
    expect send("north", "CHECKIN 4 9000 0") == "SLEEP 4 0 1710000"
  })
}

test "a caller can ask when a shed will wake, and what its battery can afford" {
  with_relay(() => {
    expect send("ann", "STATUS south") == "REFUSED no_such_shed"
    expect send("ann", "STATUS north") == "SHED north unheard"
    wait_until(30m)
    _ = send("north", "CHECKIN 1 1000 0")
    wait_until(40m)
    expect send("ann", "STATUS north")
      == "SHED north wakes_in_ms=1200000 missed=0 drift_ppm=unknown"
        + " charge=990 urgent_seconds=360 routine_seconds=306"
    wait_until(1h)
    _ = send("north", "CHECKIN 2 990 1818000")
    wait_until(110m)
    expect send("ann", "STATUS north").contains("wakes_in_ms=582178 missed=1 drift_ppm=10000")
  })
}

test "one wild reading doesn't release a tight battery's shares" {
  with_first_waking([("bo", "routine 120")], 0, 447_600, () => {
    for waking in 2..=50 {
      charge = if waking == 2 { 4_294_967_295 } else { 447_600 }
      expect_sleep(send("north", "CHECKIN {waking} {charge} 0"), waking, 0)
    }

    expect_place("bo", 1)
  })
}

test "a fresh battery's shares are released from its second reading, even across a restart" {
  with_first_waking([("bo", "routine 120")], 0, 447_600, () => {
    expect_sleep(send("north", "CHECKIN 1 {each(447_600, 19_000_000)} 0"), 1, 0)
    restart()
    expect_sleep(send("north", "CHECKIN 2 19000000 0"), 2, 0)
    expect_sleep(send("north", "CHECKIN 3 19000000 0"), 3, 120_000)
  })
}

test "an urgent caller can use a fresh battery at once" {
  with_first_waking([("bo", "routine 120")], 0, 250_000, () => {
    _ = send("ann", "CALL north 1 urgent 120")
    expect_sleep(send("north", "CHECKIN 2 19000000 0"), 2, 120_000)
  })
}

test "a check-in whose clock has gone back by over a minute is stale, even after a restart" {
  with_example(() => {
    first = send("north", "CHECKIN 2 19000000 864000000")
    expect_sleep(first, 2, 864_000_000)
    saved = stored_rows()
    for clock in [40, 863_939_999] {
      expect send("north", "CHECKIN 2 19000000 {clock}") == "STALE 2 2"
    }

    expect send("north", "CHECKIN 2 19000000 863940000") == first

    // The minute is counted from the first copy, and not from a later one.
    for clock in [864_100_000, 863_940_000] {
      expect send("north", "CHECKIN 2 19000000 {clock}") == first
    }

    restart()
    expect send("north", "CHECKIN 2 19000000 40") == "STALE 2 2" and stored_rows() == saved
    expect_sleep(send("north", "CHECKIN 3 19000000 90"), 3, 90)
  })
}
