// Power failures, and a disk that can't save.
import server/scenarios { set_disk_fault }
import ../main {
  ask, at, charge_left, done, drain, expect_no_try, expect_sleep, expect_try, expect_until, order,
  receive, restart, send, wait_into_waking, wait_until, wake, with_example, with_first_try,
  with_relay,
}

with scenarios

fn expect_refused_on_a_full_disk(sender: Str, words: Str) {
  set_disk_fault(:full)
  expect send(sender, words) == "REFUSED try_again"
  set_disk_fault(:ok)
}

test "a power failure loses neither the line nor the waking" {
  with_relay(() => {
    _ = send("ann", "CALL north 1 routine 30")
    wait_until(80s)
    restart()
    wait_until(2m)
    expect send("north", "CHECKIN 1 5000 0") == "SLEEP 1 30000 1650000"

    restart()
    wait_until(2m + 10s)
    expect send("ann", "CALL north 1 routine 30") == "TURN north 1 0 20000"
    expect send("ann", "SAY north 1 1 hello") == "REFUSED try_again"
    expect send("north", "CHECKIN 1 4980 10000") == "SLEEP 1 30000 1650000"
    expect send("ann", "SAY north 1 1 hello") == ""
    expect receive("north") == "HEAR 1 ann 1 1 hello"
    expect charge_left() == 4923
  })
}

test "nothing is granted that couldn't be saved" {
  with_relay(() => {
    _ = send("ann", "CALL north 1 routine 30")
    set_disk_fault(:full)
    expect send("north", "CHECKIN 1 5000 0") == "REFUSED try_again"
    expect receive("ann") == ""

    set_disk_fault(:ok)
    expect_sleep(send("north", "CHECKIN 1 5000 500"), 1, 30_500)
    expect receive("ann") == "TURN north 1 0 30000"
  })
}

test "a call keeps its place if the one that was to replace it couldn't be saved" {
  with_relay(() => {
    wait_until(3m)
    _ = send("cy", "CALL north 1 urgent 30")
    expect_refused_on_a_full_disk("cy", "CALL north 2 urgent 40")
    expect send("cy", "CALL north 1 urgent 30") == "WAITING north 1 1 unheard"
    _ = send("north", "CHECKIN 1 5000 0")
    expect receive("cy") == "TURN north 1 0 30000"
  })
}

test "a call gets its answers if the one that was to replace it couldn't be saved" {
  with_relay(() => {
    _ = send("ann", "CALL north 1 routine 30")
    _ = send("north", "CHECKIN 1 5000 0")
    expect receive("ann") == "TURN north 1 0 30000"
    expect_refused_on_a_full_disk("ann", "CALL north 2 routine 40")
    _ = send("ann", "SAY north 1 1 vent to 40")
    expect receive("north") == "HEAR 1 ann 1 1 vent to 40"
    _ = send("north", "REPLY ann 1 1 done")
    expect receive("ann") == "ANSWER north 1 1 done"
  })
}

test "a new call is refused for what it asks even on a full disk, and the earlier one stands" {
  with_relay(() => {
    _ = send("ann", "CALL north 1 routine 30")
    set_disk_fault(each(:ok, :full))
    _ = send("bo", "CALL north 1 routine 40")
    expect send("ann", "CALL north 2 routine 61") == "REFUSED too_long"
    set_disk_fault(:ok)
    _ = send("north", "CHECKIN 1 5000 0")
    expect receive("ann") == "TURN north 1 0 30000"
  })
}

test "an order isn't sent until it's saved that its turn has begun" {
  with_example(() => {
    _ = send("cy", "CALL north 1 routine 2")
    _ = send("bo", order("routine 3"))
    wake(1, 0s, 5000)
    set_disk_fault(:full)
    expect_until(2500ms, [])
    set_disk_fault(:ok)
    expect_until(6s, at([3000, 4000]))
  })
}

test "an expiry isn't told until it's saved, and is saved as soon as it can be" {
  with_example(() => {
    _ = send("cy", "CALL north 1 routine 4")
    _ = send("bo", order("routine 10", 1500ms))
    wake(1, 0s, 14_000)
    set_disk_fault(:full)
    expect_until(2s, [])
    expect ask("bo") == "REFUSED try_again"
    set_disk_fault(:ok)
    expect_until(20s, at([2500], "SLEEP 1 4000"))
    expect ask("bo") == "ENDED north 1 expired"
  })
}

test "a waking that's the first to save that an order went unanswered counts it, and tells of it" {
  with_first_try(scene: () => {
    set_disk_fault(:full)
    wait_into_waking(3s)
    expect ask("bo") == "REFUSED try_again"
    set_disk_fault(:ok)
    expect_try(2, 3700ms)
    expect drain("bo") == ["TURN north 1 0 2000"]
    expect_try(3, 8s)
    expect_no_try(4, 12s)
  })
}

test "an answer that can't be saved isn't told, and the order is sent again" {
  with_example(() => {
    _ = send("bo", order("routine 5"))
    wake(1, 0s, 5000)
    for name in ["north", "bo"] { _ = drain(name) }
    expect_refused_on_a_full_disk("north", "REPLY bo 1 1 vent at 40")
    expect drain("bo") == []
    expect_until(1300ms, at([1000]))
    wait_into_waking(1500ms)
    expect_sleep(send("north", "REPLY bo 1 1 vent at 40"), 1, 1500)
    expect drain("bo") == [done(1500ms)]
  })
}

test "whatever fails during a check-in, its repeat gets the same SLEEP and is charged once" {
  with_relay(() => {
    _ = send("ann", "CALL north 1 routine 30")
    first = simulate(() => send("north", "CHECKIN 1 5000 0"))

    // A reply may have been held up.
    _ = drain("north")
    second = send("north", "CHECKIN 1 4000 0")
    expect_sleep(second, 1, 30_000)
    if first.starts_with("SLEEP") {
      expect second == first and charge_left() == 4923
    } else {
      expect charge_left() is 4923 | 3923
    }
  })
}
