// Starting and stopping the relay, and what a new config does to the saved calls.
import server/scenarios { checkpoint, kill, move_clock, power_loss, send_sigterm, start }
import ../main {
  Setup, ask, charge_left, example, expect_no_try, expect_sleep, key_of, opening, order, receive,
  restart_with, send, two_sheds, wait_until, wake, with_example, with_relay, write_config,
}

with scenarios

const nobody_urgent = Setup { ..two_sheds, may_be_urgent: [] }

test "a waiting urgent call is ended when its caller may no longer be urgent" {
  with_relay(() => {
    _ = send("ann", "CALL north 1 routine 10")
    _ = send("cy", "CALL north 1 urgent 30")
    restart_with(nobody_urgent)
    expect send("cy", "CALL north 1 urgent 30") == "ENDED north 1 not_allowed"
    expect send("ann", "CALL north 1 routine 10") == "WAITING north 1 1 unheard"

    // This pays for the check-ins and the reserve, and nothing more.
    expect_sleep(send("north", "CHECKIN 1 330 0"), 1, 0)
    expect charge_left() == 320
    expect send("cy", "SAY north 1 1 hello") == "ENDED north 1 not_allowed"
    expect send("cy", "CALL north 2 routine 30").starts_with("WAITING north 2 1 ")
  })
}

test "an urgent turn that's under way is ended too, and the next one moves up" {
  with_relay(() => {
    _ = send("ann", "CALL north 1 routine 10")
    _ = send("cy", "CALL north 1 urgent 50")
    wait_until(1m)
    expect_sleep(send("north", "CHECKIN 1 5000 0"), 1, 60_000)
    for caller in ["ann", "cy"] { expect receive(caller).starts_with("TURN") }
    wait_until(1m + 5s)
    restart_with(nobody_urgent)

    // Ann's ten seconds began during the restart, which itself takes a few milliseconds.
    restart_ms = checkpoint().at - (opening + 1m + 5s).ms()
    sleep = send("north", "CHECKIN 1 5000 5000")
    expect sleep.words().list() is ["SLEEP", "1", from, _]
      and from.to_int() is some(ms)
      and 15_000 <= ms <= 15_000 + restart_ms
    expect send("cy", "SAY north 1 1 hello") == "ENDED north 1 not_allowed"
    expect send("ann", "SAY north 1 1 hello") == ""
    expect receive("north") == "HEAR 1 ann 1 1 hello"
  })
}

test "a caller who's taken out of the config gets no turn" {
  with_relay(() => {
    _ = send("ann", "CALL north 1 routine 10")
    _ = send("cy", "CALL north 1 urgent 20")
    restart_with(Setup { ..two_sheds, callers: ["flo", "bo", "cy", "di", "ed"] })
    expect_sleep(send("north", "CHECKIN 1 5000 0"), 1, 20_000)
    expect send("ann", "SAY north 1 1 hello") == "" and receive("north") == ""
  })
}

test "whatever fails as the relay starts, it answers nobody until every shed's endings are saved" {
  with_relay(() => {
    for shed in ["north", "west"] { _ = send("cy", "CALL {shed} 1 urgent 30") }
    kill()
    write_config(nobody_urgent)
    reply = simulate(() => {
      start([])
      send("ann", "STATUS north")
    })

    // If it has answered, the old config can't bring the calls back.
    power_loss()
    if reply != "" { write_config(two_sheds) }
    start([])
    for shed in ["north", "west"] {
      expect send("cy", "ASK {shed} 1") == "ENDED {shed} 1 not_allowed"
    }
  })
}

test "the grower is warned of a season that's already over" {
  with_relay(() => {
    since = checkpoint()
    kill()
    start([])
    expect not since.was_logged("storage has ended")
    kill()
    move_clock(24h)
    start([])
    expect since.was_logged("storage has ended")
  })
}

test "the relay won't start if two names share a key, and names both without showing it" {
  (one, other) = each(("north", "bo"), ("ann", "ed"), ("north", "west"))
  with_relay(() => {
    kill()
    write_config(two_sheds.with_key(other, key_of(one)))
    since = checkpoint()
    start([])
    expect since.exit_codes() == [2] and not since.was_logged("listening")
    expect since.was_logged("both {one} and {other}") and not since.was_logged("secret")
  })
}

test "a shutdown is prompt" {
  with_relay(() => {
    since = checkpoint()
    send_sigterm()
    expect since.exit_codes() == [0] and checkpoint().at - since.at < 1000
  })
}

test "even a repeat is refused while its shed is out of the config, but its order is kept" {
  with_example(() => {
    _ = send("bo", order("routine 5"))
    restart_with(Setup { ..example, sheds: ["south"] })
    for request in [order("routine 5"), "ASK north 1"] {
      expect send("bo", request) == "REFUSED no_such_shed"
    }

    expect send("north", "CHECKIN 1 19000000 0") == ""
    restart_with(example)
    expect ask("bo") == "WAITING north 1 1 unheard"
    wake(1, 0s, 5000)
    expect receive("north") == "HEAR 1 bo 1 1 vent 40"
  })
}

test "a new key doesn't cancel an order that the old one left" {
  with_example(() => {
    _ = send("bo", order("routine 5"))
    restart_with(example.with_key("bo", "a new secret key for bo"))
    expect ask("bo") == ""
    wake(1, 0s, 5000)
    expect receive("north") == "HEAR 1 bo 1 1 vent 40"
  })
}

test "a restart without its caller ends an order for good" {
  with_example(() => {
    _ = send("bo", order("routine 5"))
    restart_with(Setup { ..example, callers: ["ann", "cy"] })
    restart_with(example)
    expect ask("bo") == "ENDED north 1 not_allowed"
    expect_no_try(1, 0s)
  })
}
