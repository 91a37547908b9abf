// Requests that arrive together, or while an earlier one is still on its way to the disk.
import tasks
import server/scenarios { move_clock, set_disk_fault, udp_connect_to, wait }
import ../main {
  ask, at, charge_left, drain, expect_no_try, expect_try, expect_until, order, receive, restart,
  send, send_from, wait_into_waking, wake, with_example, with_first_try, with_relay,
}

with scenarios

test "a repeat isn't refused while its first copy is still on its way to the disk" {
  with_example(() => {
    wait_into_waking(0s)
    set_disk_fault(:slow(1s))
    expect send("bo", order("routine 5", 50ms)) == ""
    repeat = each(order("routine 5", 50ms), order("routine 500"), order("urgent 5"))
    expect send("bo", repeat) == ""
    wait(5s)
    expect drain("bo").sorted() == ["ENDED north 1 expired", "WAITING north 1 1 unheard"]
  })
}

test "an order isn't sent while its hang-up is on its way to the disk" {
  with_example(() => {
    _ = send("cy", "CALL north 1 routine 2")
    _ = send("bo", order("routine 3"))
    wake(1, 0s, 5000)
    _ = drain("bo")
    wait_into_waking(1900ms)
    set_disk_fault(:slow(1s))
    _ = send("bo", "HANGUP north 1")
    expect_until(6s, at([2900], "SLEEP 1 2000"))
    expect drain("bo") == ["ENDED north 1 cancelled"]
  })
}

test "whatever fails or races as an order's turn begins, it's never both heard and called off" {
  set_time_limit(120s)
  with_example(() => {
    _ = send("cy", "CALL north 1 routine 2")
    _ = send("bo", order("routine 3", each(2s, 2s + 5ms, 24h)))
    wake(1, 0s, 5000)
    wait_into_waking(1990ms)
    requests = [
      ("bo", "HANGUP north 1"),
      ("cy", "HANGUP north 1"),
      ("north", "CHECKIN 1 19000000 9"),
    ]
    replies = simulate(() => tasks.map(requests, ((name, words)) => send(name, words)))
    wait(1m)

    // If its hang-up was lost, the order may be waiting for another turn until its UNTIL.
    move_clock(24h)
    told = [replies[0]] + drain("bo") + [ask("bo")]
    heard = [replies[2]] + drain("north")
    endings = Set.of(told.filter(words => words.starts_with("ENDED")))
    expect endings.size == 1
    if heard.any(words => words.starts_with("HEAR")) {
      expect endings.has("ENDED north 1 unconfirmed")
    }
  })
}

test "whatever fails or races as an order's turn runs out, it counts as one of the three" {
  set_time_limit(120s)
  with_first_try(scene: () => {
    wait_into_waking(1990ms)
    requests = [
      ("bo", order("routine 2")),
      ("cy", "HANGUP north 1"),
      ("north", "CHECKIN 1 19000000 9"),
    ]
    simulate(() => {
      _ = tasks.map(requests, ((name, words)) => {
        wait(10ms)
        send(name, words)
      })
    })

    for waking in [2, 3] { expect_try(waking, 10m * waking) }
    expect_no_try(4, 40m)
    expect ask("bo") == "ENDED north 1 unconfirmed"
  })
}

test "of answers that race each other and a hang-up, one is saved and told" {
  with_example(() => {
    _ = send("bo", order("routine 5"))
    wake(1, 0s, 5000)
    for i in 0..3 { udp_connect_to("copy-{i}", 8090) }
    simulate(only: [], () => tasks.each_index(3, i => {
      (name, words) = if i == 0 { ("bo", "HANGUP north 1") } else { ("north", "REPLY bo 1 1 {i}") }
      _ = send_from("copy-{i}", name, words, 5s)
    }))

    told = drain("bo").filter(words => words.starts_with("DONE"))
    restart()
    expect told == [ask("bo")]
  })
}

test "copies of a check-in that arrive together are one waking" {
  with_relay(() => {
    _ = send("ann", "CALL north 1 routine 30")
    for i in 0..3 { udp_connect_to("copy-{i}", 8090) }
    replies = simulate(only: [], () => tasks.map_index(3, i => {
      send_from("copy-{i}", "north", "CHECKIN 1 5000 {i}", 5s)
    }))

    expect replies[0].starts_with("@north SLEEP 1 ") and replies.all(reply => reply == replies[0])
    expect receive("ann") == "TURN north 1 0 30000" and receive("ann") == ""
    expect charge_left() == 4923
  })
}

test "a reset clock is stale even if the first copy is still on its way to the disk" {
  with_example(() => {
    set_disk_fault(:slow(1s))
    for clock in [864_000_000, 40] { expect send("north", "CHECKIN 2 19000000 {clock}") == "" }
    wait(3s)
    expect drain("north").sorted() is [sleep, "STALE 2 2"]
      and sleep.starts_with("SLEEP 2 864000000 ")
  })
}

test "callers who race a check-in each get a turn or a place, and only turns are charged" {
  with_relay(() => {
    requests = [
      ("ann", "CALL north 1 routine 30"),
      ("bo", "CALL north 1 routine 30"),
      ("cy", "CALL north 1 routine 30"),
      ("north", "CHECKIN 1 5000 0"),
    ]
    simulate(only: [], () => {
      _ = tasks.map(requests, ((name, words)) => send(name, words))
    })

    for (name, _) in requests { _ = drain(name) }
    replies = requests[..3].map(((name, words)) => send(name, words))
    turns = replies.count(reply => reply.starts_with("TURN"))
    expect turns <= 2 and replies.count(reply => reply.starts_with("WAITING")) == 3 - turns
    expect charge_left() == [4990, 4923, 4856][turns]
  })
}

test "urgent callers who race to cut in share all of the time, and no more" {
  with_relay(() => {
    for socket in ["di", "ed"] { udp_connect_to(socket, 8090) }
    _ = send("ann", "CALL north 1 routine 20")
    _ = send("bo", "CALL north 1 routine 40")
    sleep = send("north", "CHECKIN 1 5000 0")
    racers = ["cy", "di", "ed"]
    simulate(only: [], () => {
      _ = tasks.map(racers, name => send(name, "CALL north 1 urgent 40"))
    })

    for name in ["ann", "bo", "cy", "di", "ed"] { _ = drain(name) }
    expect racers.count(name => send(name, "CALL north 1 urgent 40").starts_with("TURN")) == 2
    expect send("ann", "CALL north 1 routine 20").starts_with("WAITING north 1 2 ")
    expect send("north", "CHECKIN 1 5000 1") == sleep and charge_left() == 4856

    // One had all 40 seconds, one had a short turn, and one had nothing.
    wait(1m)
    replies = racers.map(name => send(name, "CALL north 1 urgent 40")).sorted()
    expect replies.map(reply => reply.first_bytes(18))
      == ["ENDED north 1 over", "WAITING north 1 1 ", "WAITING north 1 2 "]
  })
}
