// Who may send what, and the addresses that the relay sends to.
import server/scenarios { udp_connect_to, write_bytes }
import ../main {
  example, exchange, receive, restart, restart_with, send, send_from, signed, wait_until, wake,
  with_example, with_first_waking, with_relay,
}

with scenarios

fn check_in_from(socket: Str, clock: Int) {
  reply = send_from(socket, "north", "CHECKIN 1 19000000 {clock}")
  expect reply.starts_with("@north SLEEP 1 120000 ")
}

fn sockets_that_hear(sequence: Int) -> List<Text> {
  expect send("ann", "SAY north 1 {sequence} vent 40") == ""
  all: List<Text> = ["north", "second", "third"]
  all.filter(socket => {
    write_bytes(socket, "", 100ms).bytes().starts_with("@north HEAR 1 ann 1 {sequence} vent 40 ")
  })
}

test "news follows a caller who moves, and not a late copy of an earlier call" {
  with_relay(() => {
    for socket in ["ann-at-home", "eve"] { udp_connect_to(socket, 8090) }
    _ = send_from("ann-at-home", "ann", "CALL north 2 routine 10")
    _ = send("ann", "CALL north 2 routine 10")
    _ = send_from("eve", "ann", "CALL north 1 routine 10")
    _ = send("north", "CHECKIN 1 5000 0")
    expect receive("ann") == "TURN north 2 0 10000"
    expect receive("ann-at-home") == "" and receive("eve") == ""
  })
}

test "a caller can't check in, and a controller can't call" {
  with_relay(() => {
    expect send("ann", "CHECKIN 1 5000 0") == "REFUSED malformed"
    expect send("north", "STATUS north") == "REFUSED malformed"
  })
}

test "a stranger gets no reply, and changes nothing" {
  with_relay(() => {
    udp_connect_to("eve", 8090)
    expect send("eve", "CHECKIN 9 5000 0") == ""
    expect exchange("eve", signed("eve", "north CHECKIN 9 5000 0")) == ""
    expect exchange("eve", "north CHECKIN 9 5000 0") == ""
    wait_until(1m)
    expect send("north", "CHECKIN 1 5000 0") == "SLEEP 1 0 1740000"
  })
}

test "only a check-in with a later clock moves the controller's address" {
  with_first_waking([("ann", "routine 120")], 120_000, scene: () => {
    expect receive("ann") == "TURN north 1 0 120000"
    for socket in ["second", "third"] { udp_connect_to(socket, 8090) }
    check_in_from("second", 0)
    expect sockets_that_hear(1) == ["north"]
    check_in_from("third", 3000)
    expect sockets_that_hear(2) == ["third"]
    for clock in [0, 3000] { check_in_from("second", clock) }
    expect sockets_that_hear(3) == ["third"]

    // The relay forgets addresses when it restarts, and then takes the first that it hears.
    restart_with(example)
    check_in_from("north", 0)
    check_in_from("second", 0)
    expect sockets_that_hear(4) == ["north"]
  })
}

test "a stale check-in doesn't give the controller's address after a restart" {
  with_example(() => {
    _ = send("ann", "CALL north 1 routine 120")
    _ = send("north", "CHECKIN 1 19000000 864000000")
    expect receive("ann") == "TURN north 1 0 120000"
    restart()
    expect send("north", "CHECKIN 1 19000000 40") == "STALE 1 1"
    expect send("ann", "SAY north 1 1 hello") == "REFUSED try_again" and receive("north") == ""
  })
}

test "a repeat gives its caller's address whatever it asks for, and a refused number doesn't" {
  with_example(() => {
    for socket in ["first", "third"] { udp_connect_to(socket, 8090) }
    _ = send_from("first", "bo", "CALL north 1 routine 5")
    expect send("bo", "CALL north 1 routine 500") == "WAITING north 1 1 unheard"
    expect send_from("third", "bo", "CALL north 2 routine 500").starts_with("@bo REFUSED too_long ")
    wake(1, 0s, 5000)
    expect receive("bo") == "TURN north 1 0 5000"
    expect receive("first") == "" and receive("third") == ""

    // The refused number hasn't been used up.
    expect send("bo", "CALL north 2 routine 5").starts_with("WAITING north 2 1 ")
  })
}
