#!/usr/bin/env python3
"""Runs the built relay on real sockets and a real disk, with 1,000 sheds and 1,000 callers."""
import hmac
import json
import os
import selectors
import shutil
import socket
import subprocess
import time

PORT = int(os.environ["PORT"])
COMMAND = [os.environ["PROGRAM"], "--listen", f"127.0.0.1:{PORT}", "--config", "relay.json",
           "--data", "data"]
SHEDS = [f"shed-{i}" for i in range(1000)]
CALLERS = [f"caller-{i}" for i in range(1000)]


def key_of(name):
    return f"the secret key of {name}"


def signed(name, text):
    return f"{text} {hmac.new(key_of(name).encode(), text.encode(), 'sha256').hexdigest()}\n"


def write_config(callers=CALLERS, may_be_urgent=True, **changes):
    terms = {"storage_ends": time.strftime("%FT%TZ", time.gmtime(time.time() + 200 * 86400)),
             "interval_seconds": 1800, "max_awake_seconds": 600, "check_in_cost": 50,
             "cost_per_second": 30, "emergency_reserve": 50_000, **changes}
    with open("relay.json", "w") as file:
        json.dump({
            "sheds": {name: {"key": key_of(name), **terms} for name in SHEDS},
            "callers": {name: {"key": key_of(name), "may_be_urgent": may_be_urgent}
                        for name in callers},
        }, file)


class Relay:
    """A relay that begins with no data and the usual config, and has to end with a clean stop."""

    def __init__(self, seconds_to_stop=10):
        self.seconds_to_stop = seconds_to_stop

    def __enter__(self):
        write_config()
        self.start()
        return self

    def __exit__(self, failure, *_):
        try:
            if failure is None:
                self.stop()
                shutil.rmtree("data")
        finally:
            self.kill()

    def start(self):
        self.process = subprocess.Popen(COMMAND, stdout=subprocess.PIPE)
        assert self.process.stdout.readline().startswith(b"listening")

    def stop(self):
        self.process.terminate()
        assert self.process.wait(self.seconds_to_stop) == 0

    def kill(self):
        self.process.kill()
        self.process.wait()


def refused_start():
    """Runs a relay that's expected to exit by itself."""
    return subprocess.run(COMMAND, capture_output=True, timeout=30)


def open_link():
    link = socket.socket(socket.AF_INET, socket.SOCK_DGRAM)
    link.connect(("127.0.0.1", PORT))
    link.settimeout(0.5)
    return link


def send(link, name, words):
    link.send(signed(name, f"{name} {words}").encode())


def receive(link):
    datagram = link.recv(2000).decode()
    text = datagram.rsplit(" ", 1)[0]
    name, words = text[1:].split(" ", 1)
    assert datagram == signed(name, text), datagram
    return name, words


def ask_all(label, requests, verb=""):
    """Sends the requests in bursts, repeats those that go unanswered, and returns the replies."""
    replies, began = {}, time.monotonic()
    with open_link() as link:
        while len(replies) < len(requests):
            assert time.monotonic() - began < 60, f"{label}: only {len(replies)} replies"
            burst = [name for name in requests if name not in replies][:100]
            for name in burst:
                send(link, name, requests[name])
            try:
                while any(name not in replies for name in burst):
                    name, words = receive(link)
                    if words.startswith(verb):
                        replies.setdefault(name, words)
            except TimeoutError:
                pass
    print(f"{label}: {time.monotonic() - began:.2f} s")
    return replies


def unix_ms():
    return time.time_ns() // 1_000_000


def ask_in_turn(label, name, requests):
    """Sends one caller's request to each shed, and returns the replies by shed."""
    replies, began = {}, time.monotonic()
    with open_link() as link:
        link.settimeout(30)
        for first in range(0, len(requests), 50):
            for words in requests[first:first + 50]:
                send(link, name, words)
            for _ in requests[first:first + 50]:
                words = receive(link)[1]
                replies[words.split()[1]] = words
    if label:
        print(f"{label}: {time.monotonic() - began:.2f} s")
    return replies


# Scenarios


def bad_configs():
    """The relay won't start on a bad config, and shows no key in saying why."""
    for bad in [{"max_awake_seconds": 900}, {"key": "short"}, {"typo": 1}, {"callers": ["shed-0"]}]:
        write_config(**bad)
        assert refused_start().returncode == 2, bad

    write_config(key="one secret key for every shed")
    refusal = refused_start()
    assert refusal.returncode == 2 and not refusal.stdout, refusal
    assert b"both shed-0 and shed-1" in refusal.stderr and b"secret" not in refusal.stderr, refusal


def data_in_use():
    """A second relay won't start while the first is running."""
    assert refused_start().returncode == 3, "a second relay used the same data"


def calls_outlast_a_kill(relay):
    """Every shed checks in and everybody calls the first, and they all repeat that after a kill."""
    check_ins = {name: "CHECKIN 1 19000000 0" for name in SHEDS}
    sleeps = ask_all("check-ins", check_ins)
    assert all(sleep.startswith("SLEEP 1 0 ") for sleep in sleeps.values())

    calls = {name: "CALL shed-0 1 routine 10" for name in CALLERS}
    places = [int(reply.split()[3]) for reply in ask_all("calls", calls).values()]
    assert sorted(places) == list(range(1, len(CALLERS) + 1))
    sleeps["shed-0"] = converse()
    check_ins["shed-0"] = "CHECKIN 2 19000000 1000"

    relay.kill()
    relay.start()
    assert ask_all("repeated check-ins", check_ins) == sleeps
    standings = [reply.split()[0] for reply in ask_all("repeated calls", calls).values()]
    assert [standings.count(word) for word in ("TURN", "WAITING", "ENDED")] == [30, 969, 1]


def converse():
    """The last caller is urgent, and has the longest exchange allowed. Returns the SLEEP."""
    text = "x" * 1000
    with open_link() as caller, open_link() as controller:
        for link in (caller, controller):
            link.settimeout(30)
        send(caller, CALLERS[-1], "CALL shed-0 2 urgent 300")
        assert receive(caller)[1].startswith("WAITING shed-0 2 1 ")
        send(controller, "shed-0", "CHECKIN 2 19000000 1000")
        sleep = receive(controller)[1]
        assert sleep.startswith("SLEEP 2 601000 "), sleep
        assert receive(caller)[1] == "TURN shed-0 2 0 300000"
        send(caller, CALLERS[-1], f"SAY shed-0 2 1 {text}")
        assert receive(controller)[1] == f"HEAR 2 {CALLERS[-1]} 2 1 {text}"
        send(controller, "shed-0", f"REPLY {CALLERS[-1]} 2 1 {text}")
        assert receive(caller)[1] == f"ANSWER shed-0 2 1 {text}"
    return sleep


def hand_on():
    """A caller with a whole waking hangs up, while nearly everybody else waits to be urgent."""
    ask_all("a long call", {CALLERS[0]: "CALL shed-1 1 urgent 600"})
    crowd = {name: "CALL shed-1 1 urgent 100" for name in CALLERS[2:]}
    ask_all("a crowd", crowd)
    check_in = {"shed-1": "CHECKIN 2 19000000 0"}
    sleep = ask_all("its check-in", check_in)
    ask_all("a hang-up", {CALLERS[0]: "HANGUP shed-1 1"})
    standings = [reply.split()[0] for reply in ask_all("the crowd again", crowd).values()]
    assert [standings.count(word) for word in ("TURN", "WAITING")] == [6, 992]
    assert ask_all("its check-in again", check_in) == sleep


def urgency_taken_away(relay):
    """Every shed gets an urgent call, and then nobody may be urgent any more."""
    urgent = {name: f"CALL {shed} 3 urgent 600" for name, shed in zip(CALLERS, SHEDS)}
    replies = ask_all("urgent calls", urgent)

    # The first shed has 300 seconds of routine turns left, which make a short turn.
    short = replies.pop(CALLERS[0])
    assert short.startswith("TURN shed-0 3 ") and short.endswith(" 300000"), short
    assert all(reply.startswith("WAITING") for reply in replies.values())
    relay.stop()
    write_config(may_be_urgent=False)
    relay.start()
    remarks = {name: f"SAY {shed} 3 1 hello" for name, shed in zip(CALLERS, SHEDS)}
    assert all(reply.endswith(" 3 not_allowed") for reply in ask_all("remarks", remarks).values())


def orders_at_every_shed():
    """Each shed has a live 2 seconds and then an order, and they all wake within a second."""
    live, leaver = CALLERS[:2]
    until = unix_ms() + 86_400_000
    ask_in_turn("a call at each shed", live, [f"CALL {shed} 1 routine 2" for shed in SHEDS])
    ask_in_turn("an order at each shed", leaver,
                [f"LEAVE {shed} 1 routine 5 {until} vent {shed}" for shed in SHEDS])

    # A check-in goes out each millisecond, and any that's lost is repeated a second later.
    sent, checked_in, woke, lateness, answered = 0, {}, {}, {}, set()
    links, began = [open_link() for _ in range(50)], time.monotonic()
    with selectors.DefaultSelector() as selector:
        for link in links:
            selector.register(link, selectors.EVENT_READ)
        while len(answered) < len(SHEDS):
            now = time.monotonic()
            assert now - began < 30, f"only {len(answered)} orders were answered"
            if sent <= (now - began) * len(SHEDS):
                shed = SHEDS[sent % len(SHEDS)]
                if shed not in woke:
                    checked_in.setdefault(shed, now)
                    send(links[sent % len(links)], shed, "CHECKIN 1 19000000 0")
                sent += 1
            for ready, _ in selector.select(0.0005):
                shed, words = receive(ready.fileobj)
                if words.startswith("SLEEP 1 7000 "):
                    woke[shed] = time.monotonic()
                elif words.startswith("SLEEP 1 "):
                    answered.add(shed)
                else:
                    assert words == f"HEAR 1 {leaver} 1 1 vent {shed}", (shed, words)
                    assert time.monotonic() - checked_in[shed] > 1.999, f"{shed} heard too soon"
                    lateness.setdefault(shed, time.monotonic() - woke[shed] - 2)
                    send(ready.fileobj, shed, f"REPLY {leaver} 1 1 opened {shed}")
    for link in links:
        link.close()

    print(f"the latest order was {max(lateness.values()) * 1000:.0f} ms late")
    assert max(lateness.values()) <= 0.25
    for shed, words in ask_in_turn("answers", leaver, [f"ASK {shed} 1" for shed in SHEDS]).items():
        assert words.startswith(f"DONE {shed} 1 ") and words.endswith(f" opened {shed}"), words


def orders_at_one_shed():
    """Everybody leaves the longest order at one shed. The first is answered."""
    until, text = unix_ms() + 86_400_000, "x" * 1000
    orders = {name: f"LEAVE shed-0 2 routine 600 {until} {text}" for name in CALLERS}
    places = {name: int(reply.split()[3]) for name, reply in ask_all("long orders", orders).items()}
    assert sorted(places.values()) == list(range(1, len(CALLERS) + 1))
    first, second = sorted(places, key=places.get)[:2]
    with open_link() as controller:
        controller.settimeout(30)
        send(controller, "shed-0", "CHECKIN 2 19000000 0")
        assert receive(controller)[1].startswith("SLEEP 2 600000 ")
        assert receive(controller)[1] == f"HEAR 2 {first} 2 1 {text}"
        send(controller, "shed-0", f"REPLY {first} 2 1 {text}")
        while not receive(controller)[1].startswith("SLEEP 2 "):
            pass
    replies = ask_all("how they stand", {name: "ASK shed-0 2" for name in CALLERS})
    assert replies[first].startswith("DONE shed-0 2 ") and replies[first].endswith(f" {text}")
    assert replies[second].startswith("WAITING shed-0 2 1 ")

    # Too long a call is a repeat under the same number, and is refused under a new one.
    repeats = ask_all("too long again", {name: "CALL shed-0 2 routine 601" for name in CALLERS})
    assert repeats[first] == replies[first]
    assert sum(reply.startswith("WAITING") for reply in repeats.values()) == len(CALLERS) - 1
    refusals = ask_all("too long anew", {name: "CALL shed-0 3 routine 601" for name in CALLERS})
    assert set(refusals.values()) == {"REFUSED too_long"}


def unanswered_at_every_shed(relay):
    """The longest order is never answered, and the relay is killed after each waking."""
    until, text = unix_ms() + 86_400_000, "x" * 1000
    ask_in_turn("an order to try again", CALLERS[0],
                [f"LEAVE {shed} 1 urgent 1 {until} {text}" for shed in SHEDS])
    for waking, awake_ms, standing in [(1, 1000, "WAITING"), (2, 1000, "WAITING"),
                                       (3, 1000, "ENDED"), (4, 0, "ENDED")]:
        check_ins = {shed: f"CHECKIN {waking} 19000000 0" for shed in SHEDS}
        for reply in ask_all(f"waking {waking}", check_ins, "SLEEP").values():
            assert reply.startswith(f"SLEEP {waking} {awake_ms} "), reply
        relay.kill()
        time.sleep(1)
        relay.start()
        replies = ask_in_turn("how it stands", CALLERS[0], [f"ASK {shed} 1" for shed in SHEDS])
        assert {reply.split()[0] for reply in replies.values()} == {standing}


def cut_off_at_every_shed():
    """The longest order restarts its controller, which first sends its old number again."""
    until, text = unix_ms() + 86_400_000, "x" * 1000
    ask_in_turn("an order to cut off", CALLERS[0],
                [f"LEAVE {shed} 2 urgent 600 {until} {text}" for shed in SHEDS])
    for waking, sleeps_at in [(5, 700_000), (6, 700_000), (7, 700_000), (8, 100_000)]:
        check_ins = {shed: f"CHECKIN {waking} 19000000 100000" for shed in SHEDS}
        for reply in ask_all(f"waking {waking}", check_ins, "SLEEP").values():
            assert reply.startswith(f"SLEEP {waking} {sleeps_at} "), reply
        resets = {shed: f"CHECKIN {waking} 19000000 40" for shed in SHEDS}
        assert set(ask_all("its reset", resets, "S").values()) == {f"STALE {waking} {waking}"}
    replies = ask_in_turn("how it stands", CALLERS[0], [f"ASK {shed} 2" for shed in SHEDS])
    assert all(reply.endswith(" 2 unconfirmed") for reply in replies.values())


def endings_among_many_orders(relay):
    """There are 70 MB of orders, and twice the relay starts with one to end at every shed."""
    leavers, hasty = CALLERS[:70], CALLERS[70]

    def expect_everywhere(name, request, standing):
        requests = [request.format(shed) for shed in SHEDS]
        for shed, reply in ask_in_turn(None, name, requests).items():
            assert reply == standing.format(shed), reply

    order = f"LEAVE {{}} 1 routine 5 {unix_ms() + 86_400_000} {'x' * 1000}"
    for place, name in enumerate(leavers, 1):
        expect_everywhere(name, order, f"WAITING {{}} 1 {place} unheard")
    until = unix_ms() + 10_000
    expect_everywhere(hasty, f"LEAVE {{}} 1 routine 5 {until} vent 40", "WAITING {} 1 71 unheard")
    relay.stop()
    time.sleep(max(until - unix_ms(), 0) / 1000)
    relay.start()
    expect_everywhere(hasty, "ASK {} 1", "ENDED {} 1 expired")

    # The last one's place shows that all of the others are waiting too.
    expect_everywhere(leavers[-1], "ASK {} 1", "WAITING {} 1 70 unheard")

    # The endings are on disk by the time that it listens, so they outlast a kill and that config.
    for callers in [CALLERS[1:], CALLERS]:
        relay.kill()
        write_config(callers)
        relay.start()
    expect_everywhere(leavers[0], "ASK {} 1", "ENDED {} 1 not_allowed")
    expect_everywhere(leavers[-1], "ASK {} 1", "WAITING {} 1 69 unheard")


def main():
    bad_configs()

    # Scenarios that share a relay go on from what the earlier ones have left in it.
    with Relay() as relay:
        data_in_use()
        calls_outlast_a_kill(relay)
        hand_on()
        urgency_taken_away(relay)
    with Relay():
        orders_at_every_shed()
        orders_at_one_shed()
    with Relay() as relay:
        unanswered_at_every_shed(relay)
        cut_off_at_every_shed()
    with Relay(seconds_to_stop=30) as relay:
        endings_among_many_orders(relay)


if __name__ == "__main__":
    main()
