// These tests run the real main on a simulated network, disk and clock.
import server/scenarios { checkpoint, send_sigterm, udp_connect_to, write_bytes }

with scenarios

const config_text = `{"sheds": {"north": {"interval_seconds": 1800, "check_in_cost": 10}}}`

fn with_relay(scene: fn()) {
  scenarios.run(
    main,
    settings: ["--listen", "127.0.0.1:8090", "--config", "config.json", "--data", "data"],
    files: [("config.json", config_text)],
    () => {
      udp_connect_to("north", 8090)
      scene()
    },
  )
}

fn send(name: Str, words: Str) -> Text {
  write_bytes(name, "{name} {words}", 100ms).bytes().utf8_lossy().trim_prefix("@{name} ")
}

test "a controller that checks in is told to sleep, and a late copy is known for one" {
  with_relay(() => {
    expect send("north", "CHECKIN 1 5000") == "SLEEP 1 1800"
    expect send("north", "CHECKIN 1 5000") == "SLEEP 1 1800"
    expect send("north", "CHECKIN 2 4990") == "SLEEP 2 1800"
    expect send("north", "CHECKIN 1 5000") == "STALE 1 2"
    expect send("north", "CHECKIN 3 -1") == "REFUSED malformed"
  })
}

test "a shutdown is prompt" {
  with_relay(() => {
    since = checkpoint()
    send_sigterm()
    expect since.exit_codes() == [0] and checkpoint().at - since.at < 1000
  })
}
