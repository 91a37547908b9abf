// Works out what to send for each datagram. Nothing is promised until it's safely on disk.
import net
import server/rules
import ./config { Config }
import ./envelope
import ./protocol { Message }
import ./shed { Report, Shed }
import ./state { database }
import ./terms { Terms }
import ./units { Name }

pub data Datagram { peer: net.Peer, bytes: List<u8> }

// A stranger gets no reply at all, so the relay can't be used to flood a forged address.
pub fn respond(config: Config, datagram: Datagram) -> List<Datagram> {
  received = envelope.parse(datagram.bytes) else return []
  name = received.sender
  entry = config.sheds.get(name) else return []
  words = received.open(entry.key) else return []
  reply = match protocol.parse_from_controller(words) {
    some(:check_in(report)) => check_in(name, entry.terms.value, report) catch e {
      Log.line("can't save a change: {e}")
      Message.refused(:try_again)
    }
    none => Message.refused(:malformed)
  }

  [Datagram { peer: datagram.peer, bytes: envelope.seal(name, entry.key, reply.words()) }]
}

fn check_in(name: Name, terms: Terms, report: Report) -> Message {
  shed = database.change(rules.no_caller(), (state, tx) => {
    var shed = state.shed(name)
    if shed.is_new_waking(report.waking) {
      shed.check_in(terms, report, tx.now)
      state.sheds.put(name, shed)
    }

    shed
  })

  order = shed.sleep_order() else panic("the controller has checked in")
  if report.waking < order.waking { :stale(report.waking, order.waking) } else { :sleep(order) }
}
