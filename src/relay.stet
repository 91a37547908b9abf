// Works out what to send for each datagram. Nothing is promised until it's safely on disk.
import net
import server/rules
import ./config { Config }
import ./envelope
import ./protocol { FromCaller, Message }
import ./shed { Report, Shed }
import ./state { database }
import ./terms { Terms }
import ./units { Name }

pub data Datagram { peer: net.Peer, bytes: List<u8> }

// A stranger gets no reply at all, so the relay can't be used to flood a forged address.
pub fn respond(config: Config, datagram: Datagram) -> List<Datagram> {
  received = envelope.parse(datagram.bytes) else return []
  name = received.sender
  key = config.key_of(name) else return []
  words = received.open(key) else return []
  reply = answer(config, name, words) catch e {
    Log.line("can't save a change: {e}")
    Message.refused(:try_again)
  }

  [Datagram { peer: datagram.peer, bytes: envelope.seal(name, key, reply.words()) }]
}

fn answer(config: Config, sender: Name, words: Str) -> Message {
  if config.terms_of(sender) is some(terms) {
    return match protocol.parse_from_controller(words) {
      some(:check_in(report)) => check_in(sender, terms, report)
      none => :refused(:malformed)
    }
  }

  FromCaller { shed, request } = protocol.parse_from_caller(words) else return :refused(:malformed)
  terms = config.terms_of(shed) else return :refused(:no_such_shed)
  match request {
    :status => :status(shed, database.state().shed(shed).outlook(terms, Clock.now()))
  }
}

fn check_in(name: Name, terms: Terms, report: Report) -> Message {
  shed = database.change(rules.no_caller(), (state, tx) => {
    var shed = state.shed(name)
    if shed.is_new_waking(report.waking) {
      shed.check_in(terms, report, tx.now)
      state.sheds.put(name, shed)
    }

    shed
  })

  order = shed.sleep_order() else panic("the controller has checked in")
  if report.waking < order.waking { :stale(report.waking, order.waking) } else { :sleep(order) }
}
