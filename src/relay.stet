// Works out what to send for each datagram. Nothing is promised until it's safely on disk.
import net
import server/rules
import ./config { Config }
import ./envelope
import ./protocol { FromCaller, Message }
import ./shed { Report, Shed }
import ./state { database }
import ./terms { Terms }
import ./units { Name }

pub data Datagram { peer: net.Peer, bytes: List<u8> }

// A stranger gets no reply at all, so the relay can't be used to flood a forged address.
pub fn respond(config: Config, datagram: Datagram) -> List<Datagram> {
  received = envelope.parse(datagram.bytes) else return []
  name = received.sender
  key = config.key_of(name) else return []
  words = received.open(key) else return []
  reply = answer(config, name, words) catch e {
    Log.line("can't save a change: {e}")
    Message.refused(:try_again)
  }

  [Datagram { peer: datagram.peer, bytes: envelope.seal(name, key, reply.words()) }]
}

fn answer(config: Config, sender: Name, words: Str) -> Message {
  if config.terms_of(sender) is some(terms) {
    return match protocol.parse_from_controller(words) {
      some(:check_in(report)) => check_in(sender, terms, report)
      none => :refused(:malformed)
    }
  }

  FromCaller { shed, request } = protocol.parse_from_caller(words) else return :refused(:malformed)
  terms = config.terms_of(shed) else return :refused(:no_such_shed)
  match request {
    :status => :status(shed, database.state().shed(shed).outlook(terms, Clock.now()))
    :call(wish) => {
      if wish.priority is :urgent and not config.may_be_urgent(sender) {
        return :refused(:not_allowed)
      }

      if wish.seconds > terms.max_awake_seconds { return :refused(:too_long) }
      after = change(shed, (row, now) => row.call(sender, wish, now))
      :standing(shed, wish.number, after.standing(terms, sender, wish.number, Clock.now()))
    }
    :hang_up(number) => {
      after = change(shed, (row, now) => row.hang_up(sender, number, now))
      :standing(shed, number, after.standing(terms, sender, number, Clock.now()))
    }
  }
}

fn check_in(name: Name, terms: Terms, report: Report) -> Message {
  shed = change(name, (row, now) => row.check_in(terms, report, now))
  order = shed.sleep_order() else panic("the controller has checked in")
  if report.waking < order.waking { :stale(report.waking, order.waking) } else { :sleep(order) }
}

// Changes one shed, and returns it once that's on disk. A repeat changes nothing, so isn't written.
fn change(name: Name, apply: pure fn(edit Shed, Moment) uses nothing) -> Shed {
  database.change(rules.no_caller(), (state, tx) => {
    before = state.shed(name)
    var shed = copy before
    apply(edit shed, tx.now)
    if shed != before { state.sheds.put(name, shed) }
    shed
  })
}
