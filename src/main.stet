// relay --listen HOST:PORT --config FILE --data FOLDER
//
// A UDP relay between people and the sleeping vent controllers in their sheds. README.md describes
// the protocol and the config file.
import cli
import error
import net
import serving
import system
import tasks
import server/saved_state
import ./alarms { AlarmClock, Alarms, Duty }
import ./config { Config }
import ./contacts { Contacts, Directory }
import ./relay { Datagram }
import ./state { database }

const max_datagram_size = 1_200

data Options is cli.Cli {
  listen: net.Address,  // where controllers and callers send their datagrams
  config: cli.File,     // the JSON file that lists them
  data: cli.File,       // the folder that the relay keeps its records in
}

fn next_datagram(socket: net.Socket) -> tasks.Next<Datagram> {
  var bytes = List<u8>()
  match Udp.receive(socket, edit bytes, max_datagram_size) {
    :ok(_, peer) => :ok(Datagram { peer, bytes })
    :refused | :timed_out => :not_yet
    :closed | :canceled | :malformed => :done
  }
}

// A datagram that can't be sent is like one that's lost. It's asked for again, or repeated.
fn send_all(socket: net.Socket, datagrams: [Datagram]) {
  for datagram in datagrams { _ = Udp.reply(socket, datagram.peer, datagram.bytes) }
}

// Each datagram and each alarm has its own task, so that sheds which wake together share one sync
// of the disk.
fn serve(socket: net.Socket, config: Config) {
  relay.resume_orders(config)
  tasks.cancel_when(
    () => tasks.workers<Datagram>(
      limits: tasks.request_limits,
      () => next_datagram(socket),
      datagram => send_all(socket, relay.respond(config, datagram)),
    ),
    () => tasks.workers<Duty>(
      limits: tasks.request_limits,
      () => alarms.next_duty(),
      duty => send_all(socket, relay.attend(config, duty)),
    ),
  )

  if not tasks.is_canceled() { fail error.other("the socket failed") }
}

// The exit code is 2 for a bad setting, 3 if the data is in use, 4 if it's damaged, and 1 for any
// other failure.
fn main() {
  claim before serve(_, served) { relay.bring_up_to_date(served) returned _ }
  claim never uses saved_state.Database.change except [
    relay.respond,
    relay.attend,
    relay.bring_up_to_date,
  ]

  system.private_file_modes()
  options = cli.read<Options>("relay")
  setup = config.load(options.config.path())
  with saved_state.Store = database.open_in(options.data.path()),
      Contacts = Directory(Clock.monotonic()),
      Alarms = AlarmClock() {
    database.upkeep().run(() => {
      relay.bring_up_to_date(setup)
      _serving = serving.begin()
      socket = net.listen_udp(options.listen.host, options.listen.port)
      Console.line("listening on {options.listen}")
      tasks.cancel_when(() => serve(socket, setup), () => { _ = Signal.wait_for_term() })
    })
  }
}
