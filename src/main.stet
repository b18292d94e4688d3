// layers --listen HOST:PORT [--data DIR]
//
// A UDP server that keeps the order of an excavation's layers. README.md describes the protocol.
import cli
import net
import serving
import system
import tasks
import server/saved_state
import ./service
import ./state { database }

// Far more than the longest valid request. A larger datagram is dropped.
const max_request_size = 4096

// Further datagrams wait in the socket's buffer.
const max_open_requests = 64

data Options is cli.Cli {
  listen: net.Address,  // where the tablets send their datagrams
  data: cli.File?,      // the folder that holds the observations (data by default)
}

data Datagram { sender: net.Peer, bytes: List<u8> }

fn receive(socket: net.Socket) -> tasks.Next<Datagram> {
  var bytes = List<u8>()
  match Udp.receive(socket, edit bytes, max_request_size) {
    :ok(_, sender) => :ok(Datagram { sender, bytes })
    :refused | :timed_out => :not_yet
    :closed | :canceled | :malformed => :done
  }
}

fn handle(socket: net.Socket, datagram: Datagram) {
  reply = service.respond(datagram.bytes) else return

  // A reply that can't be sent is like one that the radio loses, and the tablet will ask again.
  _ = Udp.reply(socket, datagram.sender, reply)
}

// Returns true if the server was told to stop, and false if its socket failed.
fn serve(options: Options) -> Bool {
  _serving = serving.begin()
  socket = net.listen_udp(options.listen.host, options.listen.port)
  Console.line("listening on {options.listen}")
  tasks.cancel_when(
    () => {
      tasks.workers<Datagram>(
        max_tasks: max_open_requests,
        limits: tasks.request_limits,
        () => receive(socket),
        datagram => handle(socket, datagram),
      )
      tasks.is_canceled()
    },
    () => { _ = Signal.wait_for_term() },
  )
}

fn main() {
  system.private_file_modes()
  options = cli.read<Options>("layers")
  folder: Path = options.data?.path() else "data"
  with saved_state.Store = database.open_in(folder) {
    was_told_to_stop = database.upkeep().run(() => serve(options))
    if not was_told_to_stop {
      Log.line("the socket failed")
      tasks.quit(1)
    }
  }
}
