// layers --listen HOST:PORT [--data DIR] [--max-changes N] [--rate N] [--share PERCENT]
//
// A UDP server that keeps the order of an excavation's layers. README.md describes the protocol.
import cli
import net
import serving
import system
import tasks
import server/rate
import server/saved_state
import ./service
import ./share { Ledger, Percent, Shares }
import ./state { database }

// Far more than the longest valid request. A larger datagram is dropped.
const max_request_size = 4096

// Further datagrams wait in the socket's buffer.
const max_open_requests = 64

// A search of this many observations takes a few milliseconds. Time is only charged to an address's
// share afterward, so this limits how much work it can queue up before then.
const changes_per_weight = 2_000

type PerSecond = Int where 1 <= it <= 1_000_000_000

data Options is cli.Cli {
  listen: net.Address,          // where the tablets send their datagrams
  data: cli.File?,              // the folder that holds the observations (data by default)
  max_changes: Size = 100_000,  // how many changes to keep, counting refused ones
  rate: PerSecond = 100,        // how many datagrams a second to take from one address
  share: Percent = 50,          // what percentage of the server's time one address may take
}

data Datagram { sender: net.Peer, bytes: List<u8> }

spec fn Datagram.is_from(self, address: Str) -> Bool {
  @sender.endpoint() is some(endpoint) and address == "{endpoint.address}"
}

fn receive(socket: net.Socket) -> tasks.Next<Datagram> {
  var bytes = List<u8>()
  match Udp.receive(socket, edit bytes, max_request_size) {
    :ok(_, sender) => :ok(Datagram { sender, bytes })
    :refused | :timed_out => :not_yet
    :closed | :canceled | :malformed => :done
  }
}

// How many datagrams one counts as, since it may cause a search of the whole site. The rate always
// lets one a second through.
fn weight(changes: Int, per_second: PerSecond) -> Int {
  min(1 + changes / changes_per_weight, per_second)
}

// This holds off a runaway tablet. It also bounds what's sent to an address that someone has
// forged, so a datagram that's over the limit gets no reply.
fn is_within_rate(address: Str, per_second: PerSecond) -> Bool {
  rate.spend(
    rate.Rate { name: "datagrams", n: per_second, burst: per_second },
    address,
    weight(database.state().notebook.revision, per_second),
  )
}

fn handle(socket: net.Socket, datagram: Datagram, options: Options) {
  // All that's sent is the reply to this datagram, and only to its sender.
  claim before Udp.reply(_, recipient, bytes) {
    recipient == datagram.sender
      and last service.respond(datagram.bytes, options.max_changes, _) returned some(text)
      and bytes == text.bytes
  }

  // No request gets around the shares.
  claim before service.respond { last Shares.allows returned true }
  claim after service.respond returned _ { Shares.charge called }

  // Only the sender's own share is looked at or used up, whichever port it sends from.
  claim before Shares.allows(asked, _) { datagram.is_from(asked) }
  claim before Shares.charge(charged, _, _) { datagram.is_from(charged) }

  endpoint = datagram.sender.endpoint() else panic("a UDP sender has an address")
  address = "{endpoint.address}"
  began = Clock.monotonic()
  if not Shares.allows(address, began) or not is_within_rate(address, options.rate) { return }

  var waited = 0s
  response = service.respond(datagram.bytes, options.max_changes, edit waited)
  now = Clock.monotonic()
  Shares.charge(address, now - began - waited, now)
  reply = response else return

  // A reply that can't be sent is like one that the radio loses, and the tablet will ask again.
  _ = Udp.reply(socket, datagram.sender, reply)
}

// Returns true if the server was told to stop, and false if its socket failed.
fn serve(options: Options) -> Bool {
  _serving = serving.begin()
  socket = net.listen_udp(options.listen.host, options.listen.port)
  Console.line("listening on {options.listen}")
  tasks.cancel_when(
    () => {
      tasks.workers<Datagram>(
        max_tasks: max_open_requests,
        limits: tasks.request_limits,
        () => receive(socket),
        datagram => handle(socket, datagram, options),
      )
      tasks.is_canceled()
    },
    () => { _ = Signal.wait_for_term() },
  )
}

fn main() {
  // Each address's share is what --share says.
  claim before Ledger.new(percent) {
    last cli.read<Options> returned given and percent == given.share
  }

  system.private_file_modes()
  options = cli.read<Options>("layers")
  folder: Path = options.data?.path() else "data"
  with saved_state.Store = database.open_in(folder), Shares = Ledger(options.share) {
    was_told_to_stop = database.upkeep().run(() => serve(options))
    if not was_told_to_stop {
      Log.line("the socket failed")
      tasks.quit(1)
    }
  }
}
