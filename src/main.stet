// layers --listen HOST:PORT [--data DIR] [--max-changes N] [--rate N] [--share PERCENT]
//
// A UDP server that keeps the order of an excavation's layers. README.md describes the protocol.
import cli
import net
import serving
import system
import tasks
import server/saved_state
import ./lobby { Kind, Lobby, Turn }
import ./pace { Pacer, Paces, PerSecond }
import ./request
import ./service
import ./share { Ledger, Percent, Shares }
import ./state { database }
import ./timesheet { Times, Timesheet, Work }

// Far more than the longest valid request. A larger datagram is dropped.
const max_request_size = 4096

data Options is cli.Cli {
  listen: net.Address,          // where the tablets send their datagrams
  data: cli.File?,              // the folder that holds the observations (data by default)
  max_changes: Size = 100_000,  // how many changes to keep, counting refused ones
  rate: PerSecond = 100,        // how many datagrams a second to take from one address
  share: Percent = 50,          // what percentage of the server's time one address may take
}

data Datagram { sender: net.Peer, bytes: List<u8> }

spec fn Datagram.is_from(self, address: Str) -> Bool {
  @sender.endpoint() is some(endpoint) and address == "{endpoint.address}"
}

fn Datagram.address(self) -> Text {
  "{(@sender.endpoint() else panic("a UDP sender has an address")).address}"
}

shared port Turns = Lobby<Datagram> { join, next_turn, finish, pause_left }

const change_ended = tasks.Notify.new()

fn admit(take datagram: Datagram) {
  // A datagram is held to its sender's own share and rate, and waits in its sender's own line.
  claim before Shares.allows(asked, _) { datagram.is_from(asked) }
  claim before Paces.admits(counted, _) { datagram.is_from(counted) }
  claim before Turns.join(address, _, joined) { joined.is_from(address) }
  claim before Turns.join { last Paces.admits returned true }

  address = datagram.address()
  now = Clock.monotonic()
  if not Shares.allows(address, now) or not Paces.admits(address, now) { return }

  Turns.join(address, if request.is_change(datagram.bytes) { :change } else { :question }, datagram)
}

// Moves what has arrived into the lobby, since the socket's buffer is one line for all addresses.
fn admit_arrivals(socket: net.Socket) {
  for _ in 0..lobby.max_waiting {
    var bytes = List<u8>()
    :ok(_, sender) = Udp.receive_now(socket, edit bytes, max_request_size) else break
    admit(Datagram { sender, bytes })
  }

  Paces.catch_up()
}

// How many changes one address may have open. Those can share a sync of the disk, but each may
// search the whole site while other addresses' changes wait. At the default rate, this keeps them
// to searching 20,000 observations between them, or else to one change.
fn changes_at_once(revision: Int, per_second: PerSecond) -> Int {
  max(per_second / (1 + revision / 200), 1)
}

fn wait_for_turn(socket: net.Socket, options: Options) -> tasks.Next<Turn<Datagram>> {
  while tasks.yield_now() {
    admit_arrivals(socket)
    now = Clock.monotonic()
    changes_each = changes_at_once(database.state().notebook.revision, options.rate)
    if Turns.next_turn(now, changes_each) is some(turn) { return :ok(turn) }

    var bytes = List<u8>()
    received = tasks.limit_waits(Turns.pause_left(now) else forever, () => {
      tasks.cancel_on_wake(change_ended, () => Udp.receive(socket, edit bytes, max_request_size))
    })

    match received {
      :ok(_, sender) => admit(Datagram { sender, bytes })
      :refused | :timed_out | :canceled => {}
      :closed | :malformed => return :done
    }
  }

  :done
}

fn end_turn(address: Str, kind: Kind, worked: Duration) {
  Turns.finish(address, kind, worked, Clock.monotonic())
  if kind is :change { change_ended.wake_all() }
}

// This ends the turn of a request that's stopped, as when memory is short.
unique type OpenTurn { address: Text, kind: Kind, began: MonotonicTime }
  cleanup abandon_turn(address, kind, began)

// How much of a change's time was spent waiting isn't known, so none of it is counted.
fn abandon_turn(address: Str, kind: Kind, began: MonotonicTime) {
  end_turn(address, kind, if kind is :question { Clock.monotonic() - began } else { 0s })
}

fn handle(socket: net.Socket, datagram: Datagram, kind: Kind, options: Options) {
  // All that's sent is the reply to this datagram, and only to its sender.
  claim before Udp.reply(_, recipient, bytes) {
    recipient == datagram.sender
      and last service.respond(datagram.bytes, options.max_changes, _) returned some(text)
      and bytes == text.bytes
  }

  // No request gets around the shares.
  claim before service.respond { last Shares.allows returned true }
  claim after service.respond returned _ { Shares.charge called }

  // Only the sender's own share is looked at or used up, whichever port it sends from.
  claim before Shares.allows(asked, _) { datagram.is_from(asked) }
  claim before Shares.charge(charged, _, _) { datagram.is_from(charged) }

  address = datagram.address()
  began = Clock.monotonic()
  if not Shares.allows(address, began) {
    end_turn(address, kind, 0s)
    return
  }

  turn = OpenTurn { address, kind, began }
  var work = Work { resumed_at: began }
  response = service.respond(datagram.bytes, options.max_changes, edit work)
  now = Clock.monotonic()
  worked = Times.finish(work, now)
  Shares.charge(address, worked, now)
  Paces.fall_behind(now - work.resumed_at)
  end_turn(address, kind, worked)
  turn.cancel_cleanup()
  reply = response else return

  // A reply that can't be sent is like one that the radio loses, and the tablet will ask again.
  _ = Udp.reply(socket, datagram.sender, reply)
}

// Returns true if the server was told to stop, and false if its socket failed.
fn serve(options: Options) -> Bool {
  _serving = serving.begin()
  socket = net.listen_udp(options.listen.host, options.listen.port)
  Console.line("listening on {options.listen}")
  tasks.cancel_when(
    () => {
      tasks.workers<Turn<Datagram>>(
        max_tasks: lobby.max_open_changes + 1,  // One is always left for questions.
        limits: tasks.request_limits,
        () => wait_for_turn(socket, options),
        turn => handle(socket, turn.request, turn.kind, options),
      )
      tasks.is_canceled()
    },
    () => { _ = Signal.wait_for_term() },
  )
}

fn main() {
  // Each address's rate and share are what --rate and --share say.
  claim before Pacer.new(rate) { last cli.read<Options> returned given and rate == given.rate }
  claim before Ledger.new(percent) {
    last cli.read<Options> returned given and percent == given.share
  }

  system.private_file_modes()
  options = cli.read<Options>("layers")
  folder: Path = options.data?.path() else "data"
  with saved_state.Store = database.open_in(folder),
      Shares = Ledger(options.share),
      Paces = Pacer(options.rate),
      Times = Timesheet(),
      Turns = Lobby<Datagram>() {
    was_told_to_stop = database.upkeep().run(() => serve(options))
    if not was_told_to_stop {
      Log.line("the socket failed")
      tasks.quit(1)
    }
  }
}
