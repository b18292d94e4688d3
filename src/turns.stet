// A datagram's way from the socket to its reply.
//
// 1. `admit` drops it if its address is over its share or its rate, and else puts it in the lobby.
// 2. `wait_for_turn` takes it out when the lobby says that it's next.
// 3. `take_turn` ends the turn once `answer_within_share` has answered it and charged its address.
// 4. `handle` sends the reply.
import net
import tasks
import ./datagram { Datagram, receive, receive_now }
import ./lobby { Kind, Lobby, Turn }
import ./pace { Pacer, Paces, PerSecond }
import ./request
import ./service
import ./share { Ledger, Percent, Shares }
import ./state { database }
import ./timesheet { Times, Timesheet, Work }

shared port Turns = Lobby<Datagram> { join, next_turn, finish, pause_left }

const change_ended = tasks.Notify.new()

// Answers datagrams until the task is canceled or the socket fails.
pub fn serve(socket: net.Socket, rate: PerSecond, share: Percent, max_changes: Size) {
  with Shares = Ledger(share), Paces = Pacer(rate), Times = Timesheet(), Turns = Lobby<Datagram>() {
    tasks.workers<Turn<Datagram>>(
      max_tasks: lobby.max_open_changes + 1,  // One is always left for read-only requests.
      limits: tasks.request_limits,
      () => wait_for_turn(socket, rate),
      turn => handle(socket, turn.request, turn.kind, max_changes),
    )
  }
}

fn admit(take datagram: Datagram) {
  // A datagram is held to its sender's own share and rate, and waits in its sender's own queue.
  claim before Shares.allows(asked, _) { datagram.is_from(asked) }
  claim before Paces.admits(counted, _) { datagram.is_from(counted) }
  claim before Turns.join(address, _, joined) { joined.is_from(address) }
  claim before Turns.join { last Paces.admits returned true }

  address = datagram.address()
  now = Clock.monotonic()

  // Its turn would drop it too, but by then it would have used up some of the rate and the lobby.
  if not Shares.allows(address, now) { return }
  if not Paces.admits(address, now) { return }

  kind: Kind = if request.is_change(datagram.bytes) { :change } else { :read_only }
  Turns.join(address, kind, datagram)
}

// Moves what has arrived into the lobby, since the socket's buffer is one queue for all addresses.
fn admit_arrivals(socket: net.Socket) {
  for _ in 0..lobby.max_waiting {
    datagram = receive_now(socket) else break
    admit(datagram)
  }

  Paces.catch_up()
}

fn wait_for_turn(socket: net.Socket, rate: PerSecond) -> tasks.Next<Turn<Datagram>> {
  while tasks.yield_now() {
    admit_arrivals(socket)
    now = Clock.monotonic()
    changes_each = lobby.changes_at_once(database.state().notebook.revision, rate)
    if Turns.next_turn(now, changes_each) is some(turn) { return :ok(turn) }

    // Nobody can have a turn until the lobby's pause is over, a change ends or a datagram comes.
    reception = tasks.limit_waits(Turns.pause_left(now) else forever, () => {
      tasks.cancel_on_wake(change_ended, () => receive(socket))
    })

    match take reception {
      :received(datagram) => admit(datagram)
      :interrupted => {}
      :socket_failed => return :done
    }
  }

  :done
}

fn handle(socket: net.Socket, datagram: Datagram, kind: Kind, max_changes: Size) {
  // All that's sent is the reply to this datagram, and only to its sender.
  claim before Udp.reply(_, recipient, bytes) {
    recipient == datagram.sender
      and last service.respond(datagram.bytes, max_changes, _) returned some(text)
      and bytes == text.bytes
  }

  // No request gets around the shares.
  claim before service.respond { last Shares.allows returned true }
  claim after service.respond returned _ { Shares.charge called }

  // Only the sender's own share is looked at or used up, whichever port it sends from.
  claim before Shares.allows(asked, _) { datagram.is_from(asked) }
  claim before Shares.charge(charged, _, _) { datagram.is_from(charged) }

  reply = take_turn(datagram, kind, max_changes) else return

  // A reply that can't be sent is like one that the radio loses, and the tablet will ask again.
  _ = Udp.reply(socket, datagram.sender, reply)
}

// Returns the reply, if there is one. Every turn ends here, unless its request is stopped.
fn take_turn(datagram: Datagram, kind: Kind, max_changes: Size) -> Text? {
  turn = OpenTurn { address: datagram.address(), kind, began: Clock.monotonic() }
  answer = answer_within_share(turn, datagram.bytes, max_changes)
  end_turn(turn.address, kind, answer.worked)
  turn.cancel_cleanup()
  answer.reply
}

data Answer { reply: Text?, worked: Duration }

fn answer_within_share(turn: OpenTurn, bytes: [u8], max_changes: Size) -> Answer {
  // A whole burst can pass `admit` before any of it is charged, so the share is checked again.
  if not Shares.allows(turn.address, turn.began) { return Answer { reply: none, worked: 0s } }

  var work = Work { resumed_at: turn.began }
  reply = service.respond(bytes, max_changes, edit work)
  Answer { reply, worked: charge(turn.address, work) }
}

// Counts work that has just ended, and returns how much of the server's time it took.
fn charge(address: Str, work: Work) -> Duration {
  now = Clock.monotonic()
  worked = Times.finish(work, now)
  Shares.charge(address, worked, now)
  Paces.fall_behind(now - work.resumed_at)  // The socket has gone unread for this long.
  worked
}

fn end_turn(address: Str, kind: Kind, worked: Duration) {
  Turns.finish(address, kind, worked, Clock.monotonic())
  if kind is :change { change_ended.wake_all() }
}

// A request can be stopped partway, as when memory is short, and then only this cleanup runs.
unique type OpenTurn { address: Text, kind: Kind, began: MonotonicTime }
  cleanup abandon_turn(address, kind, began)

// How much of a change's time was spent waiting isn't known, so none of it is counted.
fn abandon_turn(address: Str, kind: Kind, began: MonotonicTime) {
  end_turn(address, kind, if kind is :read_only { Clock.monotonic() - began } else { 0s })
}
