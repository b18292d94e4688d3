// A server that has only questions to answer. Each request is the time that it takes.
type Desk { lobby: Lobby<Duration> = Lobby(), now: MonotonicTime }

fn Desk.new() -> Desk { Desk { now: Clock.monotonic() } }

fn Desk.ask(edit self, address: Str, cost: Duration, times: Int = 1) {
  for _ in 0..times { @lobby.join(address, :read_only, cost) }
}

// Returns the address whose question was answered.
fn Desk.answer(edit self) -> Text? {
  turn = try @lobby.next_turn(@now, 1)
  @now += turn.request
  @lobby.finish(turn.address, turn.kind, turn.request, @now)
  turn.address
}

// One of four floods asks up to 15 questions of `cost` ms each.
data Burst { flood: u8, times: u8, cost: u8 }

const slowest = 256ms

fn Desk.flood(edit self, burst: Burst) {
  @ask("flood-{burst.flood % 4}", (Int(burst.cost) + 1) * 1ms, burst.times % 16)
}

test "a tablet that waits for each reply gets it soon, whatever floods send" (
  bursts: [Burst; 80],
  cost: u8,
) {
  took = Int(cost) * 1ms
  var desk = Desk(), asked_at = desk.now
  desk.ask("tablet", took)
  for burst in bursts {
    desk.flood(burst)
    if desk.answer() == "tablet" {
      desk.ask("tablet", took)
      asked_at = desk.now
    }

    expect desk.now - asked_at <= (took + slowest) * 4
  }
}

test "floods that have stopped leave little to do beside a tablet's work" (bursts: [Burst; 80]) {
  var desk = Desk(), left_over = 0s
  for burst in bursts {
    desk.flood(burst)
    _ = desk.answer()
  }

  desk.ask("tablet", 100ms)
  while desk.lobby.waiting > 1 {
    began = desk.now
    if desk.answer() == "tablet" {
      desk.ask("tablet", 100ms)
    } else {
      left_over += desk.now - began
    }
  }

  expect left_over <= (500ms + slowest) * 4
}

test "a class behind one address doesn't wait for a slow search after each quick question" {
  var desk = Desk(), answered = 0
  began = desk.now
  at_once = each(1, 100)
  for flood in 0..4 { desk.ask("flood-{flood}", 100ms, at_once) }
  desk.ask("class", 1ms, 30)
  while answered < 30 {
    address = desk.answer() else panic("the class is waiting")
    if address == "class" { answered += 1 } else { desk.ask(address, 100ms) }
    expect desk.now - began <= 430ms
  }
}

test "an address that has the server to itself loses nothing" {
  var desk = Desk()
  desk.ask("a", 1s, 100)
  for _ in 0..100 { expect desk.answer() == "a" }
  expect desk.answer() is none and desk.lobby.queues.is_empty()
}

test "floods leave room for a tablet, and forged addresses can't fill the memory" {
  var desk = Desk()
  for flood in 0..4 { desk.ask("flood-{flood}", 1ms, 5_000) }
  desk.ask("tablet", 1ms)
  expect List.filled_by(5, _ => desk.answer()).has("tablet")

  for forged in 0..100 { desk.ask("{forged}", 1ms, 50) }
  expect desk.lobby.waiting == 8_192
}

test "forged addresses that have had their turns are forgotten, though someone is always waiting" {
  var desk = Desk()
  for forged in 0..8_192 { desk.lobby.queues["{forged}"] = Queue { lead: 1ms } }
  desk.ask("tablet", 1ms, 2)
  expect desk.answer() == "tablet" and desk.lobby.queues.size == 1
}

test "while a change is open, the store gets as much time as the last question took" {
  var desk = Desk()
  desk.lobby.join("tablet", :change, 0s)
  expect desk.lobby.next_turn(desk.now, 1) is not none
  desk.ask("flood", 100ms, 3)
  expect desk.answer() == "flood"
  expect desk.answer() is none and desk.lobby.pause_left(desk.now) == 100ms

  desk.now += 100ms
  expect desk.answer() == "flood"
  desk.lobby.finish("tablet", :change, 0s, desk.now)
  expect desk.answer() == "flood"
}

test "floods of slow changes go to the store one at a time, and a tablet's needn't wait for them" {
  now = Clock.monotonic()
  var lobby = Lobby<Int>()
  floods = ["a", "b", "c", "d"]
  for flood in floods {
    for i in 0..10 { lobby.join(flood, :change, i) }
    expect lobby.next_turn(now, 1)?.address == flood
    lobby.finish(flood, :change, 100ms, now)
  }

  for flood in floods {
    expect lobby.next_turn(now, 100)?.address == flood
    expect lobby.next_turn(now, 100) is none
    lobby.join("tablet", :change, 0)
    expect lobby.next_turn(now, 100)?.address == "tablet"
    lobby.finish(flood, :change, 100ms, now)
    lobby.finish("tablet", :change, 1ms, now)
  }
}

test changes_at_once {
  0, 100       => 100
  2_000, 100   => 9
  20_000, 100  => 1
  1_000_000, 1 => 1
}

type Event = arrive(address: u8, kind: Kind, times: u8) | save(pick: u8)

test "each request gets one turn, and only a change waits for the disk" (events: [Event; 30]) {
  changes_each = each(1, 30, 100)
  now = Clock.monotonic()
  var lobby = Lobby<Int>(), joined = 0, waiting = Map<Int, Turn<Int>>(), open = List<Text>()
  for event in events {
    match event {
      :arrive(number, kind, times) => for _ in 0..times % 40 {
        address = "{number % 3}"
        joined += 1
        lobby.join(address, kind, joined)
        waiting[joined] = Turn { address, kind, request: joined }
      }
      :save(pick) => if not open.is_empty() {
        lobby.finish(open.remove(Int(pick) % open.size), :change, 0s, now)
      }
    }

    while lobby.next_turn(now, changes_each) is some(turn) {
      expect waiting.swap_remove(turn.request) == turn
      match turn.kind {
        :change => open.push(turn.address)
        :read_only => lobby.finish(turn.address, :read_only, 0s, now)
      }
    }

    expect open.size <= 64 and lobby.waiting == waiting.size
    expect waiting.all((_, turn) => turn.kind is :change)
    for address in ["0", "1", "2"] {
      own = open.count(other => other == address)
      expect own <= changes_each
      if own < changes_each and open.size < 64 {
        expect not waiting.any((_, turn) => turn.address == address)
      }
    }
  }
}
