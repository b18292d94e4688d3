// Checks that a tablet which waits for each reply, and keeps within its rate and its share, has
// every request answered. It never sends one again.
import exec
import net
import settings
import tasks
import ./flooding { dig_dated_site }
import ./rig { no_limits, receive, send, send_all, start_server }

// Returns once `pace` has passed since the request was sent.
fn ask(socket: net.Socket, request: Str, beginning: Str, pace: Duration) {
  send(socket, request)
  sent_at = Clock.monotonic()
  if not receive(socket).starts_with(beginning) { panic("the reply was wrong") }
  _ = tasks.sleep(sent_at + pace - Clock.monotonic())
}

fn with_server<E>(port: net.Port, flags: List<Text>, run: fn() fails E) {
  server = start_server(port, flags)
  run()
  if exec.stop(server, :term, 30s) is not :exited(0) { panic("the server didn't stop cleanly") }
}

fn clean_up_after_a_runaway(port: net.Port, socket: net.Socket) {
  flags: List<Text> = ["--max-changes", "300000"]
  with_server(port, flags + no_limits, () => {
    for i in 0..3 {
      ask(socket, "r{i} record {i} above {i + 1}", "r{i}: recorded #{i + 1}\n", 0s)
    }

    send_all(socket, List.filled_by(99_000, i => "x{i} record x{i} above y{i}"), "recorded")
  })

  with_server(port, flags, () => {
    for n in 4..=253 {
      ask(socket, "w{n} withdraw {n}", "w{n}: withdrawn #{n}\n", 20ms)
    }
  })

  with_server(port, flags + no_limits, () => {
    send_all(socket, List.filled_by(98_750, i => "v{i} withdraw {254 + i}"), "withdrawn")
  })

  with_server(port, flags, () => {
    chain = "(3)\n#1 0 above 1\n#2 1 above 2\n#3 2 above 3\n"
    ask(socket, "q list", "q: observations {chain}", 20ms)
    for _ in 0..250 { ask(socket, "q compare 0 3", "q: younger {chain}", 20ms) }
  })
}

fn start_a_slow_search(port: net.Port) {
  other = net.listen_udp("127.0.0.2", 0)
  if Udp.send(other, "127.0.0.1", port, "q compare 0 x") is not :sent {
    panic("a question wasn't sent")
  }
}

// Each change searches a twenty-fifth of the site, and the other's search interrupts the first.
fn keep_within_a_small_share(port: net.Port, socket: net.Socket, site: List<Text>) {
  with_server(port, site + ["--share", "10"], () => {
    _ = tasks.all(
      () => ask(socket, "a record spoil above 95000", "a: recorded #", 0s),
      () => {
        _ = tasks.sleep(2ms)
        start_a_slow_search(port)
      },
    )
    _ = tasks.sleep(2s)
    ask(socket, "b record spoil above 95000", "b: recorded #", 0s)
  })
}

// The first question is read late, so the second is read less than a second after it.
fn keep_within_a_low_rate(port: net.Port, socket: net.Socket, site: List<Text>) {
  with_server(port, site + ["--rate", "1"], () => {
    start_a_slow_search(port)
    _ = tasks.sleep(20ms)
    for _ in 0..2 { ask(socket, "q compare x y", "q: unknown (0)\n", 1.3s) }
  })
}

fn main() {
  port = settings.port("PORT") else panic("PORT isn't set")
  :ok(socket) = Udp.connect("127.0.0.1", port) else panic("there's no socket")
  clean_up_after_a_runaway(port, socket)

  site = dig_dated_site(port, 99_000)
  keep_within_a_small_share(port, socket, site)
  keep_within_a_low_rate(port, socket, site)
}
