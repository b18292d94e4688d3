// Checks that the searches which once kept the server from its socket add nothing to a later
// burst's allowance. This needs the real build, since a search takes no time in a simulation.
import exec
import net
import settings
import tasks
import ./rig { dig, no_limits, receive, send, start_server }

fn check_burst(port: net.Port) {
  socket = net.listen_udp("127.0.0.2", 0)
  began = Clock.monotonic()
  for _ in 0..50 {
    if Udp.send(socket, "127.0.0.1", port, "q compare x y") is not :sent {
      panic("a question wasn't sent")
    }
  }

  var answered = 0, took = 0s, bytes = List<u8>()
  while tasks.limit_waits(5s, () => Udp.receive(socket, edit bytes, 1200)) is :ok(_, _) {
    answered += 1
    took = Clock.monotonic() - began
  }

  Log.line("a burst of 50 got {answered} replies in {took}")
  if not (10 <= answered <= 10 + took / 100ms) { panic("the burst got more or less than its rate") }
}

fn main() {
  port = settings.port("PORT") else panic("PORT isn't set")
  :ok(socket) = Udp.connect("127.0.0.1", port) else panic("there's no socket")
  digging = start_server(port, no_limits)
  dig(socket, 20_000)
  if exec.stop(digging, :term, 30s) is not :exited(0) { panic("the server didn't stop cleanly") }

  _server = start_server(port, ["--rate", "10", "--share", "100"])
  for _ in 0..100 {
    send(socket, "q date 0")
    if receive(socket) != "q: unknown (0)\n" { panic("the reply was wrong") }
    _ = tasks.sleep(100ms)
  }

  _ = tasks.sleep(2s)
  check_burst(port)
}
