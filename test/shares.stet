// Floods the built server from one address, while another asks a few questions. This needs the real
// build, since a search takes no time in a simulation.
import exec
import net
import settings
import tasks
import ./rig { dig, no_limits, receive, send, start_server, time_used }

fn flood(port: net.Port) {
  :ok(socket) = Udp.connect("127.0.0.1", port) else panic("there's no socket")
  began = Clock.monotonic()
  while Clock.monotonic() - began < 12s {
    send(socket, "q date 0")
    _ = tasks.sleep(1ms)
  }
}

// It begins once the flood has used up its share, and has to get an answer to every question.
fn ask_from_another_address(port: net.Port) {
  socket = net.listen_udp("127.0.0.2", 0)
  _ = tasks.sleep(3s)
  tags = List.filled_by(90, i => "q{i}")
  for tag in tags {
    sent = Udp.send(socket, "127.0.0.1", port, "{tag} compare 4999 5000")
    if sent is not :sent { panic("a question wasn't sent") }
    _ = tasks.sleep(100ms)
  }

  replies = tags.map(_ => receive(socket))
  if not tags.all(tag => replies.any(reply => reply.starts_with("{tag}: younger (1)\n"))) {
    panic("the quiet tablet got a wrong answer")
  }
}

fn check_share(port: net.Port, flags: List<Text>, percent: Int) {
  server = start_server(port, flags + ["--rate", "1000000000"])
  began = Clock.monotonic()
  _ = tasks.all(() => flood(port), () => ask_from_another_address(port))
  busy_percent = time_used(server) * 100 / (Clock.monotonic() - began)
  Log.line("a share of {percent}% kept the server {busy_percent}% busy")

  // The first burst adds a little. A share is counted by the clock, so a busy machine takes some
  // off.
  if not (percent * 2 / 3 <= busy_percent <= percent * 3 / 2) {
    panic("the flood got more or less than its share")
  }
}

fn main() {
  port = settings.port("PORT") else panic("PORT isn't set")
  digging = start_server(port, no_limits)
  :ok(socket) = Udp.connect("127.0.0.1", port) else panic("there's no socket")
  dig(socket, 5_000)
  if exec.stop(digging, :term, 30s) is not :exited(0) { panic("the server didn't stop cleanly") }

  check_share(port, [], 50)
  check_share(port, ["--share", "20"], 20)
}
