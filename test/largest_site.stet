// Fills the built server with as many changes as it takes by default, all in one sequence of
// layers, and tries each request on that.
import exec
import net
import settings
import tasks

const depth = 99_998

fn start_server(port: net.Port) -> exec.Child {
  program = Env.get("PROGRAM") else panic("PROGRAM isn't set")
  command = exec.any_program(program, ["--listen", "127.0.0.1:{port}", "--rate", "1000000000"])
  :started(server) = exec.start(command, exec.Start { output: :pipe, error: :inherit })
    else panic("the server didn't start")
  if Exec.stream(server, :output)?.next() is none { panic("the server didn't listen") }
  server
}

fn send(socket: net.Socket, request: Str) {
  if Udp.write(socket, request) is not :sent { panic("a request wasn't sent") }
}

fn receive(socket: net.Socket) -> Text {
  var bytes = List<u8>()
  received = tasks.limit_waits(30s, () => Udp.receive(socket, edit bytes, 1200))
  if received is not :ok(_, _) { panic("no reply of up to 1,200 bytes came") }
  bytes.utf8_lossy()
}

fn check_reply(socket: net.Socket, request: Str, beginning: Str) {
  began = Clock.monotonic()
  send(socket, request)
  reply = receive(socket)
  Log.line("{request} took {Clock.monotonic() - began}")
  if not reply.starts_with(beginning) {
    Log.line("it got {reply}")
    panic("the reply was wrong")
  }
}

// Sends 50 observations at a time, so that they can share a sync of the disk.
fn dig(socket: net.Socket) {
  for first in 0..depth by 50 {
    end = min(first + 50, depth)
    for i in first..end { send(socket, "r{i} record {i} above {i + 1}") }
    for _ in first..end {
      if not receive(socket).contains(": recorded #") { panic("an observation wasn't recorded") }
    }
  }
}

fn main() {
  port = settings.port("PORT") else panic("PORT isn't set")
  server = start_server(port)
  :ok(socket) = Udp.connect("127.0.0.1", port) else panic("there's no socket")
  dig(socket)
  check_reply(socket, "coin record {depth} holds coin from 330", "coin: recorded #99999\n")
  check_reply(socket, "loop record {depth} above 0", "loop: refused ({depth})\n")
  check_reply(socket, "extra record a above b", "extra: error full ")

  _ = exec.stop(server, :kill, 10s)
  restarted = start_server(port)
  check_reply(socket, "loop record {depth} above 0", "loop: refused ({depth})\n")
  check_reply(socket, "q compare 0 1", "q: younger (1)\n")
  check_reply(socket, "q compare {depth} 0", "q: older ({depth})\n")
  check_reply(socket, "q list", "q: observations (99999)\n")
  check_reply(
    socket,
    "q@99999.99998 date 0",
    "q@99999.99998: not-before 330 (99999)\n#99999 {depth} holds coin from 330\n",
  )
  check_reply(socket, "w withdraw 50000", "w: withdrawn #50000\n")
  check_reply(socket, "q date 0", "q: unknown (0)\n")
  if exec.stop(restarted, :term, 30s) is not :exited(0) { panic("the server didn't stop cleanly") }
}
