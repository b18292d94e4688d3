// Fills the built server with as many changes as it takes by default, all in one sequence of
// layers, and tries each request on that.
import exec
import net
import settings
import ./rig { dig, no_limits, receive, send, start_server }

const depth = 99_998

fn check_reply(socket: net.Socket, request: Str, beginning: Str) {
  began = Clock.monotonic()
  send(socket, request)
  reply = receive(socket)
  Log.line("{request} took {Clock.monotonic() - began}")
  if not reply.starts_with(beginning) {
    Log.line("it got {reply}")
    panic("the reply was wrong")
  }
}

fn main() {
  port = settings.port("PORT") else panic("PORT isn't set")
  server = start_server(port, no_limits)
  :ok(socket) = Udp.connect("127.0.0.1", port) else panic("there's no socket")
  dig(socket, depth)
  check_reply(socket, "coin record {depth} holds coin from 330", "coin: recorded #99999\n")
  check_reply(socket, "loop record {depth} above 0", "loop: refused ({depth})\n")
  check_reply(socket, "extra record a above b", "extra: error full ")

  _ = exec.stop(server, :kill, 10s)
  restarted = start_server(port, no_limits)
  check_reply(socket, "loop record {depth} above 0", "loop: refused ({depth})\n")
  check_reply(socket, "q compare 0 1", "q: younger (1)\n")
  check_reply(socket, "q compare {depth} 0", "q: older ({depth})\n")
  check_reply(socket, "q list", "q: observations (99999)\n")
  check_reply(
    socket,
    "q@99999.99998 date 0",
    "q@99999.99998: not-before 330 (99999)\n#99999 {depth} holds coin from 330\n",
  )
  check_reply(socket, "w withdraw 50000", "w: withdrawn #50000\n")
  check_reply(socket, "q date 0", "q: unknown (0)\n")
  if exec.stop(restarted, :term, 30s) is not :exited(0) { panic("the server didn't stop cleanly") }
}
