// Fills the built server with as many changes as it takes by default, all in one sequence of
// layers, and tries each request on that. A second site does the same for latest years and clashes.
import exec
import net
import settings
import ./rig { dig, no_limits, receive, send, start_server }

const depth = 99_998

fn check_reply(socket: net.Socket, request: Str, beginning: Str) {
  began = Clock.monotonic()
  send(socket, request)
  reply = receive(socket)
  Log.line("{request} took {Clock.monotonic() - began}")
  if not reply.starts_with(beginning) {
    Log.line("it got {reply}")
    panic("the reply was wrong")
  }
}

fn try_sequence(port: net.Port, socket: net.Socket) {
  server = start_server(port, no_limits)
  dig(socket, depth)
  check_reply(socket, "coin record {depth} holds coin from 330", "coin: recorded #99999\n")
  check_reply(socket, "loop record {depth} above 0", "loop: refused ({depth})\n")
  check_reply(socket, "extra record a above b", "extra: error full ")

  _ = exec.stop(server, :kill, 10s)
  restarted = start_server(port, no_limits)
  check_reply(socket, "loop record {depth} above 0", "loop: refused ({depth})\n")
  check_reply(socket, "q compare 0 1", "q: younger (1)\n")
  check_reply(socket, "q compare {depth} 0", "q: older ({depth})\n")
  check_reply(socket, "q list", "q: observations (99999)\n")
  check_reply(
    socket,
    "q@99999.99998 date 0",
    "q@99999.99998: not-before 330 (99999)\n#99999 {depth} holds coin from 330\n",
  )
  check_reply(socket, "w withdraw 50000", "w: withdrawn #50000\n")
  check_reply(socket, "undo restore 50000", "undo: error full ")
  check_reply(socket, "q date 0", "q: unknown (0)\n")
  if exec.stop(restarted, :term, 30s) is not :exited(0) { panic("the server didn't stop cleanly") }
}

fn try_years(port: net.Port, socket: net.Socket) {
  server = start_server(port, no_limits + ["--data", "dated"])
  dig(socket, 99_490)

  // With a search of all that's above each of these, they would take about two minutes.
  began = Clock.monotonic()
  for i in 0..500 {
    send(socket, "coin{i} record 99490 holds coin from 60")
    if not receive(socket).contains(": recorded #") { panic("a find wasn't recorded") }
  }

  if Clock.monotonic() - began > 30s { panic("finds are slow on a site with no `formed by`") }

  check_reply(socket, "ash record 0 formed by 79 per map", "ash: recorded #99991\n")
  check_reply(
    socket,
    "q span 50000",
    "q: between 60 and 79 (99492)\n#99991 0 formed by 79 per map\n",
  )
  check_reply(socket, "late record 99490 holds coin from 330", "late: refused (99491)\n")
  check_reply(socket, "early record 0 formed by 59 per map", "early: refused (99491)\n")
  check_reply(socket, "pipe record pit holds pipe from 1600", "pipe: recorded #99992\n")
  check_reply(socket, "q compare pit 99490", "q: younger (99492)\n")
  check_reply(socket, "clash record 99490 equals pit", "clash: refused (99492)\n")
  check_reply(socket, "w withdraw 50000", "w: withdrawn #50000\n")
  check_reply(socket, "q compare pit 99490", "q: unknown (0)\n")
  check_reply(socket, "clash record 99490 equals pit", "clash: refused (99492)\n")

  check_reply(socket, "join record 99490 equals pit", "join: recorded #99994\n")
  check_reply(socket, "too-soon restore 50000", "too-soon: refused (99492)\n")
  check_reply(socket, "part withdraw 99994", "part: withdrawn #99994\n")
  check_reply(socket, "undo restore 50000", "undo: restored #50000\n")
  check_reply(socket, "q compare pit 99490", "q: younger (99492)\n")
  check_reply(socket, "too-soon restore 50000", "too-soon: refused (99492)\n")
  if exec.stop(server, :term, 30s) is not :exited(0) { panic("the server didn't stop cleanly") }
}

fn main() {
  port = settings.port("PORT") else panic("PORT isn't set")
  :ok(socket) = Udp.connect("127.0.0.1", port) else panic("there's no socket")
  try_sequence(port, socket)
  try_years(port, socket)
}
