// Fills the built server with as many changes as it takes by default, all in one sequence of
// layers, and tries each request on that. A second site does the same for latest years and clashes.
import ./rig { no_limits, Tablet, with_server, with_server_then_kill }

const depth = 99_998

fn fill_sequence(tablet: Tablet) {
  tablet.dig(depth)
  tablet.ask("coin record {depth} holds coin from 330", "coin: recorded #99999\n")
  tablet.ask("loop record {depth} above 0", "loop: refused ({depth})\n")
  tablet.ask("extra record a above b", "extra: error full ")
}

fn try_sequence(tablet: Tablet) {
  tablet.ask("loop record {depth} above 0", "loop: refused ({depth})\n")
  tablet.ask("q compare 0 1", "q: younger (1)\n")
  tablet.ask("q compare {depth} 0", "q: older ({depth})\n")
  tablet.ask("q list", "q: observations (99999)\n")
  tablet.ask(
    "q@99999.99998 date 0",
    "q@99999.99998: not-before 330 (99999)\n#99999 {depth} holds coin from 330\n",
  )
  tablet.ask("w withdraw 50000", "w: withdrawn #50000\n")
  tablet.ask("undo restore 50000", "undo: error full ")
  tablet.ask("q date 0", "q: unknown (0)\n")
}

fn try_years(tablet: Tablet) {
  tablet.dig(99_490)

  // With a search of all that's above each of these, they would take about two minutes.
  began = Clock.monotonic()
  for i in 0..500 {
    tablet.ask("coin{i} record 99490 holds coin from 60", "coin{i}: recorded #")
  }

  if Clock.monotonic() - began > 30s { panic("finds are slow on a site with no `formed by`") }

  tablet.ask("ash record 0 formed by 79 per map", "ash: recorded #99991\n")
  tablet.ask("q span 50000", "q: between 60 and 79 (99492)\n#99991 0 formed by 79 per map\n")
  tablet.ask("late record 99490 holds coin from 330", "late: refused (99491)\n")
  tablet.ask("early record 0 formed by 59 per map", "early: refused (99491)\n")
  tablet.ask("pipe record pit holds pipe from 1600", "pipe: recorded #99992\n")
  tablet.ask("q compare pit 99490", "q: younger (99492)\n")
  tablet.ask("clash record 99490 equals pit", "clash: refused (99492)\n")
  tablet.ask("w withdraw 50000", "w: withdrawn #50000\n")
  tablet.ask("q compare pit 99490", "q: unknown (0)\n")
  tablet.ask("clash record 99490 equals pit", "clash: refused (99492)\n")

  tablet.ask("join record 99490 equals pit", "join: recorded #99994\n")
  tablet.ask("too-soon restore 50000", "too-soon: refused (99492)\n")
  tablet.ask("part withdraw 99994", "part: withdrawn #99994\n")
  tablet.ask("undo restore 50000", "undo: restored #50000\n")
  tablet.ask("q compare pit 99490", "q: younger (99492)\n")
  tablet.ask("too-soon restore 50000", "too-soon: refused (99492)\n")
}

fn main() {
  tablet = Tablet()
  with_server_then_kill(no_limits, () => fill_sequence(tablet))
  with_server(no_limits, () => try_sequence(tablet))
  with_server(no_limits + ["--data", "dated"], () => try_years(tablet))
}
