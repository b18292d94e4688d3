// Checks that the searches which once kept the server from its socket add nothing to what a later
// burst may send.
import tasks
import ./rig { save_site, Tablet, with_server }

fn check_burst() {
  hasty = Tablet.at("127.0.0.2")
  began = Clock.monotonic()
  for _ in 0..50 { hasty.send("q compare x y") }

  var answered = 0, took = 0s
  while hasty.reply_within(5s) is not none {
    answered += 1
    took = Clock.monotonic() - began
  }

  Log.line("a burst of 50 got {answered} replies in {took}")
  if not (10 <= answered <= 10 + took / 100ms) { panic("the burst got more or less than its rate") }
}

fn main() {
  with_server(save_site(20_000) + ["--rate", "10", "--share", "100"], () => {
    searcher = Tablet()
    for _ in 0..100 {
      searcher.ask("q date 0", "q: unknown (0)\n")
      _ = tasks.sleep(100ms)
    }

    _ = tasks.sleep(2s)
    check_burst()
  })
}
