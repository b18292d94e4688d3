// Checks that a tablet which waits for each reply, and keeps within its rate and its share, has
// every request answered beside another address's slow search. It never sends one again.
import tasks
import ./rig { save_dated_site, Tablet, with_server }

fn start_a_slow_search() { Tablet.at("127.0.0.2").send("q compare 0 x") }

// Each change searches a twenty-fifth of the site, and the other's search interrupts the first.
fn keep_within_a_small_share(tablet: Tablet, site: List<Text>) {
  with_server(site + ["--share", "10"], () => {
    _ = tasks.all(
      () => tablet.ask("a record spoil above 95000", "a: recorded #"),
      () => {
        _ = tasks.sleep(2ms)
        start_a_slow_search()
      },
    )
    _ = tasks.sleep(2s)
    tablet.ask("b record spoil above 95000", "b: recorded #")
  })
}

// The first question is read late, so the second is read less than a second after it.
fn keep_within_a_low_rate(tablet: Tablet, site: List<Text>) {
  with_server(site + ["--rate", "1"], () => {
    start_a_slow_search()
    _ = tasks.sleep(20ms)
    for _ in 0..2 { tablet.ask("q compare x y", "q: unknown (0)\n", pace: 1.3s) }
  })
}

fn main() {
  tablet = Tablet()
  site = save_dated_site(99_000)
  keep_within_a_small_share(tablet, site)
  keep_within_a_low_rate(tablet, site)
}
