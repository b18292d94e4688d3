// Checks that a tablet which waits for each reply, and keeps within its rate and its share, has
// every request answered. It never sends one again.
import tasks
import ./rig { no_limits, save_dated_site, Tablet, with_server }

fn clean_up_after_a_runaway(tablet: Tablet) {
  flags: List<Text> = ["--max-changes", "300000"]
  with_server(flags + no_limits, () => {
    for i in 0..3 {
      tablet.ask("r{i} record {i} above {i + 1}", "r{i}: recorded #{i + 1}\n")
    }

    tablet.send_all(List.filled_by(99_000, i => "x{i} record x{i} above y{i}"), "recorded")
  })

  with_server(flags, () => {
    for n in 4..=253 {
      tablet.ask("w{n} withdraw {n}", "w{n}: withdrawn #{n}\n", pace: 20ms)
    }
  })

  with_server(flags + no_limits, () => {
    tablet.send_all(List.filled_by(98_750, i => "v{i} withdraw {254 + i}"), "withdrawn")
  })

  with_server(flags, () => {
    chain = "(3)\n#1 0 above 1\n#2 1 above 2\n#3 2 above 3\n"
    tablet.ask("q list", "q: observations {chain}", pace: 20ms)
    for _ in 0..250 {
      tablet.ask("q compare 0 3", "q: younger {chain}", pace: 20ms)
    }
  })
}

fn start_a_slow_search() { Tablet.at("127.0.0.2").send("q compare 0 x") }

// Each change searches a twenty-fifth of the site, and the other's search interrupts the first.
fn keep_within_a_small_share(tablet: Tablet, site: List<Text>) {
  with_server(site + ["--share", "10"], () => {
    _ = tasks.all(
      () => tablet.ask("a record spoil above 95000", "a: recorded #"),
      () => {
        _ = tasks.sleep(2ms)
        start_a_slow_search()
      },
    )
    _ = tasks.sleep(2s)
    tablet.ask("b record spoil above 95000", "b: recorded #")
  })
}

// The first question is read late, so the second is read less than a second after it.
fn keep_within_a_low_rate(tablet: Tablet, site: List<Text>) {
  with_server(site + ["--rate", "1"], () => {
    start_a_slow_search()
    _ = tasks.sleep(20ms)
    for _ in 0..2 { tablet.ask("q compare x y", "q: unknown (0)\n", pace: 1.3s) }
  })
}

fn main() {
  tablet = Tablet()
  clean_up_after_a_runaway(tablet)

  site = save_dated_site(99_000)
  keep_within_a_small_share(tablet, site)
  keep_within_a_low_rate(tablet, site)
}
