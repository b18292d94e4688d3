// Checks that 99,000 observations from a runaway tablet don't leave the site slow. A tablet that
// asks up to 50 times a second loses nothing, as it begins to withdraw them or once they're gone.
import ./rig { no_limits, Tablet, with_server }

fn main() {
  tablet = Tablet()
  flags: List<Text> = ["--max-changes", "300000"]
  with_server(flags + no_limits, () => {
    for i in 0..3 {
      tablet.ask("r{i} record {i} above {i + 1}", "r{i}: recorded #{i + 1}\n")
    }

    tablet.send_all(List.filled_by(99_000, i => "x{i} record x{i} above y{i}"), "recorded")
  })

  with_server(flags, () => {
    for n in 4..=253 {
      tablet.ask("w{n} withdraw {n}", "w{n}: withdrawn #{n}\n", pace: 20ms)
    }
  })

  with_server(flags + no_limits, () => {
    tablet.send_all(List.filled_by(98_750, i => "v{i} withdraw {254 + i}"), "withdrawn")
  })

  with_server(flags, () => {
    chain = "(3)\n#1 0 above 1\n#2 1 above 2\n#3 2 above 3\n"
    tablet.ask("q list", "q: observations {chain}", pace: 20ms)
    for _ in 0..250 {
      tablet.ask("q compare 0 3", "q: younger {chain}", pace: 20ms)
    }
  })
}
