// Tries two to four floods, each kind of flood against each kind of request, and one flood on the
// largest site. README.md says how to run it.
import /test/flood_rig { Trial, trial_searches }
import /test/rig { save_dated_site }

const exchanges: List<(Text, Text)> = [
  ("compare x y", "unknown (0)\n"),
  ("span 10000", "between 60 and 1900 (20002)\n"),
  ("record turf above soil", "recorded #"),
  ("record 20000 cuts 0", "refused (20000)\n"),
]

fn main() {
  site = save_dated_site(20_000)
  for count in 2..=4 {
    Trial { floods: List.filled(count, "q span 10000") }.check(site)
  }

  for flood in trial_searches.requests() {
    for (request, answer) in exchanges {
      Trial {
        floods: List.filled(4, flood),
        flood_seconds: 6,
        request,
        answer,
        tablet_seconds: 13,
      }.check(site)
    }
  }

  Trial { floods: ["q span 49500"], sends_again: false }.check(save_dated_site(99_000))
}
