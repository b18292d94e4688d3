// Checks that four floods at once don't hold up another tablet, then or afterward.
import ./flood_rig { Trial, trial_searches }
import ./rig { save_dated_site }

fn main() {
  site = save_dated_site(20_000)
  Trial { floods: List.filled(4, "q span 10000") }.check(site)

  // A change has to get through the store's queue too, and is decided between others' searches.
  requests = trial_searches.requests()
  for floods in [requests.first_items(4), requests.last_items(4)] {
    Trial {
      floods,
      flood_seconds: 4,
      request: "record spoil above 0",
      answer: "recorded #",
      tablet_seconds: 5,
    }.check(site)
  }
}
