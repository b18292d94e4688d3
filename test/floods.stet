// Checks that four floods at once don't hold up another tablet, then or afterward. This needs the
// real build, since a search takes no time in a simulation.
import settings
import ./flooding { dig_dated_site, slow_requests, Trial }

fn main() {
  port = settings.port("PORT") else panic("PORT isn't set")
  site = dig_dated_site(port, 20_000)
  Trial { floods: List.filled(4, "q span 10000") }.check(port, site)

  // A change has to get through the store's queue too, and is decided between others' searches.
  for floods in [slow_requests.first_items(4), slow_requests.last_items(4)] {
    Trial {
      floods,
      flood_seconds: 4,
      request: "record spoil above 0",
      answer: "recorded #",
      tablet_seconds: 5,
    }.check(port, site)
  }
}
