// Checks that four floods at once don't hold up another tablet, then or afterward. This needs the
// real build, since a search takes no time in a simulation.
import settings
import ./flooding { dig_dated_site, Trial }

fn main() {
  port = settings.port("PORT") else panic("PORT isn't set")
  site = dig_dated_site(port, 20_000)
  Trial { floods: List.filled(4, "q span 10000") }.check(port, site)
}
