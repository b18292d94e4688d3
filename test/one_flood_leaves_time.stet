// Checks that one address's flood leaves the server time to spare, whichever search it asks for.
import ./flood_rig { flood, Searches }
import ./rig { busy_percent_during, save_site, Tablet }

// One address may have half of the time. The rest is for its first burst, and for dropping a flood.
const max_busy_percent = 80

fn check_time_is_left(flags: List<Text>, request: Str, duration: Duration) {
  busy_percent = busy_percent_during(flags, () => {
    tablet = Tablet()
    flood(tablet, request, :bursts_of(3), duration)
    if tablet.receive().contains(": error ") { panic("the flood's request was a mistake") }
  })

  Log.line("{request} kept the server {busy_percent}% busy")
  if busy_percent > max_busy_percent { panic("one address took too much of the server's time") }
}

fn main() {
  // With no years, a refused `equals` is the slowest request, with four searches.
  check_time_is_left(save_site(39_990, ["turf above 0"]), "x# record 0 equals turf", 15s)

  // With no rate to speak of, any request takes longer than the rate allows for, as it would on a
  // slower machine or a larger site.
  flags = save_site(1_000, ["turf above 0"]) + ["--rate", "1000000000"]
  searches = Searches {
    question: "date turf",
    top: "turf",
    lower: "0",
    bottom: "1000",
    revision: 1_001,
  }

  for request in searches.requests() { check_time_is_left(flags, request, 5s) }
}
