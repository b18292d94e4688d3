// Floods the built server from one address, and checks that it leaves time for the others.
import tasks
import ./rig { busy_percent_during, save_site, Tablet }

// One address may have half of the time. The rest is for its first burst, and for dropping a flood.
const max_busy_percent = 80

// One for each place where the server searches: for a question, for a later page, while it decides
// a change, and to word a refusal, whether that's new or repeated.
const searching_requests: List<Text> = [
  "q date turf",
  "q@1001.500 compare 1000 turf",
  "a# record spoil-# above turf",
  "b# record 0 equals turf",
  "c record 1000 above turf",
]

// Sends `request` again and again, with a new number each time in place of any `#`.
fn check_time_is_left(flags: List<Text>, request: Str, duration: Duration) {
  busy_percent = busy_percent_during(flags, () => {
    tablet = Tablet()
    began = Clock.monotonic()
    var sent = 0
    while Clock.monotonic() - began < duration {
      tablet.send(request.replace("#", "{sent}"))
      sent += 1
      if sent % 3 == 0 { _ = tasks.sleep(1ms) }
    }

    if tablet.receive().contains(": error ") { panic("the flood's request was a mistake") }
  })

  Log.line("{request} kept the server {busy_percent}% busy")
  if busy_percent > max_busy_percent { panic("one address took too much of the server's time") }
}

fn main() {
  // With no years, a refused `equals` is the slowest request, with four searches.
  check_time_is_left(save_site(39_990, ["turf above 0"]), "x# record 0 equals turf", 15s)

  // With no rate to speak of, any request takes longer than the rate allows for, as it would on a
  // slower machine or a larger site.
  flags = save_site(1_000, ["turf above 0"]) + ["--rate", "1000000000"]
  for request in searching_requests { check_time_is_left(flags, request, 5s) }
}
