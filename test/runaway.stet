// Floods the built server from one address, and checks that it leaves time for the others. This
// needs the real build, since a search takes no time in a simulation.
import exec
import net
import settings
import tasks
import ./rig { dig, no_limits, receive, send, start_server, time_used }

// One address may have half of the time. The rest is for its first burst, and for dropping a flood.
const max_busy_percent = 80

// One for each place where the server searches: for a question, for a later page, while it decides
// a change, and to word a refusal, whether that's new or repeated.
const searching_requests: List<Text> = [
  "q date turf",
  "q@1001.500 compare 1000 turf",
  "a# record spoil-# above turf",
  "b# record 0 equals turf",
  "c record 1000 above turf",
]

// Saves a sequence of layers in a folder of its own, and returns the flag that names that.
fn dig_site(port: net.Port, socket: net.Socket, depth: Size) -> List<Text> {
  folder: List<Text> = ["--data", "site-{depth}"]
  server = start_server(port, folder + no_limits)
  dig(socket, depth)
  send(socket, "turf record turf above 0")
  if not receive(socket).contains(": recorded #") { panic("the turf wasn't recorded") }
  if exec.stop(server, :term, 30s) is not :exited(0) { panic("the server didn't stop cleanly") }
  folder
}

// Sends `request` again and again, with a new number each time in place of any `#`. Returns true if
// the server answered, and yet had time to spare.
fn leaves_time(port: net.Port, flags: List<Text>, request: Str, duration: Duration) -> Bool {
  server = start_server(port, flags)
  :ok(socket) = Udp.connect("127.0.0.1", port) else panic("there's no socket")
  began = Clock.monotonic()
  var sent = 0
  while Clock.monotonic() - began < duration {
    send(socket, request.replace("#", "{sent}"))
    sent += 1
    if sent % 3 == 0 { _ = tasks.sleep(1ms) }
  }

  was_answered = not receive(socket).contains(": error ")
  busy_percent = time_used(server) * 100 / (Clock.monotonic() - began)
  Log.line("{request} kept the server {busy_percent}% busy")
  was_answered and busy_percent <= max_busy_percent
}

fn main() {
  port = settings.port("PORT") else panic("PORT isn't set")
  :ok(socket) = Udp.connect("127.0.0.1", port) else panic("there's no socket")

  // With no years, a refused `equals` is the slowest request, with four searches.
  large_site = dig_site(port, socket, 39_990)
  if not leaves_time(port, large_site, "x# record 0 equals turf", 15s) {
    panic("at the default rate, one address took too much of the server's time")
  }

  // With no rate to speak of, any request takes longer than the rate allows for, as it would on a
  // slower machine or a larger site.
  flags = dig_site(port, socket, 1_000) + ["--rate", "1000000000"]
  greedy = searching_requests.filter(request => not leaves_time(port, flags, request, 5s))
  if not greedy.is_empty() { panic("one address took too much of the server's time") }
}
