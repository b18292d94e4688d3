// Starts the built server and talks to it, for the scripts in this folder. They need the real build
// because a search takes no time in a simulation.
import exec
import net
import settings
import tasks

// No address is held back by this, so that a site can be filled quickly.
pub const no_limits: List<Text> = ["--rate", "1000000000", "--share", "100"]

fn server_port() -> net.Port { settings.port("PORT") else panic("PORT isn't set") }

fn start_server(flags: List<Text>) -> exec.Child {
  program = Env.get("PROGRAM") else panic("PROGRAM isn't set")
  command = exec.any_program(program, flags + ["--listen", "127.0.0.1:{server_port()}"])
  :started(server) = exec.start(command, exec.Start { output: :pipe, error: :inherit })
    else panic("the server didn't start")
  if Exec.stream(server, :output)?.next() is none { panic("the server didn't listen") }
  server
}

// The server has to stop cleanly afterward.
pub fn with_server<E>(flags: List<Text>, run: fn() fails E) {
  server = start_server(flags)
  run()
  if exec.stop(server, :term, 30s) is not :exited(0) { panic("the server didn't stop cleanly") }
}

pub fn with_server_then_kill<E>(flags: List<Text>, run: fn() fails E) {
  server = start_server(flags)
  run()
  _ = exec.stop(server, :kill, 10s)
}

// Returns all of the processor time that a server takes, as a percentage of how long `run` takes.
pub fn busy_percent_during<E>(flags: List<Text>, run: fn() fails E) -> Int {
  server = start_server(flags)
  began = Clock.monotonic()
  run()
  _ = Exec.signal(server, :kill, false)
  _ = Exec.wait_without_reaping(server)
  :ok(user, system, _) = Exec.resource_usage(server) else panic("the server's time isn't known")
  (user + system) * 1us * 100 / (Clock.monotonic() - began)
}

// A connected socket notices a server that has died, but can't choose its own address. So only a
// tablet at another address has to name the server's port in `sends_to`.
pub type Tablet { socket: net.Socket, sends_to: net.Port? = none }

// A tablet at 127.0.0.1.
pub fn Tablet.new() -> Tablet {
  :ok(socket) = Udp.connect("127.0.0.1", server_port()) else panic("there's no socket")
  Tablet { socket }
}

pub fn Tablet.at(address: net.Host) -> Tablet {
  Tablet { socket: net.listen_udp(address, 0), sends_to: server_port() }
}

pub fn Tablet.send(self, request: Str) {
  was_sent = match @sends_to {
    some(port) => Udp.send(@socket, "127.0.0.1", port, request) is :sent
    none => Udp.write(@socket, request) is :sent
  }

  if not was_sent { panic("a request wasn't sent") }
}

pub fn Tablet.reply_within(self, limit: Duration) -> Text? {
  var bytes = List<u8>()
  received = tasks.limit_waits(limit, () => Udp.receive(@socket, edit bytes, 1200))
  if received is :ok(_, _) { bytes.utf8_lossy() } else { none }
}

pub fn Tablet.receive(self) -> Text {
  @reply_within(30s) else panic("no reply of up to 1,200 bytes came")
}

// Sends the request just once, and checks how its reply begins. It returns no sooner than `pace`
// after sending.
pub fn Tablet.ask(self, request: Str, beginning: Str, pace: Duration = 0s) {
  @send(request)
  sent_at = Clock.monotonic()
  reply = @receive()
  took = Clock.monotonic() - sent_at
  if took > 100ms { Log.line("{request} took {took}") }
  if not reply.starts_with(beginning) {
    Log.line("{request} got {reply}")
    panic("the reply was wrong")
  }

  _ = tasks.sleep(pace - took)
}

// Makes the changes 50 at a time, so that they can share a sync of the disk.
pub fn Tablet.send_all(self, changes: [Text], outcome: Str) {
  for batch in changes.chunks(50) {
    for change in batch { @send(change) }
    for _ in batch {
      if not @receive().contains(": {outcome} #") { panic("a change had the wrong outcome") }
    }
  }
}

// Records a sequence of layers from 0 down to `depth`.
pub fn Tablet.dig(self, depth: Size) {
  @send_all(List.filled_by(depth, i => "r{i} record {i} above {i + 1}"), "recorded")
}

// Saves such a sequence, and then `others`, in a new folder. Returns the flag that names it.
pub fn save_site(depth: Size, others: List<Text> = []) -> List<Text> {
  folder: List<Text> = ["--data", "site-{depth}"]
  with_server(folder + no_limits, () => {
    tablet = Tablet()
    tablet.dig(depth)
    for i, words in others {
      tablet.ask("other{i} record {words}", "other{i}: recorded #")
    }
  })

  folder
}

// The sequence has a year at each end.
pub fn save_dated_site(depth: Size) -> List<Text> {
  save_site(depth, ["0 formed by 1900 per map", "{depth} holds coin from 60"])
}
