// Starts the built server and talks to it, for the scripts in this folder.
import exec
import net
import tasks

// No address is held back by this, so that a site can be filled quickly.
pub const no_limits: List<Text> = ["--rate", "1000000000", "--share", "100"]

pub fn start_server(port: net.Port, flags: List<Text>) -> exec.Child {
  program = Env.get("PROGRAM") else panic("PROGRAM isn't set")
  command = exec.any_program(program, flags + ["--listen", "127.0.0.1:{port}"])
  :started(server) = exec.start(command, exec.Start { output: :pipe, error: :inherit })
    else panic("the server didn't start")
  if Exec.stream(server, :output)?.next() is none { panic("the server didn't listen") }
  server
}

// Kills the server, and returns all of the processor time that it took.
pub fn time_used(server: exec.Child) -> Duration {
  _ = Exec.signal(server, :kill, false)
  _ = Exec.wait_without_reaping(server)
  :ok(user, system, _) = Exec.resource_usage(server) else panic("the server's time isn't known")
  (user + system) * 1us
}

pub fn send(socket: net.Socket, request: Str) {
  if Udp.write(socket, request) is not :sent { panic("a request wasn't sent") }
}

pub fn receive(socket: net.Socket) -> Text {
  var bytes = List<u8>()
  received = tasks.limit_waits(30s, () => Udp.receive(socket, edit bytes, 1200))
  if received is not :ok(_, _) { panic("no reply of up to 1,200 bytes came") }
  bytes.utf8_lossy()
}

// Makes the changes 50 at a time, so that they can share a sync of the disk.
pub fn send_all(socket: net.Socket, changes: [Text], outcome: Str) {
  for batch in changes.chunks(50) {
    for change in batch { send(socket, change) }
    for _ in batch {
      if not receive(socket).contains(": {outcome} #") { panic("a change had the wrong outcome") }
    }
  }
}

// Records a sequence of layers from 0 down to `depth`.
pub fn dig(socket: net.Socket, depth: Size) {
  send_all(socket, List.filled_by(depth, i => "r{i} record {i} above {i + 1}"), "recorded")
}
