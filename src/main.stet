// layers --listen HOST:PORT [--data DIR] [--max-changes N] [--rate N] [--share PERCENT]
//
// A UDP server that keeps the order of an excavation's layers. README.md describes the protocol.
import cli
import net
import serving
import system
import tasks
import server/saved_state
import ./pace { Pacer, PerSecond }
import ./share { Ledger, Percent }
import ./state { database }
import ./turns

data Options is cli.Cli {
  listen: net.Address,          // where the tablets send their datagrams
  data: cli.File?,              // the folder that holds the observations (data by default)
  max_changes: Size = 100_000,  // how many changes to keep, counting refused ones
  rate: PerSecond = 100,        // how many datagrams a second to take from one address
  share: Percent = 50,          // what percentage of the server's time one address may take
}

// Returns true if the server was told to stop, and false if its socket failed.
fn serve(options: Options) -> Bool {
  _serving = serving.begin()
  socket = net.listen_udp(options.listen.host, options.listen.port)
  Console.line("listening on {options.listen}")
  tasks.cancel_when(
    () => {
      turns.serve(socket, options.rate, options.share, options.max_changes)
      tasks.is_canceled()
    },
    () => { _ = Signal.wait_for_term() },
  )
}

fn main() {
  // Each address's rate and share are what --rate and --share say.
  claim before Pacer.new(rate) { last cli.read<Options> returned given and rate == given.rate }
  claim before Ledger.new(percent) {
    last cli.read<Options> returned given and percent == given.share
  }

  system.private_file_modes()
  options = cli.read<Options>("layers")
  folder: Path = options.data?.path() else "data"
  with saved_state.Store = database.open_in(folder) {
    was_told_to_stop = database.upkeep().run(() => serve(options))
    if not was_told_to_stop {
      Log.line("the socket failed")
      tasks.quit(1)
    }
  }
}
