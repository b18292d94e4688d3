// The tests in this folder run the real main on a simulated network, disk and clock, and each file
// has one subject. These are the steps that they share.
import tasks
import server/scenarios { power_loss, start, udp_connect_to, write_bytes, write_file }
import ../main

pub fn with_server(scenario: fn()) { with_flags([], scenario) }

pub fn with_flags(flags: List<Str>, scenario: fn()) {
  scenarios.run(main.main, settings: flags + ["--listen", "127.0.0.1:8090"], scenario)
}

// Runs the server on a data folder that an older build wrote.
pub fn with_older_folder(files: [(Str, [u8])], scenario: fn()) {
  scenarios.run(main.main, autostart: false, () => {
    for (name, bytes) in files { write_file("data/{name}", bytes) }
    start_with([])
    scenario()
  })
}

// A server that's already running is stopped cleanly first.
pub fn start_with(flags: List<Text>) { start(flags + ["--listen", "127.0.0.1:8090"]) }

pub fn restart_after_power_cut() {
  power_loss()
  start([])
}

// Sends one datagram, and returns the reply without its last newline. It's empty if none came.
pub fn send(datagram: [u8], tablet: Str = "tablet") -> Text {
  udp_connect_to(tablet, 8090)
  write_bytes(tablet, datagram, 5s).bytes().utf8_lossy().trim_suffix("\n")
}

// Sends them all at once, from tablet-0, tablet-1 and so on, which are ports of one address.
pub fn send_together(requests: List<Text>) -> List<Text> {
  tasks.map_index(requests.size, i => send(requests[i], tablet: "tablet-{i}"))
}

// Returns the whole of a reply that came after the tablet had stopped waiting for it.
pub fn late_reply(tablet: Str = "tablet") -> Text {
  write_bytes(tablet, [], 1s).bytes().utf8_lossy()
}

// The lines that cite what's been recorded so far, under their numbers.
pub data Diary { lines: Map<Int, Text> = Map() }

pub fn Diary.record(edit self, tag: Str, words: Str, number: Int) {
  expect send("{tag} record {words}") == "{tag}: recorded #{number}"
  @lines[number] = "#{number} {words}"
}

pub fn Diary.check(self, asked: Str, verdict: Str, cited: List<Int>) {
  lines = cited.map(number => "\n{@lines[number]}").join("")
  expect send(asked) == "{asked.cut(' ').0}: {verdict} ({cited.size}){lines}"
}

pub fn Diary.lines_up_to(self, last: Size) -> List<Text> {
  List.filled_by(last, i => @lines[i + 1])
}

// Fills an empty notebook, so the observations are numbered from 1.
pub fn record_all(observations: List<Text>) -> ignorable Diary {
  var diary = Diary {}
  for i, words in observations { diary.record("setup-{i}", words, i + 1) }
  diary
}

// `0 above 1`, and so on down to layer `depth`. Each name begins with `trench`.
pub fn chain_of(depth: Size, trench: Str = "") -> List<Text> {
  List.filled_by(depth, i => "{trench}{i} above {trench}{i + 1}")
}

// Asks for the pages that follow `first_page`, and returns the lines of evidence on all of them.
pub fn read_on(first_page: Str, question: Str) -> List<Text> {
  var page: Text = first_page, evidence = List<Text>()
  loop {
    for line in page.lines() {
      if line.starts_with("#") { evidence.push(line) }
    }

    heading: Text = page.lines().last()?.strip_prefix("more ") else return evidence
    page = send("{heading} {question}")
  }
}
