// These tests run the real main on a simulated network, disk and clock.
import io
import tasks
import server/scenarios { checkpoint, host, run_command, send_sigterm, set_disk_fault, start, wait }
import ./scenes/stage {
  chain_of, late_reply, record_all, restart_after_power_cut, send, send_together, start_with,
  with_flags, with_server,
}

with scenarios

test "observations are numbered, and survive a power cut" {
  with_server(() => {
    expect send("a1 record 101 above 102") == "a1: recorded #1"
    expect send("a2 record 103 cuts 101") == "a2: recorded #2"
    restart_after_power_cut()
    expect send("a3 record 102 equals 205") == "a3: recorded #3"
    expect send("q list")
      == "q: observations (3)\n#1 101 above 102\n#2 103 cuts 101\n#3 102 equals 205"
  })
}

test "a change that can't be saved isn't confirmed or shown, and can be sent again" {
  with_server(() => {
    set_disk_fault(:full)
    expect send("a1 record a above b").starts_with("a1: error not-confirmed ")
    expect send("q compare a b") == "q: unknown (0)"

    set_disk_fault(:ok)
    expect send("a1 record a above b") == "a1: recorded #1"
  })
}

test "questions are answered however many changes wait for the disk" {
  with_server(() => {
    set_disk_fault(:slow(20s))
    copies = send_together(List.filled(80, "a1 record a above b"))
    expect copies.all(reply => reply.is_empty())
    expect send("q list") == "q: observations (0)"

    set_disk_fault(:ok)
    wait(60s)
    for i in 0..80 { expect late_reply("tablet-{i}") == "a1: recorded #1\n" }
  })
}

test "30 tablets behind one address can all record at the same moment" {
  with_server(() => {
    set_disk_fault(:slow(500ms))
    replies = send_together(List.filled_by(30, i => "t{i} record {i} above natural"))
    expect replies.all(reply => reply.contains(": recorded #"))
  })
}

test "whatever fails, a confirmed observation is kept, and its copies count once" {
  with_server(() => {
    replies = simulate(() => send_together(List.filled(2, "a1 record a above b")))
    restart_after_power_cut()

    just_one = "q: observations (1)\n#1 a above b"
    if replies.has("a1: recorded #1") { expect send("q list") == just_one }
    expect send("a1 record a above b") == "a1: recorded #1"
    expect send("q list") == just_one
  })
}

test "whatever fails, a confirmed withdrawal is kept" {
  with_server(() => {
    record_all(["a above b"])
    reply = simulate(() => send("w withdraw 1", tablet: "other"))
    restart_after_power_cut()
    if reply == "w: withdrawn #1" { expect send("q compare a b") == "q: unknown (0)" }
  })
}

test "whatever fails, a refusal that was sent is final" {
  with_server(() => {
    record_all(["a above b"])
    reply = simulate(() => send("r record b above a", tablet: "other"))
    restart_after_power_cut()

    expect send("w withdraw 1") == "w: withdrawn #1"
    if reply.starts_with("r: refused") { expect send("r record b above a") == reply }
  })
}

test "an address that sends too fast is ignored until it slows down" {
  with_flags(["--rate", "2"], () => {
    replies = send_together(List.filled_by(5, i => "r{i} record a above b"))
    expect replies.count(reply => reply.is_empty()) == 3
    expect send("q list").starts_with("q: observations (2)\n")
  })
}

// A program for another machine, since all of a scene's own datagrams come from one address. It
// asks five questions at once, and prints how many were answered.
fn hasty_tablet() -> u8 {
  :ok(socket) = Udp.connect("server", 8090) else panic("there's no socket")
  for _ in 0..5 { _ = Udp.write(socket, "q list") }

  var answered = 0, replies = List<u8>()
  while tasks.limit_waits(50ms, () => Udp.receive(socket, edit replies, 1200)) is :ok(_, _) {
    answered += 1
  }

  Console.print("{answered}")
  0
}

test "a runaway tablet doesn't use up another address's rate" {
  flags: [Str] = ["--rate", "2", "--listen", "0.0.0.0:8090"]
  scenarios.run(main, settings: flags, other_programs: _ => hasty_tablet(), () => {
    answered = tasks.map_index(3, i => host("tablet-{i}").run_command("", program: "tablet").stdout)
    expect answered == ["2\n", "2\n", "2\n"]
  })
}

// Waits for a fresh allowance, and then asks the questions all at once.
fn answers_to_a_burst(questions: Int = 30) -> Int {
  wait(2s)
  send_together(List.filled(questions, "q date x")).count(reply => reply != "")
}

test "an address gets 100 answers at once by default" {
  with_server(() => { expect answers_to_a_burst(110) == 100 })
}

test "an address gets just its rate, whatever the site's size or history" {
  set_time_limit(120s)
  with_flags(["--rate", "10000"], () => {
    record_all(chain_of(1_999))
    start_with(["--rate", "20"])
    expect answers_to_a_burst() == 20
    expect send("w withdraw 1") == "w: withdrawn #1"
    expect answers_to_a_burst() == 20
    start([])
    expect answers_to_a_burst() == 20
    start_with(["--rate", "1"])
    expect answers_to_a_burst() == 1
  })
}

fn print_share() -> u8 {
  options = cli.read<Options>("layers") catch e { return cli.report(e) }
  Console.print("{options.share}")
  0
}

test "--share is read as it's given, and is 50 by default" {
  scenarios.run(print_share, autostart: false, () => {
    expect run_command("--listen 127.0.0.1:8090").stdout == "50\n"
    for percent in [1, 20, 100] {
      expect run_command("--listen 127.0.0.1:8090 --share {percent}").stdout == "{percent}\n"
    }
  })
}

test "waiting for a slow disk doesn't use up an address's share of the time" {
  with_flags(["--share", "1"], () => {
    set_disk_fault(:slow(1s))
    record_all(chain_of(10))
  })
}

test "whatever fails, a confirmed restore is kept, and its copies count once" {
  with_server(() => {
    record_all(["a above b"])
    expect send("w withdraw 1") == "w: withdrawn #1"
    replies = simulate(() => send_together(List.filled(2, "r restore 1")))
    restart_after_power_cut()

    if replies.has("r: restored #1") {
      expect send("q list") == "q: observations (1)\n#1 a above b"
    }

    expect send("r restore 1") == "r: restored #1"
    expect send("q@2.0 list") == "q@2.0: observations (0)"
    expect send("n record b above c") == "n: recorded #4"
  })
}

test "the server stops cleanly when it's told to" {
  with_server(() => {
    since = checkpoint()
    send_sigterm()
    expect since.exit_codes() == [0]
  })
}

test "a flag that's wrong or missing is named, and no data folder is made" {
  (flags, named) = each(
    ("--listen 127.0.0.1:8090 --rate 0", "--rate"),
    ("--listen 127.0.0.1:8090 --share 0", "--share"),
    ("--listen 127.0.0.1:8090 --share 101", "--share"),
    ("", "--listen"),
  )
  scenarios.run(main, autostart: false, () => {
    ended = run_command("--data dig {flags}")
    expect ended.exit_code == 2 and ended.stderr.contains(named)
    expect not io.exists("dig")

    start_with(["--data", "dig"])
    expect io.exists("dig")
  })
}

test "while the disk hangs, a refusal's page and a mistake are answered, and a slip waits" {
  with_server(() => {
    record_all(["a above b"])
    expect send("r record b above a") == "r: refused (1)\n#1 a above b"

    set_disk_fault(:slow(20s))
    copies = send_together(List.filled(80, "s record c above d"))
    expect copies.all(reply => reply.is_empty())
    expect send("r@1.0 record b above a") == "r@1.0: refused (1)\n#1 a above b"
    expect send("t record a beside b").starts_with("t: error bad-observation ")
    expect send("u record a holds coin from 3300") == ""

    set_disk_fault(:ok)
    wait(60s)
    expect late_reply().starts_with("u: error bad-year ")
  })
}
