// These tests run the real main on a simulated network, disk and clock.
import io
import tasks
import server/scenarios { checkpoint, host, run_command, send_sigterm, set_disk_fault, start, wait }
import ./scenes/stage {
  chain_of, Diary, late_reply, read_on, record_all, restart_after_power_cut, send, send_together,
  start_with, with_flags, with_older_folder, with_server,
}

with scenarios

test "observations are numbered, and survive a power cut" {
  with_server(() => {
    expect send("a1 record 101 above 102") == "a1: recorded #1"
    expect send("a2 record 103 cuts 101") == "a2: recorded #2"
    restart_after_power_cut()
    expect send("a3 record 102 equals 205") == "a3: recorded #3"
    expect send("q list")
      == "q: observations (3)\n#1 101 above 102\n#2 103 cuts 101\n#3 102 equals 205"
  })
}

test "a change that can't be saved isn't confirmed or shown, and can be sent again" {
  with_server(() => {
    set_disk_fault(:full)
    expect send("a1 record a above b").starts_with("a1: error not-confirmed ")
    expect send("q compare a b") == "q: unknown (0)"

    set_disk_fault(:ok)
    expect send("a1 record a above b") == "a1: recorded #1"
  })
}

test "questions are answered however many changes wait for the disk" {
  with_server(() => {
    set_disk_fault(:slow(20s))
    copies = send_together(List.filled(80, "a1 record a above b"))
    expect copies.all(reply => reply.is_empty())
    expect send("q list") == "q: observations (0)"

    set_disk_fault(:ok)
    wait(60s)
    for i in 0..80 { expect late_reply("tablet-{i}") == "a1: recorded #1\n" }
  })
}

test "30 tablets behind one address can all record at the same moment" {
  with_server(() => {
    set_disk_fault(:slow(500ms))
    replies = send_together(List.filled_by(30, i => "t{i} record {i} above natural"))
    expect replies.all(reply => reply.contains(": recorded #"))
  })
}

test "whatever fails, a confirmed observation is kept, and its copies count once" {
  with_server(() => {
    replies = simulate(() => send_together(List.filled(2, "a1 record a above b")))
    restart_after_power_cut()

    just_one = "q: observations (1)\n#1 a above b"
    if replies.has("a1: recorded #1") { expect send("q list") == just_one }
    expect send("a1 record a above b") == "a1: recorded #1"
    expect send("q list") == just_one
  })
}

test "whatever fails, a confirmed withdrawal is kept" {
  with_server(() => {
    record_all(["a above b"])
    reply = simulate(() => send("w withdraw 1", tablet: "other"))
    restart_after_power_cut()
    if reply == "w: withdrawn #1" { expect send("q compare a b") == "q: unknown (0)" }
  })
}

test "whatever fails, a refusal that was sent is final" {
  with_server(() => {
    record_all(["a above b"])
    reply = simulate(() => send("r record b above a", tablet: "other"))
    restart_after_power_cut()

    expect send("w withdraw 1") == "w: withdrawn #1"
    if reply.starts_with("r: refused") { expect send("r record b above a") == reply }
  })
}

test "an address that sends too fast is ignored until it slows down" {
  with_flags(["--rate", "2"], () => {
    replies = send_together(List.filled_by(5, i => "r{i} record a above b"))
    expect replies.count(reply => reply.is_empty()) == 3
    expect send("q list").starts_with("q: observations (2)\n")
  })
}

// A program for another machine, since all of a scene's own datagrams come from one address. It
// asks five questions at once, and prints how many were answered.
fn hasty_tablet() -> u8 {
  :ok(socket) = Udp.connect("server", 8090) else panic("there's no socket")
  for _ in 0..5 { _ = Udp.write(socket, "q list") }

  var answered = 0, replies = List<u8>()
  while tasks.limit_waits(50ms, () => Udp.receive(socket, edit replies, 1200)) is :ok(_, _) {
    answered += 1
  }

  Console.print("{answered}")
  0
}

test "a runaway tablet doesn't use up another address's rate" {
  flags: [Str] = ["--rate", "2", "--listen", "0.0.0.0:8090"]
  scenarios.run(main, settings: flags, other_programs: _ => hasty_tablet(), () => {
    answered = tasks.map_index(3, i => host("tablet-{i}").run_command("", program: "tablet").stdout)
    expect answered == ["2\n", "2\n", "2\n"]
  })
}

// Waits for a fresh allowance, and then asks the questions all at once.
fn answers_to_a_burst(questions: Int = 30) -> Int {
  wait(2s)
  send_together(List.filled(questions, "q date x")).count(reply => reply != "")
}

test "an address gets 100 answers at once by default" {
  with_server(() => { expect answers_to_a_burst(110) == 100 })
}

test "an address gets just its rate, whatever the site's size or history" {
  set_time_limit(120s)
  with_flags(["--rate", "10000"], () => {
    record_all(chain_of(1_999))
    start_with(["--rate", "20"])
    expect answers_to_a_burst() == 20
    expect send("w withdraw 1") == "w: withdrawn #1"
    expect answers_to_a_burst() == 20
    start([])
    expect answers_to_a_burst() == 20
    start_with(["--rate", "1"])
    expect answers_to_a_burst() == 1
  })
}

fn print_share() -> u8 {
  options = cli.read<Options>("layers") catch e { return cli.report(e) }
  Console.print("{options.share}")
  0
}

test "--share is read as it's given, and is 50 by default" {
  scenarios.run(print_share, autostart: false, () => {
    expect run_command("--listen 127.0.0.1:8090").stdout == "50\n"
    for percent in [1, 20, 100] {
      expect run_command("--listen 127.0.0.1:8090 --share {percent}").stdout == "{percent}\n"
    }
  })
}

test "waiting for a slow disk doesn't use up an address's share of the time" {
  with_flags(["--share", "1"], () => {
    set_disk_fault(:slow(1s))
    record_all(chain_of(10))
  })
}

test "capitals and extra spaces make no difference, except in the tag" {
  with_server(() => {
    expect send(" Ann-1\tRecord  T2/17A ABOVE Natural\r\n") == "Ann-1: recorded #1"
    expect send("q list") == "q: observations (1)\n#1 t2/17a above natural"
  })
}

test "a mistake is explained, and records nothing" {
  with_server(() => {
    expect send("a").starts_with("a: error usage ")
    expect send("a dig 101").starts_with("a: error usage ")
    expect send(['a', ' ', 0xff]).starts_with("a: error usage ")
    expect send("a record 101 beside 102").starts_with("a: error bad-observation ")
    expect send("a record 101 above 102 103").starts_with("a: error bad-observation ")
    expect send("a record 101 above (102)").starts_with("a: error bad-layer ")
    expect send("a record 101 above {"x".repeat(33)}").starts_with("a: error bad-layer ")
    expect send("a record 101 holds coin from 44 BC").starts_with("a: error bad-observation ")
    expect send("a record 101 holds coin from 44BC").starts_with("a: error bad-year ")
    for description in ["", "\u{1b}[2J", "x".repeat(201)[..]] {
      expect send("a record 101 holds {description} from 330").starts_with("a: error bad-find ")
    }

    expect send("q list") == "q: observations (0)"
  })
}

test "two finds in one datagram aren't taken for one" {
  with_server(() => {
    both = "a1 record 1 holds coin from 330\na2 record 2 holds pipe from 1600\n"
    expect send(both).starts_with("a1: error several-lines ")
    expect send("q date 1") == "q: unknown (0)"
    expect send("a1 record 1 holds coin from 330\n") == "a1: recorded #1"
  })
}

test "two finds on one line aren't taken for one" {
  with_server(() => {
    expect send("a record 8 holds coin from 330 and pot from 100")
      == "a: error several-years "
        + "record one find or formed by at a time, with just one from or formed by and a number"
    expect send("q1 date 8") == "q1: unknown (0)"
    expect send("a record 8 holds coin from 330") == "a: recorded #1"
    expect send("b record 8 holds pot from 100") == "b: recorded #2"
    expect send("q2 date 8") == "q2: not-before 330 (1)\n#1 8 holds coin from 330"

    for finds in [
      "coin FROM 330, pot from 100",
      "coin from -44 and pot from -300",
      "from +330 from 100",
      "sherd from 2 pots from 100",
      "coin from 330 and pot from 3300",
      "coin from 330; d record 2 holds pot from 1600",
      "coin from 330\td record 2 holds pot from 1600",
      "coin from 330\u{c}d record 2 holds pot from 1600",
    ] {
      expect send("c record 9 holds {finds}").starts_with("c: error several-years ")
    }

    expect send("c record 9 holds coin from Trèves from 330") == "c: recorded #3"
    expect send("d record 9 holds 3 sherds from pit 12 from 100") == "d: recorded #4"
  })
}

test "an impossible year doesn't date a layer" {
  with_server(() => {
    record_all(chain_of(4))
    for year in ["3300", "2101", "0", "-0", "-10000000", "99999999999"] {
      expect send("e record 10 holds coin from {year}")
        == "e: error bad-year a year is -9999999 to 2100, negative for BC, and not 0"
    }

    expect send("q3 list 10") == "q3: observations (0)"
    expect send("e record 10 holds flake from -9999999") == "e: recorded #5"
    expect send("f record 10 holds flake from -1") == "f: recorded #6"
    expect send("g record 10 holds flake from 1") == "g: recorded #7"
    expect send("h record 10 holds flake from 2100") == "h: recorded #8"
    expect send("q4 date 10") == "q4: not-before 2100 (1)\n#8 10 holds flake from 2100"
  })
}

test "a slip that's turned down takes no room, and is told why when the server or disk is full" {
  (slip, code) = each(
    ("1 holds coin from 3300", "bad-year"),
    ("1 holds coin from 330 from 100", "several-years"),
    ("1 above 2.", "bad-layer"),
    ("1 formed by 1900 per map and formed by 79 per Pliny", "several-years"),
  )
  with_flags(["--max-changes", "1"], () => {
    set_disk_fault(:full)
    expect send("a record 1 holds coin from 330").starts_with("a: error not-confirmed ")
    expect send("a record {slip}").starts_with("a: error {code} ")

    set_disk_fault(:ok)
    expect send("a record {slip}").starts_with("a: error {code} ")
    expect send("a record 1 holds coin from 330") == "a: recorded #1"
    expect send("b record {slip}").starts_with("b: error {code} ")
    expect send("a record {slip}").starts_with("a: error tag-reused ")
  })
}

test "a stray full stop doesn't hide a contradiction" {
  with_server(() => {
    for slip in [
      "1 above 2.",
      "2. cuts 1",
      "1 equals .",
      "2. above 2.",
      "2. holds coin from 60",
      "2. formed by 79 per Pliny",
    ] {
      reply = send("a record {slip}")
      expect reply.starts_with("a: error bad-layer ") and reply.contains("end in a full stop")
    }

    var diary = Diary {}
    diary.check("q1 list", "observations", [])
    diary.record("a", "1 above 2", 1)
    diary.check("b record 2 above 1", "refused", [1])

    diary.record("c", "2.1 above .5", 2)
    diary.record("d", "5 above 6-9", 3)
    diary.record("e", "2 holds coin frag. from 60", 4)
    diary.check("q2 compare 1 2.", "unknown", [])
    expect send("h record 3. holds coin from 3300").starts_with("h: error bad-year ")
    expect send("a record 1 above 2.").starts_with("a: error tag-reused ")
  })
}

test "a second `formed by` isn't swallowed by the first one's source" {
  with_server(() => {
    var diary = Diary {}
    diary.record("a", "1 above 2", 1)
    diary.record("c", "2.1 above .5", 2)
    diary.record("d", "5 above 6-9", 3)
    diary.record("e", "2 holds coin frag. from 60", 4)
    for source in [
      "map and formed by 79 per Pliny",
      "map, FORMED BY -44",
      "formed by +79",
      "bank formed by 2 floods",
    ] {
      reply = send("f record 1 formed by 1900 per {source}")
      expect reply.starts_with("f: error several-years ") and reply.contains("formed by")
    }

    diary.check("q3 span 1", "not-before 60", [1, 4])
    diary.record("f", "1 formed by 1900 per map from 1901", 5)
    diary.record("g", "1 formed by 79 per ash formed by Vesuvius in 79.", 6)
    diary.check("q4 span 2", "between 60 and 79", [6, 1, 4])

    for (slip, code) in [
      ("3. formed by 79 per map formed by 80", "bad-layer"),
      ("3 formed by 0 per map formed by 80", "bad-year"),
      ("2 formed by 10 per map formed by 80", "several-years"),
    ] {
      expect send("h record {slip}").starts_with("h: error {code} ")
    }
  })
}

test "whatever fails, a confirmed restore is kept, and its copies count once" {
  with_server(() => {
    record_all(["a above b"])
    expect send("w withdraw 1") == "w: withdrawn #1"
    replies = simulate(() => send_together(List.filled(2, "r restore 1")))
    restart_after_power_cut()

    if replies.has("r: restored #1") {
      expect send("q list") == "q: observations (1)\n#1 a above b"
    }

    expect send("r restore 1") == "r: restored #1"
    expect send("q@2.0 list") == "q@2.0: observations (0)"
    expect send("n record b above c") == "n: recorded #4"
  })
}

// A data folder from a build that took any find, without the store's padding. No later build can
// write it again.
const false_dates = embed "golden/false-dates/"

test "finds that were saved before their years were checked still stand, and repeat" {
  with_older_folder(false_dates, () => {
    slip = "1 holds coin from 3300"
    both = "2 holds coin from 330 and pot from 100"
    expect send("q list") == "q: observations (2)\n#1 {slip}\n#2 {both}"
    expect send("q date 1") == "q: not-before 3300 (1)\n#1 {slip}"
    expect send("q date 2") == "q: not-before 100 (1)\n#2 {both}"
    expect send("x record {slip}") == "x: recorded #1"
    expect send("y record {both}") == "y: recorded #2"
    expect send("z record {slip}").starts_with("z: error bad-year ")
    expect send("z record {both}").starts_with("z: error several-years ")
    expect send("z withdraw 1") == "z: withdrawn #1"

    restart_after_power_cut()
    expect send("x record {slip}") == "x: recorded #1"
    expect send("q date 1") == "q: unknown (0)"
  })
}

test "an older folder's find counts at the year that was saved, until it's withdrawn" {
  with_older_folder(false_dates, () => {
    refusal = "u: refused (1)\n#1 1 holds coin from 3300"
    expect send("u record 1 formed by 2100 per map") == refusal
    expect send("w withdraw 1") == "w: withdrawn #1"
    expect send("u record 1 formed by 2100 per map") == refusal
    expect send("v record 1 formed by 2100 per map") == "v: recorded #4"
  })
}

// The same folder, after the last build without `restore` had added #3 and #4, withdrawn all four,
// and added #9.
const withdrawn_folder = embed "golden/withdrawn/"

test "what an older folder had withdrawn can be restored, even a find that wouldn't be taken now" {
  with_older_folder(withdrawn_folder, () => {
    expect send("r restore 1") == "r: refused (1)\n#9 1 formed by 2100 per map"
    expect send("w withdraw 9") == "w: withdrawn #9"
    for number in reverse 1..=4 {
      expect send("r{number} restore {number}") == "r{number}: restored #{number}"
    }

    restart_after_power_cut()
    expect send("w3 withdraw 3") == "w3: withdrawn #3"  // This is a late copy.
    expect read_on(send("q list"), "list") == [
      "#1 1 holds coin from 3300",
      "#2 2 holds coin from 330 and pot from 100",
      "#3 3 above 4",
      "#4 3 formed by 79 per Pliny",
    ]
    expect send("q date 1") == "q: not-before 3300 (1)\n#1 1 holds coin from 3300"
    expect send("q span 4") == "q: not-after 79 (2)\n#4 3 formed by 79 per Pliny\n#3 3 above 4"
    expect send("q@8.0 list") == "q@8.0: observations (0)"
    expect send("z record 1 holds coin from 3300").starts_with("z: error bad-year ")
  })
}

// A folder from the last build that took these two slips. It also refused `r record 2. above 1`.
const slips_folder = embed "golden/slips/"

test "slips that were saved before they were checked still count, repeat, and can be restored" {
  with_older_folder(slips_folder, () => {
    stray = "1 above 2."
    both = "3 formed by 1900 per map and formed by 79 per Pliny"
    for round in 0..2 {
      expect send("x record {stray}") == "x: recorded #1"
      expect send("y record {both}") == "y: recorded #2"
      expect send("r record 2. above 1") == "r: refused (1)\n#1 {stray}"
      expect send("q1 compare 1 2.") == "q1: younger (1)\n#1 {stray}"
      expect send("q2 span 3") == "q2: not-after 1900 (1)\n#2 {both}"
      expect send("z record {stray}").starts_with("z: error bad-layer ")
      expect send("z record {both}").starts_with("z: error several-years ")

      for number in 1..=2 {
        tag = "{round}-{number}"
        expect send("v{tag} withdraw {number}") == "v{tag}: withdrawn #{number}"
        expect send("q list").starts_with("q: observations (1)\n")
        expect send("w{tag} restore {number}") == "w{tag}: restored #{number}"
      }

      restart_after_power_cut()
    }
  })
}

test "noise, an oversized datagram and the server's own replies get no reply" {
  with_server(() => {
    expect send([0, 1, 0xff]) == ""
    expect send("\n") == ""
    expect send("q list{" ".repeat(4_096)}") == ""
    expect send(send("q list")) == ""
    expect send(send("q dig")) == ""
  })
}

test "the server stops cleanly when it's told to" {
  with_server(() => {
    since = checkpoint()
    send_sigterm()
    expect since.exit_codes() == [0]
  })
}

test "requests at the edges of the protocol are read as README.md says" {
  with_server(() => {
    // A repeat is compared as it was read, so a year may be respelled, but a description may not.
    expect send("a record 1 holds coin from +0330") == "a: recorded #1"
    expect send("q1 date 1") == "q1: not-before 330 (1)\n#1 1 holds coin from 330"
    expect send("a record 1 holds coin from 330") == "a: recorded #1"
    expect send("a record 1 holds Coin from 330").starts_with("a: error tag-reused ")

    // A page may be empty, and its request is read before its revision is looked for.
    expect send("q2@0.0 list") == "q2@0.0: observations (0)"
    expect send("q2@1.1 list") == "q2@1.1: observations (1)"
    expect send("q2@9.0 dig").starts_with("q2@9.0: error usage ")

    // Words are split only at ASCII blanks, and a second request on the line is just text.
    var diary = Diary {}
    diary.record("b", "2 holds coin (from 330) and pot from 100", 2)
    diary.record("c", "2 holds coin from\u{a0}330 and pot from 100", 3)
    diary.record("d", "2 formed by 200 per map (formed by 79)", 4)
    diary.record("e", "3 formed by 79 per Pliny f record 3 above 4", 5)
    diary.check("q3 span 2", "between 100 and 200", [4, 2])
    diary.check("q4 list 4", "observations", [])
    expect send("f record 3. holds coin from 330 and pot from 100")
      .starts_with("f: error several-years ")

    expect send("q5 date 9".pad_end(4_096)) == "q5: unknown (0)"
    expect send("q5 date 9".pad_end(4_097)) == ""
  })
}

test "a flag that's wrong or missing is named, and no data folder is made" {
  (flags, named) = each(
    ("--listen 127.0.0.1:8090 --rate 0", "--rate"),
    ("--listen 127.0.0.1:8090 --share 0", "--share"),
    ("--listen 127.0.0.1:8090 --share 101", "--share"),
    ("", "--listen"),
  )
  scenarios.run(main, autostart: false, () => {
    ended = run_command("--data dig {flags}")
    expect ended.exit_code == 2 and ended.stderr.contains(named)
    expect not io.exists("dig")

    start_with(["--data", "dig"])
    expect io.exists("dig")
  })
}

test "while the disk hangs, a refusal's page and a mistake are answered, and a slip waits" {
  with_server(() => {
    record_all(["a above b"])
    expect send("r record b above a") == "r: refused (1)\n#1 a above b"

    set_disk_fault(:slow(20s))
    copies = send_together(List.filled(80, "s record c above d"))
    expect copies.all(reply => reply.is_empty())
    expect send("r@1.0 record b above a") == "r@1.0: refused (1)\n#1 a above b"
    expect send("t record a beside b").starts_with("t: error bad-observation ")
    expect send("u record a holds coin from 3300") == ""

    set_disk_fault(:ok)
    wait(60s)
    expect late_reply().starts_with("u: error bad-year ")
  })
}
