// Each address's rate and share. Work takes no time here, so the scripts in test/ try the rest.
import tasks
import server/scenarios { host, set_disk_fault, start, wait }
import ../main
import ./stage { chain_of, record_all, send, send_together, start_with, with_flags, with_server }

with scenarios

test "an address that sends too fast is ignored until it slows down" {
  with_flags(["--rate", "2"], () => {
    replies = send_together(List.filled_by(5, i => "r{i} record a above b"))
    expect replies.count(reply => reply.is_empty()) == 3
    expect send("q list").starts_with("q: observations (2)\n")
  })
}

// Waits for a fresh allowance, and then asks the questions all at once.
fn answers_to_a_burst(questions: Int = 30) -> Int {
  wait(2s)
  send_together(List.filled(questions, "q date x")).count(reply => reply != "")
}

test "an address gets 100 answers at once by default" {
  with_server(() => { expect answers_to_a_burst(110) == 100 })
}

test "an address gets just its rate, whatever the site's size or history" {
  set_time_limit(120s)
  with_flags(["--rate", "10000"], () => {
    record_all(chain_of(1_999))
    start_with(["--rate", "20"])
    expect answers_to_a_burst() == 20
    expect send("w withdraw 1") == "w: withdrawn #1"
    expect answers_to_a_burst() == 20
    start([])
    expect answers_to_a_burst() == 20
    start_with(["--rate", "1"])
    expect answers_to_a_burst() == 1
  })
}

// A program for another machine, since all of a scene's own datagrams come from one address. It
// asks five questions at once, and prints how many were answered.
fn hasty_tablet() -> u8 {
  :ok(socket) = Udp.connect("server", 8090) else panic("there's no socket")
  for _ in 0..5 { _ = Udp.write(socket, "q list") }

  var answered = 0, replies = List<u8>()
  while tasks.limit_waits(50ms, () => Udp.receive(socket, edit replies, 1200)) is :ok(_, _) {
    answered += 1
  }

  Console.print("{answered}")
  0
}

test "a runaway tablet doesn't use up another address's rate" {
  flags: [Str] = ["--rate", "2", "--listen", "0.0.0.0:8090"]
  scenarios.run(main.main, settings: flags, other_programs: _ => hasty_tablet(), () => {
    answered = tasks.map_index(3, i => host("tablet-{i}").run_command("", program: "tablet").stdout)
    expect answered == ["2\n", "2\n", "2\n"]
  })
}

test "waiting for a slow disk doesn't use up an address's share of the time" {
  with_flags(["--share", "1"], () => {
    set_disk_fault(:slow(1s))
    record_all(chain_of(10))
  })
}
