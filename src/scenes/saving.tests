// What's confirmed is on the disk, and a disk that's slow holds up nothing but changes.
import server/scenarios { set_disk_fault, wait }
import ./stage { late_reply, record_all, restart_after_power_cut, send, send_together, with_server }

with scenarios

test "observations are numbered, and survive a power cut" {
  with_server(() => {
    expect send("a1 record 101 above 102") == "a1: recorded #1"
    expect send("a2 record 103 cuts 101") == "a2: recorded #2"
    restart_after_power_cut()
    expect send("a3 record 102 equals 205") == "a3: recorded #3"
    expect send("q list")
      == "q: observations (3)\n#1 101 above 102\n#2 103 cuts 101\n#3 102 equals 205"
  })
}

test "a change that can't be saved isn't confirmed or shown, and can be sent again" {
  with_server(() => {
    set_disk_fault(:full)
    expect send("a1 record a above b").starts_with("a1: error not-confirmed ")
    expect send("q compare a b") == "q: unknown (0)"

    set_disk_fault(:ok)
    expect send("a1 record a above b") == "a1: recorded #1"
  })
}

test "whatever fails, a confirmed observation is kept, and its copies count once" {
  with_server(() => {
    replies = simulate(() => send_together(List.filled(2, "a1 record a above b")))
    restart_after_power_cut()

    just_one = "q: observations (1)\n#1 a above b"
    if replies.has("a1: recorded #1") { expect send("q list") == just_one }
    expect send("a1 record a above b") == "a1: recorded #1"
    expect send("q list") == just_one
  })
}

test "whatever fails, a confirmed withdrawal is kept" {
  with_server(() => {
    record_all(["a above b"])
    reply = simulate(() => send("w withdraw 1", tablet: "other"))
    restart_after_power_cut()
    if reply == "w: withdrawn #1" { expect send("q compare a b") == "q: unknown (0)" }
  })
}

test "whatever fails, a confirmed restore is kept, and its copies count once" {
  with_server(() => {
    record_all(["a above b"])
    expect send("w withdraw 1") == "w: withdrawn #1"
    replies = simulate(() => send_together(List.filled(2, "r restore 1")))
    restart_after_power_cut()

    if replies.has("r: restored #1") {
      expect send("q list") == "q: observations (1)\n#1 a above b"
    }

    expect send("r restore 1") == "r: restored #1"
    expect send("q@2.0 list") == "q@2.0: observations (0)"
    expect send("n record b above c") == "n: recorded #4"
  })
}

test "whatever fails, a refusal that was sent is final" {
  with_server(() => {
    record_all(["a above b"])
    reply = simulate(() => send("r record b above a", tablet: "other"))
    restart_after_power_cut()

    expect send("w withdraw 1") == "w: withdrawn #1"
    if reply.starts_with("r: refused") { expect send("r record b above a") == reply }
  })
}

test "questions are answered however many changes wait for the disk" {
  with_server(() => {
    set_disk_fault(:slow(20s))
    copies = send_together(List.filled(80, "a1 record a above b"))
    expect copies.all(reply => reply.is_empty())
    expect send("q list") == "q: observations (0)"

    set_disk_fault(:ok)
    wait(60s)
    for i in 0..80 { expect late_reply("tablet-{i}") == "a1: recorded #1\n" }
  })
}

test "while the disk hangs, a refusal's page and a mistake are answered, and a slip waits" {
  with_server(() => {
    record_all(["a above b"])
    expect send("r record b above a") == "r: refused (1)\n#1 a above b"

    set_disk_fault(:slow(20s))
    copies = send_together(List.filled(80, "s record c above d"))
    expect copies.all(reply => reply.is_empty())
    expect send("r@1.0 record b above a") == "r@1.0: refused (1)\n#1 a above b"
    expect send("t record a beside b").starts_with("t: error bad-observation ")
    expect send("u record a holds coin from 3300") == ""

    set_disk_fault(:ok)
    wait(60s)
    expect late_reply().starts_with("u: error bad-year ")
  })
}

test "30 tablets behind one address can all record at the same moment" {
  with_server(() => {
    set_disk_fault(:slow(500ms))
    replies = send_together(List.filled_by(30, i => "t{i} record {i} above natural"))
    expect replies.all(reply => reply.contains(": recorded #"))
  })
}
