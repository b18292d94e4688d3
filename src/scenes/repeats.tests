// A change counts once under its tag, however often or late it arrives.
import server/scenarios { set_disk_fault, udp_connect_to, wait, write_bytes }
import ./stage { late_reply, record_all, restart_after_power_cut, send, with_flags, with_server }

with scenarios

test "a repeat gets the first reply, even after a power cut" {
  with_server(() => {
    expect send("a1 record a above b") == "a1: recorded #1"
    restart_after_power_cut()
    expect send("a1 record A above B", tablet: "new-port") == "a1: recorded #1"
    expect send("q list") == "q: observations (1)\n#1 a above b"
  })
}

test "a repeated refusal names its first chain after a power cut, though that's been withdrawn" {
  with_server(() => {
    record_all(["a above b", "b above c"])
    refusal = "r: refused (2)\n#1 a above b\n#2 b above c"
    expect send("r record c above a") == refusal
    restart_after_power_cut()
    expect send("w withdraw 1") == "w: withdrawn #1"
    expect send("r record c above a") == refusal

    expect send("shorter record a cuts c") == "shorter: recorded #4"
    restart_after_power_cut()
    expect send("r record c above a") == refusal
    expect send("new record c above a") == "new: refused (1)\n#4 a cuts c"
  })
}

test "a repeat isn't confirmed while the first copy is still being saved" {
  with_server(() => {
    set_disk_fault(:slow(2s))
    udp_connect_to("tablet", 8090)
    for _ in 0..3 {
      expect write_bytes("tablet", "a1 record a above b", 300ms).bytes().is_empty()
    }

    wait(10s)
    for _ in 0..3 { expect late_reply() == "a1: recorded #1\n" }
  })
}

test "late copies don't revive a withdrawn observation, or slip in a refused one" {
  with_server(() => {
    exchanges = [
      ("a1 withdraw 3", "a1: missing #3"),
      ("a2 record a above b", "a2: recorded #1"),
      ("a3 record b above a", "a3: refused (1)\n#1 a above b"),
      ("a4 withdraw 1", "a4: withdrawn #1"),
      ("a5 record c above d", "a5: recorded #3"),
    ]
    for (asked, reply) in exchanges { expect send(asked) == reply }
    for (asked, reply) in reverse exchanges { expect send(asked) == reply }

    expect send("q list") == "q: observations (1)\n#3 c above d"
  })
}

test "late copies don't undo a restore, or redo one" {
  with_server(() => {
    exchanges = [
      ("a1 restore 1", "a1: missing #1"),
      ("a2 record a above b", "a2: recorded #1"),
      ("a3 record a above b", "a3: recorded #2"),
      ("a4 restore 1", "a4: restored #1"),
      ("a5 withdraw 1", "a5: withdrawn #1"),
      ("a6 restore 1", "a6: restored #1"),
      ("a7 withdraw 1", "a7: withdrawn #1"),
      ("a8 withdraw 2", "a8: withdrawn #2"),
      ("a9 restore 2", "a9: restored #2"),
    ]
    for (asked, reply) in exchanges { expect send(asked) == reply }
    for (asked, reply) in exchanges {
      expect send(asked) == reply
      expect send("q list") == "q: observations (1)\n#2 a above b"
    }
  })
}

test "a tag can't be used for a different change" {
  with_server(() => {
    expect send("a1 record a above b") == "a1: recorded #1"
    expect send("a1 {each("record a above c", "withdraw 1")}").starts_with("a1: error tag-reused ")
    expect send("a1 list") == "a1: observations (1)\n#1 a above b"
  })
}

test "tags that differ only in their capitals name different changes" {
  with_server(() => {
    exchanges = [
      ("Ann-1 record a above b", "Ann-1: recorded #1"),
      ("ann-1 record a above b", "ann-1: recorded #2"),
      ("ANN-1 withdraw 1", "ANN-1: withdrawn #1"),
    ]
    for (asked, reply) in exchanges { expect send(asked) == reply }
    for (asked, reply) in reverse exchanges { expect send(asked) == reply }

    expect send("q list") == "q: observations (1)\n#2 a above b"
  })
}

test "a question, a mistake or a page doesn't use up its tag or the server's room" {
  with_flags(["--max-changes", "1"], () => {
    expect send("a1 list") == "a1: observations (0)"
    expect send("a1 record a beside b").starts_with("a1: error bad-observation ")
    expect send("a1@0.0 record b above a").starts_with("a1@0.0: error bad-page ")
    expect send("a1 record a above b") == "a1: recorded #1"
  })
}
