// Undoing a withdrawal.
import server/scenarios
import ./stage { Diary, record_all, restart_after_power_cut, send, send_together, with_server }

with scenarios

test "a withdrawal is undone under the same number, in the same words and place" {
  with_server(() => {
    var diary = Diary {}
    diary.record("a", "1 above 2", 1)
    diary.record("b", "2 above 3", 2)
    diary.record("c", "3 holds coin of Nero from 60", 3)
    diary.record("d", "1 formed by 79 per Pliny", 4)
    expect send("e withdraw 2") == "e: withdrawn #2"
    diary.check("q1 compare 1 3", "unknown", [])
    expect send("f restore 2") == "f: restored #2"
    diary.check("q2 compare 1 3", "younger", [1, 2])
    diary.check("q3 list", "observations", [1, 2, 3, 4])

    diary.record("g", "3 above 4", 7)
    expect send("h restore #2") == "h: restored #2"
    expect send("i RESTORE 1") == "i: restored #1"
    diary.record("j", "4 equals 5", 8)
    diary.check("q4 list 2", "observations", [1, 2])

    expect send("k withdraw 3") == "k: withdrawn #3"
    expect send("l withdraw 4") == "l: withdrawn #4"
    diary.check("q5 span 2", "unknown", [])
    expect send("m restore 4") == "m: restored #4"
    diary.check("q6 span 2", "not-after 79", [4, 1])
    expect send("n restore 3") == "n: restored #3"
    diary.check("q7 span 2", "between 60 and 79", [4, 1, 2, 3])

    expect send("o restore 5") == "o: missing #5"
    expect send("p restore 99") == "p: missing #99"
    for rest in ["", " two", " 2 3", " -1", " 9999999999999999999"] {
      expect send("r restore{rest}").starts_with("r: error usage ")
    }

    expect send("e restore 2").starts_with("e: error tag-reused ")

    expect send("s withdraw 2") == "s: withdrawn #2"
    diary.check("q8 compare 1 3", "unknown", [])
    expect send("t restore 2") == "t: restored #2"
    restart_after_power_cut()
    diary.check("q9 compare 1 3", "younger", [1, 2])
    diary.record("u", "5 above 6", 15)
  })
}

test "a restore is refused while what's been recorded since contradicts it" {
  (withdrawn, kept, since, conflict) = each(
    ("a above b", "b above c", "c cuts a", [2, 4]),
    ("a equals b", "b above c", "c cuts a", [2, 4]),
    ("a above b", "a formed by 79 per map", "b holds coin from 330", [4, 2]),
    ("b holds coin from 330", "a above b", "a formed by 79 per map", [4, 2]),
    ("a formed by 79 per map", "a above b", "b holds coin from 330", [2, 4]),
  )
  with_server(() => {
    var diary = Diary {}
    diary.record("a", withdrawn, 1)
    diary.record("b", kept, 2)
    expect send("c withdraw 1") == "c: withdrawn #1"
    diary.record("d", since, 4)
    diary.check("e restore 1", "refused", conflict[..])
    diary.check("q list", "observations", [2, 4])

    expect send("f withdraw 4") == "f: withdrawn #4"
    restart_after_power_cut()
    diary.check("e restore 1", "refused", conflict[..])
    expect send("g restore 1") == "g: restored #1"
    diary.check("e restore 1", "refused", conflict[..])
    expect send("h restore 4").starts_with("h: refused (2)\n")
    diary.check("q list", "observations", [1, 2])
    diary.record("i", "x above y", 7)
  })
}

test "when two restores and a new observation close a loop at once, just one is refused" {
  requests: List<Text> = ["t0 restore 1", "t1 restore 2", "t2 record c above a"]
  with_server(() => {
    record_all(["a above b", "b above c"])
    for number in 1..=2 {
      expect send("w{number} withdraw {number}").contains(": withdrawn #")
    }

    replies = simulate(only: [], () => send_together(requests))

    expect replies.count(reply => reply.contains(": refused (2)\n")) == 1
    expect send("q list").starts_with("q: observations (2)\n")
  })
}
