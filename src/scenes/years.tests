// A layer's earliest and latest years, and the orders and clashes that come from them.
import server/scenarios
import ./stage {
  Diary, record_all, restart_after_power_cut, send, send_together, with_flags, with_server,
}

with scenarios

test "a coin dates what seals it, until the coin or the chain is withdrawn" {
  with_server(() => {
    record_all(["1 above 2", "2 holds coin from Trèves from 330", "1 holds pot from -44"])
    expect send("q date 1")
      == "q: not-before 330 (2)\n#1 1 above 2\n#2 2 holds coin from Trèves from 330"
    expect send("w1 withdraw {each(1, 2)}").starts_with("w1: withdrawn")
    expect send("q date 1") == "q: not-before -44 (1)\n#3 1 holds pot from -44"
    expect send("w2 withdraw 3") == "w2: withdrawn #3"
    expect send("q date 1") == "q: unknown (0)"
  })
}

test "finds alone don't order two layers" {
  with_server(() => {
    record_all(["a holds coin from 100", "b holds coin from 1900"])
    expect send("q compare a b") == "q: unknown (0)"
    expect send("r record a above b") == "r: recorded #3"
  })
}

test "a `formed by` is numbered, listed, saved, repeated and withdrawn" {
  with_server(() => {
    record_all(["1 above 2", "1 FORMED BY -44 PER Survey from 1750"])
    restart_after_power_cut()
    expect send("q list 1")
      == "q: observations (2)\n#1 1 above 2\n#2 1 formed by -44 per Survey from 1750"
    expect send("w withdraw 2") == "w: withdrawn #2"
    expect send("setup-1 record 1 formed by -44 per Survey from 1750") == "setup-1: recorded #2"
    for other in ["-44 per map", "0 per Survey from 1750"] {
      expect send("setup-1 record 1 formed by {other}").starts_with("setup-1: error tag-reused ")
    }

    expect send("q list") == "q: observations (1)\n#1 1 above 2"
  })
}

test "a span has the ends that are known, each with its lines" {
  with_server(() => {
    record_all(["4 equals 3", "3 formed by 70 per inscription"])
    latest = "#2 3 formed by 70 per inscription\n#1 4 equals 3"
    expect send("q span 4") == "q: not-after 70 (2)\n{latest}"

    expect send("r record 3 holds coin from 60") == "r: recorded #3"
    earliest = "#1 4 equals 3\n#3 3 holds coin from 60"
    expect send("q span 4") == "q: between 60 and 70 (4)\n{latest}\n{earliest}"
    expect send("q date 4") == "q: not-before 60 (2)\n{earliest}"

    expect send("w1 withdraw 2") == "w1: withdrawn #2"
    expect send("q span 4") == "q: not-before 60 (2)\n{earliest}"
    expect send("w2 withdraw 1") == "w2: withdrawn #1"
    expect send("q span 4") == "q: unknown (0)"
    expect send("q span")
      == "q: error usage TAG record ...|withdraw N|restore N|compare A B|date A|span A|list [A]"
  })
}

test "when three tablets would make the years clash at once, just one is refused" {
  requests: List<Text> = [
    "t0 record a formed by 79 per map",
    "t1 record a above b",
    "t2 record b holds coin from 330",
  ]
  with_server(() => {
    replies = simulate(only: [], () => send_together(requests))

    expect replies.count(reply => reply.contains(": recorded #")) == 2
    expect replies.count(reply => reply.contains(": refused (2)\n")) == 1
  })
}

fn check_mistaken_formed_bys() {
  for rest in ["0 per map", "2101 per map", "soon per map"] {
    expect send("t record 6 formed by {rest}").starts_with("t: error bad-year ")
  }

  forms = "A above|cuts|equals B, A holds FIND from YEAR, or A formed by YEAR per SOURCE"
  for rest in ["79", "44 BC per map"] {
    expect send("t record 6 formed by {rest}") == "t: error bad-observation {forms}"
  }

  for source in ["", "x".repeat(201)[..]] {
    expect send("t record 6 formed by 79 per {source}")
      == "t: error bad-source a source is 1 to 200 bytes of printable text"
  }
}

test "a mistake in a `formed by` is explained, and uses up no tag or room" {
  with_flags(["--max-changes", "1"], () => {
    check_mistaken_formed_bys()
    expect send("t record 6 formed by 2100 per map") == "t: recorded #1"
  })
}

test "a dig under the ash of 79 keeps its dates and its sequence in agreement" {
  with_server(() => {
    var diary = Diary {}
    diary.record("a", "1 above 2", 1)
    diary.record("b", "2 above 3", 2)
    diary.record("c", "3 holds coin from 60", 3)
    diary.record("d", "1 formed by 79 per Pliny's letter", 4)
    diary.check("q1 span 2", "between 60 and 79", [4, 1, 2, 3])
    diary.check("q2 date 2", "not-before 60", [2, 3])
    diary.check("q3 list 1", "observations", [1, 4])
    diary.check("q4 span 9", "unknown", [])

    diary.check("e record 3 holds coin from 330", "refused", [4, 1, 2])
    diary.check("f record 1 formed by 59 per inscription", "refused", [1, 2, 3])
    diary.record("g", "2 holds lamp from 79", 5)
    diary.check("q5 span 2", "between 79 and 79", [4, 1, 5])

    diary.record("h", "7 above 8", 6)
    diary.record("i", "8 holds coin from 330", 7)
    diary.check("q6 span 7", "not-before 330", [6, 7])
    diary.check("q7 compare 2 7", "older", [6, 7, 4, 1])
    diary.check("q8 compare 7 2", "younger", [6, 7, 4, 1])
    diary.check("j record 2 cuts 7", "refused", [6, 7, 4, 1])
    diary.check("k record 7 equals 2", "refused", [6, 7, 4, 1])

    diary.record("l", "9 holds pot from 79", 8)
    diary.check("q9 compare 2 9", "unknown", [])
    expect send("m record 5 FORMED BY -44 PER Survey from 1750") == "m: recorded #9"
    expect send("q10 span 5") == "q10: not-after -44 (1)\n#9 5 formed by -44 per Survey from 1750"
    diary.check("q11 date 5", "unknown", [])

    diary.record("n", "3 formed by 70 per inscription", 10)
    diary.check("o record 3 above 2", "refused", [2])
    diary.record("p", "4 equals 3", 11)
    diary.check("q12 span 4", "between 60 and 70", [10, 11, 11, 3])

    expect send("r withdraw 4") == "r: withdrawn #4"
    diary.check("q13 compare 2 7", "unknown", [])
    diary.check("q14 span 2", "not-before 79", [5])
    diary.check("q15 compare 3 7", "older", [6, 7, 10])
    restart_after_power_cut()
    diary.check("j record 2 cuts 7", "refused", [6, 7, 4, 1])
    diary.record("s", "2 cuts 7", 13)

    check_mistaken_formed_bys()
    diary.record("t", "6 formed by 2100 per map", 14)
  })
}
