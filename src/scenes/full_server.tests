// What counts toward --max-changes, and what a server that's reached it still does.
import server/scenarios { start }
import ./stage { record_all, send, start_with, with_flags }

with scenarios

test "refused and missing changes count toward the limit, and their repeats don't" {
  with_flags(["--max-changes", "3"], () => {
    for _ in 0..2 {
      expect send("a1 record a above a") == "a1: refused (0)"
      expect send("a2 withdraw 9") == "a2: missing #9"
    }

    expect send("a3 record a above b") == "a3: recorded #1"
    expect send("a4 record b above c").starts_with("a4: error full ")
  })
}

test "a clash counts toward the limit, and a mistyped year doesn't" {
  with_flags(["--max-changes", "2"], () => {
    record_all(["1 formed by 79 per map"])
    expect send("a record 1 holds coin from 3300").starts_with("a: error bad-year ")
    for _ in 0..2 {
      expect send("a record 1 holds coin from 330") == "a: refused (1)\n#1 1 formed by 79 per map"
    }

    expect send("b record 1 holds coin from 60").starts_with("b: error full ")
  })
}

test "every decided restore counts toward the limit, and its repeats don't" {
  with_flags(["--max-changes", "7"], () => {
    record_all(["a above b"])
    expect send("w withdraw 1") == "w: withdrawn #1"
    expect send("r record b above a") == "r: recorded #3"
    for _ in 0..2 {
      expect send("a1 restore 1") == "a1: refused (1)\n#3 b above a"
      expect send("a2 restore 2") == "a2: missing #2"
      expect send("a3 restore 3") == "a3: restored #3"
    }

    expect send("a4 record c above d") == "a4: recorded #4"
    expect send("a5 record d above e").starts_with("a5: error full ")
  })
}

test "a full server still answers questions and repeats, and takes withdrawals" {
  with_flags(["--max-changes", "2"], () => {
    record_all(["a above b", "b above c"])
    expect send("r record c above d").starts_with("r: error full ")
    expect send("w1 withdraw 9").starts_with("w1: error full ")
    expect send("setup-0 record a above b") == "setup-0: recorded #1"
    expect send("w2 withdraw 1") == "w2: withdrawn #1"
    expect send("q list") == "q: observations (1)\n#2 b above c"
  })
}

test "a full server takes just one withdrawal of each observation" {
  with_flags(["--max-changes", "1"], () => {
    record_all(["a above b"])
    expect send("w1 withdraw 1") == "w1: withdrawn #1"
    expect send("w2 withdraw 1").starts_with("w2: error full ")
    expect send("w1 withdraw 1") == "w1: withdrawn #1"
  })
}

test "a full server takes no new restore" {
  with_flags(["--max-changes", "3"], () => {
    expect send("a record 1 above 2") == "a: recorded #1"
    expect send("b withdraw 1") == "b: withdrawn #1"
    expect send("c restore 1") == "c: restored #1"
    expect send("e restore {each(1, 99)}").starts_with("e: error full ")
    expect send("d withdraw 1") == "d: withdrawn #1"
    expect send("e restore 1").starts_with("e: error full ")
    expect send("c restore 1") == "c: restored #1"
    expect send("q list") == "q: observations (0)"
  })
}

test "a server stays full across a restart, until its limit is raised" {
  with_flags(["--max-changes", "1"], () => {
    record_all(["a above b"])
    start([])
    expect send("r record b above c").starts_with("r: error full ")

    start_with(["--max-changes", "2"])
    expect send("r record b above c") == "r: recorded #2"
    expect send("s record c above d").starts_with("s: error full ")
    expect send("q list") == "q: observations (2)\n#1 a above b\n#2 b above c"
  })
}
