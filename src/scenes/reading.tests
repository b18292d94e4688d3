// How a datagram is read, and what's said about one that can't be.
import server/scenarios
import ./stage { Diary, send, with_server }

with scenarios

test "capitals and extra spaces make no difference, except in the tag" {
  with_server(() => {
    expect send(" Ann-1\tRecord  T2/17A ABOVE Natural\r\n") == "Ann-1: recorded #1"
    expect send("q list") == "q: observations (1)\n#1 t2/17a above natural"
  })
}

test "a mistake is explained, and records nothing" {
  with_server(() => {
    expect send("a").starts_with("a: error usage ")
    expect send("a dig 101").starts_with("a: error usage ")
    expect send(['a', ' ', 0xff]).starts_with("a: error usage ")
    expect send("a record 101 beside 102").starts_with("a: error bad-observation ")
    expect send("a record 101 above 102 103").starts_with("a: error bad-observation ")
    expect send("a record 101 above (102)").starts_with("a: error bad-layer ")
    expect send("a record 101 above {"x".repeat(33)}").starts_with("a: error bad-layer ")
    expect send("a record 101 holds coin from 44 BC").starts_with("a: error bad-observation ")
    expect send("a record 101 holds coin from 44BC").starts_with("a: error bad-year ")
    for description in ["", "\u{1b}[2J", "x".repeat(201)[..]] {
      expect send("a record 101 holds {description} from 330").starts_with("a: error bad-find ")
    }

    expect send("q list") == "q: observations (0)"
  })
}

test "two finds in one datagram aren't taken for one" {
  with_server(() => {
    both = "a1 record 1 holds coin from 330\na2 record 2 holds pipe from 1600\n"
    expect send(both).starts_with("a1: error several-lines ")
    expect send("q date 1") == "q: unknown (0)"
    expect send("a1 record 1 holds coin from 330\n") == "a1: recorded #1"
  })
}

test "noise, an oversized datagram and the server's own replies get no reply" {
  with_server(() => {
    expect send([0, 1, 0xff]) == ""
    expect send("\n") == ""
    expect send("q list{" ".repeat(4_096)}") == ""
    expect send(send("q list")) == ""
    expect send(send("q dig")) == ""
  })
}

test "requests at the edges of the protocol are read as README.md says" {
  with_server(() => {
    // A repeat is compared as it was read, so a year may be respelled, but a description may not.
    expect send("a record 1 holds coin from +0330") == "a: recorded #1"
    expect send("q1 date 1") == "q1: not-before 330 (1)\n#1 1 holds coin from 330"
    expect send("a record 1 holds coin from 330") == "a: recorded #1"
    expect send("a record 1 holds Coin from 330").starts_with("a: error tag-reused ")

    // A page may be empty, and its request is read before its revision is looked for.
    expect send("q2@0.0 list") == "q2@0.0: observations (0)"
    expect send("q2@1.1 list") == "q2@1.1: observations (1)"
    expect send("q2@9.0 dig").starts_with("q2@9.0: error usage ")

    // Words are split only at ASCII blanks, and a second request on the line is just text.
    var diary = Diary {}
    diary.record("b", "2 holds coin (from 330) and pot from 100", 2)
    diary.record("c", "2 holds coin from\u{a0}330 and pot from 100", 3)
    diary.record("d", "2 formed by 200 per map (formed by 79)", 4)
    diary.record("e", "3 formed by 79 per Pliny f record 3 above 4", 5)
    diary.check("q3 span 2", "between 100 and 200", [4, 2])
    diary.check("q4 list 4", "observations", [])
    expect send("f record 3. holds coin from 330 and pot from 100")
      .starts_with("f: error several-years ")

    expect send("q5 date 9".pad_end(4_096)) == "q5: unknown (0)"
    expect send("q5 date 9".pad_end(4_097)) == ""
  })
}
