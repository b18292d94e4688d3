// A new observation that can be read isn't recorded if it would give a false date or hide evidence.
import server/scenarios { set_disk_fault }
import ./stage { chain_of, Diary, record_all, send, with_flags, with_server }

with scenarios

test "two finds on one line aren't taken for one" {
  with_server(() => {
    expect send("a record 8 holds coin from 330 and pot from 100")
      == "a: error several-years "
        + "record one find or formed by at a time, with just one from or formed by and a number"
    expect send("q1 date 8") == "q1: unknown (0)"
    expect send("a record 8 holds coin from 330") == "a: recorded #1"
    expect send("b record 8 holds pot from 100") == "b: recorded #2"
    expect send("q2 date 8") == "q2: not-before 330 (1)\n#1 8 holds coin from 330"

    for finds in [
      "coin FROM 330, pot from 100",
      "coin from -44 and pot from -300",
      "from +330 from 100",
      "sherd from 2 pots from 100",
      "coin from 330 and pot from 3300",
      "coin from 330; d record 2 holds pot from 1600",
      "coin from 330\td record 2 holds pot from 1600",
      "coin from 330\u{c}d record 2 holds pot from 1600",
    ] {
      expect send("c record 9 holds {finds}").starts_with("c: error several-years ")
    }

    expect send("c record 9 holds coin from Trèves from 330") == "c: recorded #3"
    expect send("d record 9 holds 3 sherds from pit 12 from 100") == "d: recorded #4"
  })
}

test "a second `formed by` isn't swallowed by the first one's source" {
  with_server(() => {
    var diary = Diary {}
    diary.record("a", "1 above 2", 1)
    diary.record("c", "2.1 above .5", 2)
    diary.record("d", "5 above 6-9", 3)
    diary.record("e", "2 holds coin frag. from 60", 4)
    for source in [
      "map and formed by 79 per Pliny",
      "map, FORMED BY -44",
      "formed by +79",
      "bank formed by 2 floods",
    ] {
      reply = send("f record 1 formed by 1900 per {source}")
      expect reply.starts_with("f: error several-years ") and reply.contains("formed by")
    }

    diary.check("q3 span 1", "not-before 60", [1, 4])
    diary.record("f", "1 formed by 1900 per map from 1901", 5)
    diary.record("g", "1 formed by 79 per ash formed by Vesuvius in 79.", 6)
    diary.check("q4 span 2", "between 60 and 79", [6, 1, 4])

    for (slip, code) in [
      ("3. formed by 79 per map formed by 80", "bad-layer"),
      ("3 formed by 0 per map formed by 80", "bad-year"),
      ("2 formed by 10 per map formed by 80", "several-years"),
    ] {
      expect send("h record {slip}").starts_with("h: error {code} ")
    }
  })
}

test "an impossible year doesn't date a layer" {
  with_server(() => {
    record_all(chain_of(4))
    for year in ["3300", "2101", "0", "-0", "-10000000", "99999999999"] {
      expect send("e record 10 holds coin from {year}")
        == "e: error bad-year a year is -9999999 to 2100, negative for BC, and not 0"
    }

    expect send("q3 list 10") == "q3: observations (0)"
    expect send("e record 10 holds flake from -9999999") == "e: recorded #5"
    expect send("f record 10 holds flake from -1") == "f: recorded #6"
    expect send("g record 10 holds flake from 1") == "g: recorded #7"
    expect send("h record 10 holds flake from 2100") == "h: recorded #8"
    expect send("q4 date 10") == "q4: not-before 2100 (1)\n#8 10 holds flake from 2100"
  })
}

test "a stray full stop doesn't hide a contradiction" {
  with_server(() => {
    for slip in [
      "1 above 2.",
      "2. cuts 1",
      "1 equals .",
      "2. above 2.",
      "2. holds coin from 60",
      "2. formed by 79 per Pliny",
    ] {
      reply = send("a record {slip}")
      expect reply.starts_with("a: error bad-layer ") and reply.contains("end in a full stop")
    }

    var diary = Diary {}
    diary.check("q1 list", "observations", [])
    diary.record("a", "1 above 2", 1)
    diary.check("b record 2 above 1", "refused", [1])

    diary.record("c", "2.1 above .5", 2)
    diary.record("d", "5 above 6-9", 3)
    diary.record("e", "2 holds coin frag. from 60", 4)
    diary.check("q2 compare 1 2.", "unknown", [])
    expect send("h record 3. holds coin from 3300").starts_with("h: error bad-year ")
    expect send("a record 1 above 2.").starts_with("a: error tag-reused ")
  })
}

test "a slip that's turned down takes no room, and is told why when the server or disk is full" {
  (slip, code) = each(
    ("1 holds coin from 3300", "bad-year"),
    ("1 holds coin from 330 from 100", "several-years"),
    ("1 above 2.", "bad-layer"),
    ("1 formed by 1900 per map and formed by 79 per Pliny", "several-years"),
  )
  with_flags(["--max-changes", "1"], () => {
    set_disk_fault(:full)
    expect send("a record 1 holds coin from 330").starts_with("a: error not-confirmed ")
    expect send("a record {slip}").starts_with("a: error {code} ")

    set_disk_fault(:ok)
    expect send("a record {slip}").starts_with("a: error {code} ")
    expect send("a record 1 holds coin from 330") == "a: recorded #1"
    expect send("b record {slip}").starts_with("b: error {code} ")
    expect send("a record {slip}").starts_with("a: error tag-reused ")
  })
}
