// A long reply comes in pages, which all describe the site as it was for the first.
import server/scenarios
import ./stage { chain_of, read_on, record_all, restart_after_power_cut, send, with_server }

with scenarios

test "a long chain's pages fit together, though it's broken between them" {
  with_server(() => {
    diary = record_all(chain_of(150))
    asked = each("compare 0 150", "record 150 above 0", "list")
    first_page = send("q {asked}")
    expect first_page.contains("(150)\n") and first_page.contains("\nmore q@150.")

    expect send("w withdraw 120") == "w: withdrawn #120"
    expect send("r record 1 above 100") == "r: recorded #152"
    expect read_on(first_page, asked) == diary.lines_up_to(150)
    expect send("later compare 0 150") == "later: unknown (0)"
  })
}

test "a date's pages lead all the way to its find, though that's withdrawn between them" {
  with_server(() => {
    diary = record_all(chain_of(150) + ["150 holds coin from 330"])
    first_page = send("q date 0")
    expect first_page.starts_with("q: not-before 330 (151)\n")
    expect first_page.contains("\nmore q@151.")

    expect send("w withdraw 151") == "w: withdrawn #151"
    expect send("r record 0 holds pipe from 1600") == "r: recorded #153"
    expect read_on(first_page, "date 0") == diary.lines_up_to(151)
    expect send("later date 0") == "later: not-before 1600 (1)\n#153 0 holds pipe from 1600"
  })
}

test "a span's pages run from its `formed by` to its find, though that's withdrawn between them" {
  with_server(() => {
    diary = record_all(["0 formed by 79 per map"] + chain_of(150) + ["150 holds coin from 60"])
    first_page = send("q span 100")
    expect first_page.starts_with("q: between 60 and 79 (152)\n")

    expect send("w withdraw 1") == "w: withdrawn #1"
    expect read_on(first_page, "span 100") == diary.lines_up_to(152)
  })
}

test "the pages of a layer's list fit together, across changes and a power cut" {
  with_server(() => {
    diary = record_all(List.filled_by(150, i => "pit cuts {i}") + ["1 above 2"])
    first_page = send("q list pit")
    expect first_page.starts_with("q: observations (150)\n")
    expect first_page.contains("\nmore q@151.")

    expect send("w withdraw 120") == "w: withdrawn #120"
    expect send("r record turf above pit") == "r: recorded #153"
    restart_after_power_cut()
    expect read_on(first_page, "list pit") == diary.lines_up_to(150)
  })
}

test "the pages of an order or a clash by years fit together, across a withdrawal and a power cut" {
  with_server(() => {
    earliest = chain_of(75, trench: "a") + ["a75 holds coin from 330"]
    latest = ["b0 formed by 79 per map"] + chain_of(75, trench: "b")
    diary = record_all(earliest + latest)
    asked = each("compare b75 a0", "record b75 above a0")
    first_page = send("q {asked}")
    expect first_page.contains("(152)\n")

    expect send("w withdraw 77") == "w: withdrawn #77"
    restart_after_power_cut()
    expect read_on(first_page, asked) == diary.lines_up_to(152)
    expect send("later compare b75 a0") == "later: unknown (0)"
  })
}

test "a later page or a repeated refusal doesn't gain what's been restored since" {
  with_server(() => {
    diary = record_all(chain_of(150) + ["0 cuts 150"])
    expect send("w withdraw 151") == "w: withdrawn #151"
    asked = each("compare 0 150", "record 150 above 0", "list")
    first_page = send("q {asked}")

    expect send("r restore 151") == "r: restored #151"
    restart_after_power_cut()
    expect read_on(first_page, asked) == diary.lines_up_to(150)
    if asked.starts_with("record") { expect send("q {asked}") == first_page }
    expect send("later compare 0 150") == "later: younger (1)\n#151 0 cuts 150"
  })
}

test "a refused restore has pages, and asking for one restores nothing" {
  with_server(() => {
    diary = record_all(chain_of(150))
    expect send("a withdraw 120") == "a: withdrawn #120"
    expect send("b record 150 above 0") == "b: recorded #152"
    expect send("c withdraw 152") == "c: withdrawn #152"
    expect send("d restore 120") == "d: restored #120"
    first_page = send("e restore 152")
    expect first_page.starts_with("e: refused (150)\n") and first_page.contains("\nmore e@154.")

    expect send("f withdraw 120") == "f: withdrawn #120"
    expect read_on(first_page, "restore 152") == diary.lines_up_to(150)
    for revision in [150, 152, 153, 155, 156] {
      expect send("g@{revision}.0 restore 152").contains(": error bad-page ")
    }

    expect send("q list 0") == "q: observations (1)\n#1 0 above 1"
  })
}

test "a page that doesn't exist is an error, and asking for one changes nothing" {
  with_server(() => {
    record_all(["a above b"])
    for asked in ["q@2.0 list", "q@1.2 list", "q@1.0 withdraw 1", "q@1.0 record b above c"] {
      expect send(asked).contains(": error bad-page ")
    }

    expect send("q@1 list") == ""
    expect send("q list") == "q: observations (1)\n#1 a above b"
  })
}
