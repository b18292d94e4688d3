// Tries whole kinds of new finds, from their words to what's saved.
import ./request

// Returns the error's code, or else the year that was saved.
fn fate_of(find: Str) -> Text {
  var state = State()
  {
    :change(change) = request.parse("record a holds {find}") else panic("`record` is a change")
    _ = state.submit("tag", change, 1)
  } catch Mistake(mistake) {
    return mistake.code
  }

  [saved] = state.notebook.site().all_evidence() else panic("there isn't just one observation")
  :find(_, _, year) = saved.observation else panic("it isn't a find")
  "{year}"
}

type Role = keyword | number | other

table Word | text: Str  | role: Role {
  lower    | "from"     | :keyword
  mixed    | "FroM"     | :keyword
  plain    | "330"      | :number
  zero     | "0"        | :number
  suffixed | "9th,"     | :number
  negative | "-44"      | :number
  positive | "+330;"    | :number
  place    | "Évreux"   | :other
  longer   | "fromage"  | :other
  prefixed | "herefrom" | :other
  dash     | "-"        | :other
  dashes   | "--1"      | :other
  trench   | "t2"       | :other
}

fn check_description(words: [Word], gap: Str) {
  find = words.map(word => word.text).join(gap) + " from 100"
  gives_a_year = any i in 1..words.size {
    words[i - 1].role is :keyword and words[i].role is :number
  }

  expect (find, fate_of(find)) == (find, if gives_a_year { "several-years" } else { "100" })
}

test "a find is recorded exactly when it gives one year" (before: [Word; 2], after: [Word; 2]) {
  gap = each(" ", "\t", "\u{c}", "  ")
  around = each(0..=2)
  for first in Word.all {
    for second in Word.all {
      check_description(before[..around] + [first, second] + after[..around], gap)
    }
  }
}

test "a second year is the error, whatever the last one is" (year: Int) {
  for last in ["{year}", "0", "{"9".repeat(30)}", "44BC"] {
    expect fate_of("coin from {year} and pot from {last}") == "several-years"
  }
}

test "a find is recorded exactly when its year is possible" (drawn: Int) {
  for year in [drawn, -10_000_000, -9_999_999, -1, 0, 1, 2100, 2101] {
    is_possible = -9_999_999 <= year <= 2100 and year != 0
    expect fate_of("coin from {year}") == if is_possible { "{year}" } else { "bad-year" }
  }
}

test fate_of {
  "coin from +000"                 => "bad-year"
  "coin from 99999999999999999999" => "bad-year"
  "coin from 1330"                 => "1330"
  "coin of 330 and pot from 100"   => "100"
}
