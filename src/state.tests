// Tries whole kinds of new observations, from their words to what's saved.
import ./observation { Relation }
import ./request

// Returns the error's code, or else the year or the relation that was saved.
fn fate_of_observation(words: Str) -> Text {
  var state = State()
  {
    :change(change) = request.parse("record {words}") else panic("`record` is a change")
    _ = state.submit("tag", change, 1)
  } catch Mistake(mistake) {
    return mistake.code
  }

  [saved] = state.notebook.site().all_evidence() else panic("there isn't just one observation")
  match saved.observation {
    :find(_, _, year) | :formed_by(_, year, _) => "{year}"
    :relation(_, relation, _) => relation.name
  }
}

fn fate_of(find: Str) -> Text { fate_of_observation("a holds {find}") }

type Role = keyword | formed_word | by_word | number | other

table Word | text: Str  | role: Role {
  lower    | "from"     | :keyword
  mixed    | "FroM"     | :keyword
  plain    | "330"      | :number
  zero     | "0"        | :number
  suffixed | "9th,"     | :number
  negative | "-44"      | :number
  positive | "+330;"    | :number
  place    | "Évreux"   | :other
  longer   | "fromage"  | :other
  prefixed | "herefrom" | :other
  dash     | "-"        | :other
  dashes   | "--1"      | :other
  trench   | "t2"       | :other
  formed   | "formed"   | :formed_word
  capitals | "FORMED"   | :formed_word
  by_word  | "bY"       | :by_word
  reformed | "reformed" | :other
  bypass   | "bypass"   | :other
}

fn check_description(words: [Word], gap: Str) {
  find = words.map(word => word.text).join(gap) + " from 100"
  gives_a_year = any i in 1..words.size {
    words[i - 1].role is :keyword and words[i].role is :number
  }

  expect (find, fate_of(find)) == (find, if gives_a_year { "several-years" } else { "100" })
}

test "a find is recorded exactly when it gives one year" (before: [Word; 2], after: [Word; 2]) {
  gap = each(" ", "\t", "\u{c}", "  ")
  around = each(0..=2)
  for first in Word.all {
    for second in Word.all {
      check_description(before[..around] + [first, second] + after[..around], gap)
    }
  }
}

fn check_source(words: [Word], gap: Str) {
  source = words.map(word => word.text).join(gap)
  gives_a_year = any i in 2..words.size {
    (words[i - 2].role, words[i - 1].role, words[i].role) is (:formed_word, :by_word, :number)
  }

  expect (source, fate_of_observation("a formed by 100 per {source}"))
    == (source, if gives_a_year { "several-years" } else { "100" })
}

test "a `formed by` is recorded exactly when its source has no other" (around: [Word; 2]) {
  gap = each(" ", "\t", "\u{c}", "  ")
  kept = each(0..=1)
  phrase: List<Word> = [:formed, :by_word, :plain]

  // Each word is tried in place of each of the phrase's, and before it.
  for word in Word.all {
    for at in 0..phrase.size {
      for rest in at..=at + 1 {
        check_source(
          around[..kept] + phrase[..at] + [word] + phrase[rest..] + around[2 - kept..],
          gap,
        )
      }
    }
  }
}

test "a second year is the error, whatever the last one is" (year: Int) {
  for last in ["{year}", "0", "{"9".repeat(30)}", "44BC"] {
    expect fate_of("coin from {year} and pot from {last}") == "several-years"
  }
}

test "a find or a `formed by` is recorded exactly when its year is possible" (drawn: Int) {
  for year in [drawn, -10_000_000, -9_999_999, -1, 0, 1, 2100, 2101] {
    is_in_range = -9_999_999 <= year <= 2100 and year != 0
    fate = if is_in_range { "{year}" } else { "bad-year" }
    expect fate_of("coin from {year}") == fate
    expect fate_of_observation("a formed by {year} per map from 1750") == fate
  }
}

test "a name is recorded, in any place, exactly when it doesn't end in a full stop" (stem: Layer) {
  relation = each(Relation.all).name
  for ending in [".", "2", "a", "-", "_", "/"] {
    name = stem[1..] + ending
    for (words, saved) in [
      ("{name} {relation} other", relation),
      ("other {relation} {name}", relation),
      ("{name} holds coin frag. from 60", "60"),
      ("{name} formed by 79 per Pliny.", "79"),
    ] {
      expect fate_of_observation(words) == if ending == "." { "bad-layer" } else { saved }
    }
  }
}

test fate_of {
  "coin from +000"                 => "bad-year"
  "coin from 99999999999999999999" => "bad-year"
  "coin from 1330"                 => "1330"
  "coin of 330 and pot from 100"   => "100"
  "pot formed by 2 hands from 100" => "100"
}

test fate_of_observation {
  "formed formed by 79 per per"              => "79"
  "a formed by 99999999999999999999 per map" => "bad-year"
  "a formed by"                              => "bad-observation"
  "a formed by per map"                      => "bad-observation"
  "a formed in 79 per map"                   => "bad-observation"
  "a formed by 79 from map"                  => "bad-observation"
  "a formed by 79 per \u{1b}[2J"             => "bad-source"
  "(a) formed by soon"                       => "bad-observation"
  "(a) formed by soon per"                   => "bad-layer"
  "a formed by soon per"                     => "bad-source"
}
