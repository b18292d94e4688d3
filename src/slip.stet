// A slip is a mistake in an observation that can be read, but that would give a false date or hide
// evidence. Only a new change is checked for one. Older data may hold slips, so the saved types and
// `request.parse` have to take them, or that data wouldn't open and a late copy wouldn't get its
// first reply.
import ./observation { Description, Observation }
import ./request { Mistake }

pub fn first_in(observation: Observation) -> Mistake? {
  match observation {
    :find(_, description, _) if has_number_after_from(description) => :several_years
    :find(_, _, year) | :formed_by(_, year, _) if not is_possible_year(year) => :year
    _ if observation.layers().any(layer => layer.ends_with(".")) => :layer
    :formed_by(_, _, source) if has_number_after_formed_by(source) => :several_years
    else => none
  }
}

fn is_possible_year(year: Int) -> Bool { year is -9_999_999..=-1 | 1..=2100 }

// Returns true if the word `from` is followed by one that begins with a number.
pub fn has_number_after_from(description: Description) -> Bool {
  words = description.words().list()
  any i in 1..words.size {
    words[i - 1].equals_no_case_ascii("from") and begins_with_number(words[i])
  }
}

// Returns true if the words `formed by` are followed by one that begins with a number.
pub fn has_number_after_formed_by(source: Description) -> Bool {
  words = source.words().list()
  any i in 2..words.size {
    words[i - 2].equals_no_case_ascii("formed")
      and words[i - 1].equals_no_case_ascii("by")
      and begins_with_number(words[i])
  }
}

fn begins_with_number(word: Str) -> Bool {
  word.bytes is ['0'..='9', ..] | ['-' | '+', '0'..='9', ..]
}
