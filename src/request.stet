// Reads a tablet's datagram. README.md describes the protocol.
import ./observation { Description, Layer, Observation, Relation }
import ./slip { has_number_after_from }

// The name that a tablet gives a request, and that the reply repeats.
pub type Tag = Text where is_tag(it)

fn is_tag(text: Str) -> Bool {
  1 <= text.size <= 64
    and text.bytes.all(c => c.is_letter() or c.is_digit() or c is '-' | '_' | '.')
}

// Where a long reply goes on. With the revision, all of its pages come from one state of the
// notebook, though the server remembers nothing between them.
pub data Page { revision: Int, skip: Size }

// A request's first word, which is TAG or TAG@REVISION.SKIP.
pub data Heading { tag: Tag, page: Page? = none }

pub Heading is Shown {
  fn text(self) -> Text {
    page = @page else return @tag
    "{@tag}@{page.revision}.{page.skip}"
  }
}

pub type Change = record(Observation) | withdraw(number: Int) | restore(number: Int)
pub type Question = compare(Layer, Layer) | date(Layer) | span(Layer) | list(Layer?)
pub type Request = change(Change) | question(Question)

const request_forms = "TAG record ...|withdraw N|restore N|compare A B|date A|span A|list [A]"

const observation_forms =
  "A above|cuts|equals B, A holds FIND from YEAR, or A formed by YEAR per SOURCE"

const layer_rule =
  "a layer's name is 1 to 32 of a-z 0-9 - _ . / and in a new record can't end in a full stop"

const one_year_rule =
  "record one find or formed by at a time, with just one from or formed by and a number"

pub table Mistake | code: Str         | advice: Str {
  usage           | "usage"           | request_forms
  several_lines   | "several-lines"   | "a datagram holds one request, on one line"
  observation     | "bad-observation" | observation_forms
  layer           | "bad-layer"       | layer_rule
  find            | "bad-find"        | "a find is 1 to 200 bytes of printable text"
  source          | "bad-source"      | "a source is 1 to 200 bytes of printable text"
  year            | "bad-year"        | "a year is -9999999 to 2100, negative for BC, and not 0"
  several_years   | "several-years"   | one_year_rule
  page            | "bad-page"        | "that request has no such page"
  tag_reused      | "tag-reused"      | "a different change has used that tag"
}

pub Mistake is Shown {
  fn text(self) -> Text { "error {@code} {@advice}" }
}

// Splits a datagram into its heading and the rest. Returns none if it doesn't begin with a heading.
pub fn split_heading(datagram: [u8]) -> (Heading, [u8])? {
  text = datagram.trim()
  word = try text.words().first()
  (try parse_heading(try word.utf8()), text[word.size..])
}

fn parse_heading(word: Str) -> Heading? {
  (name, place) = word.cut('@')
  tag = try Tag.of(name)
  (revision, skip) = (place else return Heading { tag }).cut('.')
  page = Page {
    revision: try revision.parse_digits(10),
    skip: try Size.of(try (try skip).parse_digits(10)),
  }

  Heading { tag, page }
}

pub fn parse(body: [u8]) -> Request fails Mistake {
  // A find's description would otherwise swallow a second request, and take its year.
  if body.has('\n') or body.has('\r') { fail :several_lines }

  words = (body.utf8() else fail :usage).words().list()
  verb = words.first() else fail :usage
  match (verb.lower_ascii()[..], words[1..]) {
    ("record", rest) => :change(:record(parse_observation(rest)))
    ("withdraw", [number]) => :change(:withdraw(parse_number(number)))
    ("restore", [number]) => :change(:restore(parse_number(number)))
    ("compare", [first, second]) => :question(:compare(parse_layer(first), parse_layer(second)))
    ("date", [layer]) => :question(:date(parse_layer(layer)))
    ("span", [layer]) => :question(:span(parse_layer(layer)))
    ("list", []) => :question(:list(none))
    ("list", [layer]) => :question(:list(parse_layer(layer)))
    else => fail :usage
  }
}

// Returns true if the datagram has to go to the store. A later page doesn't, and nor does a
// request that can't be read. A slip does, since it may be a late copy of one that was saved.
pub fn is_change(datagram: [u8]) -> Bool {
  (heading, body) = split_heading(datagram) else return false
  parsed = parse(body) catch _ { return false }
  heading.page is none and parsed is :change(_)
}

fn parse_number(word: Str) -> Int fails Mistake {
  word.trim_prefix("#").parse_digits(10) else fail :usage
}

fn parse_observation(words: [Str]) -> Observation fails Mistake {
  [layer, verb, _, ..] = words else fail :observation
  if verb.equals_no_case_ascii("holds") { return parse_find(parse_layer(layer), words[2..]) }
  if verb.equals_no_case_ascii("formed") { return parse_formed_by(words) }

  relation = Relation.from_name(verb.lower_ascii()) else fail :observation
  [other] = words[2..] else fail :observation
  :relation(parse_layer(layer), relation, parse_layer(other))
}

// The year comes last, so that in "44 BC" the era can't be taken for part of the description.
fn parse_find(layer: Layer, words: [Str]) -> Observation fails Mistake {
  [keyword, year] = words.last_items(2) else fail :observation
  if not keyword.equals_no_case_ascii("from") { fail :observation }
  description = Description.of(words[..words.size - 2].join(" ")) else fail :find
  number = year.to_int()
    else fail if has_number_after_from(description) { :several_years } else { :year }
  :find(layer, description, number)
}

// The year comes before the source, which may mention others.
fn parse_formed_by(words: [Str]) -> Observation fails Mistake {
  [name, _, by_word, year, per_word, ..] = words else fail :observation
  if not by_word.equals_no_case_ascii("by") or not per_word.equals_no_case_ascii("per") {
    fail :observation
  }

  layer = parse_layer(name)
  source = Description.of(words[5..].join(" ")) else fail :source
  :formed_by(layer, year.to_int() else fail :year, source)
}

fn parse_layer(word: Str) -> Layer fails Mistake { Layer.of(word.lower_ascii()) else fail :layer }
