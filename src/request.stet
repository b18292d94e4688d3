// Reads a tablet's datagram. README.md describes the protocol.
import ./observation { Layer, Observation, Relation }

// The name that a tablet gives a request, and that the reply repeats.
pub type Tag = Text where is_tag(it)

fn is_tag(text: Str) -> Bool {
  1 <= text.size <= 64
    and text.bytes.all(c => c.is_letter() or c.is_digit() or c is '-' | '_' | '.')
}

pub type Change = record(Observation) | withdraw(number: Int)
pub type Question = compare(Layer, Layer) | list(Layer?)
pub type Request = change(Change) | question(Question)

pub table Mistake | code: Str         | advice: Str {
  usage           | "usage"           | "record ..., withdraw N, compare A B or list [A]"
  observation     | "bad-observation" | "expected LAYER above|cuts|equals LAYER"
  layer           | "bad-layer"       | "a layer's name is 1 to 32 of a-z 0-9 - _ . /"
}

// Splits a datagram into its tag and the rest. Returns none if it doesn't begin with a tag.
pub fn split_tag(datagram: [u8]) -> (Tag, [u8])? {
  text = datagram.trim()
  word = try text.words().first()
  (try Tag.of(try word.utf8()), text[word.size..])
}

pub fn parse(body: [u8]) -> Request fails Mistake {
  words = (body.utf8() else fail :usage).words().list()
  verb = words.first() else fail :usage
  match (verb.lower_ascii()[..], words[1..]) {
    ("record", rest) => :change(:record(parse_observation(rest)))
    ("withdraw", [number]) =>
      :change(:withdraw(number.trim_prefix("#").parse_digits(10) else fail :usage))
    ("compare", [first, second]) => :question(:compare(parse_layer(first), parse_layer(second)))
    ("list", []) => :question(:list(none))
    ("list", [layer]) => :question(:list(parse_layer(layer)))
    else => fail :usage
  }
}

fn parse_observation(words: [Str]) -> Observation fails Mistake {
  [first, verb, second] = words else fail :observation
  relation = Relation.from_name(verb.lower_ascii()) else fail :observation
  :relation(parse_layer(first), relation, parse_layer(second))
}

fn parse_layer(word: Str) -> Layer fails Mistake { Layer.of(word.lower_ascii()) else fail :layer }
