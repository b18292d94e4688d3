// What a student can record about the layers.

// A layer's name, such as 104 or t2/17a. It's in lower case, so that it has only one spelling.
pub type Layer = Text where is_layer(it)

fn is_layer(text: Str) -> Bool {
  1 <= text.size <= 32 and text.bytes.all(c => c is 'a'..='z' | '0'..='9' | '-' | '_' | '.' | '/')
}

pub type Relation = above | cuts | equals

// What a find or a source is, in the student's words. It has to fit on one line of a reply.
pub type Description = Text where is_description(it)

fn is_description(text: Str) -> Bool {
  1 <= text.size <= 200 and not text.char_list().any(c => c == '\n' or c.is_unsafe_to_print())
}

// A find's year is the earliest in which it could have been made, and a `formed_by`'s is the latest
// in which its layer could have formed. Both are negative for BC.
pub type Observation =
  | relation(first: Layer, relation: Relation, second: Layer)
  | find(layer: Layer, description: Description, year: Int)
  | formed_by(layer: Layer, year: Int, source: Description)

// An observation, with the number that it was recorded under.
pub data Evidence { number: Int, observation: Observation }

// Down is toward older layers.
pub type Direction = down | up

// Returns the layer that this observation puts level with `layer` or in that direction, if any.
pub fn Observation.next_layer(self, layer: Layer, direction: Direction) -> Layer? {
  :relation(first, relation, second) = self else return none
  if first == layer and (direction is :down or relation is :equals) { return second }
  if second == layer and (direction is :up or relation is :equals) { return first }
  none
}

pub fn Observation.layers(self) -> List<Layer> {
  match self {
    :relation(first, _, second) => [first, second]
    :find(layer, _, _) | :formed_by(layer, _, _) => [layer]
  }
}

pub spec fn Observation.mentions(self, layer: Layer) -> Bool {
  match self {
    :relation(first, _, second) => layer == first or layer == second
    :find(subject, _, _) | :formed_by(subject, _, _) => layer == subject
  }
}
