// What a student can record about the layers.

// A layer's name, such as 104 or t2/17a. It's in lower case, so that it has only one spelling.
pub type Layer = Text where is_layer(it)

fn is_layer(text: Str) -> Bool {
  1 <= text.size <= 32 and text.bytes.all(c => c is 'a'..='z' | '0'..='9' | '-' | '_' | '.' | '/')
}

pub type Relation = above | cuts | equals

// What a find is, in the student's words. It has to fit on one line of a reply.
pub type Description = Text where is_description(it)

fn is_description(text: Str) -> Bool {
  1 <= text.size <= 200 and not text.char_list().any(c => c == '\n' or c.is_unsafe_to_print())
}

// A find's year is the earliest in which it could have been made, and is negative for BC.
pub type Observation =
  | relation(first: Layer, relation: Relation, second: Layer)
  | find(layer: Layer, description: Description, year: Int)

// An observation, with the number that it was recorded under.
pub data Evidence { number: Int, observation: Observation }

// Returns the layer that this observation puts below `layer` or level with it, if any.
pub fn Observation.next_layer_down(self, layer: Layer) -> Layer? {
  match self {
    :relation(first, _, second) if first == layer => second
    :relation(first, :equals, second) if second == layer => first
    else => none
  }
}

pub spec fn Observation.mentions(self, layer: Layer) -> Bool {
  match self {
    :relation(first, _, second) => layer == first or layer == second
    :find(holder, _, _) => layer == holder
  }
}
