// What a student can record about the layers.

// A layer's name, such as 104 or t2/17a. It's in lower case, so that it has only one spelling.
pub type Layer = Text where is_layer(it)

fn is_layer(text: Str) -> Bool {
  1 <= text.size <= 32 and text.bytes.all(c => c is 'a'..='z' | '0'..='9' | '-' | '_' | '.' | '/')
}

pub type Relation = above | cuts | equals

pub type Observation = | relation(first: Layer, relation: Relation, second: Layer)

// An observation, with the number that it was recorded under.
pub data Evidence { number: Int, observation: Observation }

// Returns the layer that this observation puts below `layer` or level with it, if any.
pub fn Observation.next_layer_down(self, layer: Layer) -> Layer? {
  match self {
    :relation(first, _, second) if first == layer => second
    :relation(first, :equals, second) if second == layer => first
    else => none
  }
}
