// What a student can record about the layers.

// A layer's name, such as 104 or t2/17a. It's in lower case, so that it has only one spelling.
pub type Layer = Text where is_layer(it)

fn is_layer(text: Str) -> Bool {
  1 <= text.size <= 32 and text.bytes.all(c => c is 'a'..='z' | '0'..='9' | '-' | '_' | '.' | '/')
}

pub type Relation = above | cuts | equals

pub type Observation = | relation(first: Layer, relation: Relation, second: Layer)

// An observation, with the number that it was recorded under.
pub data Evidence { number: Int, observation: Observation }
