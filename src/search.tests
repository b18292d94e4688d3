import ./helpers { notebook_of, numbers }

const trench: List<Str> = [
  "turf above floor", "floor above fill", "fill equals dump", "dump cuts clay",
]

fn chain(lines: [Str], start: Layer, direction: Direction, end: Layer) -> List<Int>? {
  book = notebook_of(lines)
  numbers(try Search(book.site(), start, direction).chain_to(end))
}

test "a search finds what's level with its start or in its direction, nearest first" {
  book = notebook_of(trench)
  expect Search(book.site(), "fill", :down).layers == ["fill", "dump", "clay"]
  expect Search(book.site(), "dump", :up).layers == ["dump", "fill", "floor", "turf"]
}

test "a chain runs downward, whichever way it was found" {
  expect chain(trench, "turf", :down, "clay") == [1, 2, 3, 4]
  expect chain(trench, "clay", :up, "turf") == [1, 2, 3, 4]
  expect chain(trench, "turf", :up, "clay") is none
}

test "an upward search finds the shortest chain" {
  expect chain(trench + ["turf cuts dump"], "clay", :up, "turf") == [5, 4]
}
