import ./helpers { notebook_of, numbers }

fn compared(lines: [Str], first: Layer, second: Layer) -> (Age, List<Int>) {
  book = notebook_of(lines)
  comparison = compare(book.site(), first, second)
  (comparison.age, numbers(comparison.chain))
}

test "the order carries through layers that lie above, cut and equal one another" {
  lines = ["floor above fill", "pit cuts floor", "dump equals fill", "dump above clay"]
  expect compared(lines, "pit", "clay") == (:younger, [2, 1, 3, 4])
  expect compared(lines, "clay", "pit") == (:older, [2, 1, 3, 4])
}

test "equal layers are the same, whichever way round they were recorded" {
  lines = ["a equals b", "c equals b"]
  expect compared(lines, "a", "c") == (:same, [1, 2])
  expect compared(lines, "c", "a") == (:same, [2, 1])
}

test "a layer is the same as itself, with no evidence" {
  expect compared(["a equals b"], "a", "a") == (:same, [])
  expect compared([], "a", "a") == (:same, [])
}

test "layers stay unordered if they only share what's above or below them" {
  lines = ["turf above a", "turf above b", "a above clay", "b above clay"]
  expect compared(lines, "a", "b") == (:unknown, [])
  expect compared(lines, "a", "undug") == (:unknown, [])
}

test "the shortest chain is given" {
  lines = ["a above b", "b above c", "c above d", "a cuts c"]
  expect compared(lines, "a", "d") == (:younger, [4, 3])
}
