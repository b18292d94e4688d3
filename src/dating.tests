import ./helpers { notebook_of, numbers }

// Returns the year, and the numbers of the chain followed by that of the find.
fn dated(lines: [Str], layer: Layer) -> (Int, List<Int>)? {
  book = notebook_of(lines)
  date = try earliest_date(book.site(), layer)
  (date.year, numbers(date.chain + [date.find]))
}

test "a find dates its own layer, and those that are equal or younger" {
  lines = ["fill holds coin from 330", "fill equals dump", "floor above dump", "pit cuts floor"]
  expect dated(lines, "fill") == (330, [1])
  expect dated(lines, "dump") == (330, [2, 1])
  expect dated(lines, "pit") == (330, [4, 3, 2, 1])
}

test "a find says nothing about older or unconnected layers" {
  lines = ["fill holds coin from 330", "fill above clay", "turf above fill", "turf above wall"]
  expect dated(lines, each("clay", "wall", "undug")) is none
}

test "the latest find counts, however deep it lies" {
  lines = ["a above b", "b above c", "a holds heirloom from -44", "c holds coin from 330"]
  expect dated(lines, "a") == (330, [1, 2, 4])
}

test "44 BC is later than 300 BC" {
  expect dated(["a holds pot from -300", "a holds coin from -44"], "a") == (-44, [2])
}

test "of two finds from one year, the nearer is named" {
  lines = ["c holds coin from 330", "b above c", "b holds coin from 330", "a above b"]
  expect dated(lines, "a") == (330, [4, 3])
}
