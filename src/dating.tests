import ./helpers { notebook_of, numbers }

// Returns the year, and the numbers of the chain followed by that of the find.
fn dated(lines: [Str], layer: Layer) -> (Int, List<Int>)? {
  book = notebook_of(lines)
  date = try earliest(book.site(), layer)
  (date.year, numbers(date.lines))
}

test "a find dates its own layer, and those that are equal or younger" {
  lines = ["fill holds coin from 330", "fill equals dump", "floor above dump", "pit cuts floor"]
  expect dated(lines, "fill") == (330, [1])
  expect dated(lines, "dump") == (330, [2, 1])
  expect dated(lines, "pit") == (330, [4, 3, 2, 1])
}

test "a find says nothing about older or unconnected layers" {
  lines = ["fill holds coin from 330", "fill above clay", "turf above fill", "turf above wall"]
  expect dated(lines, each("clay", "wall", "undug")) is none
}

test "the latest find counts, however deep it lies" {
  lines = ["a above b", "b above c", "a holds heirloom from -44", "c holds coin from 330"]
  expect dated(lines, "a") == (330, [1, 2, 4])
}

test "44 BC is later than 300 BC" {
  expect dated(["a holds pot from -300", "a holds coin from -44"], "a") == (-44, [2])
}

test "of two finds from one year, the nearer is named" {
  lines = ["c holds coin from 330", "b above c", "b holds coin from 330", "a above b"]
  expect dated(lines, "a") == (330, [4, 3])
}

// Returns the year, and the number of the `formed by` followed by those of the chain.
fn sealed(lines: [Str], layer: Layer) -> (Int, List<Int>)? {
  book = notebook_of(lines)
  bound = try latest(book.site(), layer)
  (bound.year, numbers(bound.lines))
}

test "a `formed by` dates its own layer, and those that are equal or older" {
  lines = ["ash formed by 79 per Pliny", "fall equals ash", "fall above pit", "pit cuts floor"]
  expect sealed(lines, "ash") == (79, [1])
  expect sealed(lines, "fall") == (79, [1, 2])
  expect sealed(lines, "floor") == (79, [1, 2, 3, 4])
  expect dated(lines, each("ash", "floor")) is none
}

test "a `formed by` says nothing about younger or unconnected layers, and a find gives no latest year" {
  lines = [
    "ash formed by 79 per Pliny",
    "turf above ash",
    "ash above clay",
    "wall above clay",
    "turf holds pipe from 1600",
  ]
  expect sealed(lines, each("turf", "wall", "undug")) is none
}

test "the earliest `formed by` counts, however high it lies" {
  lines = ["a above b", "b above c", "c formed by -44 per map", "a formed by -300 per map"]
  expect sealed(lines, "c") == (-300, [4, 1, 2])
}

test "of two `formed by`s with one year, the nearer is named" {
  lines = ["a formed by 79 per map", "a above b", "b formed by 79 per map", "b above c"]
  expect sealed(lines, "c") == (79, [3, 4])
}

test "latest years are searched for only while a `formed by` stands" {
  var book = notebook_of(["a above b", "b holds coin from 60"])
  expect not book.site().may_have_formed_by()

  number = book.add(helpers.observed("a formed by 79 per map"))
  expect book.site().may_have_formed_by()
  expect book.withdraw(number)
  expect not book.site().may_have_formed_by()
  expect latest(book.site_at(number), "b")?.year == 79
}
