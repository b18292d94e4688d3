import ./helpers { notebook_of, numbers, observed }

fn compared(lines: [Str], first: Layer, second: Layer) -> (Age, List<Int>) {
  book = notebook_of(lines)
  comparison = compare(book.site(), first, second)
  (comparison.age, numbers(comparison.lines))
}

test "the order carries through layers that lie above, cut and equal one another" {
  lines = ["floor above fill", "pit cuts floor", "dump equals fill", "dump above clay"]
  expect compared(lines, "pit", "clay") == (:younger, [2, 1, 3, 4])
  expect compared(lines, "clay", "pit") == (:older, [2, 1, 3, 4])
}

test "equal layers are the same, whichever way round they were recorded" {
  lines = ["a equals b", "c equals b"]
  expect compared(lines, "a", "c") == (:same, [1, 2])
  expect compared(lines, "c", "a") == (:same, [2, 1])
}

test "a layer is the same as itself, with no evidence" {
  expect compared(["a equals b"], "a", "a") == (:same, [])
  expect compared([], "a", "a") == (:same, [])
}

test "layers stay unordered if they only share what's above or below them" {
  lines = ["turf above a", "turf above b", "a above clay", "b above clay"]
  expect compared(lines, "a", "b") == (:unknown, [])
  expect compared(lines, "a", "undug") == (:unknown, [])
}

test "the shortest chain is given" {
  lines = ["a above b", "b above c", "c above d", "a cuts c"]
  expect compared(lines, "a", "d") == (:younger, [4, 3])
}

fn conflict(lines: [Str], proposed: Str) -> List<Int>? {
  book = notebook_of(lines)
  numbers(try find_conflict(book.site(), observed(proposed)))
}

test "an observation that closes a loop conflicts with the rest of the loop" {
  lines = ["a above b", "c equals b", "c cuts d", "a above e"]
  expect conflict(lines, each("d above a", "d cuts a", "d equals a", "a equals d")) == [1, 2, 3]
  expect conflict(lines, each("b above c", "c above b")) == [2]
}

test "a layer can't lie above itself or cut itself" {
  expect conflict([], each("a above a", "a cuts a")) == []
}

test "an observation that agrees, repeats or is new has no conflict" {
  lines = ["a above b", "b equals c", "c equals d", "a above e"]
  proposed = each("a above b", "a cuts d", "d equals b", "a equals a", "e equals b", "e above d")
  expect conflict(lines, proposed) is none
}

test "a find or a `formed by` conflicts with the other end of its layer's span" {
  lines = ["a above b", "b above c", "c holds coin from 60", "a formed by 79 per Pliny"]
  expect conflict(lines, "c holds coin from 80") == [4, 1, 2]
  expect conflict(lines, "a formed by 59 per inscription") == [1, 2, 3]
}

test "a whole sequence can form in one year" {
  lines = ["a above b", "b above c", "c holds coin from 60", "a formed by 79 per Pliny"]
  expect conflict(lines, each("c holds lamp from 79", "a formed by 60 per inscription")) is none
}

test "a late find above a `formed by`, or an early `formed by` beneath a find, has no conflict" {
  lines = ["a above b", "b above c", "b holds coin from 60", "b formed by 79 per Pliny"]
  expect conflict(lines, each("a holds pipe from 1600", "c formed by -300 per map")) is none
}

const two_trenches: List<Str> = [
  "ash formed by 79 per Pliny",
  "ash above floor",
  "turf above fill",
  "fill holds coin from 330",
]

test "years order layers that no chain connects, and so rule out a relation" {
  expect compared(two_trenches, "floor", "turf") == (:older, [3, 4, 1, 2])
  expect compared(two_trenches, "turf", "floor") == (:younger, [3, 4, 1, 2])

  proposed = each("floor above turf", "floor cuts turf", "floor equals turf", "turf equals floor")
  expect conflict(two_trenches, proposed) == [3, 4, 1, 2]
  expect conflict(two_trenches, "turf above floor") is none
}

test "equal years order nothing" {
  lines = [
    "a formed by 79 per Pliny",
    "b formed by 79 per Pliny",
    "a holds lamp from 79",
    "b holds pot from 79",
  ]
  expect compared(lines, "a", "b") == (:unknown, [])
  expect conflict(lines, each("a above b", "b above a", "a equals b")) is none
}

test "a chain comes before the years, even if it's longer" {
  lines = two_trenches + ["fill above x", "x above y", "y above ash"]
  expect compared(lines, "ash", "fill") == (:older, [5, 6, 7])
  expect conflict(lines, each("ash above fill", "ash equals fill")) == [5, 6, 7]
}
