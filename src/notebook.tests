import ./helpers { notebook_of, numbers }

test "each revision keeps what stood then, however often that's withdrawn and restored" {
  var book = notebook_of(["a above b", "a formed by 79 per map"])
  recorded = book.site().all_evidence()
  for _ in 0..3 {
    expect book.withdraw(1)
    expect book.withdraw(2)
    book.restore(1)
    book.restore(2)
  }

  expect book.revision == 14 and book.site().all_evidence() == recorded
  expect book.withdraw(1)

  round: List<List<Int>> = [[1, 2], [2], [], [1]]
  for revision in 2..=15 {
    site = book.site_at(revision)
    standing = round[(revision - 2) % 4]
    expect numbers(site.all_evidence()) == standing
    expect numbers(site.evidence_about("a")) == standing
    if standing.has(2) { expect site.may_have_formed_by() }
  }
}

test "restoring what stands, or what was never recorded, makes no revision" {
  var book = notebook_of(["a above b", "b above c"])
  expect book.withdraw(2)
  book.restore(each(0, 1, 3, 4))
  expect book.revision == 3 and numbers(book.site().all_evidence()) == [1]
}
