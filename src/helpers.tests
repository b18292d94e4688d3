import ./notebook { Notebook }
import ./observation { Evidence, Observation }
import ./request

pub fn observed(text: Str) -> Observation {
  parsed = request.parse("record {text}") catch _ { panic("a test has a bad observation") }
  :change(:record(found)) = parsed else panic("the request began with `record`")
  found
}

// The observations are numbered from 1.
pub fn notebook_of(lines: [Str]) -> Notebook {
  var book = Notebook()
  for line in lines { _ = book.add(observed(line)) }
  book
}

pub fn numbers(chain: [Evidence]) -> List<Int> { chain.map(evidence => evidence.number) }
