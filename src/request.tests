test "any datagram is read, explained or ignored, without a panic" (bytes: List<u8>, text: Text) {
  opening = each(
    "",
    "q@",
    "q ",
    "q withdraw ",
    "q restore ",
    "q record a ",
    "q record a holds ",
    "q record a formed by ",
    "q record a formed by 1 per ",
  )
  (_, body) = split_heading(concat([opening, each(bytes[..], text.bytes)])) else return
  _ = parse(body) catch mistake { expect "{mistake}".starts_with("error ") }
}

test "a request that lacks its tag is told about it" {
  (_, body) = split_heading("compare 101 102") else panic("`compare` can be a tag")
  expect parse(body) fails :usage
  expect Mistake.usage.advice.starts_with("TAG ")
}

test "a find's description can't add a line to a reply" {
  expect parse("record a holds coin\n#9 a above b\r\nfrom 330") fails :several_lines
  expect parse("record a holds coin\t#9 a above b\u{c}from 330")
    == :change(:record(:find("a", "coin #9 a above b", 330)))
}

// Every kind of request, without its tag.
fn requests_about(first: Layer, second: Layer, year: Int) -> List<Text> {
  [
    "record {first} above {second}",
    "record {first} holds coin from {year}",
    "record {first} formed by {year} per map",
    "withdraw 1",
    "restore 1",
    "compare {first} {second}",
    "date {first}",
    "span {first}",
    "list {first}",
    "list",
  ]
}

test "no request is made up of parts of two lines" (first: Layer, second: Layer, year: Int) {
  requests = requests_about(first, second, year)
  for line_break in ["\n", "\r\n", "\r"] {
    for whole in requests {
      (_, body) = split_heading("{line_break}a {whole}{line_break}") else panic("`a` is a tag")
      _ = parse(body)

      // The first line may be cut short at any word, and the second may lack its tag.
      words = whole.words().list()
      for kept in 0..=words.size {
        for next in requests + requests.map(request => "b {request}") {
          datagram = "a {words[..kept].join(" ")}{line_break}{next}"
          (_, lines) = split_heading(datagram) else panic("`a` is a tag")
          expect parse(lines) fails :several_lines
        }
      }
    }
  }
}

test "a heading is read just as it was written" (tag: Tag, revision: Size, skip: Size) {
  datagram = "{tag} list"
  (plain, body) = split_heading(datagram) else panic("a tag is a heading")
  expect plain == Heading { tag } and body == " list"

  later = "{tag}@{revision}.{skip} list"
  (paged, _) = split_heading(later) else panic("a tag with a page is a heading")
  expect paged == Heading { tag, page: Page { revision, skip } }
}

test "a request's layers are read as they were written" (first: Layer, second: Layer) {
  expect parse("record {first} above {second}")
    == :change(:record(:relation(first, :above, second)))
  expect parse("record {first} cuts {second}") == :change(:record(:relation(first, :cuts, second)))
  expect parse("record {first} equals {second}")
    == :change(:record(:relation(first, :equals, second)))
  expect parse("compare {first} {second}".upper_ascii()) == :question(:compare(first, second))
  expect parse("date {first}") == :question(:date(first))
  expect parse("span {first}") == :question(:span(first))
  expect parse("list {first}") == :question(:list(first))
}

test "a request's numbers are read as they were written" (year: Int, number: Size) {
  expect parse("record a HOLDS Roman coin FROM {year}")
    == :change(:record(:find("a", "Roman coin", year)))
  expect parse("record A FORMED By {year} pEr Map  from\t1750 per Roy")
    == :change(:record(:formed_by("a", year, "Map from 1750 per Roy")))
  expect parse("withdraw {each("", "#")}{number}") == :change(:withdraw(number))
  expect parse("restore {each("", "#")}{number}") == :change(:restore(number))
}

test "a layer's name is text, and keeps its zeros" {
  expect parse("compare 012 12") == :question(:compare("012", "12"))
}

test "the longest tag, name, find and source are taken whole" {
  tag = "Az09-_.".pad_end(64, 'x')
  expect split_heading(tag) is some((heading, _)) and heading.tag == tag
  expect split_heading("{tag}x") is none

  name = "az09-_./".pad_end(32, 'x')
  find = "é".repeat(100)
  expect parse("record {name} holds {find} from 1")
    == :change(:record(:find(Layer(name), Description(find), 1)))
  expect parse("record {name} formed by 1 per {find}")
    == :change(:record(:formed_by(Layer(name), 1, Description(find))))
}

test "blanks of any kind before a tag don't cut into the request" {
  for byte in 0..=127 {
    datagram = "{Char(u8(byte))} ann list"
    (heading, body) = split_heading(datagram) else continue
    if heading.tag == "ann" { expect body == " list" }
  }
}
