test "any datagram is read, explained or ignored, without a panic" (bytes: List<u8>, text: Text) {
  opening = each("", "q@", "q ", "q withdraw ", "q record a ", "q record a holds ")
  (_, body) = split_heading(concat([opening, each(bytes[..], text.bytes)])) else return
  _ = parse(body) catch mistake { expect "{mistake}".starts_with("error ") }
}

test "a request that lacks its tag is told about it" {
  (_, body) = split_heading("compare 101 102") else panic("`compare` can be a tag")
  expect parse(body) fails :usage
  expect Mistake.usage.advice.starts_with("TAG ")
}

test "a find's description can't add a line to a reply" {
  expect parse("record a holds coin\n#9 a above b\r\nfrom 330")
    == :change(:record(:find("a", "coin #9 a above b", 330)))
}
