import ./observation { Description, Observation }

// Follows each `more` as a tablet would, and returns the lines of evidence from all of the pages.
fn read_pages(reply: Reply, tag: request.Tag) -> Text {
  var heading = Heading { tag }, lines = ""
  loop {
    datagram = reply.datagram(heading)
    expect datagram.size <= 1200
    expect request.split_heading(datagram) is none
    for line in datagram.lines() {
      if line.starts_with("#") { lines.add("{line}\n") }
    }

    more = datagram.lines().last()?.strip_prefix("more ") else return lines
    (next, _) = request.split_heading(more) else panic("`more` has a bad heading")
    expect next != heading
    heading = next
  }
}

test "the pages hold every line once, in order" (
  tag: request.Tag,
  evidence: List<Evidence>,
  revision: Size,
) {
  expect read_pages(:listing("older", evidence, revision), tag)
    == evidence.map(evidence_line).join("")
}

test "every page fits, with the longest names and each length of line" {
  is_find = each(true, false)
  for size in 1..=200 {
    text = Description("d".repeat(size))
    observation: Observation = if is_find {
      :find("a".repeat(32), text, Int.min_value())
    } else {
      :formed_by("a".repeat(32), Int.min_value(), text)
    }

    evidence = List.filled_by(25, i => Evidence { number: Int.max_value() - i, observation })
    reply: Reply = :listing("not-before {Int.min_value()}", evidence, Int.max_value())
    expect read_pages(reply, "t".repeat(64)) == evidence.map(evidence_line).join("")
  }
}
