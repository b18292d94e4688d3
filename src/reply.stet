// Writes the server's replies, a datagram at a time.
import ./observation { Evidence }
import ./promises { is_written_as, line_of, lines_of }
import ./request { Heading, Mistake, Page }

// This fits one packet on nearly any link. A larger datagram is lost if any of its fragments is.
const max_reply_size = 1200

pub type Reply = line(Text) | listing(verdict: Text, evidence: List<Evidence>, revision: Int)

// The colon keeps a reply from being read as a request, so two servers can't answer each other
// forever.
pub fn Reply.datagram(self, heading: Heading) -> Text {
  claim is_written_as(self, heading, result.bytes)

  match self {
    :line(text) => "{heading}: {text}\n"
    :listing(verdict, evidence, revision) => {
      skip = heading.page?.skip else 0
      if skip > evidence.size { return "{heading}: {Mistake.page}\n" }

      var text = "{heading}: {verdict} ({evidence.size})\n"
      room = max_reply_size - more_line(heading, Page { revision, skip: evidence.size }).size
      for at in skip..evidence.size {
        invariant text.bytes
          == "{heading}: {verdict} ({evidence.size})\n".bytes + lines_of(evidence[skip..at])

        line = evidence_line(evidence[at])
        if text.size + line.size > room {
          return text + more_line(heading, Page { revision, skip: at })
        }

        text.add(line)
      }

      text
    }
  }
}

fn more_line(heading: Heading, next: Page) -> Text { "more {Heading { ..heading, page: next }}\n" }

fn evidence_line(evidence: Evidence) -> Text {
  claim result.bytes == line_of(evidence)

  match evidence.observation {
    :relation(first, relation, second) => "#{evidence.number} {first} {relation.name} {second}\n"
    :find(layer, description, year) =>
      "#{evidence.number} {layer} holds {description} from {year}\n"
  }
}
