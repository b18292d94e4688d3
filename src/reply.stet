// Writes the server's replies, a datagram at a time.
import ./observation { Evidence }
import ./promises { is_written_as, line_of, lines_of }
import ./request { Heading, Mistake, Page }

// This fits one packet on nearly any link. A larger datagram is lost if any of its fragments is.
const max_reply_size = 1200

pub type Reply = line(Text) | listing(verdict: Text, evidence: List<Evidence>, revision: Int)

// What can't be split into pages leaves room for the rest of a datagram.
pub spec fn Reply.is_brief(self) -> Bool {
  match self {
    :line(text) | :listing(text, _, _) => text.size <= 200
  }
}

// The colon keeps a reply from being read as a request, so two servers can't answer each other
// forever.
pub fn Reply.datagram(self, heading: Heading) -> Text {
  proved require @is_brief()
  claim is_written_as(self, heading, result.bytes)
  claim result.size <= 1200

  match self {
    :line(text) => "{heading}: {text}\n"
    :listing(verdict, evidence, revision) => {
      skip = heading.page?.skip else 0
      if skip > evidence.size { return "{heading}: {Mistake.page}\n" }

      var text = "{heading}: {verdict} ({evidence.size})\n"
      room = max_reply_size - more_line(heading, Page { revision, skip: evidence.size }).size
      for at in skip..evidence.size {
        invariant text.bytes
          == "{heading}: {verdict} ({evidence.size})\n".bytes + lines_of(evidence[skip..at])
        invariant text.size <= room

        line = evidence_line(evidence[at])
        if text.size + line.size > room {
          proof smaller_is_no_longer(at, evidence.size)
          return text + more_line(heading, Page { revision, skip: at })
        }

        text.add(line)
      }

      text
    }
  }
}

fn more_line(heading: Heading, next: Page) -> Text { "more {Heading { ..heading, page: next }}\n" }

fn evidence_line(evidence: Evidence) -> Text {
  claim result.bytes == line_of(evidence)
  claim result.size <= 300

  match evidence.observation {
    :relation(first, relation, second) => "#{evidence.number} {first} {relation.name} {second}\n"
    :find(layer, description, year) =>
      "#{evidence.number} {layer} holds {description} from {year}\n"
    :formed_by(layer, year, source) => "#{evidence.number} {layer} formed by {year} per {source}\n"
  }
}

proof fn smaller_is_no_longer(small: Int, large: Int) {
  require 0 <= small <= large
  claim decimal(small).size <= decimal(large).size

  if small >= 10 { smaller_is_no_longer(small / 10, large / 10) }
}
