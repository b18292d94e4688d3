// Writes the server's replies.
import ./observation { Evidence }
import ./request { Tag }

pub type Reply = line(Text) | listing(verdict: Text, evidence: List<Evidence>)

pub fn Reply.error(code: Str, advice: Str) -> Reply { :line("error {code} {advice}") }

// The colon keeps a reply from being read as a request, so two servers can't answer each other
// forever.
pub fn Reply.datagram(self, tag: Tag) -> Text {
  match self {
    :line(text) => "{tag}: {text}\n"
    :listing(verdict, evidence) =>
      "{tag}: {verdict} ({evidence.size})\n{evidence.map(evidence_line).join("")}"
  }
}

fn evidence_line(evidence: Evidence) -> Text {
  match evidence.observation {
    :relation(first, relation, second) => "#{evidence.number} {first} {relation.name} {second}\n"
    :find(layer, description, year) =>
      "#{evidence.number} {layer} holds {description} from {year}\n"
  }
}
