// Carries out one request. A change is confirmed only once it's on disk, and a question sees only
// what's on disk.
import server/rules
import ./dating
import ./notebook { Site }
import ./order
import ./reply { Reply }
import ./request { Change, Question }
import ./state { database }

// Returns the datagram to send back, if any.
pub fn respond(datagram: [u8]) -> Text? {
  (tag, body) = try request.split_tag(datagram)
  reply_to(body).datagram(tag)
}

fn reply_to(body: [u8]) -> Reply {
  parsed = request.parse(body) catch mistake { return Reply.error(mistake.code, mistake.advice) }
  match parsed {
    :change(change) => make_change(change)
    :question(question) => answer(database.state().notebook.site(), question)
  }
}

fn make_change(change: Change) -> Reply {
  outcome = database.change(rules.no_caller(), (state, _) => state.apply(change)) catch e {
    Log.line("can't save a change: {e}")
    return Reply.error("not-confirmed", "the server couldn't be sure of saving that")
  }

  match outcome {
    :recorded(number) => :line("recorded #{number}")
    :refused(conflict) => :listing("refused", conflict)
    :withdrawn(number) => :line("withdrawn #{number}")
    :missing(number) => :line("missing #{number}")
  }
}

fn answer(site: Site, question: Question) -> Reply {
  match question {
    :compare(first, second) => {
      comparison = order.compare(site, first, second)
      :listing(comparison.age.name, comparison.chain)
    }
    :date(layer) => {
      date = dating.earliest_date(site, layer) else return :listing("unknown", [])
      :listing("not-before {date.year}", date.chain + [date.find])
    }
    :list(none) => :listing("observations", site.all_evidence())
    :list(some(layer)) => :listing("observations", site.evidence_about(layer))
  }
}
