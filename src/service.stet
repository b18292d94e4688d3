// Carries out one request. A change is confirmed only once it's on disk, and a question sees only
// what's on disk.
import error
import server/rules
import server/saved_state
import ./dating
import ./notebook { Site }
import ./order
import ./promises { is_answer }
import ./reply { Reply }
import ./request { Change, Heading, Mistake, Question, Request, Tag }
import ./state { database, Full, State }

// Returns the datagram to send back, if any.
pub fn respond(datagram: [u8], max_changes: Size) -> Text? {
  (heading, body) = try request.split_heading(datagram)
  reply_to(heading, body, max_changes).datagram(heading)
}

fn reply_to(heading: Heading, body: [u8], max_changes: Size) -> Reply {
  // A question is answered from the saved site, at its page's revision if it has one.
  claim if request.parse(body) returns :question(question) {
    any saved_state.Database<State>.state(_) returned saved {
      revision = heading.page?.revision else saved.notebook.revision
      if revision <= saved.notebook.revision {
        is_answer(result, question, saved.notebook.site_at(revision))
      }
    }
  }

  parsed = request.parse(body) catch mistake { return :line("{mistake}") }
  if heading.page is some(page) {
    return answer_again(parsed, page.revision) else :line("{Mistake.page}")
  }

  match parsed {
    :change(change) => make_change(heading.tag, change, max_changes)
    :question(question) => answer(database.state().notebook.site(), question)
  }
}

// Returns the listing that the request got at an earlier revision, if it got one. It never makes a
// change, even one that would be accepted by now.
fn answer_again(asked: Request, revision: Int) -> Reply? {
  saved = database.state()
  if revision > saved.notebook.revision { return none }

  site = saved.notebook.site_at(revision)
  match asked {
    :question(question) => answer(site, question)
    :change(:record(proposed)) =>
      :listing("refused", try order.find_conflict(site, proposed), revision)
    :change(:withdraw(_)) => none
  }
}

fn make_change(tag: Tag, change: Change, max_changes: Size) -> Reply {
  outcome = database.change(
    rules.no_caller(),
    (state, _) => state.submit(tag, change, max_changes),
  ) catch e {
    match e {
      Mistake(mistake) => return :line("{mistake}")
      Full(_) => return :line("error full the server needs a larger --max-changes")
      error.Error(failure) => {
        Log.line("can't save a change: {failure}")
        return :line("error not-confirmed it may not be saved, so send it again with this tag")
      }
    }
  }

  match outcome {
    :recorded(number) => :line("recorded #{number}")
    :refused(revision) =>
      answer_again(:change(change), revision) else panic("an earlier revision never changes")
    :withdrawn(number) => :line("withdrawn #{number}")
    :missing(number) => :line("missing #{number}")
  }
}

fn answer(site: Site, question: Question) -> Reply {
  claim is_answer(result, question, site)

  match question {
    :compare(first, second) => {
      comparison = order.compare(site, first, second)
      :listing(comparison.age.name, comparison.chain, site.revision)
    }
    :date(layer) => {
      date = dating.earliest_date(site, layer) else return :listing("unknown", [], site.revision)
      :listing("not-before {date.year}", date.chain + [date.find], site.revision)
    }
    :list(none) => :listing("observations", site.all_evidence(), site.revision)
    :list(some(layer)) => :listing("observations", site.evidence_about(layer), site.revision)
  }
}
