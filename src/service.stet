// Carries out one request. A change is confirmed only once it's on disk, and a question sees only
// what's on disk.
import error
import server/rules
import server/saved_state { Database }
import ./dating { Bound }
import ./notebook { Notebook, Site }
import ./observation { Observation }
import ./order
import ./promises { is_answer, is_error, is_report, is_written_as }
import ./reply { Reply }
import ./request { Change, Heading, Mistake, Question, Request, Tag }
import ./state { database, Full, Outcome, State }
import ./timesheet { Interval, Work }

// Returns the datagram to send back, if any. If it waits for the store, it notes that in `work`.
pub fn respond(datagram: [u8], max_changes: Size, edit work: Work) -> Text? {
  // Whatever has a heading gets its own reply, written out under that heading.
  claim if request.split_heading(datagram) is some((heading, body)) {
    any reply_to(used, asked, limit, _) returned reply {
      used == heading
        and asked == body
        and limit == max_changes
        and result is some(text)
        and is_written_as(reply, heading, text.bytes)
    }
  } else {
    result is none and reply_to never called
  }

  claim if result is some(text) { text.size <= 1200 }

  (heading, body) = try request.split_heading(datagram)
  reply_to(heading, body, max_changes, edit work).datagram(heading)
}

fn reply_to(heading: Heading, body: [u8], max_changes: Size, edit work: Work) -> Reply {
  claim if request.parse(body) fails _ { is_error(result) }

  // A question is answered from the saved site, at its page's revision if it has one.
  claim if request.parse(body) returns :question(question) {
    any Database<State>.state(_) returned saved {
      revision = heading.page?.revision else saved.notebook.revision
      if revision <= saved.notebook.revision {
        is_answer(result, question, saved.notebook.site_at(revision))
      } else {
        is_error(result)
      }
    }
  }

  // A later page of a refusal names a real conflict too.
  claim if heading.page is some(page) and request.parse(body) returns :change(change) {
    is_error(result)
      or any Database<State>.state(_) returned saved {
        is_report(result, change, :refused(page.revision), saved.notebook)
      }
  }

  // Only the change that was asked for is made, under its own tag, and a page never makes one.
  claim before State.submit(_, tag, change, limit) {
    request.parse(body) returns :change(asked)
      and change == asked
      and heading == Heading { tag }
      and limit == max_changes
  }

  // A change goes to the store, and gets an error unless the store says that it's saved.
  claim if heading.page is none and request.parse(body) returns :change(_) {
    Database.change returned _ or (Database.change called and is_error(result))
  }

  // Once it's saved, the reply is the report of what was decided.
  claim before report(state, change, outcome) {
    (any Database<State>.change<Decision> returned decision { decision.outcome == outcome })
      and request.parse(body) returns :change(asked)
      and change == asked
      and last Database<State>.state returned saved
      and identical(saved.value, state)
  }

  claim after Database.change returned _ { Database.state called and report returned some(result) }

  parsed = request.parse(body) catch mistake { return :line("{mistake}") }
  if heading.page is some(page) {
    return answer_again(database.state().notebook, parsed, page.revision)
      else :line("{Mistake.page}")
  }

  match parsed {
    :change(change) => make_change(heading.tag, change, max_changes, edit work)
    :question(question) => answer(database.state().notebook.site(), question)
  }
}

// Returns the listing that the request got at an earlier revision, if it got one. It never makes a
// change, even one that would be accepted by now.
fn answer_again(book: Notebook, asked: Request, revision: Int) -> Reply? {
  if revision > book.revision { return none }

  site = book.site_at(revision)
  match asked {
    :question(question) => answer(site, question)
    :change(:record(proposed)) => refusal(site, proposed)
    :change(:restore(number)) => refusal(site, try site.recorded_as(number))
    :change(:withdraw(_)) => none
  }
}

fn refusal(site: Site, proposed: Observation) -> Reply? {
  :listing("refused", try order.find_conflict(site, proposed), site.revision)
}

data Decision { outcome: Outcome, deciding: Interval }

fn make_change(tag: Tag, change: Change, max_changes: Size, edit work: Work) -> Reply {
  decision = database.change(rules.no_caller(), (state, _) => {
    claim if succeeds { state.has_receipt(tag, change, result.outcome) }

    began = Clock.monotonic()
    outcome = state.submit(tag, change, max_changes)
    Decision { outcome, deciding: Interval { began, ended: Clock.monotonic() } }
  }) catch e {
    work.resumed_at = Clock.monotonic()
    match e {
      Mistake(mistake) => return :line("{mistake}")
      Full(_) => return :line("error full the server needs a larger --max-changes")
      error.Error(failure) => {
        Log.line("can't save a change: {failure}")
        return :line("error not-confirmed it may not be saved, so send it again with this tag")
      }
    }
  }

  work = Work { resumed_at: Clock.monotonic(), deciding: decision.deciding }
  report(database.state(), change, decision.outcome)
    else panic("the store shows the receipt that it saved")
}

// Puts an outcome into words. Returns none for a refusal that has no conflicting chain.
fn report(saved: State, change: Change, outcome: Outcome) -> Reply? {
  claim if result is some(reply) { is_report(reply, change, outcome, saved.notebook) }

  // A saved refusal's chain is always found again, whatever has been changed since.
  claim every tag: Tag {
    if saved.is_valid() and saved.has_receipt(tag, change, outcome) { result is not none }
  }

  match outcome {
    :recorded(number) => :line("recorded #{number}")
    :refused(revision) => answer_again(saved.notebook, :change(change), revision)
    :withdrawn(number) => :line("withdrawn #{number}")
    :restored(number) => :line("restored #{number}")
    :missing(number) => :line("missing #{number}")
  }
}

fn answer(site: Site, question: Question) -> Reply {
  claim is_answer(result, question, site)

  match question {
    :compare(first, second) => {
      comparison = order.compare(site, first, second)
      :listing(comparison.age.name, comparison.lines, site.revision)
    }
    :date(layer) => tell_years(dating.earliest(site, layer), none, site.revision)
    :span(layer) =>
      tell_years(dating.earliest(site, layer), dating.latest(site, layer), site.revision)
    :list(none) => :listing("observations", site.all_evidence(), site.revision)
    :list(some(layer)) => :listing("observations", site.evidence_about(layer), site.revision)
  }
}

fn tell_years(earliest: Bound?, latest: Bound?, revision: Int) -> Reply {
  match (earliest, latest) {
    (some(first), some(last)) =>
      :listing("between {first.year} and {last.year}", last.lines + first.lines, revision)
    (some(first), none) => :listing("not-before {first.year}", first.lines, revision)
    (none, some(last)) => :listing("not-after {last.year}", last.lines, revision)
    (none, none) => :listing("unknown", [], revision)
  }
}
