// What each request has to be told, in the protocol's own words. None of this runs.
import ./dating { Bound, is_earliest, is_latest }
import ./meaning { descends, has_find_from, has_formed_by, is_chain }
import ./notebook { Notebook, Site }
import ./observation { Evidence, Layer, Observation }
import ./order { is_contradicted_by, is_unordered, shows_older }
import ./reply { Reply }
import ./request { Change, Heading, Mistake, Question }
import ./state { Outcome, proposes }

// The reply is right for this site, and names its revision for the later pages.
pub spec fn is_answer(reply: Reply, question: Question, site: Site) -> Bool {
  :listing(verdict, cited, revision) = reply else return false
  revision == site.revision and match question {
    :compare(first, second) => is_comparison(verdict, cited, site, first, second)
    :date(layer) => is_dating(verdict, cited, site, layer)
    :span(layer) => is_span(verdict, cited, site, layer)
    :list(wanted) => verdict == "observations" and every evidence: Evidence {
      cited.has(evidence)
        == (site.stands(evidence)
          and if wanted is some(layer) { evidence.observation.mentions(layer) })
    }
  }
}

spec fn is_comparison(
  verdict: Str,
  cited: [Evidence],
  site: Site,
  first: Layer,
  second: Layer,
) -> Bool {
  (verdict == "unknown") == is_unordered(site, first, second) and match verdict {
    "older" => shows_older(site, cited, first, second)
    "younger" => shows_older(site, cited, second, first)
    "same" => is_chain(site, cited, first, second) and not descends(cited)
    "unknown" => cited.is_empty()
    else => false
  }
}

spec fn is_dating(verdict: Str, cited: [Evidence], site: Site, layer: Layer) -> Bool {
  if not has_earliest(site, layer) { return verdict == "unknown" and cited.is_empty() }

  any earliest: Bound {
    is_earliest(site, layer, earliest)
      and verdict == "not-before {earliest.year}"
      and cited == earliest.lines
  }
}

spec fn is_span(verdict: Str, cited: [Evidence], site: Site, layer: Layer) -> Bool {
  if not has_latest(site, layer) { return is_dating(verdict, cited, site, layer) }

  any latest: Bound {
    is_latest(site, layer, latest)
      and if has_earliest(site, layer) {
        any earliest: Bound {
          is_earliest(site, layer, earliest)
            and verdict == "between {earliest.year} and {latest.year}"
            and cited == latest.lines + earliest.lines
        }
      } else {
        verdict == "not-after {latest.year}" and cited == latest.lines
      }
  }
}

spec fn has_earliest(site: Site, layer: Layer) -> Bool {
  any year: Int { has_find_from(site, layer, year) }
}

spec fn has_latest(site: Site, layer: Layer) -> Bool {
  any year: Int { has_formed_by(site, layer, year) }
}

// The reply gives the outcome, and a refusal has lines that stood when it was decided.
pub spec fn is_report(reply: Reply, change: Change, outcome: Outcome, book: Notebook) -> Bool {
  match (outcome, reply) {
    (:recorded(number), :line(text)) => text == "recorded #{number}"
    (:withdrawn(number), :line(text)) => text == "withdrawn #{number}"
    (:restored(number), :line(text)) => text == "restored #{number}"
    (:missing(number), :line(text)) => text == "missing #{number}"
    (:refused(decided_at), :listing(verdict, chain, revision)) => verdict == "refused"
      and revision == decided_at
      and any proposed: Observation {
        site = book.site_at(revision)
        proposes(change, site, proposed) and is_contradicted_by(site, proposed, chain)
      }
    else => false
  }
}

pub spec fn is_error(reply: Reply) -> Bool { reply is :line(text) and text.starts_with("error ") }

// The datagram is the reply, or the page of it that the heading asks for. A page that stops short
// has at least one line of evidence, and ends with the heading of the very next.
pub spec fn is_written_as(reply: Reply, heading: Heading, datagram: [u8]) -> Bool {
  skip = heading.page?.skip else 0
  match reply {
    :line(text) => datagram == "{heading}: {text}\n".bytes
    :listing(_, cited, _) if skip > cited.size => datagram == "{heading}: {Mistake.page}\n".bytes
    :listing(verdict, cited, revision) => any end in skip..=cited.size {
      page = "{heading}: {verdict} ({cited.size})\n".bytes + lines_of(cited[skip..end])
      if end == cited.size {
        datagram == page
      } else {
        skip < end and datagram == page + "more {heading.tag}@{revision}.{end}\n".bytes
      }
    }
  }
}

pub spec fn lines_of(cited: [Evidence]) -> [u8] { cited.flat_map(line_of) }

pub spec fn line_of(evidence: Evidence) -> [u8] {
  number = evidence.number
  match evidence.observation {
    :relation(first, :above, second) => "#{number} {first} above {second}\n".bytes
    :relation(first, :cuts, second) => "#{number} {first} cuts {second}\n".bytes
    :relation(first, :equals, second) => "#{number} {first} equals {second}\n".bytes
    :find(layer, description, year) => "#{number} {layer} holds {description} from {year}\n".bytes
    :formed_by(layer, year, source) => "#{number} {layer} formed by {year} per {source}\n".bytes
  }
}
