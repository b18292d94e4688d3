// Carries earliest years up through the layers from finds, and latest years down from `formed by`s.
import ./meaning { has_find_from, has_formed_by, is_chain, is_dated_before, Past }
import ./notebook { Site }
import ./observation { Direction, Evidence, Layer }
import ./search { misses_nothing, Search }

// One end of the years in which a layer can have formed. Its lines run from upper to lower.
pub data Bound { year: Int, lines: List<Evidence> }

// The last line is a find from that year, and those before it lead down to it. No find in the
// layer, level with it or beneath it is later.
pub spec fn is_earliest(site: Site, layer: Layer, bound: Bound) -> Bool {
  find = bound.lines.last() else return false
  :find(holder, _, year) = find.observation else return false
  year == bound.year
    and site.stands(find)
    and is_chain(site, bound.lines[..bound.lines.size - 1], layer, holder)
    and every other: Int {
      if has_find_from(site, layer, other) { other <= year }
    }
}

// The first line is a `formed by` with that year, and the rest lead down from it. None on the
// layer, level with it or above it is earlier.
pub spec fn is_latest(site: Site, layer: Layer, bound: Bound) -> Bool {
  formed_by = bound.lines.first() else return false
  :formed_by(upper, year, _) = formed_by.observation else return false
  year == bound.year
    and site.stands(formed_by)
    and is_chain(site, bound.lines[1..], upper, layer)
    and every other: Int {
      if has_formed_by(site, layer, other) { other >= year }
    }
}

// Returns the year in which the layer formed at the earliest.
pub fn earliest(site: Site, layer: Layer) -> Bound? {
  claim match result {
    some(bound) => is_earliest(site, layer, bound) and has_find_from(site, layer, bound.year)
    none => every year: Int { not has_find_from(site, layer, year) }
  }

  // If the observations are true, so is the year.
  claim every past: Past {
    if past.explains(site) and result is some(bound) { past.year_of(layer) >= bound.year }
  }

  below = Search(site, layer, :down)
  proof misses_nothing(below)
  find = try tightest_clue(site, below.layers, :down)
  chain = below.chain_to(find.layer) else panic("the find is in a layer that the search reached")
  proof meaning.chain_is_true(site, chain, layer, find.layer)
  Bound { year: find.year, lines: chain + [find.evidence] }
}

// Returns the year in which the layer formed at the latest.
pub fn latest(site: Site, layer: Layer) -> Bound? {
  claim match result {
    some(bound) => is_latest(site, layer, bound) and has_formed_by(site, layer, bound.year)
    none => every year: Int { not has_formed_by(site, layer, year) }
  }

  // If the observations are true, so is the year.
  claim every past: Past {
    if past.explains(site) and result is some(bound) { past.year_of(layer) <= bound.year }
  }

  if not site.may_have_formed_by() { return none }

  above = Search(site, layer, :up)
  proof misses_nothing(above)
  formed_by = try tightest_clue(site, above.layers, :up)
  chain = above.chain_to(formed_by.layer) else panic("it's on a layer that the search reached")
  proof meaning.chain_is_true(site, chain, formed_by.layer, layer)
  Bound { year: formed_by.year, lines: [formed_by.evidence] + chain }
}

// The lines are the earliest of `younger`, and then the latest of `older`, whose year is less.
pub spec fn shows_gap(site: Site, lines: [Evidence], older: Layer, younger: Layer) -> Bool {
  any first: Bound, last: Bound {
    is_earliest(site, younger, first)
      and is_latest(site, older, last)
      and last.year < first.year
      and lines == first.lines + last.lines
  }
}

// Returns the evidence that `older` was there before `younger` can have formed, by their years
// alone.
pub fn gap_between(site: Site, older: Layer, younger: Layer) -> List<Evidence>? {
  claim (result is not none) == is_dated_before(site, older, younger)
  claim if result is some(lines) { shows_gap(site, lines, older, younger) }
  claim every past: Past {
    if past.explains(site) and result is not none { past.year_of(older) < past.year_of(younger) }
  }

  if not site.may_have_formed_by() { return none }

  // A dig works downward, so there's usually less to search beneath a layer than above one.
  first = try earliest(site, younger)
  last = try latest(site, older)
  if last.year < first.year { first.lines + last.lines } else { none }
}

// An observation that dates the layer where a search began: a find if the search went down, and a
// `formed by` if it went up.
data Clue { layer: Layer, year: Int, evidence: Evidence }

fn clue_in(evidence: Evidence, direction: Direction) -> Clue? {
  match evidence.observation {
    :find(layer, _, year) if direction is :down => Clue { layer, year, evidence }
    :formed_by(layer, year, _) if direction is :up => Clue { layer, year, evidence }
    else => none
  }
}

// Returns true if `best` rules out every year that `clue` does.
fn covers(best: Clue?, clue: Clue, direction: Direction) -> Bool {
  known = best else return false
  if direction is :down { known.year >= clue.year } else { known.year <= clue.year }
}

// Of several clues with the same year, this returns the first, which is the nearest.
fn tightest_clue(site: Site, layers: [Layer], direction: Direction) -> Clue? {
  claim if result is some(clue) {
    site.stands(clue.evidence)
      and clue_in(clue.evidence, direction) == clue
      and layers.has(clue.layer)
  }

  claim every evidence: Evidence {
    if site.stands(evidence)
        and clue_in(evidence, direction) is some(clue)
        and layers.has(clue.layer) {
      covers(result, clue, direction)
    }
  }

  var best: Clue? = none
  for layer in layers {
    spec before = best
    nearby = site.evidence_about(layer)
    for at, evidence in nearby {
      invariant if before is some(earlier) { covers(best, earlier, direction) }
      invariant every seen in nearby[..at] {
        if clue_in(seen, direction) is some(clue) { covers(best, clue, direction) }
      }

      clue = clue_in(evidence, direction) else continue
      if not covers(best, clue, direction) { best = clue }
    }
  }

  best
}
