// Works out which of two layers came first.
part proofs/order

import ./dating { Bound, gap_between, is_earliest, is_latest, shows_gap }
import ./meaning {
  descends, has_find_from, has_formed_by, is_chain, is_consistent, is_dated_before, is_no_older,
  is_younger, Past, Trail,
}
import ./notebook { Site }
import ./observation { Evidence, Layer, Observation }
import ./search { misses_nothing, Search }

pub type Age = older | younger | same | unknown

// The lines run from the younger layer to the older, or for `same` from the first to the second.
pub data Comparison { age: Age, lines: List<Evidence> }

// The lines are a chain if there is one, and only otherwise the two layers' years.
pub spec fn shows_older(site: Site, lines: [Evidence], older: Layer, younger: Layer) -> Bool {
  if is_no_older(site, younger, older) {
    is_chain(site, lines, younger, older) and descends(lines)
  } else {
    not is_no_older(site, older, younger) and shows_gap(site, lines, older, younger)
  }
}

// Either layer could lie above the other.
pub spec fn is_unordered(site: Site, first: Layer, second: Layer) -> Bool {
  is_uncontradicted(site, :relation(first, :above, second))
    and is_uncontradicted(site, :relation(second, :above, first))
}

fn chain_between(site: Site, top: Layer, bottom: Layer) -> List<Evidence>? {
  claim (result is not none) == is_no_older(site, top, bottom)
  claim if result is some(chain) { is_chain(site, chain, top, bottom) }
  claim if result is some(chain) {
    if descends(chain) { is_younger(site, top, bottom) } else { is_no_older(site, bottom, top) }
  }

  claim every past: Past {
    if past.explains(site) and result is some(chain) {
      if descends(chain) {
        past.formed_after(top, bottom)
      } else {
        past.formed_together(top, bottom)
      }
    }
  }

  below = Search(site, top, :down)
  proof misses_nothing(below)
  chain = try below.chain_to(bottom)
  proof meaning.level_chain_reverses(site, chain, top, bottom)
  proof meaning.chain_is_true(site, chain, top, bottom)
  chain
}

// Says whether `first` is older than `second`, younger, or the same.
pub fn compare(site: Site, first: Layer, second: Layer) -> Comparison {
  // The lines support the answer.
  claim match result.age {
    :older => shows_older(site, result.lines, first, second)
    :younger => shows_older(site, result.lines, second, first)
    :same => is_chain(site, result.lines, first, second) and not descends(result.lines)
    :unknown => result.lines.is_empty()
  }

  claim (result.age is :unknown) == is_unordered(site, first, second)
  claim if result.age is :same {
    is_no_older(site, first, second) and is_no_older(site, second, first)
  }

  // If the observations are true, so is the answer.
  claim every past: Past {
    if past.explains(site) {
      match result.age {
        :older => past.formed_after(second, first)
        :younger => past.formed_after(first, second)
        :same => past.formed_together(first, second)
        :unknown => true
      }
    }
  }

  if chain_between(site, first, second) is some(chain) {
    goes_deeper = chain.any(link => link.observation is :relation(_, :above | :cuts, _))
    return Comparison { age: if goes_deeper { :younger } else { :same }, lines: chain }
  }

  if chain_between(site, second, first) is some(lines) { return Comparison { age: :older, lines } }
  if gap_between(site, first, second) is some(lines) { return Comparison { age: :older, lines } }
  if gap_between(site, second, first) is some(lines) { return Comparison { age: :younger, lines } }
  Comparison { age: :unknown, lines: [] }
}

// The lines and `proposed` make a loop that isn't just of equal layers, or else their years clash.
pub spec fn is_contradicted_by(site: Site, proposed: Observation, lines: [Evidence]) -> Bool {
  match proposed {
    :relation(upper, :above | :cuts, lower) => if is_no_older(site, lower, upper) {
      is_chain(site, lines, lower, upper)
    } else {
      shows_gap(site, lines, upper, lower)
    }
    :relation(first, :equals, second) =>
      shows_older(site, lines, first, second) or shows_older(site, lines, second, first)
    :find(layer, _, year) => any latest: Bound {
      is_latest(site, layer, latest) and latest.year < year and lines == latest.lines
    }
    :formed_by(layer, year, _) => any earliest: Bound {
      is_earliest(site, layer, earliest) and year < earliest.year and lines == earliest.lines
    }
  }
}

pub spec fn is_uncontradicted(site: Site, proposed: Observation) -> Bool {
  match proposed {
    :relation(upper, :above | :cuts, lower) =>
      not is_no_older(site, lower, upper) and not is_dated_before(site, upper, lower)
    :relation(first, :equals, second) => not is_younger(site, first, second)
      and not is_younger(site, second, first)
      and not is_dated_before(site, first, second)
      and not is_dated_before(site, second, first)
    :find(layer, _, year) => every limit: Int {
      if has_formed_by(site, layer, limit) { year <= limit }
    }
    :formed_by(layer, limit, _) => every year: Int {
      if has_find_from(site, layer, year) { year <= limit }
    }
  }
}

// Returns the lines that would make a layer older than itself, or its earliest year greater than
// its latest, if `proposed` were recorded too. There are none if `proposed` does that alone.
pub fn find_conflict(site: Site, proposed: Observation) -> List<Evidence>? {
  claim if result is some(lines) { is_contradicted_by(site, proposed, lines) }
  claim if is_consistent(site) { (result is none) == is_uncontradicted(site, proposed) }

  // If the earlier observations are true, a true one is never refused.
  claim every past: Past {
    if past.explains(site) and past.agrees_with(proposed) { result is none }
  }

  match proposed {
    :relation(upper, :above | :cuts, lower) =>
      chain_between(site, lower, upper) else gap_between(site, upper, lower)
    :relation(first, :equals, second) => {
      known = compare(site, first, second)
      proof meaning.order_carries(site, first, second, first)
      proof meaning.years_follow_chains(site, first, second)
      if known.age is :older | :younger { known.lines } else { none }
    }
    :find(layer, _, year) => {
      latest = try dating.latest(site, layer)
      if latest.year < year { latest.lines } else { none }
    }
    :formed_by(layer, year, _) => {
      earliest = try dating.earliest(site, layer)
      if year < earliest.year { earliest.lines } else { none }
    }
  }
}
