// Works out which of two layers came first.
part proofs/order

import ./dating { Bound, is_earliest, is_latest }
import ./meaning {
  descends, has_find_from, has_formed_by, is_chain, is_consistent, is_no_older, is_younger, Past,
  Trail,
}
import ./notebook { Site }
import ./observation { Evidence, Layer, Observation }
import ./search { misses_nothing, Search }

pub type Age = older | younger | same | unknown

// The chain runs from the younger layer to the older, or for `same` from the first to the second.
pub data Comparison { age: Age, chain: List<Evidence> }

fn chain_between(site: Site, top: Layer, bottom: Layer) -> List<Evidence>? {
  claim (result is not none) == is_no_older(site, top, bottom)
  claim if result is some(chain) { is_chain(site, chain, top, bottom) }
  claim if result is some(chain) {
    if descends(chain) { is_younger(site, top, bottom) } else { is_no_older(site, bottom, top) }
  }

  claim every past: Past {
    if past.explains(site) and result is some(chain) {
      if descends(chain) {
        past.formed_after(top, bottom)
      } else {
        past.formed_together(top, bottom)
      }
    }
  }

  below = Search(site, top, :down)
  proof misses_nothing(below)
  chain = try below.chain_to(bottom)
  proof meaning.level_chain_reverses(site, chain, top, bottom)
  proof meaning.chain_is_true(site, chain, top, bottom)
  chain
}

// Says whether `first` is older than `second`, younger, or the same.
pub fn compare(site: Site, first: Layer, second: Layer) -> Comparison {
  // The chain supports the answer, and the answer is `unknown` only if there's no chain.
  claim match result.age {
    :older => is_chain(site, result.chain, second, first) and descends(result.chain)
    :younger => is_chain(site, result.chain, first, second) and descends(result.chain)
    :same => is_chain(site, result.chain, first, second) and not descends(result.chain)
    :unknown => result.chain.is_empty()
      and not is_no_older(site, first, second)
      and not is_no_older(site, second, first)
  }

  claim if result.age is :same {
    is_no_older(site, first, second) and is_no_older(site, second, first)
  }

  // If the observations are true, so is the answer.
  claim every past: Past {
    if past.explains(site) {
      match result.age {
        :older => past.formed_after(second, first)
        :younger => past.formed_after(first, second)
        :same => past.formed_together(first, second)
        :unknown => true
      }
    }
  }

  if chain_between(site, first, second) is some(chain) {
    goes_deeper = chain.any(link => link.observation is :relation(_, :above | :cuts, _))
    return Comparison { age: if goes_deeper { :younger } else { :same }, chain }
  }

  chain = chain_between(site, second, first) else return Comparison { age: :unknown, chain: [] }
  Comparison { age: :older, chain }
}

// The chain and `proposed` make a loop, and not just of equal layers, or give a year that clashes.
pub spec fn is_contradicted_by(site: Site, proposed: Observation, chain: [Evidence]) -> Bool {
  match proposed {
    :relation(upper, :above | :cuts, lower) => is_chain(site, chain, lower, upper)
    :relation(first, :equals, second) => descends(chain)
      and (is_chain(site, chain, first, second) or is_chain(site, chain, second, first))
    :find(layer, _, year) => any latest: Bound {
      is_latest(site, layer, latest) and latest.year < year and chain == latest.lines
    }
    :formed_by(layer, year, _) => any earliest: Bound {
      is_earliest(site, layer, earliest) and year < earliest.year and chain == earliest.lines
    }
  }
}

pub spec fn is_uncontradicted(site: Site, proposed: Observation) -> Bool {
  match proposed {
    :relation(upper, :above | :cuts, lower) => not is_no_older(site, lower, upper)
    :relation(first, :equals, second) =>
      not is_younger(site, first, second) and not is_younger(site, second, first)
    :find(layer, _, year) => every limit: Int {
      if has_formed_by(site, layer, limit) { year <= limit }
    }
    :formed_by(layer, limit, _) => every year: Int {
      if has_find_from(site, layer, year) { year <= limit }
    }
  }
}

// Returns the lines that would make a layer older than itself, or its earliest year greater than
// its latest, if `proposed` were recorded too. There are none if `proposed` does that alone.
pub fn find_conflict(site: Site, proposed: Observation) -> List<Evidence>? {
  claim if result is some(chain) { is_contradicted_by(site, proposed, chain) }
  claim if is_consistent(site) { (result is none) == is_uncontradicted(site, proposed) }

  // If the earlier observations are true, a true one is never refused.
  claim every past: Past {
    if past.explains(site) and past.agrees_with(proposed) { result is none }
  }

  match proposed {
    :relation(upper, :above | :cuts, lower) => chain_between(site, lower, upper)
    :relation(first, :equals, second) => {
      known = compare(site, first, second)
      proof meaning.order_carries(site, first, second, first)
      if known.age is :older | :younger { known.chain } else { none }
    }
    :find(layer, _, year) => {
      latest = try dating.latest(site, layer)
      if latest.year < year { latest.lines } else { none }
    }
    :formed_by(layer, year, _) => {
      earliest = try dating.earliest(site, layer)
      if year < earliest.year { earliest.lines } else { none }
    }
  }
}
