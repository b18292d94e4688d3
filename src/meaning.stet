// What the observations mean, in the terms that the claims use. None of this runs.
part proofs/meaning

import ./notebook { Site }
import ./observation { Direction, Evidence, Layer, Observation }
import ./slip { has_number_after_formed_by, has_number_after_from }

pub spec fn steps_down(seen: Observation, upper: Layer, lower: Layer) -> Bool {
  :relation(first, relation, second) = seen else return false
  (first == upper and second == lower)
    or (relation is :equals and first == lower and second == upper)
}

pub spec fn other_end(link: Evidence, layer: Layer) -> Layer {
  :relation(first, _, second) = link.observation else return layer
  if first == layer { second } else { first }
}

// Each observation stands, and goes on from the layer that the one before it came to.
pub spec fn is_chain(site: Site, chain: [Evidence], top: Layer, bottom: Layer) -> Bool {
  link = chain.first() else return top == bottom
  next = other_end(link, top)
  site.stands(link)
    and steps_down(link.observation, top, next)
    and is_chain(site, chain[1..], next, bottom)
}

// The chain isn't made only of equal layers.
pub spec fn descends(chain: [Evidence]) -> Bool {
  any link in chain { link.observation is :relation(_, :above | :cuts, _) }
}

// A list of any length, where a plain List has a limit.
pub spec data Trail { links: List<Evidence> }

pub spec fn is_no_older(site: Site, first: Layer, second: Layer) -> Bool {
  any trail: Trail { is_chain(site, trail.links, first, second) }
}

pub spec fn is_younger(site: Site, first: Layer, second: Layer) -> Bool {
  any trail: Trail {
    is_chain(site, trail.links, first, second) and descends(trail.links)
  }
}

// These three say the same as `steps_down`, `is_chain` and `is_no_older`, from either end.
pub spec fn steps(seen: Observation, start: Layer, direction: Direction, end: Layer) -> Bool {
  if direction is :down { steps_down(seen, start, end) } else { steps_down(seen, end, start) }
}

pub spec fn leads(
  site: Site,
  chain: [Evidence],
  start: Layer,
  direction: Direction,
  end: Layer,
) -> Bool {
  if direction is :down {
    is_chain(site, chain, start, end)
  } else {
    is_chain(site, chain, end, start)
  }
}

pub spec fn is_reached(site: Site, start: Layer, direction: Direction, end: Layer) -> Bool {
  if direction is :down { is_no_older(site, start, end) } else { is_no_older(site, end, start) }
}

// There's a find from that year in the layer, level with it or beneath it.
pub spec fn has_find_from(site: Site, layer: Layer, year: Int) -> Bool {
  any evidence: Evidence {
    site.stands(evidence)
      and evidence.observation is :find(holder, _, made)
      and made == year
      and is_no_older(site, layer, holder)
  }
}

// There's a `formed by` with that year on the layer, level with it or above it.
pub spec fn has_formed_by(site: Site, layer: Layer, year: Int) -> Bool {
  any evidence: Evidence {
    site.stands(evidence)
      and evidence.observation is :formed_by(upper, given, _)
      and given == year
      and is_no_older(site, upper, layer)
  }
}

// The latest year of `older` is less than the earliest of `younger`.
pub spec fn is_dated_before(site: Site, older: Layer, younger: Layer) -> Bool {
  any limit: Int, year: Int {
    has_formed_by(site, older, limit) and has_find_from(site, younger, year) and limit < year
  }
}

// No layer is older than itself, or has an earliest year that's greater than its latest.
pub spec fn is_consistent(site: Site) -> Bool {
  every layer: Layer {
    not is_younger(site, layer, layer) and not is_dated_before(site, layer, layer)
  }
}

// These check `slip.first_in`, and share nothing with it but the two searches of an observation's
// words, which are only tested.
pub spec fn has_slip(seen: Observation) -> Bool {
  has_second_from(seen)
    or has_second_formed_by(seen)
    or has_impossible_year(seen)
    or has_stray_full_stop(seen)
}

pub spec fn has_second_from(seen: Observation) -> Bool {
  seen is :find(_, description, _) and has_number_after_from(description)
}

pub spec fn has_second_formed_by(seen: Observation) -> Bool {
  seen is :formed_by(_, _, source) and has_number_after_formed_by(source)
}

pub spec fn has_impossible_year(seen: Observation) -> Bool {
  seen is :find(_, _, year) | :formed_by(_, year, _)
    and (year < -9_999_999 or year == 0 or year > 2100)
}

pub spec fn has_stray_full_stop(seen: Observation) -> Bool {
  any layer: Layer { seen.mentions(layer) and layer.ends_with(".") }
}

// What may really have happened: a year in which each layer formed, and its turn within that year.
// The claims that use it say that a student is never misled, and don't depend on how a chain is
// defined above.
pub spec data Past { years: SpecMap<Layer, Int>, turns: SpecMap<Layer, Int> }

pub spec fn Past.year_of(self, layer: Layer) -> Int { @years.get(layer) else 0 }

spec fn Past.turn_of(self, layer: Layer) -> Int { @turns.get(layer) else 0 }

pub spec fn Past.formed_after(self, first: Layer, second: Layer) -> Bool {
  @year_of(first) > @year_of(second)
    or (@year_of(first) == @year_of(second) and @turn_of(first) > @turn_of(second))
}

pub spec fn Past.formed_together(self, first: Layer, second: Layer) -> Bool {
  @year_of(first) == @year_of(second) and @turn_of(first) == @turn_of(second)
}

pub spec fn Past.agrees_with(self, seen: Observation) -> Bool {
  match seen {
    :relation(first, :above | :cuts, second) => @formed_after(first, second)
    :relation(first, :equals, second) => @formed_together(first, second)
    :find(layer, _, year) => @year_of(layer) >= year
    :formed_by(layer, year, _) => @year_of(layer) <= year
  }
}

pub spec fn Past.explains(self, site: Site) -> Bool {
  every evidence: Evidence {
    if site.stands(evidence) { @agrees_with(evidence.observation) }
  }
}
