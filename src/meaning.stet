// What the observations mean, in the terms that the claims use. None of this runs.
import ./notebook { Site }
import ./observation { Evidence, Layer, Observation }

pub spec fn steps_down(seen: Observation, upper: Layer, lower: Layer) -> Bool {
  :relation(first, relation, second) = seen else return false
  (first == upper and second == lower)
    or (relation is :equals and first == lower and second == upper)
}

// Each observation stands, and goes on from the layer that the one before it came to.
pub spec fn is_chain(site: Site, chain: [Evidence], top: Layer, bottom: Layer) -> Bool {
  link = chain.first() else return top == bottom
  :relation(first, _, second) = link.observation else return false
  next = if first == top { second } else { first }
  site.stands(link)
    and steps_down(link.observation, top, next)
    and is_chain(site, chain[1..], next, bottom)
}

// The chain isn't made only of equal layers.
pub spec fn descends(chain: [Evidence]) -> Bool {
  any link in chain { link.observation is :relation(_, :above | :cuts, _) }
}

// A list of any length, where a plain List has a limit.
pub spec data Trail { links: List<Evidence> }

pub spec fn is_no_older(site: Site, first: Layer, second: Layer) -> Bool {
  any trail: Trail { is_chain(site, trail.links, first, second) }
}

pub spec fn is_younger(site: Site, first: Layer, second: Layer) -> Bool {
  any trail: Trail {
    is_chain(site, trail.links, first, second) and descends(trail.links)
  }
}

pub proof fn chain_shows(site: Site, chain: [Evidence], top: Layer, bottom: Layer) {
  require is_chain(site, chain, top, bottom)
  claim is_no_older(site, top, bottom)
  claim if descends(chain) { is_younger(site, top, bottom) }

  trail = Trail { links: chain }
  prove is_chain(site, trail.links, top, bottom)
}
