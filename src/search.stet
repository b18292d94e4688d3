// Searches down or up through the site from one layer.
import ./meaning { is_chain, is_reached, leads, other_end, steps, Trail }
import ./notebook { Site }
import ./observation { Direction, Evidence, Layer }

// How the search first came to a layer.
data Link { previous: Layer, evidence: Evidence }

// The layers that are known to be level with `start` or in that direction from it, nearest first.
pub type Search {
  pub readonly site: Site,
  pub readonly start: Layer,
  pub readonly direction: Direction,
  pub readonly layers: List<Layer>,
  links: Map<Layer, Link>,
}
  claim is_linked(@site, @start, @direction, @layers, @links)
  claim every layer in @layers { is_explored(@site, layer, @direction, @layers) }

// Each of the layers but the start has a link, which is a real step from another of them.
spec fn is_linked(
  site: Site,
  start: Layer,
  direction: Direction,
  layers: [Layer],
  links: Map<Layer, Link>,
) -> Bool {
  (every layer: Layer { layers.has(layer) == (layer == start or links.has(layer)) })
    and every next, link in links {
      layers.has(link.previous)
        and site.stands(link.evidence)
        and steps(link.evidence.observation, link.previous, direction, next)
    }
}

// Every step from `layer` in that direction ends in one of the layers.
spec fn is_explored(site: Site, layer: Layer, direction: Direction, layers: [Layer]) -> Bool {
  every evidence: Evidence, next: Layer {
    if site.stands(evidence) and steps(evidence.observation, layer, direction, next) {
      layers.has(next)
    }
  }
}

// The search is breadth first, so that each chain is as short as it can be.
pub fn Search.new(site: Site, start: Layer, direction: Direction) -> Search {
  claim identical(result.site, site) and result.start == start and result.direction == direction

  var layers: List<Layer> = [start], links = Map<Layer, Link>(), done = 0
  while done < layers.size {
    invariant is_linked(site, start, direction, layers, links)

    // Once this covers all of the layers, no chain can lead out of them.
    invariant every i in 0..done { is_explored(site, layers[i], direction, layers) }

    layer = layers[done]
    nearby = site.evidence_about(layer)
    for at, evidence in nearby {
      invariant is_linked(site, start, direction, layers, links)
      invariant every i in 0..at {
        every other: Layer {
          if steps(nearby[i].observation, layer, direction, other) { layers.has(other) }
        }
      }

      next = evidence.observation.next_layer(layer, direction) else continue
      if next == start or links.has(next) { continue }
      links[next] = Link { previous: layer, evidence }
      layers.push(next)
    }

    done += 1
  }

  Search { site, start, direction, layers, links }
}

// Returns the observations that join `start` and `end`, in order from the upper to the lower.
pub fn Search.chain_to(self, end: Layer) -> List<Evidence>? {
  claim if result is some(chain) { leads(@site, chain, @start, @direction, end) }
  claim (result is not none) == @layers.has(end)

  var way_back = List<Evidence>(), layer = end
  while layer != @start {
    invariant match @direction {
      :down => is_chain(@site, way_back.reversed(), layer, end)
      :up => is_chain(@site, way_back, end, layer)
    }

    invariant @layers.has(layer) == @layers.has(end)

    link = try @links.get(layer)
    proof meaning.chain_extends(@site, way_back, link.evidence, end, link.previous)
    way_back.push(link.evidence)
    layer = link.previous
  }

  if @direction is :down { way_back.reversed() } else { way_back }
}

pub proof fn misses_nothing(search: Search) {
  claim every layer: Layer {
    if is_reached(search.site, search.start, search.direction, layer) { search.layers.has(layer) }
  }

  prove every layer: Layer, trail: Trail {
    if leads(search.site, trail.links, search.start, search.direction, layer) {
      search.layers.has(layer)
    }
  } by {
    match search.direction {
      :down => stays_within(search, trail.links, search.start, layer)
      :up => stays_within(search, trail.links, layer, search.start)
    }
  }
}

proof fn stays_within(search: Search, chain: [Evidence], upper: Layer, lower: Layer) {
  require is_chain(search.site, chain, upper, lower)
  claim match search.direction {
    :down => if search.layers.has(upper) { search.layers.has(lower) }
    :up => if search.layers.has(lower) { search.layers.has(upper) }
  }

  if chain.first() is some(link) {
    stays_within(search, chain[1..], other_end(link, upper), lower)
  }
}
