// Searches down through the site from one layer.
import ./meaning { is_chain, is_no_older, other_end, steps_down, Trail }
import ./notebook { Site }
import ./observation { Evidence, Layer }

// How the search first came to a layer.
data Link { upper: Layer, evidence: Evidence }

// The layers that are known to be at least as old as `top`, nearest first.
pub type Descent {
  pub readonly site: Site,
  pub readonly top: Layer,
  pub readonly layers: List<Layer>,
  links: Map<Layer, Link>,
}
  claim is_linked(@site, @top, @layers, @links)
  claim every upper in @layers { is_explored(@site, upper, @layers) }

// Each of the layers but the top has a link, which is a real step down from another of them.
spec fn is_linked(site: Site, top: Layer, layers: [Layer], links: Map<Layer, Link>) -> Bool {
  (every layer: Layer { layers.has(layer) == (layer == top or links.has(layer)) })
    and every lower, link in links {
      layers.has(link.upper)
        and site.stands(link.evidence)
        and steps_down(link.evidence.observation, link.upper, lower)
    }
}

// Every step down from `upper` ends in one of the layers.
spec fn is_explored(site: Site, upper: Layer, layers: [Layer]) -> Bool {
  every evidence: Evidence, lower: Layer {
    if site.stands(evidence) and steps_down(evidence.observation, upper, lower) {
      layers.has(lower)
    }
  }
}

// The search is breadth first, so that each chain is as short as it can be.
pub fn Descent.new(site: Site, top: Layer) -> Descent {
  claim identical(result.site, site) and result.top == top

  var layers: List<Layer> = [top], links = Map<Layer, Link>(), done = 0
  while done < layers.size {
    invariant is_linked(site, top, layers, links)

    // Once this covers all of the layers, no chain can lead out of them.
    invariant every i in 0..done { is_explored(site, layers[i], layers) }

    upper = layers[done]
    nearby = site.evidence_about(upper)
    for at, evidence in nearby {
      invariant is_linked(site, top, layers, links)
      invariant every i in 0..at {
        every next: Layer {
          if steps_down(nearby[i].observation, upper, next) { layers.has(next) }
        }
      }

      lower = evidence.observation.next_layer_down(upper) else continue
      if lower == top or links.has(lower) { continue }
      links[lower] = Link { upper, evidence }
      layers.push(lower)
    }

    done += 1
  }

  Descent { site, top, layers, links }
}

// Returns the observations that lead from `top` down to `bottom`, in that order.
pub fn Descent.chain_to(self, bottom: Layer) -> List<Evidence>? {
  claim if result is some(chain) { is_chain(@site, chain, @top, bottom) }
  claim (result is not none) == @layers.has(bottom)

  var upward = List<Evidence>(), layer = bottom
  while layer != @top {
    invariant is_chain(@site, upward.reversed(), layer, bottom)
    invariant @layers.has(layer) == @layers.has(bottom)

    link = try @links.get(layer)
    upward.push(link.evidence)
    layer = link.upper
  }

  upward.reversed()
}

pub proof fn misses_nothing(descent: Descent) {
  claim every layer: Layer {
    if is_no_older(descent.site, descent.top, layer) { descent.layers.has(layer) }
  }

  prove every layer: Layer, trail: Trail {
    if is_chain(descent.site, trail.links, descent.top, layer) { descent.layers.has(layer) }
  } by {
    stays_within(descent, trail.links, descent.top, layer)
  }
}

proof fn stays_within(descent: Descent, chain: [Evidence], upper: Layer, lower: Layer) {
  require descent.layers.has(upper), is_chain(descent.site, chain, upper, lower)
  claim descent.layers.has(lower)

  if chain.first() is some(link) {
    stays_within(descent, chain[1..], other_end(link, upper), lower)
  }
}
