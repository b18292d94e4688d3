// Searches down through the site from one layer.
import ./notebook { Site }
import ./observation { Evidence, Layer }

// How the search first came to a layer.
data Link { upper: Layer, evidence: Evidence }

// The layers that are known to be at least as old as `top`, nearest first.
pub type Descent {
  pub readonly top: Layer,
  pub readonly layers: List<Layer>,
  links: Map<Layer, Link>,
}

// The search is breadth first, so that each chain is as short as it can be.
pub fn Descent.new(site: Site, top: Layer) -> Descent {
  var layers: List<Layer> = [top], links = Map<Layer, Link>(), done = 0
  while done < layers.size {
    upper = layers[done]
    for evidence in site.evidence_about(upper) {
      lower = evidence.observation.next_layer_down(upper) else continue
      if lower == top or links.has(lower) { continue }
      links[lower] = Link { upper, evidence }
      layers.push(lower)
    }

    done += 1
  }

  Descent { top, layers, links }
}

// Returns the observations that lead from `top` down to `bottom`, in that order.
pub fn Descent.chain_to(self, bottom: Layer) -> List<Evidence>? {
  var upward = List<Evidence>(), layer = bottom
  while layer != @top {
    link = try @links.get(layer)
    upward.push(link.evidence)
    layer = link.upper
  }

  upward.reversed()
}
