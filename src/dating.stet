// Carries the dates of finds up through the layers.
import ./descent { Descent }
import ./notebook { Site }
import ./observation { Evidence, Layer }

// The layer formed in `year` or later. The chain leads from it down to the layer that holds `find`.
pub data EarliestDate { year: Int, chain: List<Evidence>, find: Evidence }

data Find { layer: Layer, year: Int, evidence: Evidence }

// Dates a layer by the latest find that's in it, level with it or beneath it. Of several from that
// year, the nearest is named.
pub fn earliest_date(site: Site, layer: Layer) -> EarliestDate? {
  below = Descent(site, layer)
  latest = try latest_find(site, below.layers)
  chain = below.chain_to(latest.layer) else panic("the find is in a layer that the search reached")
  EarliestDate { year: latest.year, chain, find: latest.evidence }
}

fn latest_find(site: Site, layers: [Layer]) -> Find? {
  var latest: Find? = none
  for layer in layers {
    for evidence in site.evidence_about(layer) {
      :find(_, _, year) = evidence.observation else continue
      if latest is some(best) and best.year >= year { continue }
      latest = Find { layer, year, evidence }
    }
  }

  latest
}
