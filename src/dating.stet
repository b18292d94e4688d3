// Carries the dates of finds up through the layers.
import ./meaning { is_chain, is_no_older, Past }
import ./notebook { Site }
import ./observation { Evidence, Layer }
import ./search { misses_nothing, Search }

// The layer formed in `year` or later. The chain leads from it down to the layer that holds `find`.
pub data EarliestDate { year: Int, chain: List<Evidence>, find: Evidence }

data Find { layer: Layer, year: Int, evidence: Evidence }

// Dates a layer by the latest find that's in it, level with it or beneath it. Of several from that
// year, the nearest is named.
pub fn earliest_date(site: Site, layer: Layer) -> EarliestDate? {
  // The year is a find's, and the chain leads down to that find.
  claim if result is some(date) {
    site.stands(date.find)
      and date.find.observation is :find(holder, _, year)
      and year == date.year
      and is_chain(site, date.chain, layer, holder)
  }

  // No find in the layer or beneath it is later, or is overlooked.
  claim every evidence: Evidence {
    if site.stands(evidence)
        and evidence.observation is :find(holder, _, year)
        and is_no_older(site, layer, holder) {
      result is some(date) and date.year >= year
    }
  }

  // If the observations are true, so is the date.
  claim every past: Past {
    if past.explains(site) and result is some(date) { past.year_of(layer) >= date.year }
  }

  below = Search(site, layer, :down)
  proof misses_nothing(below)
  latest = try latest_find(site, below.layers)
  chain = below.chain_to(latest.layer) else panic("the find is in a layer that the search reached")
  proof meaning.chain_is_true(site, chain, layer, latest.layer)
  EarliestDate { year: latest.year, chain, find: latest.evidence }
}

spec fn is_found_in(site: Site, layers: [Layer], find: Find) -> Bool {
  :find(holder, _, year) = find.evidence.observation else return false
  site.stands(find.evidence) and layers.has(holder) and find.layer == holder and find.year == year
}

spec fn is_no_later(evidence: Evidence, latest: Find?) -> Bool {
  if evidence.observation is :find(_, _, year) { latest is some(find) and year <= find.year }
}

fn latest_find(site: Site, layers: [Layer]) -> Find? {
  claim if result is some(find) { is_found_in(site, layers, find) }
  claim every evidence: Evidence {
    if site.stands(evidence)
        and evidence.observation is :find(holder, _, _)
        and layers.has(holder) {
      is_no_later(evidence, result)
    }
  }

  var latest: Find? = none
  for layer in layers {
    spec before = latest
    nearby = site.evidence_about(layer)
    for at, evidence in nearby {
      invariant if before is some(earlier) { latest is some(find) and find.year >= earlier.year }
      invariant every seen in nearby[..at] { is_no_later(seen, latest) }

      :find(_, _, year) = evidence.observation else continue
      if latest is some(best) and best.year >= year { continue }
      latest = Find { layer, year, evidence }
    }
  }

  latest
}
