// Works out which of two layers came first.
import ./descent { Descent }
import ./notebook { Site }
import ./observation { Evidence, Layer, Observation }

pub type Age = older | younger | same | unknown

// The chain runs from the younger layer to the older, or for `same` from the first to the second.
pub data Comparison { age: Age, chain: List<Evidence> }

// Says whether `first` is older than `second`, younger, or the same.
pub fn compare(site: Site, first: Layer, second: Layer) -> Comparison {
  if Descent(site, first).chain_to(second) is some(chain) {
    is_level = chain.all(evidence => evidence.observation is :relation(_, :equals, _))
    return Comparison { age: if is_level { :same } else { :younger }, chain }
  }

  chain = Descent(site, second).chain_to(first) else return Comparison { age: :unknown, chain: [] }
  Comparison { age: :older, chain }
}

// Returns the chain that would make a layer older than itself if `proposed` were recorded too.
// It's empty if `proposed` does that alone.
pub fn find_conflict(site: Site, proposed: Observation) -> List<Evidence>? {
  match proposed {
    :relation(upper, :above | :cuts, lower) => Descent(site, lower).chain_to(upper)
    :relation(first, :equals, second) => {
      known = compare(site, first, second)
      if known.age is :older | :younger { known.chain } else { none }
    }

    // An old find can turn up in a young layer, so no date contradicts another.
    :find(_, _, _) => none
  }
}
