// Lemmas about chains, and the years that they carry.
part of meaning

pub proof fn chain_shows(site: Site, chain: [Evidence], top: Layer, bottom: Layer) {
  require is_chain(site, chain, top, bottom)
  claim is_no_older(site, top, bottom)
  claim if descends(chain) { is_younger(site, top, bottom) }
}

proof fn chains_join(
  site: Site,
  upper: [Evidence],
  lower: [Evidence],
  top: Layer,
  middle: Layer,
  bottom: Layer,
) {
  require is_chain(site, upper, top, middle), is_chain(site, lower, middle, bottom)
  claim is_chain(site, upper + lower, top, bottom)

  if upper.first() is some(link) {
    chains_join(site, upper[1..], lower, other_end(link, top), middle, bottom)
  }
}

pub proof fn chain_extends(
  site: Site,
  chain: [Evidence],
  link: Evidence,
  top: Layer,
  bottom: Layer,
) {
  claim every middle: Layer {
    if is_chain(site, chain, top, middle)
        and site.stands(link)
        and steps_down(link.observation, middle, bottom) {
      is_chain(site, chain + [link], top, bottom)
    }
  }
}

pub proof fn order_carries(site: Site, top: Layer, middle: Layer, bottom: Layer) {
  claim if is_no_older(site, top, middle) and is_no_older(site, middle, bottom) {
    is_no_older(site, top, bottom)
  }

  claim if is_younger(site, top, middle) and is_no_older(site, middle, bottom) {
    is_younger(site, top, bottom)
  }

  claim if is_no_older(site, top, middle) and is_younger(site, middle, bottom) {
    is_younger(site, top, bottom)
  }

  prove every upper: Trail, lower: Trail {
    if is_chain(site, upper.links, top, middle) and is_chain(site, lower.links, middle, bottom) {
      is_no_older(site, top, bottom)
        and if descends(upper.links) or descends(lower.links) { is_younger(site, top, bottom) }
    }
  } by {
    chains_join(site, upper.links, lower.links, top, middle, bottom)
  }
}

pub proof fn years_carry(site: Site, upper: Layer, lower: Layer) {
  claim every year: Int {
    if is_no_older(site, upper, lower) and has_find_from(site, lower, year) {
      has_find_from(site, upper, year)
    }
  }

  claim every year: Int {
    if is_no_older(site, upper, lower) and has_formed_by(site, upper, year) {
      has_formed_by(site, lower, year)
    }
  }

  prove every layer: Layer {
    if is_no_older(site, upper, lower) and is_no_older(site, lower, layer) {
      is_no_older(site, upper, layer)
    }
  } by {
    order_carries(site, upper, lower, layer)
  }

  prove every layer: Layer {
    if is_no_older(site, layer, upper) and is_no_older(site, upper, lower) {
      is_no_older(site, layer, lower)
    }
  } by {
    order_carries(site, layer, upper, lower)
  }
}

pub proof fn years_follow_chains(site: Site, upper: Layer, lower: Layer) {
  claim if is_consistent(site) and is_no_older(site, upper, lower) {
    not is_dated_before(site, upper, lower)
  }

  years_carry(site, upper, lower)
}

pub proof fn level_chain_reverses(site: Site, chain: [Evidence], top: Layer, bottom: Layer) {
  require is_chain(site, chain, top, bottom)
  claim descends(chain) or is_no_older(site, bottom, top)

  if not chain.is_empty() and not descends(chain) {
    next = other_end(chain[0], top)
    level_chain_reverses(site, chain[1..], next, bottom)
    chain_shows(site, [chain[0]], next, top)
    order_carries(site, bottom, next, top)
  }
}

pub proof fn chain_is_true(site: Site, chain: [Evidence], top: Layer, bottom: Layer) {
  require is_chain(site, chain, top, bottom)
  claim every past: Past {
    if past.explains(site) {
      if descends(chain) {
        past.formed_after(top, bottom)
      } else {
        past.formed_together(top, bottom)
      }
    }
  }

  if chain.first() is some(link) {
    chain_is_true(site, chain[1..], other_end(link, top), bottom)
  }
}
