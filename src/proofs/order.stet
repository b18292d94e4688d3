// Why a site stays consistent when it loses observations or gains one that has no conflict, and
// wouldn't if it gained any other.
part of order

pub proof fn removal_is_consistent(before: Site, after: Site) {
  require is_consistent(before)
  require every evidence: Evidence {
    if after.stands(evidence) { before.stands(evidence) }
  }

  claim is_consistent(after)

  prove every layer: Layer, trail: Trail {
    if is_chain(after, trail.links, layer, layer) { not descends(trail.links) }
  } by {
    chain_stood_before(before, after, trail.links, layer, layer)
  }
}

proof fn chain_stood_before(
  before: Site,
  after: Site,
  chain: [Evidence],
  top: Layer,
  bottom: Layer,
) {
  require every evidence: Evidence {
    if after.stands(evidence) { before.stands(evidence) }
  }

  require is_chain(after, chain, top, bottom)
  claim is_chain(before, chain, top, bottom)

  if chain.first() is some(link) {
    chain_stood_before(before, after, chain[1..], meaning.other_end(link, top), bottom)
  }
}

pub spec fn adds_only(before: Site, after: Site, added: Observation) -> Bool {
  every evidence: Evidence {
    if after.stands(evidence) { before.stands(evidence) or evidence.observation == added }
  }
}

pub proof fn addition_is_consistent(before: Site, after: Site, added: Observation) {
  require is_consistent(before), is_uncontradicted(before, added), adds_only(before, after, added)
  claim is_consistent(after)

  prove every layer: Layer, trail: Trail {
    if is_chain(after, trail.links, layer, layer) { not descends(trail.links) }
  } by {
    chain_needs_addition_once(before, after, added, trail.links, layer, layer)
    if added is :relation(first, _, second) {
      meaning.order_carries(before, second, layer, first)
      meaning.order_carries(before, first, layer, second)
    }
  }

  prove every layer: Layer, limit: Int, year: Int {
    if has_formed_by(after, layer, limit) and has_find_from(after, layer, year) { year <= limit }
  } by {
    prove every formed_by: Evidence, find: Evidence {
      if after.stands(formed_by)
          and after.stands(find)
          and formed_by.observation is :formed_by(upper, given, _)
          and find.observation is :find(lower, _, made)
          and is_no_older(after, upper, layer)
          and is_no_older(after, layer, lower) {
        made <= given
      }
    } by {
      if formed_by.observation is :formed_by(top, _, _)
          and find.observation is :find(bottom, _, _) {
        meaning.order_carries(after, top, layer, bottom)
      }

      addition_joins_no_clash(before, after, added, formed_by, find)
    }
  }
}

proof fn addition_joins_no_clash(
  before: Site,
  after: Site,
  added: Observation,
  formed_by: Evidence,
  find: Evidence,
) {
  require is_consistent(before), is_uncontradicted(before, added), adds_only(before, after, added)
  require after.stands(formed_by), after.stands(find)
  claim if formed_by.observation is :formed_by(upper, limit, _)
      and find.observation is :find(lower, _, year)
      and is_no_older(after, upper, lower) {
    year <= limit
  }

  :formed_by(upper, limit, _) = formed_by.observation else return
  :find(lower, _, year) = find.observation else return
  prove every trail: Trail {
    if is_chain(after, trail.links, upper, lower) { leads_with(before, added, upper, lower, false) }
  } by {
    chain_needs_addition_once(before, after, added, trail.links, upper, lower)
  }

  prove every layer: Layer {
    if before.stands(formed_by) and is_no_older(before, upper, layer) {
      has_formed_by(before, layer, limit)
    }
  }

  prove every layer: Layer {
    if before.stands(find) and is_no_older(before, layer, lower) {
      has_find_from(before, layer, year)
    }
  }

  meaning.chain_shows(before, [], lower, lower)
}

// The site leads from `top` to `bottom` by itself, or with one use of `added`. If `is_deeper`, that
// way isn't only through equal layers.
spec fn leads_with(
  site: Site,
  added: Observation,
  top: Layer,
  bottom: Layer,
  is_deeper: Bool,
) -> Bool {
  if is_no_older(site, top, bottom) and (not is_deeper or is_younger(site, top, bottom)) {
    return true
  }

  match added {
    :relation(upper, :above | :cuts, lower) => leads_across(site, top, upper, lower, bottom, false)
    :relation(first, :equals, second) => leads_across(site, top, first, second, bottom, is_deeper)
      or leads_across(site, top, second, first, bottom, is_deeper)
    :find(_, _, _) | :formed_by(_, _, _) => false
  }
}

// The site leads from `top` to `bottom`, but for a gap between `upper` and `lower`.
spec fn leads_across(
  site: Site,
  top: Layer,
  upper: Layer,
  lower: Layer,
  bottom: Layer,
  is_deeper: Bool,
) -> Bool {
  is_no_older(site, top, upper)
    and is_no_older(site, lower, bottom)
    and (not is_deeper or is_younger(site, top, upper) or is_younger(site, lower, bottom))
}

proof fn chain_needs_addition_once(
  before: Site,
  after: Site,
  added: Observation,
  chain: [Evidence],
  top: Layer,
  bottom: Layer,
) {
  require is_consistent(before), is_uncontradicted(before, added), adds_only(before, after, added)
  require is_chain(after, chain, top, bottom)
  claim leads_with(before, added, top, bottom, descends(chain))

  if chain.is_empty() { return }

  link = chain[0]
  next = meaning.other_end(link, top)
  chain_needs_addition_once(before, after, added, chain[1..], next, bottom)
  if before.stands(link) {
    meaning.chain_shows(before, [link], top, next)
    meaning.order_carries(before, top, next, bottom)
    if added is :relation(first, _, second) {
      meaning.order_carries(before, top, next, first)
      meaning.order_carries(before, top, next, second)
    }
  } else {
    meaning.chain_shows(before, [], top, top)
  }
}

// Nothing is refused that could have been kept.
pub proof fn contradiction_is_real(before: Site, after: Site, added: Evidence) {
  require is_consistent(after), after.stands(added)
  require every evidence: Evidence {
    if before.stands(evidence) { after.stands(evidence) }
  }

  claim is_uncontradicted(before, added.observation)

  prove every top: Layer, bottom: Layer, trail: Trail {
    if is_chain(before, trail.links, top, bottom) { is_chain(after, trail.links, top, bottom) }
  } by {
    chain_stood_before(after, before, trail.links, top, bottom)
  }

  prove every top: Layer, bottom: Layer {
    if is_no_older(before, top, bottom) { is_no_older(after, top, bottom) }
  }

  prove every layer: Layer, year: Int {
    if has_find_from(before, layer, year) { has_find_from(after, layer, year) }
  }

  match added.observation {
    :relation(first, relation, second) => {
      meaning.chain_shows(after, [added], first, second)
      meaning.order_carries(after, first, second, first)
      meaning.years_follow_chains(after, first, second)
      if relation is :equals {
        meaning.chain_shows(after, [added], second, first)
        meaning.years_follow_chains(after, second, first)
      }
    }
    :find(layer, _, year) => {
      meaning.chain_shows(after, [], layer, layer)
      prove has_find_from(after, layer, year) and not is_dated_before(after, layer, layer)
    }
    :formed_by(layer, year, _) => {
      meaning.chain_shows(after, [], layer, layer)
      prove has_formed_by(after, layer, year) and not is_dated_before(after, layer, layer)
    }
  }
}
