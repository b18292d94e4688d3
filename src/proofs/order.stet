// Why a site stays consistent when it loses observations, or gains one that has no conflict.
part of order

pub proof fn removal_is_consistent(before: Site, after: Site) {
  require is_consistent(before)
  require every evidence: Evidence {
    if after.stands(evidence) { before.stands(evidence) }
  }

  claim is_consistent(after)

  prove every layer: Layer, trail: Trail {
    if is_chain(after, trail.links, layer, layer) { not descends(trail.links) }
  } by {
    chain_stood_before(before, after, trail.links, layer, layer)
  }
}

proof fn chain_stood_before(
  before: Site,
  after: Site,
  chain: [Evidence],
  top: Layer,
  bottom: Layer,
) {
  require every evidence: Evidence {
    if after.stands(evidence) { before.stands(evidence) }
  }

  require is_chain(after, chain, top, bottom)
  claim is_chain(before, chain, top, bottom)

  if chain.first() is some(link) {
    chain_stood_before(before, after, chain[1..], meaning.other_end(link, top), bottom)
  }
}

pub spec fn adds_only(before: Site, after: Site, added: Observation) -> Bool {
  every evidence: Evidence {
    if after.stands(evidence) { before.stands(evidence) or evidence.observation == added }
  }
}

pub proof fn addition_is_consistent(before: Site, after: Site, added: Observation) {
  require is_consistent(before), is_uncontradicted(before, added), adds_only(before, after, added)
  claim is_consistent(after)

  prove every layer: Layer, trail: Trail {
    if is_chain(after, trail.links, layer, layer) { not descends(trail.links) }
  } by {
    chain_needs_addition_once(before, after, added, trail.links, layer, layer)
    if added is :relation(first, _, second) {
      meaning.order_carries(before, second, layer, first)
      meaning.order_carries(before, first, layer, second)
    }
  }
}

// The site leads from `top` to `bottom` by itself, or with one use of `added`. If `is_deeper`, that
// way isn't only through equal layers.
spec fn leads_with(
  site: Site,
  added: Observation,
  top: Layer,
  bottom: Layer,
  is_deeper: Bool,
) -> Bool {
  if is_no_older(site, top, bottom) and (not is_deeper or is_younger(site, top, bottom)) {
    return true
  }

  match added {
    :relation(upper, :above | :cuts, lower) => leads_across(site, top, upper, lower, bottom, false)
    :relation(first, :equals, second) => leads_across(site, top, first, second, bottom, is_deeper)
      or leads_across(site, top, second, first, bottom, is_deeper)
    :find(_, _, _) | :formed_by(_, _, _) => false
  }
}

// The site leads from `top` to `bottom`, but for a gap between `upper` and `lower`.
spec fn leads_across(
  site: Site,
  top: Layer,
  upper: Layer,
  lower: Layer,
  bottom: Layer,
  is_deeper: Bool,
) -> Bool {
  is_no_older(site, top, upper)
    and is_no_older(site, lower, bottom)
    and (not is_deeper or is_younger(site, top, upper) or is_younger(site, lower, bottom))
}

proof fn chain_needs_addition_once(
  before: Site,
  after: Site,
  added: Observation,
  chain: [Evidence],
  top: Layer,
  bottom: Layer,
) {
  require is_consistent(before), is_uncontradicted(before, added), adds_only(before, after, added)
  require is_chain(after, chain, top, bottom)
  claim leads_with(before, added, top, bottom, descends(chain))

  if chain.is_empty() { return }

  link = chain[0]
  next = meaning.other_end(link, top)
  chain_needs_addition_once(before, after, added, chain[1..], next, bottom)
  if before.stands(link) {
    meaning.chain_shows(before, [link], top, next)
    meaning.order_carries(before, top, next, bottom)
    if added is :relation(first, _, second) {
      meaning.order_carries(before, top, next, first)
      meaning.order_carries(before, top, next, second)
    }
  } else {
    meaning.chain_shows(before, [], top, top)
  }
}
