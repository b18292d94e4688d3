// A request that comes `gap` ms after the server is free, and takes `cost` ms if it's let in.
data Arrival { tablet: Bool, gap: u8, cost: u16 }

test "a runaway gets its share of the time, and no more" (share: Percent, cost: u16) {
  took = (Int(cost) + 1) * 1ms
  began = Clock.monotonic()
  var ledger = Ledger(share), now = began, worked = 0s
  for _ in 0..2_000 {
    if ledger.allows("runaway", now) {
      expect worked <= (now - began + 1s + 2ms) * share / 100
      now += took
      worked += took
      ledger.charge("runaway", took, now)
    } else {
      expect worked >= (now - began) * share / 100
      now += min(took, 500ms)  // Time that it let pass unused would be lost to it.
    }
  }
}

test "one address's work never holds back another" (share: Percent, arrivals: List<Arrival>) {
  var both = Ledger(share), alone = Ledger(share), now = Clock.monotonic()
  for arrival in arrivals {
    now += Int(arrival.gap) * 1ms
    expect both.allows("true", now) == alone.allows("true", now)

    address = "{arrival.tablet}"
    if not both.allows(address, now) { continue }
    took = Int(arrival.cost) * 1ms
    now += took
    both.charge(address, took, now)
    if arrival.tablet { alone.charge(address, took, now) }
  }
}

test "an address may work for a second at a stretch, and can't save up for more" {
  var ledger = Ledger(50), now = Clock.monotonic()
  for _ in 0..2 {
    for _ in 0..5 {
      expect ledger.allows("a", now)
      now += 250ms
      ledger.charge("a", 250ms, now)
    }

    expect not ledger.allows("a", now) and ledger.allows("a", now + 250ms)
    now += 1h
  }
}

test "addresses that have come and gone are forgotten" {
  var ledger = Ledger(50), now = Clock.monotonic()
  for i in 0..1_000 {
    now += 1ms
    ledger.charge("{i}", 1ms, now)
    expect ledger.even_at.size == 1
  }
}
