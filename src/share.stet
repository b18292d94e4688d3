// Keeps each address to its share of the server's time. The rate can't do that, since it counts a
// slow search as it does a quick one.

pub type Percent = Int where 1 <= it <= 100

// How far an address may run ahead of its share, so that a few slow requests in a row are answered.
const max_overdraft = 1s

pub shared port Shares = Ledger { allows, charge }

// `even_at` is when an address's share will have covered the work that was done for it.
pub type Ledger { share: Percent, even_at: Map<Text, MonotonicTime> = Map() }

pub fn Ledger.new(share: Percent) -> Ledger { Ledger { share } }

pub fn Ledger.allows(self, address: Str, now: MonotonicTime) -> Bool {
  even_at = @even_at.get(address) else return true
  even_at <= now + max_overdraft
}

// Counts work that has just ended.
pub fn Ledger.charge(edit self, address: Str, worked: Duration, now: MonotonicTime) {
  // It makes no difference to any other address, now or later.
  claim every other: Text, later: MonotonicTime {
    if other != address and later >= now {
      @allows(other, later) == (old self).allows(other, later)
    }
  }

  began = now - worked
  @even_at[address] = max(@even_at.get(address) else began, began) + worked * 100 / @share

  // Only addresses that are ahead are kept, so forged ones can't fill the memory.
  @even_at.retain((_, even_at) => even_at > now)
}
