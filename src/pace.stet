// Keeps each address to its rate. This holds off a runaway tablet. It also bounds what's sent to an
// address that someone has forged, so a datagram that's over the limit gets no reply.
must only panic explicitly

pub type PerSecond = Int where 1 <= it <= 1_000_000_000

pub shared port Paces = Pacer { admits, fall_behind, catch_up }

// `even_at` is when the rate will have covered an address's datagrams. `behind_by` is how long
// requests have kept the server from the socket since that was last empty.
pub type Pacer {
  rate: PerSecond,
  even_at: Map<Text, MonotonicTime> = Map(),
  behind_by: Duration = 0s,
}

pub fn Pacer.new(rate: PerSecond) -> Pacer { Pacer { rate } }

// Counts a datagram that has just been read, unless it's over the rate. A second's worth may come
// at once. It's counted from when it could first have arrived, so that being read late doesn't
// make it seem too close to the next.
pub fn Pacer.admits(edit self, address: Str, now: MonotonicTime) -> Bool {
  earliest = now - @behind_by
  even_at = max(@even_at.get(address) else earliest, earliest) + 1s / @rate
  if even_at > now + 1s { return false }

  @even_at[address] = even_at

  // Only addresses that are ahead are kept, so forged ones can't fill the memory.
  @even_at.retain((_, at) => at > earliest)
  true
}

pub fn Pacer.fall_behind(edit self, busy: Duration) { @behind_by += busy }

pub fn Pacer.catch_up(edit self) { @behind_by = 0s }
