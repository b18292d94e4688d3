// Holds each address's requests in a queue of its own, and decides whose turn is next. The shares
// can't do that alone, since a few addresses that keep within theirs can take all of the time.
//
// A panic in a method that edits the lobby would end the server.
must only panic explicitly

import ./pace { PerSecond }

// Further changes wait here for the disk, while read-only requests go on.
pub const max_open_changes = 64

// Once half of this room is taken, the rest is kept for addresses whose queues are short.
pub const max_waiting = 8_192
const short_queue = 64

// While other addresses want the server too, a request is dropped once it has waited behind this
// much of its own address's work. So a flood leaves no more than that to do when it stops.
const max_backlog = 500ms

// A change that takes longer than this gains little by sharing a sync of the disk.
const slow_change = 10ms

// How many observations an address's open changes may search between them, for each datagram a
// second of the rate. That's 20,000 at the default rate of 100.
const searchable_per_rate = 200

// How many changes one address may have open. Those can share a sync of the disk, but each may
// search the whole site while other addresses' changes wait. So it's a second's worth on a new
// site, and falls to one as the site grows.
pub fn changes_at_once(revision: Size, rate: PerSecond) -> Int {
  max(rate / (1 + revision / searchable_per_rate), 1)
}

// A change stays open until the store has decided and saved it, and other requests have their turns
// meanwhile. Any other datagram is read-only, and is dealt with at one stretch. That may be a
// question, a later page of any reply, a request that can't be read, or noise.
pub type Kind = read_only | change

pub data Turn<T> { address: Text, kind: Kind, request: T }

// `joined_at` is what its queue's `worked` was then.
data Waiting<T> { request: T, joined_at: Duration }

// `lead` is how much more work this address has had than the one whose turn came last.
type Queue<T> {
  read_only: Deque<Waiting<T>> = Deque(),
  changes: Deque<Waiting<T>> = Deque(),
  open_changes: Int = 0,
  worked: Duration = 0s,
  lead: Duration = 0s,
  was_last_change_slow: Bool = false,
}

fn Queue.waiting(self) -> Int { @read_only.size + @changes.size }

fn Queue.is_idle(self) -> Bool { @waiting() == 0 and @open_changes <= 0 }

fn Queue.next_kind(self, takes_read_only: Bool, takes_changes: Bool) -> Kind? {
  if takes_changes and not @changes.is_empty() { return :change }
  if takes_read_only and not @read_only.is_empty() { :read_only } else { none }
}

pub type Lobby<T> {
  queues: Map<Text, Queue<T>> = Map(),
  waiting: Int = 0,
  open_changes: Int = 0,
  pause_ends_at: MonotonicTime = MonotonicTime.distant_past(),
}

pub fn Lobby.new() -> Lobby<T> { Lobby {} }

// The request is dropped if there's no room.
pub fn Lobby.join(edit self, address: Str, kind: Kind, take request: T) {
  is_short = (@queues.get(address)?.waiting() else 0) < short_queue
  room = if is_short { max_waiting } else { max_waiting / 2 }
  if @waiting >= room { return }

  @waiting += 1
  edit queue = @queues.get_or_insert(address, Queue {})
  entry = Waiting { request, joined_at: queue.worked }
  match kind {
    :read_only => queue.read_only.push_back(entry)
    :change => queue.changes.push_back(entry)
  }
}

// Begins the next turn, if any address can use one. Each may have `changes_each` changes open.
pub fn Lobby.next_turn(edit self, now: MonotonicTime, changes_each: Int) -> Turn<T>? {
  choice = @choose(now, changes_each)
  @forget_idle_queues(is_turn_given: choice is not none)
  Choice { address, kind, lead } = try choice
  @lower_leads(lead)
  request = @take_request(address, kind)
  Turn { address, kind, request }
}

data Choice { address: Text, kind: Kind, lead: Duration }

// Chooses the address that has had the least work, of those that can use a turn. The store decides
// changes in the order that it gets them, so not many should wait there. That's why addresses
// whose changes are slow go to it one at a time.
fn Lobby.choose(self, now: MonotonicTime, changes_each: Int) -> Choice? {
  takes_read_only = @pause_left(now) is none
  is_store_busy = @queues.any((_, queue) => queue.was_last_change_slow and queue.open_changes > 0)
  ready = @queues.filter_map((address, queue) => {
    takes_changes = @open_changes < max_open_changes
      and queue.open_changes < changes_each
      and not (queue.was_last_change_slow and is_store_busy)
    some((queue.lead, address[..], try queue.next_kind(takes_read_only, takes_changes)))
  })

  (lead, address, kind) = try ready.min_by(candidate => candidate.0)
  Choice { address, kind, lead }
}

// While others wait, an idle address keeps its lead. Otherwise one that asked slow questions one at
// a time would always be first. But a new address's turn lowers no lead, so a stream of forged ones
// would fill the memory. So a turn that finds too many queues forgets all of the idle ones.
fn Lobby.forget_idle_queues(edit self, is_turn_given: Bool) {
  has_too_many = is_turn_given and @queues.size > max_waiting
  keeps_leads = @waiting > 0 and not has_too_many
  @queues.retain((_, queue) => not queue.is_idle() or (keeps_leads and queue.lead > 0s))
}

// Leads are counted from the address whose turn is beginning, so a new one starts level with it.
fn Lobby.lower_leads(edit self, amount: Duration) {
  for _, edit queue in @queues { queue.lead = max(queue.lead - amount, 0s) }
}

fn Lobby.take_request(edit self, address: Str, kind: Kind) -> T {
  edit queue = @queues.get(address) else panic("a queue that's waiting is kept")
  entry = match kind {
    :read_only => queue.read_only.pop_front()
    :change => {
      queue.open_changes += 1
      @open_changes += 1
      queue.changes.pop_front()
    }
  }

  @waiting -= 1
  (entry else panic("the queue has that kind waiting")).request
}

// Ends a turn, which took `worked` of the server's time.
pub fn Lobby.finish(edit self, address: Str, kind: Kind, worked: Duration, now: MonotonicTime) {
  has_rivals = @queues.any((other, _) => other != address)
  edit queue = @queues.get_or_insert(address, Queue {})
  queue.lead += worked
  queue.worked += worked
  match kind {
    :read_only => @pause_ends_at = now + worked
    :change => {
      queue.was_last_change_slow = worked > slow_change
      queue.open_changes -= 1
      @open_changes -= 1
    }
  }

  if not has_rivals { return }

  cutoff = queue.worked - max_backlog
  while pop_stale(edit queue.read_only, cutoff) or pop_stale(edit queue.changes, cutoff) {
    @waiting -= 1
  }
}

fn pop_stale<T>(edit entries: Deque<Waiting<T>>, cutoff: Duration) -> Bool {
  is_stale = entries.first() is some(first) and first.joined_at < cutoff
  if is_stale { _ = entries.pop_front() }
  is_stale
}

// The store decides a change in short slices, and a whole search between each two would starve it.
// So while a change is open, each read-only turn is followed by a pause as long as itself.
pub fn Lobby.pause_left(self, now: MonotonicTime) -> Duration? {
  if @open_changes > 0 and now < @pause_ends_at { @pause_ends_at - now } else { none }
}
