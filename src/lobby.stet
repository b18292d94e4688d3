// Holds each address's requests in a line of its own, and decides whose turn is next. The shares
// can't do that alone, since a few addresses that keep within theirs can take all of the time.
//
// A panic in a method that edits the lobby would end the server.
must only panic explicitly

import ./pace { PerSecond }

// Further changes wait here for the disk, while questions go on.
pub const max_open_changes = 64

// Once half of this room is taken, the rest is kept for addresses whose lines are short.
pub const max_waiting = 8_192
const short_line = 64

// While other addresses want the server too, a request is dropped once it has waited behind this
// much of its own address's work. So a flood leaves no more than that to do when it stops.
const max_backlog = 500ms

// A change that takes longer than this gains little by sharing a sync of the disk.
const slow_change = 10ms

// How many observations an address's open changes may search between them, for each datagram a
// second of the rate. That's 20,000 at the default rate of 100.
const searchable_per_rate = 200

// How many changes one address may have open. Those can share a sync of the disk, but each may
// search the whole site while other addresses' changes wait. So it's a second's worth on a new
// site, and falls to one as the site grows.
pub fn changes_at_once(revision: Size, rate: PerSecond) -> Int {
  max(rate / (1 + revision / searchable_per_rate), 1)
}

// A question is answered at one stretch. A change stays open until the store has decided and saved
// it, and other requests have their turns meanwhile.
pub type Kind = question | change

pub data Turn<T> { address: Text, kind: Kind, request: T }

// `joined_at` is what its line's `worked` was then.
data Waiting<T> { request: T, joined_at: Duration }

// `lead` is how much more work this address has had than the one whose turn came last.
type Line<T> {
  questions: Deque<Waiting<T>> = Deque(),
  changes: Deque<Waiting<T>> = Deque(),
  open_changes: Int = 0,
  worked: Duration = 0s,
  lead: Duration = 0s,
  was_last_change_slow: Bool = false,
}

fn Line.waiting(self) -> Int { @questions.size + @changes.size }

fn Line.is_idle(self) -> Bool { @waiting() == 0 and @open_changes <= 0 }

fn Line.next_kind(self, takes_questions: Bool, takes_changes: Bool) -> Kind? {
  if takes_changes and not @changes.is_empty() { return :change }
  if takes_questions and not @questions.is_empty() { :question } else { none }
}

pub type Lobby<T> {
  lines: Map<Text, Line<T>> = Map(),
  waiting: Int = 0,
  open_changes: Int = 0,
  pause_ends_at: MonotonicTime = MonotonicTime.distant_past(),
}

pub fn Lobby.new() -> Lobby<T> { Lobby {} }

// The request is dropped if there's no room.
pub fn Lobby.join(edit self, address: Str, kind: Kind, take request: T) {
  is_short = (@lines.get(address)?.waiting() else 0) < short_line
  room = if is_short { max_waiting } else { max_waiting / 2 }
  if @waiting >= room { return }

  @waiting += 1
  edit line = @lines.get_or_insert(address, Line {})
  entry = Waiting { request, joined_at: line.worked }
  match kind {
    :question => line.questions.push_back(entry)
    :change => line.changes.push_back(entry)
  }
}

// Begins the next turn, if any address can use one. Each may have `changes_each` changes open.
pub fn Lobby.next_turn(edit self, now: MonotonicTime, changes_each: Int) -> Turn<T>? {
  choice = @choose(now, changes_each)
  @forget_idle_lines(is_turn_given: choice is not none)
  Choice { address, kind, lead } = try choice
  @lower_leads(lead)
  request = @take_request(address, kind)
  Turn { address, kind, request }
}

data Choice { address: Text, kind: Kind, lead: Duration }

// Chooses the address that has had the least work, of those that can use a turn. The store decides
// changes in the order that it gets them, so its queue has to be kept short. That's why addresses
// whose changes are slow go to it one at a time.
fn Lobby.choose(self, now: MonotonicTime, changes_each: Int) -> Choice? {
  takes_questions = @pause_left(now) is none
  is_store_busy = @lines.any((_, line) => line.was_last_change_slow and line.open_changes > 0)
  ready = @lines.filter_map((address, line) => {
    takes_changes = @open_changes < max_open_changes
      and line.open_changes < changes_each
      and not (line.was_last_change_slow and is_store_busy)
    some((line.lead, address[..], try line.next_kind(takes_questions, takes_changes)))
  })

  (lead, address, kind) = try ready.min_by(candidate => candidate.0)
  Choice { address, kind, lead }
}

// While others wait, an idle address keeps its lead. Otherwise one that asked slow questions one at
// a time would always be first. But a new address's turn lowers no lead, so a stream of forged ones
// would fill the memory. So a turn that finds too many lines forgets all of the idle ones.
fn Lobby.forget_idle_lines(edit self, is_turn_given: Bool) {
  has_too_many = is_turn_given and @lines.size > max_waiting
  keeps_leads = @waiting > 0 and not has_too_many
  @lines.retain((_, line) => not line.is_idle() or (keeps_leads and line.lead > 0s))
}

// Leads are counted from the address whose turn is beginning, so a new one starts level with it.
fn Lobby.lower_leads(edit self, amount: Duration) {
  for _, edit line in @lines { line.lead = max(line.lead - amount, 0s) }
}

fn Lobby.take_request(edit self, address: Str, kind: Kind) -> T {
  edit line = @lines.get(address) else panic("a line that's waiting is kept")
  entry = match kind {
    :question => line.questions.pop_front()
    :change => {
      line.open_changes += 1
      @open_changes += 1
      line.changes.pop_front()
    }
  }

  @waiting -= 1
  (entry else panic("the line has that kind waiting")).request
}

// Ends a turn, which took `worked` of the server's time.
pub fn Lobby.finish(edit self, address: Str, kind: Kind, worked: Duration, now: MonotonicTime) {
  has_rivals = @lines.any((other, _) => other != address)
  edit line = @lines.get_or_insert(address, Line {})
  line.lead += worked
  line.worked += worked
  match kind {
    :question => @pause_ends_at = now + worked
    :change => {
      line.was_last_change_slow = worked > slow_change
      line.open_changes -= 1
      @open_changes -= 1
    }
  }

  if not has_rivals { return }

  cutoff = line.worked - max_backlog
  while pop_stale(edit line.questions, cutoff) or pop_stale(edit line.changes, cutoff) {
    @waiting -= 1
  }
}

fn pop_stale<T>(edit entries: Deque<Waiting<T>>, cutoff: Duration) -> Bool {
  is_stale = entries.first() is some(first) and first.joined_at < cutoff
  if is_stale { _ = entries.pop_front() }
  is_stale
}

// The store decides a change in short slices, and a whole search between each two would starve it.
// So while a change is open, each question is followed by a pause as long as itself.
pub fn Lobby.pause_left(self, now: MonotonicTime) -> Duration? {
  if @open_changes > 0 and now < @pause_ends_at { @pause_ends_at - now } else { none }
}
