// Holds each address's requests in a line of its own, and decides whose turn is next. The shares
// can't do that alone, since a few addresses that keep within theirs can take all of the time.
//
// A panic in a method that edits the lobby would end the server.
must only panic explicitly

// Further changes wait here for the disk, while questions go on.
pub const max_open_changes = 64

// Once half of this room is taken, the rest is kept for addresses whose lines are short.
pub const max_waiting = 8_192
const short_line = 64

// While other addresses want the server too, a request is dropped once it has waited behind this
// much of its own address's work. So a flood leaves no more than that to do when it stops.
const max_backlog = 500ms

// A change that takes longer than this gains little by sharing a sync of the disk.
const slow_change = 10ms

// A question is answered at one stretch. A change stays open until the store has decided and saved
// it, and other requests have their turns meanwhile.
pub type Kind = question | change

pub data Turn<T> { address: Text, kind: Kind, request: T }

// `joined_at` is what its line's `worked` was then.
data Waiting<T> { request: T, joined_at: Duration }

// `lead` is how much more work this address has had than the one whose turn came last.
type Line<T> {
  questions: Deque<Waiting<T>> = Deque(),
  changes: Deque<Waiting<T>> = Deque(),
  open_changes: Int = 0,
  worked: Duration = 0s,
  lead: Duration = 0s,
  was_last_change_slow: Bool = false,
}

fn Line.waiting(self) -> Int { @questions.size + @changes.size }

pub type Lobby<T> {
  lines: Map<Text, Line<T>> = Map(),
  waiting: Int = 0,
  open_changes: Int = 0,
  pause_ends_at: MonotonicTime = MonotonicTime.distant_past(),
}

pub fn Lobby.new() -> Lobby<T> { Lobby {} }

// The request is dropped if there's no room.
pub fn Lobby.join(edit self, address: Str, kind: Kind, take request: T) {
  is_short = (@lines.get(address)?.waiting() else 0) < short_line
  room = if is_short { max_waiting } else { max_waiting / 2 }
  if @waiting >= room { return }

  @waiting += 1
  edit line = @lines.get_or_insert(address, Line {})
  entry = Waiting { request, joined_at: line.worked }
  match kind {
    :question => line.questions.push_back(entry)
    :change => line.changes.push_back(entry)
  }
}

// Gives a turn to the address that has had the least work, of those that can use one. The store
// decides changes in the order that it gets them, so its queue has to be kept short. An address may
// have `changes_each` open, and those whose changes are slow go one at a time.
pub fn Lobby.next_turn(edit self, now: MonotonicTime, changes_each: Int) -> Turn<T>? {
  takes_questions = @pause_left(now) is none
  is_store_busy = @lines.any((_, line) => line.was_last_change_slow and line.open_changes > 0)
  ready = @lines.filter_map((address, line) => {
    takes_changes = @open_changes < max_open_changes
      and line.open_changes < changes_each
      and not (line.was_last_change_slow and is_store_busy)
    some((line.lead, address[..], try line.next_kind(takes_questions, takes_changes)))
  })

  (lead, first, kind) = ready.min_by(candidate => candidate.0) else {
    @forget_idle_lines(keeps_leads: @waiting > 0)
    return none
  }

  address: Text = first
  @forget_idle_lines(keeps_leads: @lines.size <= max_waiting)
  for _, edit other in @lines { other.lead = max(other.lead - lead, 0s) }

  edit line = @lines.get(address) else panic("a line that's waiting is kept")
  entry = match kind {
    :question => line.questions.pop_front()
    :change => {
      line.open_changes += 1
      @open_changes += 1
      line.changes.pop_front()
    }
  }

  @waiting -= 1
  Turn { address, kind, request: (entry else panic("the line has that kind waiting")).request }
}

fn Line.next_kind(self, takes_questions: Bool, takes_changes: Bool) -> Kind? {
  if takes_changes and not @changes.is_empty() { return :change }
  if takes_questions and not @questions.is_empty() { :question } else { none }
}

// While others wait, an address keeps its lead between requests. Otherwise one that asked slow
// questions one at a time would always be first.
fn Lobby.forget_idle_lines(edit self, keeps_leads: Bool) {
  @lines.retain((_, line) => {
    line.waiting() > 0 or line.open_changes > 0 or (keeps_leads and line.lead > 0s)
  })
}

// Ends a turn, which took `worked` of the server's time.
pub fn Lobby.finish(edit self, address: Str, kind: Kind, worked: Duration, now: MonotonicTime) {
  has_rivals = @lines.any((other, _) => other != address)
  edit line = @lines.get_or_insert(address, Line {})
  line.lead += worked
  line.worked += worked
  match kind {
    :question => @pause_ends_at = now + worked
    :change => {
      line.was_last_change_slow = worked > slow_change
      line.open_changes -= 1
      @open_changes -= 1
    }
  }

  if not has_rivals { return }

  cutoff = line.worked - max_backlog
  while pop_stale(edit line.questions, cutoff) or pop_stale(edit line.changes, cutoff) {
    @waiting -= 1
  }
}

fn pop_stale<T>(edit entries: Deque<Waiting<T>>, cutoff: Duration) -> Bool {
  is_stale = entries.first() is some(first) and first.joined_at < cutoff
  if is_stale { _ = entries.pop_front() }
  is_stale
}

// The store decides a change in short slices, and a whole search between each two would starve it.
// So while a change is open, each question is followed by a pause as long as itself.
pub fn Lobby.pause_left(self, now: MonotonicTime) -> Duration? {
  if @open_changes > 0 and now < @pause_ends_at { @pause_ends_at - now } else { none }
}
