// The floods that the scripts send, and a trial that times a tablet beside several of them.
import net
import tasks
import ./rig { Tablet, with_server }

// The first keeps to its schedule. The second sleeps for a millisecond after each burst.
pub type FloodPace = one_every(Duration) | bursts_of(Int)

// Sends `request` again and again, with a new number each time in place of any `#`.
pub fn flood(tablet: Tablet, request: Str, pace: FloodPace, duration: Duration) {
  began = Clock.monotonic()
  var sent = 0, elapsed = 0s
  while elapsed < duration {
    tablet.send(request.replace("#", "{Random.below(1 << 60)}"))
    sent += 1
    match pace {
      :one_every(gap) => {
        elapsed = sent * gap
        _ = tasks.sleep(began + elapsed - Clock.monotonic())
      }
      :bursts_of(size) => {
        if sent % size == 0 { _ = tasks.sleep(1ms) }
        elapsed = Clock.monotonic() - began
      }
    }
  }
}

// Where a site's long searches are. At `revision` a chain runs from `top` to `bottom`, and `lower`
// is any layer beneath the top.
pub data Searches { question: Text, top: Text, lower: Text, bottom: Text, revision: Int }

// One for each place where the server searches: for a question, for a later page, while it decides
// a change, and to word a refusal, whether that's new or repeated.
pub fn Searches.requests(self) -> List<Text> {
  [
    "q {@question}",
    "q@{@revision}.500 compare {@bottom} {@top}",
    "a# record spoil-# above {@top}",
    "b# record {@lower} equals {@top}",
    "c record {@bottom} above {@top}",
  ]
}

// These are for a dated site of 20,000 layers.
pub const trial_searches = Searches {
  question: "span 10000",
  top: "0",
  lower: "20000",
  bottom: "20000",
  revision: 20_000,
}

// Each of `floods` comes 100 times a second from an address of its own. The tablet's `request` has
// no tag, and each of its replies has to begin with `answer`.
pub data Trial {
  floods: List<Text>,
  flood_seconds: Int = 20,
  request: Text = "compare x y",
  answer: Text = "unknown (0)\n",
  tablet_seconds: Int = 30,
  sends_again: Bool = true,
}

const flooding_hosts: List<net.Host> = ["127.0.0.3", "127.0.0.4", "127.0.0.5", "127.0.0.6"]

pub fn Trial.check(self, flags: List<Text>) {
  with_server(flags, () => {
    _ = tasks.all(
      () => @ask_once_a_second(),
      () => tasks.each_index(@floods.size, i => {
        flood(Tablet.at(flooding_hosts[i]), @floods[i], :one_every(10ms), @flood_seconds * 1s)
      }),
    )
  })
}

data Unanswered { sent_at: MonotonicTime, again_at: MonotonicTime, limit: Duration }

// Each reply has to come within 5 s, and within 1 s from 5 s after the floods have stopped.
fn Trial.ask_once_a_second(self) {
  tablet = Tablet.at("127.0.0.2")
  began = Clock.monotonic()
  var asked = 0, unanswered = Map<Text, Unanswered>(), slowest = 0s
  while asked < @tablet_seconds or not unanswered.is_empty() {
    now = Clock.monotonic()
    if asked < @tablet_seconds and now >= began + asked * 1s {
      limit = if asked < @flood_seconds + 5 { 5s } else { 1s }
      unanswered["t{Random.below(1 << 60)}"] = Unanswered { sent_at: now, again_at: now, limit }
      asked += 1
    }

    for tag in unanswered.keys() {
      edit waiting = unanswered[tag]
      if now - waiting.sent_at > waiting.limit {
        Log.line("beside {@floods.join(", ")}, {@request} took over {waiting.limit}")
        panic("the floods held up another tablet")
      }

      if now >= waiting.again_at {
        tablet.send("{tag} {@request}")
        waiting.again_at = if @sends_again { now + 2s } else { MonotonicTime.distant_future() }
      }
    }

    if tablet.reply_within(10ms) is some(reply) {
      (tag, _) = reply.cut(':')
      if not reply.starts_with("{tag}: {@answer}") { panic("the tablet got a wrong answer") }
      waiting = unanswered.swap_remove(tag) else continue
      slowest = max(slowest, Clock.monotonic() - waiting.sent_at)
    }
  }

  Log.line("beside {@floods.join(", ")}, {@request} took up to {slowest}")
}
