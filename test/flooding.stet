// Floods the built server from several addresses, and times a tablet at another.
import net
import tasks
import ./rig { Tablet, with_server }

// One for each place where the server searches a site of 20,000 layers: for a question, for a later
// page, while it decides a change, and to word a refusal, whether that's new or repeated.
pub const slow_requests: List<Text> = [
  "q span 10000",
  "q@20000.500 compare 20000 0",
  "a# record spoil-# above 0",
  "b# record 20000 equals 0",
  "c record 20000 above 0",
]

// Each of `floods` comes from an address of its own, with a new number each time in place of any
// `#`. The tablet's `request` has no tag, and each of its replies has to begin with `answer`.
pub data Trial {
  floods: List<Text>,
  flood_seconds: Int = 20,
  request: Text = "compare x y",
  answer: Text = "unknown (0)\n",
  tablet_seconds: Int = 30,
  sends_again: Bool = true,
}

pub fn Trial.check(self, flags: List<Text>) {
  with_server(flags, () => {
    _ = tasks.all(() => @ask_once_a_second(), () => tasks.each_index(@floods.size, i => @flood(i)))
  })
}

const flooding_hosts: List<net.Host> = ["127.0.0.3", "127.0.0.4", "127.0.0.5", "127.0.0.6"]

fn Trial.flood(self, index: Int) {
  tablet = Tablet.at(flooding_hosts[index])
  began = Clock.monotonic()
  for sent in 1..=@flood_seconds * 100 {
    tablet.send(@floods[index].replace("#", "{Random.below(1 << 60)}"))
    _ = tasks.sleep(began + sent * 10ms - Clock.monotonic())
  }
}

data Unanswered { sent_at: MonotonicTime, again_at: MonotonicTime, limit: Duration }

// Each reply has to come within 5 s, and within 1 s from 5 s after the floods have stopped.
fn Trial.ask_once_a_second(self) {
  tablet = Tablet.at("127.0.0.2")
  began = Clock.monotonic()
  var asked = 0, unanswered = Map<Text, Unanswered>(), slowest = 0s
  while asked < @tablet_seconds or not unanswered.is_empty() {
    now = Clock.monotonic()
    if asked < @tablet_seconds and now >= began + asked * 1s {
      limit = if asked < @flood_seconds + 5 { 5s } else { 1s }
      unanswered["t{Random.below(1 << 60)}"] = Unanswered { sent_at: now, again_at: now, limit }
      asked += 1
    }

    for tag in unanswered.keys() {
      edit waiting = unanswered[tag]
      if now - waiting.sent_at > waiting.limit {
        Log.line("beside {@floods.join(", ")}, {@request} took over {waiting.limit}")
        panic("the floods held up another tablet")
      }

      if now >= waiting.again_at {
        tablet.send("{tag} {@request}")
        waiting.again_at = if @sends_again { now + 2s } else { MonotonicTime.distant_future() }
      }
    }

    if tablet.reply_within(10ms) is some(reply) {
      (tag, _) = reply.cut(':')
      if not reply.starts_with("{tag}: {@answer}") { panic("the tablet got a wrong answer") }
      waiting = unanswered.swap_remove(tag) else continue
      slowest = max(slowest, Clock.monotonic() - waiting.sent_at)
    }
  }

  Log.line("beside {@floods.join(", ")}, {@request} took up to {slowest}")
}
