// Works out how much of the server's time a request took. The store decides a change in slices, and
// the other requests that ran between those mustn't be counted as its work.
must only panic explicitly

// This is far more than finish between a change's being decided and its being saved.
const max_stretches = 10_000

pub data Interval { began: MonotonicTime, ended: MonotonicTime }

fn Interval.length(self) -> Duration { @ended - @began }

fn Interval.overlap(self, other: Interval) -> Duration {
  max(min(@ended, other.ended) - max(@began, other.began), 0s)
}

// A request has run without a break since `resumed_at`. Before that, the store may have spent
// `deciding` on it. Its waits for the disk or for other changes aren't work that its sender caused.
pub data Work { resumed_at: MonotonicTime, deciding: Interval? = none }

pub shared port Times = Timesheet { finish }

// The stretches in which the latest requests ran without a break, oldest first.
pub type Timesheet { stretches: Deque<Interval> = Deque() }

pub fn Timesheet.new() -> Timesheet { Timesheet {} }

// Returns the time that was taken by a request which has just ended.
pub fn Timesheet.finish(edit self, work: Work, now: MonotonicTime) -> Duration {
  stretch = Interval { began: work.resumed_at, ended: now }
  took = stretch.length() + (work.deciding.map(interval => @time_left_in(interval)) else 0s)
  @stretches.push_back(stretch)
  if @stretches.size > max_stretches { _ = @stretches.pop_front() }
  took
}

fn Timesheet.time_left_in(self, interval: Interval) -> Duration {
  var left = interval.length()
  for i in reverse 0..@stretches.size {
    if @stretches[i].ended <= interval.began { break }
    left -= interval.overlap(@stretches[i])
  }

  left
}
