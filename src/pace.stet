// How fast a family is told things, so that nobody's typing leaves a steady reader behind.
//
// It goes by the clock, and not by when a socket fills. A system can buffer megabytes, and a
// player's own replies would come behind all of that.

const reading_rate = 80_000  // bytes a second, which leaves a reader of 100 KB a second some slack
const flood_backlog = 16 << 10  // A flood waits while a reader is further behind than this.
const max_backlog = 48 << 10  // Any line waits at this, which takes many connections to reach.

// A client that tells its family more than this is flooding. A whole turn or plan is less.
const allowance = 8 << 10
const allowance_rate = 2000

const outbox_recheck = 50ms

// A line can't be run yet, and should be tried again after `delay`.
pub data TooSoon { delay: Duration }

// When a client will have read what its family has been told, at `reading_rate`, when it will have
// read its own replies too, and when it will have its whole allowance back.
pub type Pace {
  caught_up_at: MonotonicTime = MonotonicTime.distant_past(),
  all_read_at: MonotonicTime = MonotonicTime.distant_past(),
  rested_at: MonotonicTime = MonotonicTime.distant_past(),
}

pub fn Pace.new() -> Pace { Pace {} }

// How long a line of this client's has to wait for `reader`, who has `unsent` bytes in its outbox.
pub fn Pace.delay_for(self, reader: Pace, unsent: Size, now: MonotonicTime) -> Duration {
  // Nobody is sent more while over 48 KB behind, at 80 KB a second.
  claim if result == 0s { reader.caught_up_at - now <= 615ms }

  // A reader who isn't that far behind never holds up someone who's within their allowance.
  // Its own replies only count once its outbox is nearly full.
  claim if @rested_at - now <= 4s
      and reader.caught_up_at - now <= 614ms
      and (unsent <= 48 << 10 or reader.all_read_at - now <= 614ms) {
    result == 0s
  }

  // Nothing is added to a nearly full outbox that a steady reader would still be working through.
  if unsent > max_backlog and reader.all_read_at - now >= time_for(unsent, reading_rate) {
    return outbox_recheck
  }

  // Any other only slows a flood, so a client that has stopped reading still overflows it.
  flood_delay = if unsent > flood_backlog { forever } else { reader.time_to(flood_backlog, now) }
  max(min(flood_delay, @time_to_allowance(now)), reader.time_to(max_backlog, now))
}

// Counts what the family is told.
pub fn Pace.hear(edit self, size: Size, now: MonotonicTime) {
  @caught_up_at = max(@caught_up_at, now) + time_for(size, reading_rate)
}

// Counts any text for this client, even a reply that nobody else hears.
pub fn Pace.receive(edit self, size: Size, now: MonotonicTime) {
  @all_read_at = max(@all_read_at, now) + time_for(size, reading_rate)
}

// What goes out as a flood runs up no debt, so the allowance soon comes back.
pub fn Pace.speak(edit self, size: Size, now: MonotonicTime) {
  if @time_to_allowance(now) > 0s { return }
  @rested_at = max(@rested_at, now) + time_for(size, allowance_rate)
}

fn Pace.time_to(self, backlog: Size, now: MonotonicTime) -> Duration {
  max(@caught_up_at - now - time_for(backlog, reading_rate), 0s)
}

fn Pace.time_to_allowance(self, now: MonotonicTime) -> Duration {
  max(@rested_at - now - time_for(allowance, allowance_rate), 0s)
}

fn time_for(size: Size, rate: Int) -> Duration { 1s * size / rate }
