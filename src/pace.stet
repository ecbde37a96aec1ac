// How fast a family is told things, so that nobody's typing leaves a steady reader behind.
//
// It goes by the clock, and not by when a socket fills. A system can buffer megabytes, and a
// player's own replies would come behind all of that.
//
// News is all that a line causes to be sent, unless only its sender hears of it. A client that has
// used up its allowance of news is flooding.

const reading_rate = 80_000  // bytes a second, which leaves a reader of 100 KB a second some slack
const flood_backlog = 16 << 10  // A flood waits while a reader is further behind than this.

// Any news waits while a reader is further behind than this. It takes the allowances of many
// connections, or else more replies of its own than the reader can keep up with.
const max_backlog = 48 << 10

const allowance = 8 << 10    // A whole turn or plan is less.
const allowance_rate = 2000  // how many bytes of it come back each second

const outbox_recheck = 50ms

// A line can't be run yet, and should be tried again after `delay`.
pub data TooSoon { delay: Duration }

// Bytes that drain away, `rate` of them each second.
data Backlog<rate> { empty_at: MonotonicTime = MonotonicTime.distant_past() }

fn Backlog.add(edit self, size: Size, now: MonotonicTime) {
  @empty_at = max(@empty_at, now) + time_for(size, rate)
}

fn Backlog.has_at_least(self, size: Size, now: MonotonicTime) -> Bool {
  @empty_at - now >= time_for(size, rate)
}

fn Backlog.time_to_drain_to(self, size: Size, now: MonotonicTime) -> Duration {
  max(@empty_at - now - time_for(size, rate), 0s)
}

fn time_for(size: Size, rate: Int) -> Duration { 1s * size / rate }

// What one client would have left to read if it read steadily, and how much news it has made.
pub type Pace {
  unread_news: Backlog<reading_rate> = Backlog {},
  unread_output: Backlog<reading_rate> = Backlog {},  // the news, and its own replies too
  spent_allowance: Backlog<allowance_rate> = Backlog {},
}

pub fn Pace.new() -> Pace { Pace {} }

pub type TextKind = news | reply

// Counts a text that this client is sent.
pub fn Pace.count_output(edit self, kind: TextKind, size: Size, now: MonotonicTime) {
  @unread_output.add(size, now)
  if kind is :news { @unread_news.add(size, now) }
}

// Counts news that this client made. A flood runs up no debt, so the allowance soon comes back.
pub fn Pace.spend_allowance(edit self, size: Size, now: MonotonicTime) {
  if @spent_allowance.time_to_drain_to(allowance, now) == 0s { @spent_allowance.add(size, now) }
}

// What a reader's outbox shows of how it's getting on.
type Progress =
  | keeping_up  // The network takes what it's sent, so only the clock can say how far behind it is.
  | lagging     // Its text is piling up, and it may have stopped reading.
  | swamped     // Its outbox is nearly full, and would be even if it were reading steadily.

fn Pace.progress(self, unsent: Size, now: MonotonicTime) -> Progress {
  if unsent <= flood_backlog {
    :keeping_up
  } else if unsent > max_backlog and @unread_output.has_at_least(unsent, now) {
    :swamped
  } else {
    :lagging
  }
}

// How long this client's news has to wait for `reader`, who has `unsent` bytes in its outbox.
pub fn Pace.delay_for(self, reader: Pace, unsent: Size, now: MonotonicTime) -> Duration {
  // The claims give README.md's numbers afresh, so that a slip in a constant can't change them.
  spec time_to_read_48_kb = 1s * (48 * 1024) / 80_000
  spec time_to_regain_8_kb = 1s * (8 * 1024) / 2000

  // Nobody is sent more while over 48 KB behind, at 80 KB a second.
  claim if result == 0s { reader.unread_news.empty_at - now <= time_to_read_48_kb }

  // A reader who isn't that far behind never holds up someone who's within their allowance.
  // Its own replies only count once its outbox is nearly full.
  claim if @spent_allowance.empty_at - now <= time_to_regain_8_kb
      and reader.unread_news.empty_at - now <= time_to_read_48_kb
      and (unsent <= 48 * 1024 or reader.unread_output.empty_at - now <= time_to_read_48_kb) {
    result == 0s
  }

  until_room_for_news = reader.unread_news.time_to_drain_to(max_backlog, now)
  until_room_for_flood = reader.unread_news.time_to_drain_to(flood_backlog, now)
  until_not_flooding = @spent_allowance.time_to_drain_to(allowance, now)
  match reader.progress(unsent, now) {
    :keeping_up => max(until_room_for_news, min(until_room_for_flood, until_not_flooding))
    // Only a flood waits for the outbox, so a client that has stopped reading still overflows it.
    :lagging => max(until_room_for_news, until_not_flooding)
    // Any more could drop a steady reader, and the clock can't say when its outbox will be sent.
    :swamped => outbox_recheck
  }
}
