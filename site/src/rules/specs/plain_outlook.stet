// When a ticker item would meet a rival who can't wait, said one second at a time. outlook.stet is
// proved to find just this. Nothing here runs.
import ../clock { Second }
import ../covers { is_hidden, is_restarted }
import ../item { Area, Item }
import ../track { Track }
import ./player { is_kept_from }

// The takeover that's on restarts the ticker, or the item's hours ended while it was paused.
spec fn is_dropped(takeovers: Track, item: Item, time: Second) -> Bool {
  is_restarted(takeovers, :ticker, time)
    or (is_hidden(takeovers, :ticker, time - 1)
      and not is_hidden(takeovers, :ticker, time)
      and not item.is_allowed_at(time))
}

// When a play in the ticker is over, if it has `left` seconds to go at `time`.
pub spec fn over_at(
  takeovers: Track,
  closing: Second,
  item: Item,
  left: Int,
  time: Second,
) -> Second {
  decreases closing - time
  claim time <= result <= max(time, closing)

  if left <= 0 or time >= closing or is_dropped(takeovers, item, time) { return time }
  shown = if is_hidden(takeovers, :ticker, time) { 0 } else { 1 }
  over_at(takeovers, closing, item, left - shown, time + 1)
}

// An item that's paused in this zone at `from` stays so until `back`, and then goes on.
pub spec fn resumes_at(
  takeovers: Track,
  zone: Area,
  paused: Item?,
  from: Second,
  back: Second,
) -> Bool {
  paused is some(item)
    and item.is_allowed_at(back)
    and not is_hidden(takeovers, zone, back)
    and every time in from..back {
      is_hidden(takeovers, zone, time) and not is_restarted(takeovers, zone, time)
    }
}

// The ticker is in view, below the takeover of someone who's kept apart from `id`.
pub spec fn has_rival_above(
  takeovers: Track,
  id: Int,
  kept_apart: [(Int, Int)],
  time: Second,
) -> Bool {
  any it in takeovers.showings {
    it.start <= time < it.end
      and not covers.hides(takeovers.items[it.slot], :ticker)
      and is_kept_from(id, takeovers.items[it.slot], kept_apart)
  }
}

// `main` and `sidebar` are the items that are paused in those zones.
pub spec data PlainOutlook {
  takeovers: Track,
  closing: Second,
  kept_apart: [(Int, Int)],
  main: Item?,
  sidebar: Item?,
}

// As things stand at `from`, a rival is bound to be on with the ticker at `time`.
pub spec fn PlainOutlook.has_rival_at(self, id: Int, from: Second, time: Second) -> Bool {
  has_rival_above(@takeovers, id, @kept_apart, time)
    or (is_kept_from(id, @main, @kept_apart) and resumes_at(@takeovers, :main, @main, from, time))
    or (is_kept_from(id, @sidebar, @kept_apart)
      and resumes_at(@takeovers, :sidebar, @sidebar, from, time))
}

pub spec fn PlainOutlook.end_of_play(self, item: Item, start: Second) -> Second {
  over_at(@takeovers, @closing, item, item.clip.seconds_kept(), start)
}

pub spec fn PlainOutlook.would_meet_a_rival(self, item: Item, start: Second) -> Bool {
  item.advertiser is some(id)
    and any time in start..@end_of_play(item, start) { @has_rival_at(id, start, time) }
}

pub proof fn runs_down_in_view(
  takeovers: Track,
  closing: Second,
  item: Item,
  left: Int,
  from: Second,
  to: Second,
) {
  require from <= to <= min(from + left, closing)
  require every time in from..to { not is_hidden(takeovers, :ticker, time) }
  require from == to or item.is_allowed_at(from)
  claim over_at(takeovers, closing, item, left, from)
    == over_at(takeovers, closing, item, left - (to - from), to)

  if to > from {
    runs_down_in_view(takeovers, closing, item, left, from, to - 1)
  }
}

pub proof fn stands_still_paused(
  takeovers: Track,
  closing: Second,
  item: Item,
  left: Int,
  from: Second,
  to: Second,
) {
  require from <= to <= closing and left > 0
  require every time in from..to {
    is_hidden(takeovers, :ticker, time) and not is_restarted(takeovers, :ticker, time)
  }

  claim over_at(takeovers, closing, item, left, from) == over_at(takeovers, closing, item, left, to)

  if to > from {
    stands_still_paused(takeovers, closing, item, left, from, to - 1)
  }
}

proof fn more_ends_no_sooner(
  takeovers: Track,
  closing: Second,
  item: Item,
  less: Int,
  more: Int,
  time: Second,
) {
  require less <= more
  decreases closing - time
  claim over_at(takeovers, closing, item, less, time)
    <= over_at(takeovers, closing, item, more, time)

  shown = if is_hidden(takeovers, :ticker, time) { 0 } else { 1 }
  if time < closing {
    more_ends_no_sooner(takeovers, closing, item, less - shown, more - shown, time + 1)
  }
}

// Starting later doesn't help, until a takeover begins or ends.
pub proof fn PlainOutlook.would_still_meet(self, item: Item, from: Second, later: Second) {
  require from <= later < @closing and from / 60 == later / 60 and item.is_allowed_at(from)
  require covers.is_steady(@takeovers, from, later + 1) and not is_hidden(@takeovers, :ticker, from)
  require @would_meet_a_rival(item, from)
  claim @would_meet_a_rival(item, later)

  if later == from { return }
  @would_still_meet(item, from, later - 1)
  length = item.clip.seconds_kept()
  more_ends_no_sooner(@takeovers, @closing, item, length - 1, length, later)
  id = item.advertiser else return
  prove every time in later - 1..@closing {
    if @has_rival_at(id, later - 1, time) { @has_rival_at(id, later, max(time, later)) }
  }
}
