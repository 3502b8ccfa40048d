// How a zone loops through its playlist in the time that the takeovers leave it.
import ./clock { Hours, Second }
import ./item { Area, Item }
import ./player { Place, Player }
import ./track { Showing, Track }

// Where the loop has got to: the item that's next, and how much of it was seen before a pause.
type Cursor { slot: Size = 0, played: Second = 0 }

spec fn Cursor.place(self) -> Place { Place { slot: @slot, elapsed: @played } }

pub fn schedule(items: List<Item>, zone: Area, open: Hours, takeovers: Track) -> Track {
  proved require takeovers.lies_within(open.start(), open.end())
  claim result.items == items
  claim result.lies_within(open.start(), open.end())
  claim result.keeps_clear_of(takeovers)
  claim every time in open.start()..open.end() {
    takeovers.is_on(time) or result.is_on_if_allowed(time)
  }

  spec plain = Player { items, zone, open, takeovers }
  claim plain.agrees_with(result, open.end())

  var track = Track(items), cursor = Cursor {}, from = open.start()
  for index, takeover in takeovers.showings {
    invariant from == if index == 0 { open.start() } else { takeovers.showings[index - 1].end }

    // The loop keeps step with the plain player, in what it has shown and where it has got to.
    invariant plain.agrees_with(track, from) and cursor.place() == plain.place_at(from)

    fill(edit track, edit cursor, from, takeover.start, proof_only(plain))
    if takeovers.items[takeover.slot].takeover.restarts.has(zone) { cursor = Cursor {} }
    prove every time in takeover.start + 1..=takeover.end { plain.place_at(time) == cursor.place() }
    from = takeover.end
  }

  fill(edit track, edit cursor, from, open.end(), proof_only(plain))
  track
}

spec fn fits(cursor: Cursor, items: [Item]) -> Bool {
  cursor.played == 0 or (cursor.slot < items.size and cursor.played < items[cursor.slot].duration())
}

// Plays the loop from one time to another, with no takeover in between.
fn fill(
  edit track: Track,
  edit cursor: Cursor,
  from: Second,
  to: Second,
  plain: ProofOnly<Player>,
) {
  proved require plain.items == track.items and plain.open.start() <= from <= to
  proved require every time in from..to { not plain.takeovers.is_on(time) }
  proved require cursor.played == 0 or plain.takeovers.is_on(from - 1)
  proved require plain.agrees_with(track, from) and cursor.place() == plain.place_at(from)
  proved require fits(cursor, track.items) and track.lies_within(0, from - 1)
  claim track.items == old track.items and fits(cursor, track.items)
  claim every it in track.showings {
    (old track.showings).has(it) or (from <= it.start and it.end <= to)
  }

  claim track.has_all_of(old track)
  claim every time in from..to { track.is_on_if_allowed(time) }
  claim plain.agrees_with(track, to) and cursor.place() == plain.place_at(to)

  var now = from
  while now < to {
    invariant track.items == old track.items and fits(cursor, track.items) and from <= now
    invariant plain.agrees_with(track, min(now, to))
      and cursor.place() == plain.place_at(min(now, to))
    invariant cursor.played == 0 or now == from or now == to

    // A paused item only resumes after a break, which is how the preview shows the interruption.
    invariant track.lies_within(0, if cursor.played > 0 and now < to { now - 1 } else { now })

    // A paused item is dropped if its hours ended during the takeover.
    if cursor.played > 0 and not track.items[cursor.slot].is_allowed_at(now) {
      cursor = Cursor { slot: cursor.slot + 1 }
    }

    slot = next_allowed(track.items, cursor.slot, now) else {
      proof plain.stays_blank(now, min((now / 60 + 1) * 60, to), cursor.place())
      now = (now / 60 + 1) * 60  // Hours only begin on the minute.
      continue
    }

    finish = now + track.items[slot].duration() - cursor.played
    end = min(finish, to)
    proof plain.plays_on(now, end, Place { slot, elapsed: cursor.played })
    track.add(Showing { slot, start: now, end, played: cursor.played })
    cursor = if end == finish {
      Cursor { slot: slot + 1 }
    } else {
      Cursor { slot, played: cursor.played + end - now }
    }

    now = end
  }
}

// Finds the first item from `slot` on that may start now, going round to the top if need be.
fn next_allowed(items: [Item], slot: Size, now: Second) -> Size? {
  claim (result is none) == not items.any(item => item.is_allowed_at(now))
  claim if result is some(found) { found < items.size and items[found].is_allowed_at(now) }
  claim if slot < items.size and items[slot].is_allowed_at(now) { result == slot }
  claim result == player.first_allowed(items, slot, now)

  for later in slot..items.size {
    if items[later].is_allowed_at(now) { return later }
  }

  items.find_where(item => item.is_allowed_at(now))
}
