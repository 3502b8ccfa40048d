// What a zone should show, said one second at a time. loops.stet is proved to show just this, and
// shares none of it. Nothing here runs.
import ./clock { Hours, Second }
import ./item { Area, Item }
import ./track { Track }

pub spec data Player { items: [Item], zone: Area, open: Hours, takeovers: Track }

// An item of the playlist, and how many of its seconds have been seen.
pub spec data Place { slot: Int, elapsed: Int }

// A takeover is on that restarts this zone.
pub spec fn Player.is_restarted_at(self, time: Int) -> Bool {
  any it in @takeovers.showings {
    it.start <= time < it.end and @takeovers.items[it.slot].takeover.restarts.has(@zone)
  }
}

// The first item from `slot` on that's allowed, or else the first from the top.
pub spec fn first_allowed(items: [Item], slot: Int, time: Second) -> Int? {
  if 0 <= slot < items.size
      and items[slot..].find_where(it => it.is_allowed_at(time)) is some(passed) {
    return slot + passed
  }

  some(try items.find_where(it => it.is_allowed_at(time)))
}

// What's on at `time`, if the loop has got to `place` by then.
pub spec fn Player.choose(self, place: Place, time: Second) -> Place? {
  if @takeovers.is_on(time) { return none }

  // An item that's under way goes on, even past its hours. One that was paused has to be allowed.
  if place.elapsed > 0 and not @takeovers.is_on(time - 1) { return place }
  slot = try first_allowed(@items, place.slot, time)
  if slot == place.slot { place } else { Place { slot, elapsed: 0 } }
}

// Where the loop has got to as this second begins.
pub spec fn Player.place_at(self, time: Second) -> Place {
  decreases time

  if time <= @open.start() or @is_restarted_at(time - 1) { return Place { slot: 0, elapsed: 0 } }
  place = @place_at(time - 1)
  if @takeovers.is_on(time - 1) { return place }

  // If the zone is blank, a paused item has been dropped.
  shown = @choose(place, time - 1) else {
    return if place.elapsed > 0 { Place { slot: place.slot + 1, elapsed: 0 } } else { place }
  }

  if @items.get(shown.slot) is some(item) and shown.elapsed + 1 < item.clip.seconds_kept() {
    Place { slot: shown.slot, elapsed: shown.elapsed + 1 }
  } else {
    Place { slot: shown.slot + 1, elapsed: 0 }
  }
}

pub spec fn Player.shown_at(self, time: Second) -> Place? { @choose(@place_at(time), time) }

// The track has all that the player shows before `until`, and nothing that it doesn't show.
pub spec fn Player.agrees_with(self, track: Track, until: Second) -> Bool {
  (every it in track.showings {
    every time in it.start..it.end {
      @shown_at(time) == Place { slot: it.slot, elapsed: it.played + time - it.start }
    }
  }) and every time in @open.start()..until { track.is_on(time) or @shown_at(time) is none }
}

pub spec fn would_show(track: Track, zone: Area, open: Hours, takeovers: Track) -> Bool {
  Player { items: track.items, zone, open, takeovers }.agrees_with(track, open.end())
}

// The loop jumps over a showing in one step, where the player takes one for each second.
pub proof fn Player.plays_on(self, from: Second, to: Second, place: Place) {
  require @open.start() <= from < to and every time in from..to { not @takeovers.is_on(time) }
  require @shown_at(from) == place and 0 <= place.slot < @items.size and place.elapsed >= 0
  require place.elapsed + to - from <= @items[place.slot].clip.seconds_kept()
  claim every time in from..to {
    @shown_at(time) == Place { ..place, elapsed: place.elapsed + time - from }
  }

  if to - 1 > from { @plays_on(from, to - 1, place) }
}

// It jumps over a blank stretch in the same way.
pub proof fn Player.stays_blank(self, from: Second, to: Second, place: Place) {
  require @open.start() <= from < to and every time in from..to { not @takeovers.is_on(time) }
  require every time in from..to { not @items.any(it => it.is_allowed_at(time)) }
  require @shown_at(from) is none and @place_at(from + 1) == place and place.elapsed == 0
  claim @place_at(to) == place and every time in from..to { @shown_at(time) is none }

  if to - 1 > from { @stays_blank(from, to - 1, place) }
}
