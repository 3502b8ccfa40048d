// When the takeovers hide a zone. Each hides all three, unless it keeps the ticker playing.
import ./clock { Second }
import ./item { Area, Effect, Item }
import ./track { Showing, Track }

// The claims use this where the code uses Takeover.effect_on, so that one slip can't change both.
pub spec fn hides(takeover: Item, zone: Area) -> Bool {
  zone != :ticker or not takeover.takeover.keeps_ticker
}

pub spec fn is_hidden(takeovers: Track, zone: Area, time: Int) -> Bool {
  any it in takeovers.showings {
    it.start <= time < it.end and hides(takeovers.items[it.slot], zone)
  }
}

// A takeover is on that restarts this zone.
pub spec fn is_restarted(takeovers: Track, zone: Area, time: Int) -> Bool {
  any it in takeovers.showings {
    it.start <= time < it.end
      and hides(takeovers.items[it.slot], zone)
      and takeovers.items[it.slot].takeover.restarts.has(zone)
  }
}

// No takeover begins or ends partway through this stretch.
pub spec fn is_steady(takeovers: Track, from: Int, to: Int) -> Bool {
  every it in takeovers.showings { not from < it.start < to and not from < it.end < to }
}

// None of the zone's showings is under a takeover that hides it.
pub spec fn are_avoided_by(takeovers: Track, zone: Area, track: Track) -> Bool {
  every ours in track.showings {
    every theirs in takeovers.showings {
      ours.end <= theirs.start
        or theirs.end <= ours.start
        or not hides(takeovers.items[theirs.slot], zone)
    }
  }
}

pub fn effect_of(takeovers: Track, showing: Showing, zone: Area) -> Effect {
  takeovers.items[showing.slot].takeover.effect_on(zone)
}

// The first takeover that hides the zone for any of this stretch.
pub fn first(takeovers: Track, zone: Area, from: Int, to: Int) -> Showing? {
  claim if result is some(it) {
    takeovers.showings.has(it)
      and hides(takeovers.items[it.slot], zone)
      and from < it.end
      and it.start < to
  }

  claim every time in from..(result?.start else to) { not is_hidden(takeovers, zone, time) }

  takeovers.during(from, to).first_where(it => effect_of(takeovers, it, zone) != :keep_playing)
}

// When the zone is next hidden, or else closing time. No takeover is under way at `from`.
pub fn in_view_until(takeovers: Track, zone: Area, from: Second, closing: Second) -> Second {
  first(takeovers, zone, from, closing)?.start else closing
}

pub fn seconds_hidden(takeovers: Track, zone: Area) -> Int {
  takeovers.showings.sum(it => if effect_of(takeovers, it, zone) == :keep_playing {
    0
  } else {
    it.seconds()
  })
}
