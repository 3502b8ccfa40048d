// How a zone plays if it never waits for a rival: by itself, straight round its playlist. A zone
// is proved to play like this until one of its items is blocked. Nothing here runs.
import ../clock { Hours, Second }
import ../covers
import ../item { Area, Item }
import ../track { Track }
import ./player { Chooser, Place, Player, Queue, first_allowed }

pub spec data LonePlayer { items: [Item], zone: Area, open: Hours, takeovers: Track }

pub spec fn LonePlayer.is_hidden_at(self, time: Int) -> Bool {
  covers.is_hidden(@takeovers, @zone, time)
}

// A takeover is on that restarts this zone.
pub spec fn LonePlayer.is_restarted_at(self, time: Int) -> Bool {
  covers.is_restarted(@takeovers, @zone, time)
}

// What's on at `time`, if the loop has got to `place` by then.
pub spec fn LonePlayer.choose(self, place: Place, time: Second) -> Place? {
  if @is_hidden_at(time) { return none }

  // An item that's under way goes on, even past its hours. One that was paused has to be allowed.
  if place.elapsed > 0 and not @is_hidden_at(time - 1) { return place }
  slot = try first_allowed(@items, place.slot, time)
  if slot == place.slot { place } else { Place { slot, elapsed: 0 } }
}

// Where the loop has got to as this second begins.
pub spec fn LonePlayer.place_at(self, time: Second) -> Place {
  decreases time

  if time <= @open.start() or @is_restarted_at(time - 1) { return Place { slot: 0, elapsed: 0 } }
  place = @place_at(time - 1)
  if @is_hidden_at(time - 1) { return place }

  // If the zone is blank, a paused item has been dropped.
  shown = @choose(place, time - 1) else {
    return if place.elapsed > 0 { Place { slot: place.slot + 1, elapsed: 0 } } else { place }
  }

  if @items.get(shown.slot) is some(item) and shown.elapsed + 1 < item.clip.seconds_kept() {
    Place { slot: shown.slot, elapsed: shown.elapsed + 1 }
  } else {
    Place { slot: shown.slot + 1, elapsed: 0 }
  }
}

pub spec fn LonePlayer.shown_at(self, time: Second) -> Place? { @choose(@place_at(time), time) }

// The track has all that the player shows before `until`, and nothing that it doesn't show.
pub spec fn LonePlayer.agrees_with(self, track: Track, until: Second) -> Bool {
  (every it in track.showings {
    every time in it.start..it.end {
      @shown_at(time) == Place { slot: it.slot, elapsed: it.played + time - it.start }
    }
  }) and every time in @open.start()..until { track.is_on(time) or @shown_at(time) is none }
}

pub spec fn would_show(track: Track, zone: Area, open: Hours, takeovers: Track) -> Bool {
  LonePlayer { items: track.items, zone, open, takeovers }.agrees_with(track, open.end())
}

pub spec fn alone(plain: Player, zone: Area) -> LonePlayer {
  LonePlayer { items: plain.items(zone), zone, open: plain.open, takeovers: plain.takeovers }
}

// As this second begins, the plain player has nothing waiting, and is where the lone one is.
pub spec fn stands_alike(plain: Player, zone: Area, time: Second) -> Bool {
  (state, place) = (plain.state_at(zone, time), alone(plain, zone).place_at(time))
  state.queue.line.is_empty() and match state.playing {
    some(playing) => place == playing and state.queue.next == playing.slot + 1
    none => place == Place { slot: state.queue.next, elapsed: 0 }
  }
}

// They show the same in this second too, and still nothing is waiting.
pub spec fn plays_alike(plain: Player, zone: Area, time: Second) -> Bool {
  chosen = plain.chosen_at(zone, time)
  next = if chosen.playing is some(it) {
    it.slot + 1
  } else {
    plain.state_at(zone, time).queue.next
  }

  stands_alike(plain, zone, time)
    and plain.shown_at(zone, time) == alone(plain, zone).shown_at(time)
    and (plain.is_hidden_at(zone, time)
      or (chosen.queue.line.is_empty() and chosen.queue.next == next))
}

pub proof fn begins_alike(plain: Player, zone: Area, time: Second) {
  require time <= plain.open.start() or plays_alike(plain, zone, time - 1)
  claim stands_alike(plain, zone, time)
}

pub proof fn chooses_alike(plain: Player, zone: Area, time: Second) {
  require stands_alike(plain, zone, time)
  require plain.is_hidden_at(zone, time)
    or plain.going_on_at(zone, time) is not none
    or blocks_nothing(plain.chooser_at(zone, time))
  claim plays_alike(plain, zone, time)

  if not plain.is_hidden_at(zone, time) and plain.going_on_at(zone, time) is none {
    takes_the_first_allowed(plain.chooser_at(zone, time), plain.state_at(zone, time).queue)
  }
}

pub spec fn blocks_nothing(chooser: Chooser) -> Bool {
  every slot, it in chooser.items { chooser.can_play(slot) == it.is_allowed_at(chooser.time) }
}

proof fn takes_the_first_allowed(chooser: Chooser, queue: Queue) {
  require blocks_nothing(chooser)
    and queue.line.is_empty()
    and 0 <= queue.next <= chooser.items.size

  spec choice = chooser.choose(queue)
  claim choice.slot == first_allowed(chooser.items, queue.next, chooser.time)
  claim choice.queue.line.is_empty()
  claim choice.queue.next == if choice.slot is some(slot) { slot + 1 } else { queue.next }
}
