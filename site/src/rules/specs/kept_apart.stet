// What keeping rivals apart promises, as someone who watches the preview would put it. These would
// be refused if the loops and the plain player shared a mistake. Nothing here runs.
import ../clock { Second }
import ../day { Day, the_preview_is_the_players }
import ../item { Area, Item }
import ../plan { Plan }
import ./lone_player
import ./plain_outlook { has_rival_above, resumes_at }
import ./player { Place, Player }

pub spec fn item_at(day: Day, zone: Area, time: Second) -> Item? {
  day.track(zone).items.get((try day.frame_at(zone, time)).slot)
}

pub spec fn clash(one: Item?, other: Item?, kept_apart: [(Int, Int)]) -> Bool {
  one?.advertiser is some(a)
    and other?.advertiser is some(b)
    and a != b
    and any pair in kept_apart {
      (pair.0 == a and pair.1 == b) or (pair.0 == b and pair.1 == a)
    }
}

// Another zone shows an advertiser that this item's is kept apart from, or it's the ticker's and
// would meet one who can't wait.
pub spec fn is_blocked(day: Day, zone: Area, item: Item, time: Second) -> Bool {
  (zone != :main and clash(item, item_at(day, :main, time), day.kept_apart))
    or (zone != :sidebar and clash(item, item_at(day, :sidebar, time), day.kept_apart))
    or (zone != :ticker and clash(item, item_at(day, :ticker, time), day.kept_apart))
    or (zone == :ticker and would_meet_a_rival(day, item, time))
}

pub spec fn would_meet_a_rival(day: Day, item: Item, time: Second) -> Bool {
  not day.player().is_hidden_at(:ticker, time)
    and day.player().outlook_at(time).would_meet_a_rival(item, time)
}

pub proof fn they_never_share_the_screen(
  plan: Plan,
  day: Day,
  first: Area,
  second: Area,
  time: Second,
) {
  require day.kept_apart == plan.kept_apart
  claim if item_at(day, first, time)?.advertiser is some(one)
      and item_at(day, second, time)?.advertiser is some(other) {
    not plan.are_kept_apart(one, other)
  }

  if not day.open.has(time) { return }
  if first == :takeover or second == :takeover {
    the_preview_is_the_players(day, :ticker, time)
    never_below_a_rival(day.player(), time)
    return
  }

  the_preview_is_the_players(day, first, time)
  the_preview_is_the_players(day, second, time)
  if Int(first) < Int(second) { never_clash(day.player(), first, second, time) }
  if Int(second) < Int(first) { never_clash(day.player(), second, first, time) }
}

// A zone is never blank while one of its items is allowed and not blocked.
pub proof fn a_blank_zone_has_nothing_to_play(day: Day, zone: Area, time: Second) {
  require zone != :takeover and day.open.has(time)
  require not day.is_covered(zone, time) and day.frame_at(zone, time) is none
  claim every it in day.track(zone).items {
    is_blocked(day, zone, it, time) or not it.is_allowed_at(time)
  }

  the_preview_is_the_players(day, zone, time)
  what_bars_is_on_screen(day, zone, time)
}

// The ticker never waits for nothing. The preview has that rival on, with the ticker in view,
// before the play would have been over.
pub proof fn a_foreseen_rival_comes(day: Day, item: Item, start: Second) {
  require day.open.has(start) and would_meet_a_rival(day, item, start)

  spec ahead = day.player().outlook_at(start)
  claim any time in start..ahead.end_of_play(item, start) { is_beside_a_rival(day, item, time) }

  id = item.advertiser else return
  prove every time in start..day.open.end() {
    if ahead.has_rival_at(id, start, time) { is_beside_a_rival(day, item, time) }
  } by {
    comes_back(day, :main, start, time)
    comes_back(day, :sidebar, start, time)
  }
}

pub spec fn is_beside_a_rival(day: Day, item: Item, time: Second) -> Bool {
  not day.is_covered(:ticker, time)
    and (clash(item, item_at(day, :takeover, time), day.kept_apart)
      or clash(item, item_at(day, :main, time), day.kept_apart)
      or clash(item, item_at(day, :sidebar, time), day.kept_apart))
}

proof fn comes_back(day: Day, zone: Area, from: Second, back: Second) {
  require zone != :takeover and day.open.start() <= from <= back < day.open.end()

  spec paused = day.player().paused_at(zone, from)
  claim if resumes_at(day.track(:takeover), zone, paused, from, back) {
    item_at(day, zone, back) == paused
  }

  decreases back - from

  the_preview_is_the_players(day, zone, back)
  if from < back { comes_back(day, zone, from + 1, back) }
}

// With no pair kept apart, each zone plays by itself, and nothing is held back.
pub proof fn with_none_kept_apart_each_zone_plays_alone(day: Day, zone: Area) {
  require zone != :takeover and day.kept_apart.is_empty()
  claim lone_player.would_show(day.track(zone), zone, day.open, day.track(:takeover))
  claim every slot in 0..day.track(zone).items.size { day.join_count(zone, slot) == 0 }

  prove every time in day.open.start()..day.open.end() {
    lone_player.plays_alike(day.player(), zone, time)
  } by {
    plays_alone_until_blocked(day, zone, time)
  }
}

// None of the zone's items has been blocked while it was allowed, up to and including this second.
pub spec fn is_unhindered(day: Day, zone: Area, until: Second) -> Bool {
  every time in day.open.start()..=until {
    every it in day.track(zone).items {
      not (it.is_allowed_at(time) and is_blocked(day, zone, it, time))
    }
  }
}

pub proof fn plays_alone_until_blocked(day: Day, zone: Area, until: Second) {
  require zone != :takeover and day.open.has(until) and is_unhindered(day, zone, until)
  claim lone_player.plays_alike(day.player(), zone, until)

  if until > day.open.start() { plays_alone_until_blocked(day, zone, until - 1) }

  // They begin this second alike, and then choose alike.
  lone_player.begins_alike(day.player(), zone, until)
  if not day.player().is_hidden_at(zone, until) and day.player().going_on_at(zone, until) is none {
    what_bars_is_on_screen(day, zone, until)
  }

  lone_player.chooses_alike(day.player(), zone, until)
}

// Whatever a zone sees as it chooses is in the preview of that second.
pub proof fn what_bars_is_on_screen(day: Day, zone: Area, time: Second) {
  require day.open.has(time) and not day.player().is_hidden_at(zone, time)
  require zone != :takeover and day.player().going_on_at(zone, time) is none
  claim every slot, it in day.track(zone).items {
    day.player().chooser_at(zone, time).can_play(slot)
      or is_blocked(day, zone, it, time)
      or not it.is_allowed_at(time)
  }

  // It sees only items that are under way or already chosen, and nothing takes those off.
  is_shown_if_seen(day, zone, :main, time)
  is_shown_if_seen(day, zone, :sidebar, time)
  is_shown_if_seen(day, zone, :ticker, time)  // It chooses last, so it's seen only if under way.
}

proof fn is_shown_if_seen(day: Day, zone: Area, other: Area, time: Second) {
  require other != :takeover and day.open.has(time)
  claim if day.player().seen_at(zone, other, time) is some(item) {
    item_at(day, other, time) == item
  }

  the_preview_is_the_players(day, other, time)
}

spec fn item_of(plain: Player, zone: Area, place: Place?) -> Item? {
  plain.items(zone).get((try place).slot)
}

// When the ticker's play is over, if it has got to `place` by `time`.
spec fn over_at(plain: Player, place: Place?, time: Second) -> Second {
  at = place else return time
  item = plain.ticker.get(at.slot) else return time
  plain_outlook.over_at(
    plain.takeovers,
    plain.open.end(),
    item,
    item.clip.seconds_kept() - at.elapsed,
    time,
  )
}

// The ticker's item looked ahead to the end of its play as it was chosen.
proof fn never_below_a_rival(plain: Player, time: Second) {
  require time < plain.open.end()
  claim is_clear_above(plain, plain.state_at(:ticker, time).playing, time)
  claim is_clear_above(plain, plain.shown_at(:ticker, time), time)
  claim if plain.shown_at(:ticker, time) is not none {
    time < over_at(plain, plain.shown_at(:ticker, time), time)
  }

  if time > plain.open.start() { never_below_a_rival(plain, time - 1) }
}

spec fn is_clear_above(plain: Player, place: Place?, from: Second) -> Bool {
  id = item_of(plain, :ticker, place)?.advertiser else return true
  every time in from..over_at(plain, place, from) {
    not has_rival_above(plain.takeovers, id, plain.kept_apart, time)
  }
}

// Two that are under way were on together before, and otherwise one saw the other as it was chosen.
// The ticker may start a paused item's rival, but is done with it before that item resumes.
proof fn never_clash(plain: Player, first: Area, second: Area, time: Second) {
  require Int(first) < Int(second) and second != :takeover and time < plain.open.end()

  spec held = item_of(plain, first, plain.state_at(first, time).playing)
  spec place = plain.state_at(second, time).playing
  claim if clash(held, item_of(plain, second, place), plain.kept_apart) {
    second == :ticker
      and plain.is_hidden_at(first, time - 1)
      and every back in time..over_at(plain, place, time) {
        not resumes_at(plain.takeovers, first, held, time, back)
      }
  }

  claim not clash(
    item_of(plain, first, plain.shown_at(first, time)),
    item_of(plain, second, plain.shown_at(second, time)),
    plain.kept_apart,
  )

  if time > plain.open.start() { never_clash(plain, first, second, time - 1) }
}
