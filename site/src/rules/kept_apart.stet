// What keeping rivals apart promises, as someone who watches the preview would put it. These would
// be refused if the loops and the plain player shared a mistake. Nothing here runs.
import ./clock { Second }
import ./day { Day, the_preview_is_the_players }
import ./item { Area, Item }
import ./lone_player
import ./plan { Plan }
import ./player { Place, Player }

pub spec fn item_at(day: Day, zone: Area, time: Second) -> Item? {
  day.track(zone).items.get((try day.frame_at(zone, time)).slot)
}

pub spec fn clash(one: Item?, other: Item?, kept_apart: [(Int, Int)]) -> Bool {
  one?.advertiser is some(a)
    and other?.advertiser is some(b)
    and a != b
    and any pair in kept_apart {
      (pair.0 == a and pair.1 == b) or (pair.0 == b and pair.1 == a)
    }
}

// Another zone shows an advertiser that this item's is kept apart from.
pub spec fn is_blocked(day: Day, zone: Area, item: Item, time: Second) -> Bool {
  (zone != :main and clash(item, item_at(day, :main, time), day.kept_apart))
    or (zone != :sidebar and clash(item, item_at(day, :sidebar, time), day.kept_apart))
    or (zone != :ticker and clash(item, item_at(day, :ticker, time), day.kept_apart))
}

pub proof fn they_never_share_the_screen(
  plan: Plan,
  day: Day,
  first: Area,
  second: Area,
  time: Second,
) {
  require day.kept_apart == plan.kept_apart
  claim if item_at(day, first, time)?.advertiser is some(one)
      and item_at(day, second, time)?.advertiser is some(other) {
    not plan.are_kept_apart(one, other)
  }

  if first == :takeover or second == :takeover or not day.open.has(time) { return }
  the_preview_is_the_players(day, first, time)
  the_preview_is_the_players(day, second, time)
  if Int(first) < Int(second) { never_clash(day.player(), first, second, time) }
  if Int(second) < Int(first) { never_clash(day.player(), second, first, time) }
}

// A zone is never blank while one of its items is allowed and not blocked.
pub proof fn a_blank_zone_has_nothing_to_play(day: Day, zone: Area, time: Second) {
  require zone != :takeover and day.open.has(time)
  require day.frame_at(:takeover, time) is none and day.frame_at(zone, time) is none
  claim every it in day.track(zone).items {
    is_blocked(day, zone, it, time) or not it.is_allowed_at(time)
  }

  the_preview_is_the_players(day, zone, time)
  what_bars_is_on_screen(day, zone, time)
}

// With no pair kept apart, each zone plays by itself, and nothing is held back.
pub proof fn with_none_kept_apart_nothing_changes(day: Day, zone: Area) {
  require zone != :takeover and day.kept_apart.is_empty()
  claim lone_player.would_show(day.track(zone), zone, day.open, day.track(:takeover))
  claim every slot in 0..day.track(zone).items.size { day.times_joined(zone, slot) == 0 }

  prove every time in day.open.start()..day.open.end() {
    lone_player.plays_alike(day.player(), zone, time)
  } by {
    plays_alone_until_blocked(day, zone, time)
  }
}

// None of the zone's items has been blocked while it was allowed, up to and including this second.
pub spec fn is_unhindered(day: Day, zone: Area, until: Second) -> Bool {
  every time in day.open.start()..=until {
    every it in day.track(zone).items {
      not (it.is_allowed_at(time) and is_blocked(day, zone, it, time))
    }
  }
}

pub proof fn plays_alone_until_blocked(day: Day, zone: Area, until: Second) {
  require zone != :takeover and day.open.has(until) and is_unhindered(day, zone, until)
  claim lone_player.plays_alike(day.player(), zone, until)

  if until > day.open.start() { plays_alone_until_blocked(day, zone, until - 1) }
  lone_player.begins_alike(day.player(), zone, until)
  if not day.track(:takeover).is_on(until) and day.player().going_on_at(zone, until) is none {
    what_bars_is_on_screen(day, zone, until)
  }

  lone_player.chooses_alike(day.player(), zone, until)
}

// Whatever a zone sees as it chooses is in the preview of that second.
pub proof fn what_bars_is_on_screen(day: Day, zone: Area, time: Second) {
  require day.open.has(time) and not day.track(:takeover).is_on(time)
  require zone != :takeover and day.player().going_on_at(zone, time) is none
  claim every slot, it in day.track(zone).items {
    day.player().chooser_at(zone, time).can_play(slot)
      or is_blocked(day, zone, it, time)
      or not it.is_allowed_at(time)
  }

  // It sees only items that are under way or already chosen, and nothing takes those off.
  is_shown_if_seen(day, zone, :main, time)
  is_shown_if_seen(day, zone, :sidebar, time)
  is_shown_if_seen(day, zone, :ticker, time)
}

proof fn is_shown_if_seen(day: Day, zone: Area, other: Area, time: Second) {
  require other != :takeover and day.open.has(time) and not day.track(:takeover).is_on(time)
  claim if day.player().seen_at(zone, other, time) is some(item) {
    item_at(day, other, time) == item
  }

  the_preview_is_the_players(day, other, time)
}

spec fn item_of(plain: Player, zone: Area, place: Place?) -> Item? {
  plain.items(zone).get((try place).slot)
}

// Two that are under way were on together before, and otherwise one saw the other as it was chosen.
proof fn never_clash(plain: Player, first: Area, second: Area, time: Second) {
  require Int(first) < Int(second) and second != :takeover
  claim not clash(
    item_of(plain, first, plain.state_at(first, time).playing),
    item_of(plain, second, plain.state_at(second, time).playing),
    plain.kept_apart,
  )
  claim not clash(
    item_of(plain, first, plain.chosen_at(first, time).playing),
    item_of(plain, second, plain.chosen_at(second, time).playing),
    plain.kept_apart,
  )

  if time > plain.open.start() { never_clash(plain, first, second, time - 1) }
}
