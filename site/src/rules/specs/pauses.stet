// What a takeover does to the zones beneath it, as someone who watches the preview would put it.
// These would be refused if the loop and the plain player shared a mistake. Nothing here runs.
import ../clock { Second }
import ../day { Day, the_preview_is_the_players }
import ../item { Area, Item }
import ../track { Frame }
import ./kept_apart { is_blocked, is_unhindered }
import ./player { Chooser }

// The takeover that's on is set to pause this zone.
pub spec fn is_paused(day: Day, zone: Area, time: Second) -> Bool {
  day.is_covered(zone, time)
    and day.frame_at(:takeover, time) is some(frame)
    and not day.track(:takeover).items[frame.slot].takeover.restarts.has(zone)
}

// One or more takeovers hide the zone from `stop`, and it's back at `back`, perhaps below another.
pub spec fn is_break(day: Day, zone: Area, stop: Second, back: Second) -> Bool {
  day.open.start() <= stop < back < day.open.end()
    and not day.is_covered(zone, back)
    and every time in stop..back { day.is_covered(zone, time) }
}

// A paused item goes on from the second where it stopped. If it had just finished, or its hours
// have ended, the zone moves on to the start of another. That's the next one that's allowed, unless
// the zone has had an item blocked.
pub proof fn a_paused_zone_goes_on(day: Day, zone: Area, stop: Second, back: Second, last: Frame) {
  require zone != :takeover and is_break(day, zone, stop, back) and stop > day.open.start()
  require every time in stop..back { is_paused(day, zone, time) }
  require day.frame_at(zone, stop - 1) == last

  spec item = day.track(zone).items[last.slot]
  claim if last.elapsed + 1 < item.clip.seconds_kept() and item.is_allowed_at(back) {
    day.frame_at(zone, back) == Frame { slot: last.slot, elapsed: last.elapsed + 1 }
  } else if not is_unhindered(day, zone, back) {
    if day.frame_at(zone, back) is some(frame) { frame.elapsed == 0 }
  } else if player.first_allowed(day.track(zone).items, last.slot + 1, back) is some(next) {
    day.frame_at(zone, back) is some(frame) and frame.slot == next and frame.elapsed == 0
  } else {
    day.frame_at(zone, back) is none
  }

  the_preview_is_the_players(day, zone, stop - 1)
  the_preview_is_the_players(day, zone, back)
  place_after_a_break(day, zone, stop, back)
  the_player_sees_the_takeover(day, zone, stop - 1)
  the_player_sees_the_takeover(day, zone, back - 1)
  the_player_sees_the_takeover(day, zone, back)
  if is_unhindered(day, zone, back) {
    kept_apart.plays_alone_until_blocked(day, zone, stop - 1)
    kept_apart.plays_alone_until_blocked(day, zone, back)
  }
}

// If any of the takeovers restarts it, a zone begins again with its first item that's allowed,
// passing over just those that are blocked.
pub proof fn a_restarted_zone_goes_to_the_top(day: Day, zone: Area, stop: Second, back: Second) {
  require zone != :takeover and is_break(day, zone, stop, back)
  require any time in stop..back { not is_paused(day, zone, time) }

  spec items = day.track(zone).items
  claim if day.frame_at(zone, back) is some(frame) {
    frame.elapsed == 0 and items[frame.slot].is_allowed_at(back)
  }

  claim every slot, it in items {
    if it.is_allowed_at(back) and not is_blocked(day, zone, it, back) {
      day.frame_at(zone, back) is some(frame) and frame.slot <= slot
    }
  }

  the_preview_is_the_players(day, zone, back)
  place_after_a_break(day, zone, stop, back)
  the_player_sees_the_takeover(day, zone, back)
  kept_apart.what_bars_is_on_screen(day, zone, back)
  chooses_from_the_top(day.player().chooser_at(zone, back))
}

proof fn chooses_from_the_top(chooser: Chooser) {
  claim chooser.choose(player.at_the_top().queue).slot
    == chooser.first_to_play(0, chooser.items.size)
}

// While its zone is in view, nothing breaks into a play: not a takeover above it, and not a rival.
pub proof fn a_play_in_view_runs_on(day: Day, zone: Area, time: Second, last: Frame) {
  require zone != :takeover and day.open.start() < time < day.open.end()
  require day.frame_at(zone, time - 1) == last and not day.is_covered(zone, time)
  require last.elapsed + 1 < day.track(zone).items[last.slot].clip.seconds_kept()
  claim day.frame_at(zone, time) == Frame { slot: last.slot, elapsed: last.elapsed + 1 }

  the_preview_is_the_players(day, zone, time - 1)
  the_preview_is_the_players(day, zone, time)
  the_player_sees_the_takeover(day, zone, time)
}

// With no takeover set to keep the ticker playing, each one hides every zone, and restarts those on
// its list. And no item waits for a rival who isn't on yet.
pub proof fn with_no_ticker_kept_takeovers_fill_the_screen(
  day: Day,
  zone: Area,
  item: Item,
  time: Second,
) {
  require every it in day.track(:takeover).items { not it.takeover.keeps_ticker }
  claim day.is_covered(zone, time) == (day.frame_at(:takeover, time) is not none)
  claim day.player().is_restarted_at(zone, time)
    == (kept_apart.item_at(day, :takeover, time) is some(it) and it.takeover.restarts.has(zone))
  claim not kept_apart.would_meet_a_rival(day, item, time)
}

// No item is joined partway. The second before it was seen, with nothing but a pause since.
pub proof fn a_resumed_play_has_an_earlier_part(day: Day, zone: Area, time: Second, frame: Frame) {
  require zone != :takeover and day.open.has(time)
  require day.frame_at(zone, time) == frame and frame.elapsed > 0
  claim any stop in day.open.start() + 1..=time {
    day.frame_at(zone, stop - 1) == Frame { slot: frame.slot, elapsed: frame.elapsed - 1 }
      and every since in stop..time { is_paused(day, zone, since) }
  }

  the_preview_is_the_players(day, zone, time)
  began = pause_began(day, zone, time)
  place_after_a_break(day, zone, began, time)
  the_player_sees_the_takeover(day, zone, began - 1)
}

spec fn pause_began(day: Day, zone: Area, time: Second) -> Second {
  require day.open.start() <= time
  decreases time
  claim day.open.start() <= result <= time
  claim every since in result..time { is_paused(day, zone, since) }
  claim result == day.open.start() or not is_paused(day, zone, result - 1)

  if time == day.open.start() or not is_paused(day, zone, time - 1) { return time }
  pause_began(day, zone, time - 1)
}

proof fn the_player_sees_the_takeover(day: Day, zone: Area, time: Second) {
  claim day.player().is_hidden_at(zone, time) == day.is_covered(zone, time)
  claim day.player().is_restarted_at(zone, time)
    == (day.is_covered(zone, time) and not is_paused(day, zone, time))
}

// A pause keeps the zone's place and its waiting line, and a restart forgets both.
pub proof fn place_after_a_break(day: Day, zone: Area, stop: Second, back: Second) {
  require day.open.start() <= stop <= back
    and every time in stop..back { day.is_covered(zone, time) }
  claim day.player().state_at(zone, back)
    == if every time in stop..back { is_paused(day, zone, time) } {
      day.player().state_at(zone, stop)
    } else {
      player.at_the_top()
    }

  if back > stop {
    place_after_a_break(day, zone, stop, back - 1)
    the_player_sees_the_takeover(day, zone, back - 1)
  }
}
