// The proof that the report's counts are the ones you'd get by watching every second of the
// preview. Nothing here runs.
import ../clock { seconds_a_day }
import ../track { Showing, Track }

pub spec fn shows(track: Track, time: Int, slot: Size, elapsed: Int) -> Bool {
  0 <= time <= seconds_a_day
    and track.frame_at(time) is some(frame)
    and frame.slot == slot
    and frame.elapsed == elapsed
}

// From `start`, the preview shows each second of the item in turn, with nothing in between.
pub spec fn plays_through(track: Track, slot: Size, start: Int) -> Bool {
  item = track.items.get(slot) else return false
  every time in start..start + item.clip.seconds_kept() { shows(track, time, slot, time - start) }
}

// The preview shows the item's first second at `start`, but doesn't go straight on to its end.
pub spec fn breaks_off(track: Track, slot: Size, start: Int) -> Bool {
  shows(track, start, slot, 0) and not plays_through(track, slot, start)
}

pub spec fn complete_plays_seen(track: Track, slot: Size) -> Int {
  range_list(0, seconds_a_day).count(time => plays_through(track, slot, time))
}

pub spec fn interrupted_plays_seen(track: Track, slot: Size) -> Int {
  range_list(0, seconds_a_day).count(time => breaks_off(track, slot, time))
}

pub proof fn counts_match_the_preview(track: Track, slot: Size) {
  require slot < track.items.size
  claim track.complete_plays(slot) == complete_plays_seen(track, slot)
  claim track.interrupted_plays(slot) == interrupted_plays_seen(track, slot)

  prove every showing in track.showings { is_judged_as_seen(track, slot, showing) } by {
    judged_as_seen(track, slot, showing)
  }

  count_by_starts(
    track.showings,
    seconds_a_day,
    it => it.slot == slot and track.is_complete(it),
    time => plays_through(track, slot, time),
  )
  count_by_starts(
    track.showings,
    seconds_a_day,
    it => it.slot == slot and it.played == 0 and not track.is_complete(it),
    time => breaks_off(track, slot, time),
  )
}

spec fn is_judged_as_seen(track: Track, slot: Size, showing: Showing) -> Bool {
  require slot < track.items.size and showing.slot < track.items.size

  shows(track, showing.start, slot, 0) == (showing.slot == slot and showing.played == 0)
    and plays_through(track, slot, showing.start)
      == (showing.slot == slot and track.is_complete(showing))
}

proof fn judged_as_seen(track: Track, slot: Size, showing: Showing) {
  require slot < track.items.size and track.showings.has(showing)
  claim is_judged_as_seen(track, slot, showing)

  // An item only resumes after a break, so no later showing can carry this one straight on.
  prove not shows(track, showing.end, slot, showing.seconds())
}

// Counting showings is the same as counting the seconds at which they start.
proof fn count_by_starts(
  showings: [Showing],
  until: Size,
  counts: fn(Showing) -> Bool,
  is_seen: fn(Int) -> Bool,
) {
  require every later in 0..showings.size {
    every earlier in 0..later { showings[earlier].start < showings[later].start }
  }

  require every showing in showings {
    showing.start < until and counts(showing) == is_seen(showing.start)
  }

  require every time in 0..until {
    if is_seen(time) {
      any showing in showings { showing.start == time }
    }
  }

  claim showings.count(counts) == range_list(0, until).count(is_seen)

  if until == 0 { return }
  if showings.last() is some(last) and last.start == until - 1 {
    earlier = showings[..showings.size - 1]
    count_by_starts(earlier, until - 1, counts, is_seen)
  } else {
    count_by_starts(showings, until - 1, counts, is_seen)
  }
}
