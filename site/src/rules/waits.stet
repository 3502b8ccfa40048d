// How long an item goes unplayed once it has been held back.
import ./clock { Second }
import ./day { Day }
import ./item { Area }
import ./track { Frame, Track }

pub data Wait { start: Second, end: Second }

pub fn Wait.seconds(self) -> Int { @end - @start }

// The screen is off, or the item is outside its hours, or the preview shows it starting.
pub spec fn ends_a_wait(track: Track, slot: Size, closing: Second, time: Int) -> Bool {
  time >= closing
    or not track.items[slot].is_allowed_at(time)
    or track.frame_at(time) == Frame { slot, elapsed: 0 }
}

// `end` is the first second from `start` on that ends a wait.
pub spec fn lasts(track: Track, slot: Size, closing: Second, start: Int, end: Int) -> Bool {
  start <= end
    and ends_a_wait(track, slot, closing, end)
    and every time in start..end { not ends_a_wait(track, slot, closing, time) }
}

// An item that joins again after a restart has a second wait by this, but it's a part of the first,
// and so is never the longest.
pub spec fn is_wait(day: Day, zone: Area, slot: Size, start: Int, end: Int) -> Bool {
  day.open.has(start)
    and day.player().joins_line_at(zone, slot, start)
    and lasts(day.track(zone), slot, day.open.end(), start, end)
}

// The wait from `start` to `end` is under 15 minutes, or else `chosen` is longer, or as long and no
// later.
pub spec fn is_outdone(start: Int, end: Int, chosen: Wait?) -> Bool {
  end - start < 900
    or (chosen is some(it)
      and (it.end - it.start > end - start
        or (it.end - it.start == end - start and it.start <= start)))
}

// The item's longest wait, or the earliest of equals, if that lasts 15 minutes or more.
pub fn long_wait(day: Day, zone: Area, slot: Size) -> Wait? {
  require zone != :takeover and slot < day.track(zone).items.size
  claim if result is some(it) {
    is_wait(day, zone, slot, it.start, it.end) and it.end - it.start >= 900
  }

  claim every from: Int {
    every to: Int {
      if is_wait(day, zone, slot, from, to) { is_outdone(from, to, result) }
    }
  }

  joins = day.join_times(zone, slot)

  // The joins are picked from a list that has every second of the day.
  prove every time in day.open.start()..day.open.end() {
    range_list(day.open.start(), day.open.end())[time - day.open.start()] == time
  }

  longest_of(joins, day.track(zone), slot, day.open.end())
}

fn longest_of(joins: [Int], track: Track, slot: Size, closing: Second) -> Wait? {
  proved require slot < track.items.size and every it in joins { 0 <= it < closing }
  proved require every later in 0..joins.size {
    every earlier in 0..later { joins[earlier] < joins[later] }
  }

  claim if result is some(it) {
    joins.has(it.start)
      and lasts(track, slot, closing, it.start, it.end)
      and it.end - it.start >= 900
  }

  claim every from in joins {
    every to: Int {
      if lasts(track, slot, closing, from, to) { is_outdone(from, to, result) }
    }
  }

  var longest: Wait? = none, latest = Wait { start: 0, end: 0 }
  for index, start in joins {
    invariant if longest is some(it) {
      joins[..index].has(it.start)
        and lasts(track, slot, closing, it.start, it.end)
        and it.end - it.start >= 900
    }

    // No wait so far beats the one that's kept.
    invariant every from in joins[..index] {
      every to: Int {
        if lasts(track, slot, closing, from, to) { is_outdone(from, to, longest) }
      }
    }

    invariant latest.end == 0
      or (joins[..index].has(latest.start)
        and lasts(track, slot, closing, latest.start, latest.end))

    // After a restart, an item can join the line again during the same wait.
    if start < latest.end { continue }
    latest = Wait { start, end: end_of_wait(track, slot, start, closing) }
    if latest.seconds() >= 15 * 60 and latest.seconds() > (longest?.seconds() else 0) {
      longest = latest
    }
  }

  longest
}

// Goes a minute at a time, since hours only begin and end on the minute.
fn end_of_wait(track: Track, slot: Size, start: Second, closing: Second) -> Second {
  claim lasts(track, slot, closing, start, result)

  var time = start
  while time < closing and track.items[slot].is_allowed_at(time) {
    invariant start <= time
      and every it in start..time { not ends_a_wait(track, slot, closing, it) }

    until = min((time / 60 + 1) * 60, closing)
    for showing in track.during(time, until) {
      if showing.slot == slot and showing.played == 0 and showing.start >= time {
        return showing.start
      }
    }

    time = until
  }

  time
}
