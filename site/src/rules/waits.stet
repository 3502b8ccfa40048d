// How long an item goes unplayed once it has been held back.
import ./clock { Second }
import ./day { Day }
import ./item { Area }
import ./track { Track }

pub data Wait { start: Second, end: Second }

pub fn Wait.seconds(self) -> Int { @end - @start }

// The item's longest wait, or the earliest of equals, if that lasts 15 minutes or more.
pub fn long_wait(day: Day, zone: Area, slot: Size) -> Wait? {
  var longest: Wait? = none, end: Second = 0
  for start in day.held_back_at(zone, slot) {
    // After a restart, an item can join the line again during the same wait.
    if start < end { continue }
    end = end_of_wait(day.track(zone), slot, start, day.open.end())
    if end - start >= 15 * 60 and end - start > (longest?.seconds() else 0) {
      longest = Wait { start, end }
    }
  }

  longest
}

// Goes a minute at a time, since hours only begin and end on the minute.
fn end_of_wait(track: Track, slot: Size, start: Second, closing: Second) -> Second {
  var time = start
  while time < closing and track.items[slot].is_allowed_at(time) {
    until = min((time / 60 + 1) * 60, closing)
    for showing in track.during(time, until) {
      if showing.slot == slot and showing.played == 0 and showing.start >= time {
        return showing.start
      }
    }

    time = until
  }

  time
}
