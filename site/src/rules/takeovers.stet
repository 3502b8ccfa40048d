// When the takeovers fill the screen. They don't depend on the zones, so they're placed first.
import ./clock { Hours }
import ./item { Item }
import ./track { Showing, Track }

// A takeover is due when its hours begin, and then at each repeat until they end.
fn is_due(item: Item, minute: Int, open: Hours) -> Bool {
  item.hours.any(hours => {
    if not hours.from <= minute < hours.to { return false }

    // One that doesn't repeat has only one chance, so it waits for the screen to come on.
    repeat = item.takeover.repeat else return minute == max(hours.from, open.from)
    (minute - hours.from) % repeat == 0
  })
}

pub fn times_due(item: Item, open: Hours) -> Int {
  var count = 0
  for minute in open.from..open.to {
    if is_due(item, minute, open) { count += 1 }
  }

  count
}

// A takeover that's due while another is on waits its turn, and is missed if its hours end first.
// Those that are due together go in the order of the list.
pub fn schedule(items: List<Item>, open: Hours) -> Track {
  claim result.items == items
  claim result.lies_within(open.start(), open.end())

  var track = Track(items), free_at = open.start()
  for minute in open.from..open.to {
    invariant track.lies_within(open.start(), free_at) and free_at <= open.end()

    for slot, item in items {
      start = max(minute * 60, free_at)
      if is_due(item, minute, open) and start < open.end() and item.is_allowed_at(start) {
        free_at = min(start + item.duration(), open.end())
        track.add(Showing { slot, start, end: free_at })
      }
    }
  }

  track
}
