// A day has too many showings to draw, so its overview stacks up each item's share of the time.
import ./clock { Hours }
import ./track { Track }

// Between `from` and `to`, an item is on for `seconds`, and those before it in the playlist are on
// for `above`.
pub data Share { slot: Size, from: Int, to: Int, above: Int, seconds: Int }

pub fn shares(track: Track, open: Hours) -> List<Share> {
  step = round_step(open, 72)
  var found = List<Share>()
  for from in open.start()..open.end() by step {
    to = min(from + step, open.end())
    var totals = List.filled(track.items.size, 0)
    for it in track.during(from, to) { totals[it.slot] += min(it.end, to) - max(it.start, from) }

    var above = 0
    for slot, seconds in totals {
      if seconds > 0 { found.push(Share { slot, from, to, above, seconds }) }
      above += seconds
    }
  }

  found
}

// The round times to label along the day.
pub fn ticks(open: Hours) -> List<Int> {
  step = round_step(open, 12)
  first = open.start().ceil_div(step)
  List.filled_by(open.end().ceil_div(step) - first, index => (first + index) * step)
}

// The shortest round number of seconds that cuts the hours into at most this many parts.
fn round_step(open: Hours, parts: Int) -> Int {
  minutes = [1, 2, 5, 10, 15, 30, 60].first_where(it => it * parts >= open.to - open.from)
  (minutes else 120) * 60
}
