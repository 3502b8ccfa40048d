// Finds the items that share the screen, and which of those are rivals.
import ./clock { Second }
import ./day { Day }
import ./item { Area, Item }
import ./plan { Plan }
import ./track { Showing, Track }

// An item, by its area and its place in that area's playlist.
pub data Side { area: Area, slot: Size }

// The time for which two showings are on the screen together.
pub data Overlap { first: Side, second: Side, start: Second, end: Second }

pub fn Overlap.covers(self, time: Int) -> Bool { @start <= time < @end }
pub fn Overlap.seconds(self) -> Int { @end - @start }

pub fn Side.item(self, day: Day) -> read Item { day.track(@area).items[@slot] }

fn overlap_of(first: Area, one: Showing, second: Area, other: Showing) -> Overlap {
  Overlap {
    first: Side { area: first, slot: one.slot },
    second: Side { area: second, slot: other.slot },
    start: max(one.start, other.start),
    end: min(one.end, other.end),
  }
}

pub spec fn shows(day: Day, side: Side, time: Second) -> Bool {
  day.frame_at(side.area, time) is some(frame) and frame.slot == side.slot
}

// The preview shows both items for every second of the overlap.
spec fn is_real(overlap: Overlap, day: Day) -> Bool {
  overlap.start < overlap.end and every time in overlap.start..overlap.end {
    shows(day, overlap.first, time) and shows(day, overlap.second, time)
  }
}

// Walks down two areas' tracks together, and always moves on in the one that ends sooner.
fn between(day: Day, first: Area, second: Area) -> List<Overlap> {
  claim every overlap in result { is_real(overlap, day) }
  claim every one in day.track(first).showings {
    every other in day.track(second).showings {
      if one.start < other.end and other.start < one.end {
        result.has(overlap_of(first, one, second, other))
      }
    }
  }

  ones = day.track(first).showings
  others = day.track(second).showings
  var found = List<Overlap>(), i = 0, j = 0
  while i < ones.size and j < others.size {
    invariant every overlap in found { is_real(overlap, day) }
    invariant every a, one in ones {
      every b, other in others {
        if (a < i or b < j) and one.start < other.end and other.start < one.end {
          found.has(overlap_of(first, one, second, other))
        }
      }
    }

    overlap = overlap_of(first, ones[i], second, others[j])
    if overlap.start < overlap.end { found.push(overlap) }
    if ones[i].end <= others[j].end { i += 1 } else { j += 1 }
  }

  found
}

// The ticker is the only zone that can be on with a takeover.
pub fn all(day: Day) -> List<Overlap> {
  between(day, :main, :sidebar)
    + between(day, :main, :ticker)
    + between(day, :sidebar, :ticker)
    + between(day, :ticker, :takeover)
}

pub fn are_rivals(first: Side, second: Side, day: Day, plan: Plan) -> Bool {
  day.track(first.area).items.get(first.slot) is some(one)
    and day.track(second.area).items.get(second.slot) is some(other)
    and plan.are_rival_items(one, other)
}

pub spec fn are_declared_rivals(first: Side, second: Side, day: Day, plan: Plan) -> Bool {
  one = day.track(first.area).items.get(first.slot)?.advertiser else return false
  other = day.track(second.area).items.get(second.slot)?.advertiser else return false
  plan.are_rivals(one, other)
}

pub fn of_rivals(day: Day, plan: Plan) -> List<Overlap> {
  claim every it in all(day) {
    if are_declared_rivals(it.first, it.second, day, plan) { result.has(it) }
  }

  // There are no false alarms.
  claim every it in result {
    is_real(it, day) and are_declared_rivals(it.first, it.second, day, plan)
  }

  claim every index in 1..result.size { result[index - 1].start <= result[index].start }

  var found = all(day).filter(it => are_rivals(it.first, it.second, day, plan))
  found.sort_by(it => it.start)
  found
}

// Whenever the preview has rivals in two areas, the list has that pair at that time.
pub proof fn every_rival_overlap_is_listed(
  day: Day,
  plan: Plan,
  first: Side,
  second: Side,
  time: Second,
) {
  require Int(first.area) < Int(second.area)
  require shows(day, first, time) and shows(day, second, time)
  require are_declared_rivals(first, second, day, plan)
  claim any it in of_rivals(day, plan) {
    it.first == first and it.second == second and it.start <= time < it.end
  }

  one = day.track(first.area).showing_at(time) else return
  other = day.track(second.area).showing_at(time) else return
  prove all(day).has(overlap_of(first.area, one, second.area, other))
}

// How long the screen has any of these overlaps on it. They have to be in order of their starts.
pub fn total_seconds(overlaps: [Overlap]) -> Int {
  var total = 0, counted_to = 0
  for overlap in overlaps {
    total += max(0, overlap.end - max(overlap.start, counted_to))
    counted_to = max(counted_to, overlap.end)
  }

  total
}

// All the overlaps of two items, from the start of their first to the end of their last.
pub data Pair {
  first: Side,
  second: Side,
  start: Second,
  end: Second,
  count: Int = 0,
  seconds: Int = 0,
}

pub fn by_pair(overlaps: [Overlap]) -> List<Pair> {
  var pairs = Map<(Side, Side), Pair>()
  for it in overlaps {
    fresh = Pair { first: it.first, second: it.second, start: it.start, end: it.end }
    edit pair = pairs.get_or_insert((it.first, it.second), fresh)
    pair.end = it.end
    pair.count += 1
    pair.seconds += it.seconds()
  }

  pairs.values()
}
