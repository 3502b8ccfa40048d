// A model of all three zones side by side, where items wait for rivals who are kept apart.
import ../clock { Hours }
import ../item { Area, Item }
import ../track { Frame }
import ./basics { is_under, items_in, may_start, next_frame }
import ./takeover_queue

pub data TimedWait { slot: Size, start: Int, seconds: Int }

// One second of a zone.
pub data Tick { is_hidden: Bool, frame: Frame? }

pub data Zone {
  items: List<Item>,

  // How it stands.
  turn: Int = 0,
  playing: Frame? = none,
  line: List<Size> = [],
  is_hidden: Bool = false,
  waiting_since: Map<Size, Int> = Map(),

  // What it has done so far.
  joins: List<Size> = [],  // An item's slot is here once for each time that it joined the line.
  waits: List<TimedWait> = [],
  seconds_blank_for_rivals: Int = 0,
}

// A zone's every second, and the zone as it is when the screen turns off.
pub data Played { ticks: List<Tick>, zone: Zone }

// Returns the main panel's day, the sidebar's and the ticker's.
pub fn play(items: [Item], open: Hours, kept_apart: [(Int, Int)]) -> List<Played> {
  above = items_in(items, :takeover)
  covers = takeover_queue.play(above, open).frames
  var zones = item.zones.map(area => Zone { items: items_in(items, area) })
  var ticks = item.zones.map(_ => List<Tick>())
  for tick, cover in covers {
    time = open.start() + tick
    for index, area in item.zones { zones[index].begin_second(time, cover, above, area) }
    for index, area in item.zones {
      if zones[index].is_hidden or zones[index].playing is not none { continue }
      before = copy zones
      zones[index].choose(time, it => {
        met = if area == :ticker {
          would_meet(it, before, covers[tick..], above, time)
        } else {
          on_screen(before)
        }

        met.any(other => clash(it, other, kept_apart))
      })
    }

    for index, edit zone in zones {
      frame = if zone.is_hidden { none } else { zone.playing }
      ticks[index].push(Tick { is_hidden: zone.is_hidden, frame })
      zone.end_waits(time)
      zone.advance()
    }
  }

  for edit zone in zones {
    for slot in 0..zone.items.size { zone.end_wait(slot, open.end()) }
  }

  List.filled_by(zones.size, index => Played { ticks: ticks[index], zone: zones[index] })
}

fn Zone.begin_second(edit self, time: Int, cover: Frame?, above: [Item], area: Area) {
  was_hidden = replace(edit @is_hidden, is_under(cover, above, area))
  if cover is some(frame) and @is_hidden {
    if above[frame.slot].takeover.restarts.has(area) {
      self = Zone { ..self, turn: 0, playing: none, line: [] }
    }
  } else if was_hidden and @playing is some(frame) and not may_start(@items[frame.slot], time) {
    @playing = none
  }
}

fn Zone.advance(edit self) {
  if @playing is some(frame) and not @is_hidden { @playing = next_frame(@items, frame) }
}

fn Zone.choose(edit self, time: Int, is_blocked: fn(Item) -> Bool) {
  round = List
    .filled_by(@items.size, step => Size((@turn + step) % @items.size))
    .filter(slot => may_start(@items[slot], time))
  @line.retain(slot => round.has(slot))
  if copy @line.first_where(slot => not is_blocked(@items[slot])) is some(slot) {
    @line.retain(other => other != slot)
    @playing = Frame { slot, elapsed: 0 }
    if round[0] == slot { @turn = slot + 1 }
    return
  }

  for slot in round {
    if not is_blocked(@items[slot]) {
      @playing = Frame { slot, elapsed: 0 }
      @turn = slot + 1
      return
    }

    if not @line.has(slot) {
      @line.push(slot)
      @joins.push(slot)
      if not @waiting_since.has(slot) { @waiting_since[slot] = time }
    }
  }

  if not round.is_empty() { @seconds_blank_for_rivals += 1 }
}

fn Zone.end_wait(edit self, slot: Size, time: Int) {
  if @waiting_since.swap_remove(slot) is some(since) {
    @waits.push(TimedWait { slot, start: since, seconds: time - since })
  }
}

fn Zone.end_waits(edit self, time: Int) {
  for slot in @waiting_since.keys() {
    if @playing == Frame { slot, elapsed: 0 } or not may_start(@items[slot], time) {
      @end_wait(slot, time)
    }
  }
}

fn clash(one: Item, other: Item, pairs: [(Int, Int)]) -> Bool {
  pairs.any(
    ((a, b)) => (one.advertiser == a and other.advertiser == b)
      or (one.advertiser == b and other.advertiser == a)
  )
}

fn on_screen(zones: [Zone]) -> List<Item> {
  zones.filter(it => not it.is_hidden).filter_map(it => it.items[(try it.playing).slot])
}

// Tries a play in the ticker, beside what the other zones have under way, to see who it would meet.
fn would_meet(
  tried: Item,
  zones: [Zone],
  frames: [Frame?],
  above: [Item],
  start: Int,
) -> List<Item> {
  var trial: List<Zone> = [
    zones[0],
    zones[1],
    Zone { items: [tried], playing: Frame { slot: 0, elapsed: 0 } },
  ]
  var met = List<Item>()
  for tick, cover in frames {
    for index, area in item.zones { trial[index].begin_second(start + tick, cover, above, area) }
    if trial[2].playing is none { break }
    if not trial[2].is_hidden {
      met.append(on_screen(trial[..2]))
      if cover is some(frame) { met.push(above[frame.slot]) }
    }

    for edit it in trial { it.advance() }
  }

  met
}
