// The plain player: what the zones should show, said one second at a time. loops.stet and
// cursor.stet are proved to show just this, and share none of it. Nothing here runs.
import ../clock { Hours, Second }
import ../covers
import ../item { Area, Item }
import ../track { Track }
import ./plain_outlook { PlainOutlook }

// The first item from `slot` on that's allowed, or else the first from the top.
pub spec fn first_allowed(items: [Item], slot: Int, time: Second) -> Int? {
  if 0 <= slot < items.size
      and items[slot..].find_where(it => it.is_allowed_at(time)) is some(passed) {
    return slot + passed
  }

  some(try items.find_where(it => it.is_allowed_at(time)))
}

// Where a zone's loop has got to, and its waiting line.
pub spec data Queue { next: Int, line: [Int] }

// The item that starts, if any does, and how that leaves the loop and the line.
pub spec data Choice { slot: Int?, queue: Queue }

// A zone that needs an item, the item that it sees in each zone, and what's to come.
pub spec data Chooser {
  zone: Area,
  items: [Item],
  time: Second,
  kept_apart: [(Int, Int)],
  main: Item?,
  sidebar: Item?,
  ticker: Item?,
  outlook: PlainOutlook,
}

pub spec fn is_kept_from(id: Int, shown: Item?, kept_apart: [(Int, Int)]) -> Bool {
  shown?.advertiser is some(other) and id != other and any pair in kept_apart {
    (pair.0 == id and pair.1 == other) or (pair.0 == other and pair.1 == id)
  }
}

pub spec fn Chooser.bars(self, id: Int) -> Bool {
  is_kept_from(id, @main, @kept_apart)
    or is_kept_from(id, @sidebar, @kept_apart)
    or is_kept_from(id, @ticker, @kept_apart)
}

pub spec fn Chooser.is_allowed(self, slot: Int) -> Bool {
  0 <= slot < @items.size and @items[slot].is_allowed_at(@time)
}

pub spec fn Chooser.foresees_a_rival(self, item: Item) -> Bool {
  @zone == :ticker and @outlook.would_meet_a_rival(item, @time)
}

// The item is allowed, and isn't blocked.
pub spec fn Chooser.can_play(self, slot: Int) -> Bool {
  @is_allowed(slot)
    and not (@items[slot].advertiser is some(id) and @bars(id))
    and not @foresees_a_rival(@items[slot])
}

pub spec fn Chooser.first_to_play(self, from: Int, to: Int) -> Int? {
  decreases to - from
  claim if result is some(slot) { from <= slot < to and @can_play(slot) }
  claim every slot in from..(result else to) { not @can_play(slot) }

  if from >= to { return none }
  if @can_play(from) { from } else { @first_to_play(from + 1, to) }
}

// The line, once the loop has passed over these slots.
pub spec fn Chooser.joined(self, line: [Int], from: Int, to: Int) -> [Int] {
  claim every slot in line { result.has(slot) }
  claim every slot in from..to { result.has(slot) or not @is_allowed(slot) }

  prove every slot in from..to { range_list(from, to)[slot - from] == slot }

  line + range_list(from, to).filter(slot => @is_allowed(slot) and not line.has(slot))
}

pub spec fn Chooser.is_stuck(self, line: [Int]) -> Bool {
  (every slot in line { @is_allowed(slot) }) and every slot in 0..@items.size {
    not @can_play(slot) and (line.has(slot) or not @is_allowed(slot))
  }
}

pub spec fn Chooser.choose(self, queue: Queue) -> Choice {
  opaque

  claim if result.slot is some(slot) { @can_play(slot) }
  claim if 0 <= queue.next <= @items.size { 0 <= result.queue.next <= @items.size }

  // A zone is only blank if nothing can play, and then all that's allowed is waiting.
  claim if result.slot is none { @is_stuck(result.queue.line) }

  line = queue.line.filter(slot => @is_allowed(slot))
  if line.find_where(slot => @can_play(slot)) is some(index) {
    slot = line[index]
    next = if first_allowed(@items, queue.next, @time) == slot { slot + 1 } else { queue.next }
    return Choice { slot, queue: Queue { next, line: line[..index] + line[index + 1..] } }
  }

  if @first_to_play(queue.next, @items.size) is some(slot) {
    return Choice { slot, queue: Queue { next: slot + 1, line: @joined(line, queue.next, slot) } }
  }

  // The loop goes round to the top.
  longer = @joined(line, queue.next, @items.size)
  if @first_to_play(0, queue.next) is some(slot) {
    return Choice { slot, queue: Queue { next: slot + 1, line: @joined(longer, 0, slot) } }
  }

  Choice { slot: none, queue: Queue { next: queue.next, line: @joined(longer, 0, queue.next) } }
}

pub spec data Player {
  main: [Item],
  sidebar: [Item],
  ticker: [Item],
  open: Hours,
  takeovers: Track,
  kept_apart: [(Int, Int)],
}

pub spec fn Player.items(self, zone: Area) -> [Item] {
  match zone {
    :main => @main
    :sidebar => @sidebar
    :ticker => @ticker
    :takeover => []
  }
}

// An item of the playlist, and how many of its seconds have been seen.
pub spec data Place { slot: Int, elapsed: Int }

pub spec data State { playing: Place?, queue: Queue }

pub spec fn at_the_top() -> State { State { playing: none, queue: Queue { next: 0, line: [] } } }

pub spec fn Player.is_hidden_at(self, zone: Area, time: Int) -> Bool {
  covers.is_hidden(@takeovers, zone, time)
}

pub spec fn Player.is_restarted_at(self, zone: Area, time: Int) -> Bool {
  covers.is_restarted(@takeovers, zone, time)
}

// How the zone stands as this second begins.
pub spec fn Player.state_at(self, zone: Area, time: Second) -> State {
  decreases (time, 0, 0)
  claim 0 <= result.queue.next <= @items(zone).size
  claim if result.playing is some(it) {
    0 <= it.slot < @items(zone).size and 0 < it.elapsed < @items(zone)[it.slot].clip.seconds_kept()
  }

  if time <= @open.start() or @is_restarted_at(zone, time - 1) { return at_the_top() }
  if @is_hidden_at(zone, time - 1) { return @state_at(zone, time - 1) }

  state = @chosen_at(zone, time - 1)
  if state.playing is some(it)
      and @items(zone).get(it.slot) is some(item)
      and it.elapsed + 1 < item.clip.seconds_kept() {
    State { ..state, playing: Place { slot: it.slot, elapsed: it.elapsed + 1 } }
  } else {
    State { ..state, playing: none }
  }
}

// An item that's under way goes on, even past its hours. One that was paused has to be allowed.
pub spec fn Player.going_on_at(self, zone: Area, time: Second) -> Place? {
  decreases (time, 0, 1)

  place = try @state_at(zone, time).playing
  item = try @items(zone).get(place.slot)
  if @is_hidden_at(zone, time - 1) and not item.is_allowed_at(time) { none } else { place }
}

// What `zone` sees in `other` as it chooses. Only the zones before it have chosen yet.
pub spec fn Player.seen_at(self, zone: Area, other: Area, time: Second) -> Item? {
  decreases (time, Int(zone), 2)

  if @is_hidden_at(other, time) { return none }
  place = if Int(other) < Int(zone) {
    @chosen_at(other, time).playing
  } else {
    @going_on_at(other, time)
  }

  @items(other).get((try place).slot)
}

pub spec fn Player.paused_at(self, zone: Area, time: Second) -> Item? {
  decreases (time, 0, 1)

  if not @is_hidden_at(zone, time) or @is_restarted_at(zone, time) { return none }
  @items(zone).get((try @state_at(zone, time).playing).slot)
}

pub spec fn Player.outlook_at(self, time: Second) -> PlainOutlook {
  decreases (time, 0, 2)

  PlainOutlook {
    takeovers: @takeovers,
    closing: @open.end(),
    kept_apart: @kept_apart,
    main: @paused_at(:main, time),
    sidebar: @paused_at(:sidebar, time),
  }
}

pub spec fn Player.chooser_at(self, zone: Area, time: Second) -> Chooser {
  decreases (time, Int(zone), 3)

  Chooser {
    zone,
    items: @items(zone),
    time,
    kept_apart: @kept_apart,
    main: @seen_at(zone, :main, time),
    sidebar: @seen_at(zone, :sidebar, time),
    ticker: @seen_at(zone, :ticker, time),
    outlook: @outlook_at(time),
  }
}

// How the zone stands once it has chosen, if it needed to, at a second when it's in view.
pub spec fn Player.chosen_at(self, zone: Area, time: Second) -> State {
  decreases (time, Int(zone), 4)

  state = @state_at(zone, time)
  if @going_on_at(zone, time) is not none { return state }

  choice = @chooser_at(zone, time).choose(state.queue)
  slot = choice.slot else return State { playing: none, queue: choice.queue }
  State { playing: Place { slot, elapsed: 0 }, queue: choice.queue }
}

pub spec fn Player.shown_at(self, zone: Area, time: Second) -> Place? {
  if @is_hidden_at(zone, time) { none } else { @chosen_at(zone, time).playing }
}

pub spec fn Player.joins_line_at(self, zone: Area, slot: Int, time: Int) -> Bool {
  0 <= time < clock.seconds_a_day
    and not @is_hidden_at(zone, time)
    and not @state_at(zone, time).queue.line.has(slot)
    and @chosen_at(zone, time).queue.line.has(slot)
}

// The seconds before `until` at which the item joins its zone's line.
pub spec fn Player.join_times_before(self, zone: Area, slot: Int, until: Second) -> [Int] {
  range_list(@open.start(), until).filter(time => @joins_line_at(zone, slot, time))
}

// The screen is on, and the zone is in view, for all of this stretch.
pub spec fn Player.is_clear(self, zone: Area, from: Second, to: Second) -> Bool {
  @open.start() <= from <= to and every time in from..to { not @is_hidden_at(zone, time) }
}

// The track has all that the player shows before `until`, and nothing else.
pub spec fn Player.agrees_with(self, zone: Area, track: Track, until: Second) -> Bool {
  track.items == @items(zone)
    and track.lies_within(@open.start(), until)
    and (every it in track.showings {
      every time in it.start..it.end {
        @shown_at(zone, time) == Place { slot: it.slot, elapsed: it.played + time - it.start }
      }
    })
    and every time in @open.start()..until { track.is_on(time) or @shown_at(zone, time) is none }
}

pub proof fn Player.keeps_clear_of_takeovers(self, zone: Area, track: Track) {
  require @agrees_with(zone, track, @open.end())
  claim covers.are_avoided_by(@takeovers, zone, track)

  prove every ours in track.showings {
    every theirs in @takeovers.showings {
      not ours.covers(max(ours.start, theirs.start))
        or @shown_at(zone, max(ours.start, theirs.start)) is not none
    }
  }
}
