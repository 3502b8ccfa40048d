// The scheduler jumps from one showing to the next. This checks it against a plain player, which
// ticks through every second.
import ./helpers { Sketch, short_day, sketched, spot }
import ./warnings

fn may_start(item: Item, time: Int) -> Bool { item.hours.any(it => it.from <= time / 60 < it.to) }

fn next_frame(items: [Item], frame: Frame) -> Frame? {
  clip = items[frame.slot].clip
  if clip.from + frame.elapsed + 1 == clip.to { return none }
  Frame { ..frame, elapsed: frame.elapsed + 1 }
}

fn due_times(item: Item, open: Hours) -> List<Int> {
  var times = List<Int>()
  for hours in item.hours {
    var minute: Int = if item.takeover.repeat is none {
      max(hours.from, open.from)
    } else {
      hours.from
    }

    while minute < hours.to {
      times.push(minute * 60)
      minute += item.takeover.repeat else 9999
    }
  }

  times
}

// What's on at each second, and the slot of each turn that's missed.
data Ticked { frames: List<Frame?>, missed: List<Size> }

fn tick_takeovers(items: [Item], open: Hours) -> Ticked {
  var frames = List<Frame?>(), queue = Deque<Size>(), playing: Frame? = none
  var missed = List<Size>()
  due = items.map(item => due_times(item, open))
  for time in open.start()..open.end() {
    for slot, times in due {
      if not times.has(time) { continue }
      if queue.has(slot) or playing?.slot == slot {
        missed.push(slot)
      } else {
        queue.push_back(slot)
      }
    }

    while playing is none and queue.pop_front() is some(slot) {
      if may_start(items[slot], time) {
        playing = Frame { slot, elapsed: 0 }
      } else {
        missed.push(slot)
      }
    }

    frames.push(playing)
    if playing is some(frame) { playing = next_frame(items, frame) }
  }

  while queue.pop_front() is some(slot) { missed.push(slot) }

  Ticked { frames, missed }
}

fn is_under(cover: Frame?, above: [Item], zone: Area) -> Bool {
  cover is some(frame) and not (zone == :ticker and above[frame.slot].takeover.keeps_ticker)
}

fn tick_zone(all: [Item], zone: Area, open: Hours) -> List<Frame?> {
  (items, above) = (playlist(all, zone), playlist(all, :takeover))
  var frames = List<Frame?>(), turn = 0, playing: Frame? = none
  for tick, cover in tick_takeovers(above, open).frames {
    time = open.start() + tick
    if cover is some(frame) and is_under(cover, above, zone) {
      if above[frame.slot].takeover.restarts.has(zone) { (turn, playing) = (0, none) }
      frames.push(none)
      continue
    }

    is_resuming = tick > 0 and frames[tick - 1] is none
    if is_resuming and playing is some(frame) and not may_start(items[frame.slot], time) {
      playing = none
    }

    for step in 0..items.size {
      slot = (turn + step) % items.size
      if playing is none and may_start(items[slot], time) {
        playing = Frame { slot, elapsed: 0 }
        turn = slot + 1
      }
    }

    frames.push(playing)
    if playing is some(frame) { playing = next_frame(items, frame) }
  }

  frames
}

test "every second of the preview is what a plain player shows" (sketches: List<Sketch>) {
  items = sketched(sketches)
  day = Day(items, short_day)
  for area in Area.all {
    expected = match area {
      :takeover => tick_takeovers(playlist(items, area), short_day).frames
      else => tick_zone(items, area, short_day)
    }

    for tick, frame in expected { expect day.frame_at(area, short_day.start() + tick) == frame }
  }
}

test "crowded takeovers play and miss the turns that a plain player does" (sketches: List<Sketch>) {
  items = sketched(sketches).map(it => Item { ..it, area: :takeover })
  day = Day(items, short_day)
  expected = tick_takeovers(items, short_day)
  for tick, frame in expected.frames {
    expect day.frame_at(:takeover, short_day.start() + tick) == frame
  }

  var misses = List<Text>()
  for slot, item in items {
    count = expected.missed.count(it => it == slot)
    if count == 0 { continue }
    misses.push("“{item.title}” misses {count.with_noun("turn", "turns")} waiting for the screen.")
  }

  expect warnings.about(day).filter(it => it.contains("misses")) == misses
}

test "one-second items fill a screen that never turns off" {
  day = Day([spot("A", 1), spot("B", 1)], clock.all_day)
  expect day.track(:main).complete_plays(1) == 43_200
  expect day.frame_at(:main, 86_399) == Frame { slot: 1, elapsed: 0 }
}

// One zone of a plain player that keeps rivals apart.
data Deck {
  items: List<Item>,
  turn: Int = 0,
  playing: Frame? = none,
  line: List<Size> = [],
  joins: List<Size> = [],
  seconds_blank_for_rivals: Int = 0,
  is_hidden: Bool = false,
  waiting_since: Map<Size, Int> = Map(),
  waits: List<(Size, Int, Int)> = [],  // Each has a slot, a start and a length.
}

fn Deck.end_wait(edit self, slot: Size, time: Int) {
  if @waiting_since.swap_remove(slot) is some(since) { @waits.push((slot, since, time - since)) }
}

fn Deck.end_waits(edit self, time: Int) {
  for slot in @waiting_since.keys() {
    if @playing == Frame { slot, elapsed: 0 } or not may_start(@items[slot], time) {
      @end_wait(slot, time)
    }
  }
}

fn Deck.long_waits(edit self, closing: Int) -> List<Text> {
  var found = List<Text>()
  for slot in 0..@items.size {
    @end_wait(slot, closing)
    (_, since, length) =
      @waits.filter(it => it.0 == slot).sorted_by(it => (-it.2, it.1)).first() else continue
    if length < 900 { continue }
    (from, for_how_long) = (clock.time_text(since), clock.length_text(length))
    found.push(
      "“{@items[slot].title}” is held back at {from}, and doesn't play for {for_how_long}."
    )
  }

  found
}

fn Deck.begin(edit self, time: Int, cover: Frame?, above: [Item], zone: Area) {
  was_hidden = replace(edit @is_hidden, is_under(cover, above, zone))
  if cover is some(frame) and @is_hidden {
    if above[frame.slot].takeover.restarts.has(zone) {
      self = Deck { ..self, turn: 0, playing: none, line: [] }
    }
  } else if was_hidden and @playing is some(frame) and not may_start(@items[frame.slot], time) {
    @playing = none
  }
}

fn Deck.advance(edit self) {
  if @playing is some(frame) and not @is_hidden { @playing = next_frame(@items, frame) }
}

fn Deck.start(edit self, time: Int, is_blocked: fn(Item) -> Bool) {
  round = List
    .filled_by(@items.size, step => Size((@turn + step) % @items.size))
    .filter(slot => may_start(@items[slot], time))
  @line.retain(slot => round.has(slot))
  if copy @line.first_where(slot => not is_blocked(@items[slot])) is some(slot) {
    @line.retain(other => other != slot)
    @playing = Frame { slot, elapsed: 0 }
    if round[0] == slot { @turn = slot + 1 }
    return
  }

  for slot in round {
    if not is_blocked(@items[slot]) {
      @playing = Frame { slot, elapsed: 0 }
      @turn = slot + 1
      return
    }

    if not @line.has(slot) {
      @line.push(slot)
      @joins.push(slot)
      if not @waiting_since.has(slot) { @waiting_since[slot] = time }
    }
  }

  if not round.is_empty() { @seconds_blank_for_rivals += 1 }
}

fn clash(one: Item, other: Item, pairs: [(Int, Int)]) -> Bool {
  pairs.any(
    ((a, b)) => (one.advertiser == a and other.advertiser == b)
      or (one.advertiser == b and other.advertiser == a)
  )
}

fn on_decks(decks: [Deck]) -> List<Item> {
  decks.filter(it => not it.is_hidden).filter_map(it => it.items[(try it.playing).slot])
}

// Tries a play in the ticker, beside what the other zones have under way, to see who it would meet.
fn would_meet(
  tried: Item,
  decks: [Deck],
  frames: [Frame?],
  above: [Item],
  start: Int,
) -> List<Item> {
  var trial: List<Deck> = [
    decks[0],
    decks[1],
    Deck { items: [tried], playing: Frame { slot: 0, elapsed: 0 } },
  ]
  var met = List<Item>()
  for tick, cover in frames {
    for index, zone in item.zones { trial[index].begin(start + tick, cover, above, zone) }
    if trial[2].playing is none { break }
    if not trial[2].is_hidden {
      met.append(on_decks(trial[..2]))
      if cover is some(frame) { met.push(above[frame.slot]) }
    }

    for edit deck in trial { deck.advance() }
  }

  met
}

fn expect_as_ticked(items: [Item], open: Hours, pairs: [(Int, Int)]) {
  day = Day(items, open, pairs)
  above = playlist(items, :takeover)
  frames = tick_takeovers(above, open).frames
  var decks = item.zones.map(zone => Deck { items: playlist(items, zone) })
  for tick, cover in frames {
    time = open.start() + tick
    for index, zone in item.zones { decks[index].begin(time, cover, above, zone) }
    for index, zone in item.zones {
      expect day.is_hidden(zone, time) == decks[index].is_hidden
      if decks[index].is_hidden {
        expect day.frame_at(zone, time) is none
        continue
      }

      if decks[index].playing is none {
        before = copy decks
        decks[index].start(time, it => {
          met = if zone == :ticker {
            would_meet(it, before, frames[tick..], above, time)
          } else {
            on_decks(before)
          }

          met.any(other => clash(it, other, pairs))
        })
      }

      expect day.frame_at(zone, time) == decks[index].playing
    }

    for edit deck in decks {
      deck.end_waits(time)
      deck.advance()
    }
  }

  var long_waits = List<Text>()
  for edit deck in decks { long_waits.append(deck.long_waits(open.end())) }
  expect warnings.about(day)
    == warnings.about(day).filter(it => not it.contains("held back")) + long_waits

  for index, zone in item.zones {
    expect day.seconds_blank_for_rivals(zone) == decks[index].seconds_blank_for_rivals
    for slot in 0..decks[index].items.size {
      expect day.held_back_count(zone, slot) == decks[index].joins.count(it => it == slot)
    }
  }
}

test "rivals wait just as they do in a plain player" (
  sketches: List<Sketch>,
  is_reported: [Bool; 6],
) {
  set_time_limit(120s)
  var pairs = List<(Int, Int)>()
  for index, pair in [(1, 2), (3, 1), (1, 4), (3, 2), (2, 4), (4, 3)] {
    if not is_reported[index] { pairs.push(pair) }
  }

  expect_as_ticked(sketched(sketches), short_day, pairs)
}

// Nearly every item has a rival here, and the takeovers are brief, so the lines grow long.
test "crowded rivals wait just as they do in a plain player" (sketches: [Sketch; 14]) {
  set_time_limit(120s)
  crowded = sketches.map(it => Sketch {
    ..it,
    advertiser: it.advertiser else it.seconds % 3,
    seconds: it.seconds % 12 + 1,
  })

  expect_as_ticked(sketched(crowded), short_day, [(1, 2), (3, 1), (2, 3)])
}

// Each area has three items, so the takeovers follow one another over zones that are all busy.
test "a ticker looks ahead just as it does in a plain player" (sketches: [Sketch; 12]) {
  set_time_limit(120s)
  busy = List.filled_by(sketches.size, index => {
    (sketch, area) = (sketches[index], Area.all[index % 4])
    Sketch {
      ..sketch,
      area,
      seconds: if area == :takeover { sketch.seconds % 30 + 1 } else { sketch.seconds },
    }
  })

  expect_as_ticked(sketched(busy), short_day, [(1, 2), (3, 4)])
}

// This day lasts 40 minutes, and most plays a few whole minutes, so waits often tie or last
// just 15.
test "long waits are warned of just as a plain player times them" (sketches: [Sketch; 10]) {
  set_time_limit(5m)
  slow = sketched(sketches).map(it => {
    area = Area.all[it.id % 4]
    is_brief = area is :ticker | :takeover or it.clip.from == 3
    Item {
      ..it,
      area,
      advertiser: it.advertiser else it.id % 3 + 1,
      clip: item.Clip.whole(
        if is_brief { it.duration() % 7 + 1 } else { (it.duration() % 6 + 1) * 180 }
      ),
      hours: it.hours.map(hours => Hours { from: hours.from * 5, to: hours.to * 5 }),
    }
  })

  expect_as_ticked(slow, Hours { from: 5, to: 45 }, [(1, 2), (3, 1), (2, 3)])
}
