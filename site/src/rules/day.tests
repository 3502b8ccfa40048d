// The scheduler jumps from one showing to the next. This checks it against a plain player, which
// ticks through every second.
import ./helpers { Sketch, short_day, sketched, spot }
import ./warnings

fn may_start(item: Item, time: Int) -> Bool { item.hours.any(it => it.from <= time / 60 < it.to) }

fn next_frame(items: [Item], frame: Frame) -> Frame? {
  clip = items[frame.slot].clip
  if clip.from + frame.elapsed + 1 == clip.to { return none }
  Frame { ..frame, elapsed: frame.elapsed + 1 }
}

fn due_times(item: Item, open: Hours) -> List<Int> {
  var times = List<Int>()
  for hours in item.hours {
    var minute: Int = if item.takeover.repeat is none {
      max(hours.from, open.from)
    } else {
      hours.from
    }

    while minute < hours.to {
      times.push(minute * 60)
      minute += item.takeover.repeat else 9999
    }
  }

  times
}

// What's on at each second, and the slot of each turn that's missed.
data Ticked { frames: List<Frame?>, missed: List<Size> }

fn tick_takeovers(items: [Item], open: Hours) -> Ticked {
  var frames = List<Frame?>(), queue = Deque<Size>(), playing: Frame? = none
  var missed = List<Size>()
  due = items.map(item => due_times(item, open))
  for time in open.start()..open.end() {
    for slot, times in due {
      if not times.has(time) { continue }
      if queue.has(slot) or playing?.slot == slot {
        missed.push(slot)
      } else {
        queue.push_back(slot)
      }
    }

    while playing is none and queue.pop_front() is some(slot) {
      if may_start(items[slot], time) {
        playing = Frame { slot, elapsed: 0 }
      } else {
        missed.push(slot)
      }
    }

    frames.push(playing)
    if playing is some(frame) { playing = next_frame(items, frame) }
  }

  while queue.pop_front() is some(slot) { missed.push(slot) }

  Ticked { frames, missed }
}

fn tick_zone(all: [Item], zone: Area, open: Hours) -> List<Frame?> {
  (items, above) = (playlist(all, zone), playlist(all, :takeover))
  var frames = List<Frame?>(), turn = 0, playing: Frame? = none
  for tick, cover in tick_takeovers(above, open).frames {
    time = open.start() + tick
    if cover is some(frame) {
      if above[frame.slot].takeover.restarts.has(zone) { (turn, playing) = (0, none) }
      frames.push(none)
      continue
    }

    is_resuming = tick > 0 and frames[tick - 1] is none
    if is_resuming and playing is some(frame) and not may_start(items[frame.slot], time) {
      playing = none
    }

    for step in 0..items.size {
      slot = (turn + step) % items.size
      if playing is none and may_start(items[slot], time) {
        playing = Frame { slot, elapsed: 0 }
        turn = slot + 1
      }
    }

    frames.push(playing)
    if playing is some(frame) { playing = next_frame(items, frame) }
  }

  frames
}

test "every second of the preview is what a plain player shows" (sketches: List<Sketch>) {
  items = sketched(sketches)
  day = Day(items, short_day)
  for area in Area.all {
    expected = match area {
      :takeover => tick_takeovers(playlist(items, area), short_day).frames
      else => tick_zone(items, area, short_day)
    }

    for tick, frame in expected { expect day.frame_at(area, short_day.start() + tick) == frame }
  }
}

test "crowded takeovers play and miss the turns that a plain player does" (sketches: List<Sketch>) {
  items = sketched(sketches).map(it => Item { ..it, area: :takeover })
  day = Day(items, short_day)
  expected = tick_takeovers(items, short_day)
  for tick, frame in expected.frames {
    expect day.frame_at(:takeover, short_day.start() + tick) == frame
  }

  var misses = List<Text>()
  for slot, item in items {
    count = expected.missed.count(it => it == slot)
    if count == 0 { continue }
    misses.push("“{item.title}” misses {count.with_noun("turn", "turns")} waiting for the screen.")
  }

  expect warnings.about(day).filter(it => it.contains("misses")) == misses
}

test "one-second items fill a screen that never turns off" {
  day = Day([spot("A", 1), spot("B", 1)], clock.all_day)
  expect day.track(:main).complete_plays(1) == 43_200
  expect day.frame_at(:main, 86_399) == Frame { slot: 1, elapsed: 0 }
}
