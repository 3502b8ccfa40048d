// Day jumps from one showing to the next. These tests compare it with the three slow models in
// models/, which tick through every second, on plans that are drawn at random.
import ./helpers { Few, Sketch, misses, short_day, sketched, spot }
import ./models/solo_zone
import ./models/takeover_queue
import ./models/waiting_zones { Tick, Zone }
import ./warnings

test "one-second items fill a screen that never turns off" {
  day = Day([spot("A", 1), spot("B", 1)], clock.all_day)
  expect day.track(:main).complete_plays(1) == 43_200
  expect day.frame_at(:main, 86_399) == Frame { slot: 1, elapsed: 0 }
}

test "with none kept apart, each second is the takeover queue's and the solo zones'" (
  sketches: List<Sketch>,
) {
  items = sketched(sketches)
  day = Day(items, short_day)
  for area in Area.all {
    expected = match area {
      :takeover => takeover_queue.play(playlist(items, area), short_day).frames
      else => solo_zone.play(items, area, short_day)
    }

    for tick, frame in expected { expect day.frame_at(area, short_day.start() + tick) == frame }
  }
}

// Every item is a takeover here, so turns pile up behind one another.
test "crowded takeovers play and miss the turns that the takeover queue does" (
  sketches: List<Sketch>,
) {
  items = sketched(sketches).map(it => Item { ..it, area: :takeover })
  day = Day(items, short_day)
  expected = takeover_queue.play(items, short_day)
  for tick, frame in expected.frames {
    expect day.frame_at(:takeover, short_day.start() + tick) == frame
  }

  var warned = List<Text>()
  for slot, item in items {
    count = expected.missed.count(it => it == slot)
    if count == 0 { continue }
    warned.push("“{item.title}” misses {count.with_noun("turn", "turns")} waiting for the screen.")
  }

  expect misses(day) == warned
}

// The four tests below all make these checks. They differ only in the plans that they draw.
fn expect_as_waiting_zones(items: [Item], open: Hours, kept_apart: [(Int, Int)]) {
  day = Day(items, open, kept_apart)
  played = waiting_zones.play(items, open, kept_apart)
  for index, zone in item.zones {
    model = played[index].zone
    expect_same_preview(day, zone, played[index].ticks)
    expect_same_held_back_counts(day, zone, model)
    expect day.seconds_blank_for_rivals(zone) == model.seconds_blank_for_rivals
  }

  expect_long_waits_last(warnings.about(day), played.map(it => it.zone))
}

fn expect_same_preview(day: Day, zone: Area, ticks: [Tick]) {
  for since_opening, expected in ticks {
    time = day.open.start() + since_opening
    expect Tick { is_hidden: day.is_hidden(zone, time), frame: day.frame_at(zone, time) }
      == expected
  }
}

fn expect_same_held_back_counts(day: Day, zone: Area, model: Zone) {
  for slot in 0..model.items.size {
    expect day.held_back_count(zone, slot) == model.joins.count(it => it == slot)
  }
}

fn expect_long_waits_last(warned: List<Text>, models: [Zone]) {
  var expected = warned.filter(it => not it.contains("held back"))
  for model in models {
    for slot, item in model.items {
      its_waits = model.waits.filter(it => it.slot == slot)
      longest = its_waits.sorted_by(it => (-it.seconds, it.start)).first() else continue
      if longest.seconds < 900 { continue }
      (start, length) = (clock.time_text(longest.start), clock.length_text(longest.seconds))
      expected.push("“{item.title}” is held back at {start}, and doesn't play for {length}.")
    }
  }

  expect warned == expected
}

// These are plans of any shape, with any of the four advertisers' six pairs kept apart.
test "the waiting zones agree, whichever pairs are kept apart" (
  sketches: List<Sketch>,
  is_reported: [Bool; 6],
) {
  set_time_limit(120s)
  var pairs = List<(Int, Int)>()
  for index, pair in [(1, 2), (3, 1), (1, 4), (3, 2), (2, 4), (4, 3)] {
    if not is_reported[index] { pairs.push(pair) }
  }

  expect_as_waiting_zones(sketched(sketches), short_day, pairs)
}

// Nearly every item has a rival here, and every play is brief, so the lines grow long.
test "the waiting zones agree when the lines are crowded" (sketches: [Sketch; 14]) {
  set_time_limit(120s)
  crowded = sketches.map(it => Sketch {
    ..it,
    advertiser: it.advertiser else it.seconds % 3,
    seconds: it.seconds % 12 + 1,
  })

  expect_as_waiting_zones(sketched(crowded), short_day, [(1, 2), (3, 1), (2, 3)])
}

// Each area has three items, so the takeovers follow one another over zones that are all busy.
test "the waiting zones agree when the ticker has to look ahead" (sketches: [Sketch; 12]) {
  set_time_limit(120s)
  busy = List.filled_by(sketches.size, index => {
    (sketch, area) = (sketches[index], Area.all[index % 4])
    Sketch {
      ..sketch,
      area,
      seconds: if area == :takeover { sketch.seconds % 30 + 1 } else { sketch.seconds },
    }
  })

  expect_as_waiting_zones(sketched(busy), short_day, [(1, 2), (3, 4)])
}

// This day lasts 40 minutes. Most plays in the main panel and the sidebar last a multiple of three
// minutes, so waits often tie, or last just 15. Each item also rolls a four-sided die, and is brief
// if it rolls a 3, so that those zones sometimes choose partway through a minute.
test "the waiting zones agree when waits are long" (sketches: [Sketch; 10], rolls: [Few; 10]) {
  set_time_limit(5m)
  slow = sketched(sketches).map(it => {
    area = Area.all[it.id % 4]
    is_brief = area is :ticker | :takeover or rolls[it.id] == 3
    Item {
      ..it,
      area,
      advertiser: it.advertiser else it.id % 3 + 1,
      clip: item.Clip.whole(
        if is_brief { it.duration() % 7 + 1 } else { (it.duration() % 6 + 1) * 180 }
      ),
      hours: it.hours.map(hours => Hours { from: hours.from * 5, to: hours.to * 5 }),
    }
  })

  expect_as_waiting_zones(slow, Hours { from: 5, to: 45 }, [(1, 2), (3, 1), (2, 3)])
}
