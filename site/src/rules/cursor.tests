import ./day { Day }
import ./helpers {
  ann, apart_plan, bob, cat, hours, news, side, spot, starts, takeover, waiting_plan,
}
import ./item { Area, Effect }
import ./overlaps
import ./plan { Plan }
import ./warnings

// The counts for all the items, zone by zone.
fn held_back_counts(plan: Plan) -> List<Int> {
  day = Day.of(plan)
  Area.all.flat_map(
    area => List.filled_by(day.track(area).items.size, it => day.held_back_count(area, it))
  )
}

fn overlap_count(plan: Plan) -> Int { overlaps.of_rivals(Day.of(plan), plan).size }

test "an item that's blocked waits, and plays as soon as it can" {
  var plan = apart_plan([
    spot("Apples", 30, owner: ann),
    spot("Map", 30),
    side("Boots", 20, owner: bob),
    side("Cakes", 20, owner: cat),
    side("Gifts", 20),
    side("News", 20),
  ])
  expect starts(plan, :main) == "Apples 0:00, Map 0:30, Apples 1:00, Map 1:30"
  expect starts(plan, :sidebar)
    == "Cakes 0:00, Gifts 0:20, Boots 0:40, News 1:00, Cakes 1:20, Boots 1:40"
  expect overlap_count(plan) == 0 and held_back_counts(plan) == [0, 0, 2, 0, 0, 0]
  expect Day.of(plan).track(:sidebar).complete_plays(0) == 2

  plan.set_kept_apart(ann, bob, false)
  expect overlap_count(plan) == 2 and held_back_counts(plan) == [0, 0, 0, 0, 0, 0]
}

test "a zone with nothing else to play is blank until the rival finishes" {
  plan = waiting_plan()
  expect starts(plan, :main) == "Apples 0:00, Map 0:30, Map 1:00, Map 1:30"
  expect starts(plan, :sidebar) == "Boots 0:30, Boots 1:15"
  expect held_back_counts(plan) == [1, 0, 1]
}

test "a paused item resumes before any zone chooses" {
  plan = apart_plan([
    spot("Apples", 20, owner: ann),
    spot("Map", 50),
    side("Gifts", 30),
    side("Boots", 45, owner: bob),
    takeover("Notice", 10, hours("9:01", "9:02"), main: :restart),
  ])
  expect starts(plan, :main) == "Apples 0:00, Map 0:20, Map 1:10"
  expect starts(plan, :sidebar) == "Gifts 0:00, Boots 0:30, Boots 1:10 +30, Gifts 1:25, Boots 1:55"
  expect overlap_count(plan) == 0 and held_back_counts(plan) == [1, 0, 0, 0, 0]
}

test "a pause keeps the line, and a restart empties it" {
  effect = each(Effect.pause, Effect.restart)
  plan = apart_plan([
    spot("Apples", 60, owner: ann),
    spot("Map", 60),
    side("Gifts", 20),
    side("Boots", 20, owner: bob),
    side("Cakes", 20, owner: cat),
    side("News", 20),
    takeover("Notice", 10, hours("9:01", "9:02"), sidebar: effect),
  ])
  after = if effect == :restart {
    "Gifts 1:10, Boots 1:30, Cakes 1:50"
  } else {
    "Boots 1:10, Gifts 1:30, Boots 1:50"
  }

  expect starts(plan, :sidebar) == "Gifts 0:00, Cakes 0:20, News 0:40, {after}"
  expect held_back_counts(plan) == [0, 0, 0, 1, 0, 0, 0]
}

test "an item whose hours end while it waits never plays" {
  plan = apart_plan([
    spot("Apples", 60, owner: ann),
    spot("Map", 60),
    side("Boots", 20, hours("9", "9:01"), owner: bob),
    side("Gifts", 20),
  ])
  day = Day.of(plan)
  track = day.track(:sidebar)
  expect (track.complete_plays(0), track.interrupted_plays(0), track.complete_plays(1)) == (0, 0, 6)
  expect held_back_counts(plan) == [0, 0, 1, 0]
  expect warnings.about(day) == ["Ticker is blank for 2m.", "“Boots” never plays."]
}

test "the line keeps its order, and rivals who are only reported still overlap" {
  var plan = apart_plan([
    spot("Apples", 30, owner: ann),
    spot("Map", 90),
    side("Boots", 20, owner: bob),
    side("Belts", 20, owner: bob),
    side("Gifts", 30),
    spot("Cakes", 60, area: :ticker, owner: cat),
  ])
  plan.set_rivals(cat, [ann])
  expect starts(plan, :sidebar) == "Gifts 0:00, Boots 0:30, Belts 0:50, Gifts 1:10, Boots 1:40"
  expect held_back_counts(plan) == [0, 0, 1, 1, 0, 0]

  day = Day.of(plan)
  [only] = overlaps.of_rivals(day, plan) else panic("there should be one overlap")
  expect only.first.item(day).title == "Apples" and only.second.item(day).title == "Cakes"
  expect only.start == plan.open.start() and only.seconds() == 30
}

test "a rival who's always on holds an item back all day" {
  var plan = apart_plan([spot("Apples", 7, owner: ann), side("Boots", 20, owner: bob)])
  plan.set_open(clock.all_day)
  expect starts(plan, :sidebar) == "" and held_back_counts(plan) == [0, 1]
}

test "an item keeps its place in line through a gap in its hours, if its zone doesn't choose then" {
  var plan = apart_plan([
    spot("Apples", 60, hours("9", "9:01"), owner: ann),
    spot("Map", 300),
    Item { ..side("Boots", 30, owner: bob), hours: [hours("9", "9:01"), hours("9:02", "9:06")] },
    side("Gifts", 150),
    side("Cakes", 30, owner: cat),
    news,
  ])
  plan.set_open(hours("9", "9:06"))
  day = Day.of(plan)
  expect starts(plan, :sidebar) == "Gifts 0:00, Boots 2:30, Cakes 3:00, Boots 3:30, Gifts 4:00"
  expect day.track(:sidebar).complete_plays(0) == 2 and day.held_back_count(:sidebar, 0) == 1
  expect warnings.about(day) == []
}
