import ./helpers { apart_plan, hours, in_step_plan, news, side, spot, takeover }
import ./item { Item, Takeover }
import ./plan { Plan }
import ./sample

test "the sample has nothing to warn of" {
  plan = sample.shopping_center()
  expect about(Day(plan.items, plan.open)) == []
}

test "blank zones, unplayed items and missed takeovers are named" {
  items = [
    spot("Epic", 3600),
    spot("Night", 10, hours("22", "23")),
    spot("Early", 60, hours("9", "9:10"), :sidebar),
    spot("News", 10, area: :ticker),
    spot("Long", 120, hours("9:30", "10"), :takeover),
    spot("Brief", 5, hours("9:31", "9:32"), :takeover),
  ]

  expect about(Day(items, hours("9", "10"))) == [
    "Sidebar is blank for 48m.",
    "“Epic” is always interrupted.",
    "“Night” never plays.",
    "“Brief” never plays.",
    "“Brief” misses 1 turn waiting for the screen.",
  ]
}

test "time spent waiting for a rival has its own warning" {
  plan = apart_plan([spot("Apples", 30), spot("Map", 30), side("Boots", 45)])
  expect about(Day.of(plan))
    == ["Sidebar is blank for 30s to keep rivals apart.", "Ticker is blank for 2m."]
}

// Boots is allowed from 1:00. Sale is on until 1:10, and then Apples has 15 seconds to go.
test "a zone's other blank time is counted apart, and a takeover's is in neither" {
  plan = apart_plan([
    spot("Apples", 75),
    spot("Map", 35),
    side("Boots", 35, hours("9:01", "10")),
    spot("News", 10, area: :ticker),
    spot("Sale", 10, hours("9:01", "10"), :takeover),
  ])
  expect about(Day.of(plan)) == [
    "Sidebar is blank for 1m.",
    "Sidebar is blank for 15s to keep rivals apart.",
    "“Apples” is always interrupted.",
  ]
}

fn boots_waits(length: Str) -> List<Text> {
  ["“Boots” is held back at 10:00:00, and doesn't play for {length}."]
}

// Its complete plays, and how many times it's held back.
fn boots_counts(plan: Plan) -> (Int, Int) {
  day = Day.of(plan)
  (day.track(:sidebar).complete_plays(0), day.held_back_count(:sidebar, 0))
}

test "an item is warned of when the loops fall into step and keep it off" {
  expect boots_counts(in_step_plan()) == (80, 1)
  expect about(Day.of(in_step_plan())) == boots_waits("11h")
  expect boots_counts(in_step_plan(gifts: 29)).0 == 976
  expect about(Day.of(in_step_plan(gifts: 29))) == []
}

test "a wait ends when the screen turns off, and needs 15 minutes to be warned of" {
  var plan = in_step_plan()
  plan.set_open(hours("9", "10:15"))
  expect about(Day.of(plan)) == boots_waits("15m")
  plan.set_open(hours("9", "10:14"))
  expect about(Day.of(plan)) == []
}

test "a wait ends with the item's hours" {
  expect about(Day.of(in_step_plan(boots: hours("9", "12")))) == boots_waits("2h")
}

test "a restart neither ends a wait nor begins it afresh" {
  var plan = in_step_plan()
  plan.add_item(Item {
    ..spot("Notice", 30, hours("10:05", "21"), :takeover),
    takeover: Takeover { repeat: 10, restarts: item.zones },
  })

  expect boots_counts(plan) == (80, 67) and about(Day.of(plan)) == boots_waits("11h")
}

// Ann's Apples is always on, so nothing of Bob's ever plays.
test "each item has one warning, for the earliest of its longest waits, after the other warnings" {
  spells: List<clock.Hours> = [
    hours("9", "9:20"), hours("10", "10:20"), hours("10:20", "10:30"), hours("11", "11:30"),
  ]
  var plan = apart_plan([
    spot("Belts", 10, hours("9:45", "10"), :ticker),
    news,
    spot("Apples", 30),
    Item { ..side("Boots", 10), hours: spells },
    side("Gifts", 10),
  ])
  plan.set_open(hours("9", "12"))
  expect about(Day.of(plan)) == [
    "“Boots” never plays.",
    "“Belts” never plays.",
    "“Boots” is held back at 10:00:00, and doesn't play for 30m.",
    "“Belts” is held back at 09:45:00, and doesn't play for 15m.",
  ]
}

test "the five kinds of warning come in their order" {
  var plan = apart_plan([
    spot("Apples", 30),
    side("Boots", 30, hours("9:05", "24")),
    news,
    takeover("Promo", 90, hours("9", "9:02"), repeat: 1),
  ])
  plan.set_open(hours("9", "9:20"))
  expect about(Day.of(plan)) == [
    "Sidebar is blank for 3m 30s.",
    "Sidebar is blank for 15m to keep rivals apart.",
    "“Boots” never plays.",
    "“Promo” misses 1 turn waiting for the screen.",
    "“Boots” is held back at 09:05:00, and doesn't play for 15m.",
  ]
}
