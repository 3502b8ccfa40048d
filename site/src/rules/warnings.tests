import ./helpers { ann, apart_plan, bob, hours, news, side, spot, takeover, waiting_plan }
import ./sample

test "the sample has nothing to warn of" {
  plan = sample.shopping_center()
  expect about(Day(plan.items, plan.open)) == []
}

test "blank zones, unplayed items and missed takeovers are named" {
  items = [
    spot("Epic", 3600),
    spot("Night", 10, hours("22", "23")),
    spot("Early", 60, hours("9", "9:10"), :sidebar),
    spot("News", 10, area: :ticker),
    spot("Long", 120, hours("9:30", "10"), :takeover),
    spot("Brief", 5, hours("9:31", "9:32"), :takeover),
  ]

  expect about(Day(items, hours("9", "10"))) == [
    "Sidebar is blank for 48m.",
    "“Epic” is always interrupted.",
    "“Night” never plays.",
    "“Brief” never plays.",
    "“Brief” misses 1 turn waiting for the screen.",
  ]
}

test "time spent waiting for a rival has its own warning" {
  plan = waiting_plan()
  expect about(Day.of(plan))
    == ["Sidebar is blank for 30s to keep rivals apart.", "Ticker is blank for 2m."]
}

// Boots is allowed from 1:00. Sale is on until 1:10, and then Apples has 15 seconds to go.
test "a zone's other blank time is counted apart, and a takeover's is in neither" {
  plan = apart_plan([
    spot("Apples", 75, owner: ann),
    spot("Map", 35),
    side("Boots", 35, hours("9:01", "10"), owner: bob),
    spot("News", 10, area: :ticker),
    spot("Sale", 10, hours("9:01", "10"), :takeover),
  ])
  expect about(Day.of(plan)) == [
    "Sidebar is blank for 1m.",
    "Sidebar is blank for 15s to keep rivals apart.",
    "“Apples” is always interrupted.",
  ]
}

test "the five kinds of warning come in their order" {
  var plan = apart_plan([
    spot("Apples", 30, owner: ann),
    side("Boots", 30, hours("9:05", "24"), owner: bob),
    news,
    takeover("Promo", 90, hours("9", "9:02"), repeat: 1),
  ])
  plan.set_open(hours("9", "9:20"))
  expect about(Day.of(plan)) == [
    "Sidebar is blank for 3m 30s.",
    "Sidebar is blank for 15m to keep rivals apart.",
    "“Boots” never plays.",
    "“Promo” misses 1 turn waiting for the screen.",
    "“Boots” is held back at 09:05:00, and doesn't play for 15m.",
  ]
}
