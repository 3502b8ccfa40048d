import ./helpers { hours, spot }
import ./sample

test "the sample has nothing to warn of" {
  plan = sample.shopping_center()
  expect about(Day(plan.items, plan.open)) == []
}

test "blank zones, unplayed items and missed takeovers are named" {
  items = [
    spot("Epic", 3600),
    spot("Night", 10, hours("22", "23")),
    spot("Early", 60, hours("9", "9:10"), :sidebar),
    spot("News", 10, area: :ticker),
    spot("Long", 120, hours("9:30", "10"), :takeover),
    spot("Brief", 5, hours("9:31", "9:32"), :takeover),
  ]

  expect about(Day(items, hours("9", "10"))) == [
    "Sidebar is blank for 48m.",
    "“Epic” is always interrupted.",
    "“Night” never plays.",
    "“Brief” never plays.",
    "“Brief” misses 1 turn waiting for the screen.",
  ]
}
