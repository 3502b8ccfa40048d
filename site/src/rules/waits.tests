import ./helpers { ann, apart_plan, bob, hours, in_step_plan, news, side, spot, takeover }
import ./item { Item }
import ./plan { Plan }
import ./warnings

fn boots_waits(length: Str) -> List<Text> {
  ["“Boots” is held back at 10:00:00, and doesn't play for {length}."]
}

// Its complete plays, and how many times it's held back.
fn boots_counts(plan: Plan) -> (Int, Int) {
  day = Day.of(plan)
  (day.track(:sidebar).complete_plays(0), day.held_back_count(:sidebar, 0))
}

test "an item is warned of when the loops fall into step and keep it off" {
  expect boots_counts(in_step_plan()) == (80, 1)
  expect warnings.about(Day.of(in_step_plan())) == boots_waits("11h")
  expect boots_counts(in_step_plan(gifts: 29)).0 == 976
  expect warnings.about(Day.of(in_step_plan(gifts: 29))) == []
}

test "a wait ends when the screen turns off, and needs 15 minutes to be warned of" {
  var plan = in_step_plan()
  plan.set_open(hours("9", "10:15"))
  expect warnings.about(Day.of(plan)) == boots_waits("15m")
  plan.set_open(hours("9", "10:14"))
  expect warnings.about(Day.of(plan)) == []
}

test "a wait ends with the item's hours" {
  expect warnings.about(Day.of(in_step_plan(boots: hours("9", "12")))) == boots_waits("2h")
}

test "a restart neither ends a wait nor begins it afresh" {
  var plan = in_step_plan()
  plan.add_item(
    takeover(
      "Notice",
      30,
      hours("10:05", "21"),
      repeat: 10,
      main: :restart,
      sidebar: :restart,
      ticker: :restart,
    )
  )
  expect boots_counts(plan) == (80, 67) and warnings.about(Day.of(plan)) == boots_waits("11h")
}

// Ann's Apples is always on, so nothing of Bob's ever plays.
test "each item has one warning, for the earliest of its longest waits, after the other warnings" {
  spells: List<clock.Hours> = [
    hours("9", "9:20"), hours("10", "10:20"), hours("10:20", "10:30"), hours("11", "11:30"),
  ]
  var plan = apart_plan([
    spot("Belts", 10, hours("9:45", "10"), :ticker, owner: bob),
    news,
    spot("Apples", 30, owner: ann),
    Item { ..side("Boots", 10, owner: bob), hours: spells },
    side("Gifts", 10),
  ])
  plan.set_open(hours("9", "12"))
  expect warnings.about(Day.of(plan)) == [
    "“Boots” never plays.",
    "“Belts” never plays.",
    "“Boots” is held back at 10:00:00, and doesn't play for 30m.",
    "“Belts” is held back at 09:45:00, and doesn't play for 15m.",
  ]
}
