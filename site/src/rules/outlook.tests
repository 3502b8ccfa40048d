import ./day { Day }
import ./helpers { ann, apart_plan, at, bob, film, hours, news, sale, spot, starts, ticker_plan }
import ./item { Effect, Length }
import ./overlaps
import ./warnings

fn belts(seconds: Length) -> Item { spot("Belts", seconds, area: :ticker, owner: bob) }

test "a ticker item waits if it would run into a rival's takeover, which plays on time" {
  plan = ticker_plan([belts(25), news, sale(:keep_playing, owner: ann)])
  expect starts(plan, :ticker)
    == "Belts 0:00, News 0:25, News 0:40, News 0:55, News 1:10, News 1:25, Belts 1:40"
  expect starts(plan, :takeover) == "Sale 1:00"
  expect Day.of(plan).held_back_count(:ticker, 0) == 1
  expect overlaps.of_rivals(Day.of(plan), plan).is_empty()
}

test "it may finish just as that takeover starts, and start just as it ends" {
  plan = ticker_plan([belts(30), sale(:keep_playing, owner: ann)])
  expect starts(plan, :ticker) == "Belts 0:00, Belts 0:30, Belts 1:30"
  expect Day.of(plan).is_blank_for_rivals(:ticker, at("9:01:10"))
  expect warnings.about(Day.of(plan)) == ["Ticker is blank for 30s to keep rivals apart."]
}

test "a rival's takeover that fills the screen blocks nothing" {
  expect starts(ticker_plan([belts(40), sale(:pause, owner: ann)]), :ticker)
    == "Belts 0:00, Belts 0:40, Belts 1:30 +20, Belts 1:50"
}

test "it waits if it would resume below a rival, but not if it would be dropped first" {
  (effect, until, expected) = each(
    (Effect.pause, "10", "Belts 0:00, Belts 1:40"),
    (Effect.pause, "9:01", "Belts 0:00, Belts 0:31"),
    (Effect.restart, "10", "Belts 0:00, Belts 0:31, Belts 1:40"),
  )
  limited = Item { ..belts(31), hours: [hours("9", until)] }
  expect starts(ticker_plan([limited, film(effect), sale(:keep_playing, owner: ann)]), :ticker)
    == expected
}

test "it may play while a rival is paused, if it's over by the time that one resumes" {
  apples = spot("Apples", 70, area: each(Area.main, Area.sidebar), owner: ann)
  (seconds, expected) = each((5, "Belts 1:00, Belts 1:05"), (10, "Belts 1:00"), (11, ""))
  plan = apart_plan([apples, belts(seconds), film(:keep_playing)])
  expect starts(plan, :ticker) == expected
  expect starts(plan, apples.area) == "Apples 0:00, Apples 1:10 +60, Apples 1:20"
}

test "it doesn't wait for a paused rival whose hours end" {
  plan =
    apart_plan([spot("Apples", 70, hours("9", "9:01"), owner: ann), belts(50), film(:keep_playing)])
  expect starts(plan, :ticker) == "Belts 1:00, Belts 1:50"
}

// Sale restarts the sidebar, and pauses the main panel.
test "it doesn't wait for a paused rival that the next takeover drops" {
  (area, expected) = each((Area.sidebar, "Belts 1:00"), (Area.main, ""))
  plan = apart_plan([
    spot("Apples", 70, area: area, owner: ann),
    belts(50),
    film(:keep_playing),
    sale(:keep_playing),
  ])
  expect starts(plan, :ticker) == expected
}
