import ./day { Day }
import ./helpers { counts, film, hours, news, parking, sale, starts, ticker_plan }
import ./sample
import ./warnings

test "a ticker that keeps playing isn't interrupted, and the other zones are as ever" {
  plan = ticker_plan([parking, news, sale(:keep_playing)])
  expect starts(plan, :ticker)
    == "Parking 0:00, News 0:25, Parking 0:40, News 1:05, Parking 1:20, News 1:45"
  expect counts(plan) == ["Map 1 2", "Gifts 3 2", "Parking 3 0", "News 3 0", "Sale 1 0"]
  expect counts(ticker_plan([parking, news, sale(:pause)]))
    == ["Map 1 2", "Gifts 3 2", "Parking 1 2", "News 2 0", "Sale 1 0"]
}

test "a ticker that one takeover paused resumes below the next" {
  plan = ticker_plan([parking, news, film(:pause), sale(:keep_playing)])
  expect starts(plan, :ticker)
    == "Parking 0:00, News 0:25, Parking 0:40, Parking 1:10 +20, News 1:15, Parking 1:30, News 1:55"
  expect counts(plan)[2..4] == ["Parking 2 1", "News 2 1"]
}

test "a ticker that one takeover restarted starts afresh below the next" {
  expect starts(ticker_plan([parking, news, film(:restart), sale(:keep_playing)]), :ticker)
    == "Parking 0:00, News 0:25, Parking 0:40, Parking 1:10, News 1:35, Parking 1:50"
}

test "a play that starts below one takeover is paused by the next" {
  plan = ticker_plan([parking, news, sale(:keep_playing), film(:pause)])
  expect starts(plan, :ticker)
    == "Parking 0:00, News 0:25, Parking 0:40, News 1:05, Parking 1:20, Parking 1:40 +10, News 1:55"
  expect counts(plan)[2] == "Parking 2 1"
}

test "a ticker with nothing to play below a takeover is blank" {
  early = [parking, news].map(it => Item { ..it, hours: [hours("9", "9:01")] })
  plan = ticker_plan(early + [sale(:keep_playing)])
  expect counts(plan)[2] == "Parking 2 0"
  expect warnings.about(Day.of(plan)) == ["Ticker is blank for 55s."]
}

// Only a file that was edited by hand can say both.
test "a ticker that keeps playing isn't restarted too" {
  var both = sale(:restart)
  both.takeover.keeps_ticker = true
  expect counts(ticker_plan([parking, news, both]))[2..4] == ["Parking 3 0", "News 3 0"]
}

test "only closing time interrupts the sample's ticker, if every takeover keeps it playing" {
  var plan = sample.shopping_center()
  for it in sample.shopping_center().items {
    plan.save_item(Item { ..it, takeover: item.Takeover { ..it.takeover, keeps_ticker: true } })
  }

  expect counts(plan).has("Free parking 1234 0") and counts(plan).has("Sneaker swap 563 1")
}
