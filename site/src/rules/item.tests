const lunch = Item {
  id: 1,
  area: :main,
  title: "Lunch",
  clip: Clip { length: 30, from: 4, to: 25 },
  hours: [Hours { from: 17 * 60, to: 19 * 60 }, Hours { from: 12 * 60, to: 14 * 60 }],
}

expect lunch.duration() == 21
expect (lunch.clip_second(0), lunch.clip_second(20)) == (4, 24)
expect lunch.hours_label() == "17:00–19:00, 12:00–14:00"

test "an item is allowed in any of its hours, and not between them" {
  expect [11, 12, 14, 18, 19].filter(hour => lunch.is_allowed_at(hour * 3600)) == [12, 18]
}

test "an item with no hours is never allowed" (time: Int) {
  expect not Item { ..lunch, hours: [] }.is_allowed_at(time)
}

test "a takeover's Effects are saved as the zones that it restarts, and whether it keeps the ticker" {
  var takeover = Takeover { repeat: 5 }
  takeover.set_effect(:ticker, :restart)
  takeover.set_effect(:main, :restart)
  expect takeover == Takeover { repeat: 5, restarts: [:main, :ticker] }
  takeover.set_effect(:ticker, :keep_playing)
  expect takeover == Takeover { repeat: 5, restarts: [:main], keeps_ticker: true }
}
