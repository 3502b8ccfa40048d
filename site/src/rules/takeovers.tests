import ./day { Day }
import ./helpers { at, hours, misses, spot, starts_and_lengths, takeover }
import ./item { Area }

test "repeats count from the start of the hours, and stop short of their end" {
  sale = takeover("Sale", 30, hours("8:15", "10:15"), repeat: 30)
  expect starts_and_lengths(schedule([sale], hours("9", "17")))
    == ["Sale 09:15:00 30s", "Sale 09:45:00 30s"]
  expect times_due(sale, hours("9", "17")) == 2
}

test "one that doesn't repeat waits for the screen to come on" {
  hello = takeover("Hello", 30, clock.all_day)
  expect starts_and_lengths(schedule([hello], hours("9", "17"))) == ["Hello 09:00:00 30s"]
}

test "takeovers wait their turn, but not past their hours" {
  items = [
    takeover("Long", 60, hours("9", "10")),
    takeover("Missed", 10, hours("9", "9:01")),
    takeover("Patient", 10, hours("9", "9:02")),
  ]

  expect starts_and_lengths(schedule(items, hours("9", "17")))
    == ["Long 09:00:00 60s", "Patient 09:01:00 10s"]
}

test "closing time cuts a takeover short" {
  track = schedule([takeover("Bye", 90, hours("16:59", "18"))], hours("9", "17"))
  expect starts_and_lengths(track) == ["Bye 16:59:00 60s"]
  expect (track.complete_plays(0), track.interrupted_plays(0)) == (0, 1)
}

test "hours that overlap don't make a takeover due twice" {
  twice = Item {
    ..takeover("Sale", 5, hours("9", "10")),
    hours: [hours("9", "10"), hours("9", "11")],
  }

  expect starts_and_lengths(schedule([twice], hours("9", "17"))) == ["Sale 09:00:00 5s"]
}

test "a turn that waited is played once, if the takeover is allowed when the screen is free" {
  film = takeover("Film", 1800, hours("9", "10"))
  sale = each(takeover("Sale", 30, hours("9", "9:40"), repeat: 20), Item {
    ..takeover("Sale", 30, clock.all_day),
    hours: [hours("9", "9:10"), hours("9:20", "9:40")],
  })

  expect starts_and_lengths(schedule([film, sale], hours("9", "17")))
    == ["Film 09:00:00 1800s", "Sale 09:30:00 30s"]
}

// A day whose only other item is Map, in the main panel.
fn over_map(above: List<Item>, open: Hours) -> Day { Day(above + [spot("Map", 30)], open) }

// An item's complete plays, and its interrupted ones.
fn plays(day: Day, area: Area, slot: Size) -> (Int, Int) {
  (day.track(area).complete_plays(slot), day.track(area).interrupted_plays(slot))
}

test "turns that fall due while an earlier one waits, or just as it starts, are missed" {
  film = takeover("Film", 1800, hours("9:30", "10"))
  day = over_map([film, takeover("Sale", 20, hours("9", "11"), repeat: 5)], hours("9", "11"))
  expect starts_and_lengths(day.track(:takeover))[6..9]
    == ["Film 09:30:00 1800s", "Sale 10:00:00 20s", "Sale 10:05:00 20s"]
  expect day.frame_at(:main, at("10:00:20")) is not none
  expect plays(day, :takeover, 1) == (18, 0) and plays(day, :main, 0) == (156, 12)
  expect misses(day) == ["“Sale” misses 6 turns waiting for the screen."]
}

test "a turn that falls due while an earlier one plays is missed" {
  day = over_map([takeover("Promo", 90, clock.all_day, repeat: 1)], hours("9", "9:06"))
  expect starts_and_lengths(day.track(:takeover))
    == ["Promo 09:00:00 90s", "Promo 09:02:00 90s", "Promo 09:04:00 90s"]
  expect plays(day, :takeover, 0) == (3, 0) and plays(day, :main, 0) == (3, 0)
  expect misses(day) == ["“Promo” misses 3 turns waiting for the screen."]
}

test "a turn that's due just as the last play has finished is an ordinary one" {
  promo = Item {
    ..takeover("Promo", 90, clock.all_day, repeat: 1),
    clip: item.Clip { length: 90, from: 0, to: 60 },
  }

  day = over_map([promo], hours("9", "9:06"))
  expect plays(day, :takeover, 0) == (6, 0) and plays(day, :main, 0) == (0, 0)
  expect misses(day) == []
}

test "a turn that waits into a later stretch of its hours plays in place of that stretch's own" {
  sale = Item {
    ..takeover("Sale", 20, clock.all_day),
    hours: [hours("9:01", "9:03"), hours("9:08", "9:15")],
  }

  day = over_map([takeover("Film", 600, clock.all_day), sale], hours("9", "9:20"))
  expect starts_and_lengths(day.track(:takeover)) == ["Film 09:00:00 600s", "Sale 09:10:00 20s"]
  expect misses(day) == ["“Sale” misses 1 turn waiting for the screen."]
}

test "a waiting turn keeps its place in line" {
  above: List<Item> = [
    takeover("Film", 600, clock.all_day),
    takeover("News", 15, hours("9:03", "9:12")),
    takeover("Sale", 20, hours("9:01", "9:12"), repeat: 2),
  ]

  day = over_map(above, hours("9", "9:12"))
  expect starts_and_lengths(day.track(:takeover))
    == ["Film 09:00:00 600s", "Sale 09:10:00 20s", "News 09:10:20 15s", "Sale 09:11:00 20s"]
  expect starts_and_lengths(day.track(:main))[0] == "Map 09:10:35 25s"
  expect plays(day, :takeover, 2) == (2, 0)
  expect misses(day) == ["“Sale” misses 4 turns waiting for the screen."]
}

// Sale's first turn comes at 9:10, outside its hours. Its second would have come at 9:12, in them.
test "a turn is missed behind an earlier one even if that one is then missed too" {
  sale = Item {
    ..takeover("Sale", 20, clock.all_day),
    hours: [hours("9:01", "9:02"), hours("9:05", "9:06"), hours("9:12", "9:20")],
  }

  above: List<Item> = [
    takeover("Film", 600, clock.all_day),
    takeover("News", 120, hours("9:03", "9:20")),
    takeover("Quiz", 10, hours("9:07", "9:20")),
    sale,
  ]

  day = over_map(above, hours("9", "9:20"))
  expect starts_and_lengths(day.track(:takeover))[1..]
    == ["News 09:10:00 120s", "Quiz 09:12:00 10s", "Sale 09:12:10 20s"]
  expect misses(day) == ["“Sale” misses 2 turns waiting for the screen."]
}

test "a missed turn restarts no zone" {
  sale = takeover("Sale", 20, hours("9:01", "9:03"), repeat: 1, main: :restart)
  day = Day([spot("Map", 45), takeover("Film", 120, hours("9:01", "10")), sale], hours("9", "9:04"))
  expect starts_and_lengths(day.track(:main))[2] == "Map 09:03:00 30s +15"
  expect misses(day) == ["“Sale” misses 2 turns waiting for the screen."]
}
