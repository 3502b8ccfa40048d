import ./helpers { hours, log, spot }
import ./item { Length, Repeat, Takeover }

fn takeover(title: Str, seconds: Length, allowed: Hours, repeat: Repeat? = none) -> Item {
  Item { ..spot(title, seconds, allowed, :takeover), takeover: Takeover { repeat } }
}

test "repeats count from the start of the hours, and stop short of their end" {
  sale = takeover("Sale", 30, hours("8:15", "10:15"), repeat: 30)
  expect log(schedule([sale], hours("9", "17"))) == ["Sale 09:15:00 30s", "Sale 09:45:00 30s"]
  expect times_due(sale, hours("9", "17")) == 2
}

test "one that doesn't repeat waits for the screen to come on" {
  hello = takeover("Hello", 30, clock.all_day)
  expect log(schedule([hello], hours("9", "17"))) == ["Hello 09:00:00 30s"]
}

test "takeovers wait their turn, but not past their hours" {
  items = [
    takeover("Long", 60, hours("9", "10")),
    takeover("Missed", 10, hours("9", "9:01")),
    takeover("Patient", 10, hours("9", "9:02")),
  ]

  expect log(schedule(items, hours("9", "17"))) == ["Long 09:00:00 60s", "Patient 09:01:00 10s"]
}

test "closing time cuts a takeover short" {
  track = schedule([takeover("Bye", 90, hours("16:59", "18"))], hours("9", "17"))
  expect log(track) == ["Bye 16:59:00 60s"]
  expect (track.complete_plays(0), track.interrupted_plays(0)) == (0, 1)
}

test "hours that overlap don't make a takeover due twice" {
  twice = Item {
    ..takeover("Sale", 5, hours("9", "10")),
    hours: [hours("9", "10"), hours("9", "11")],
  }

  expect log(schedule([twice], hours("9", "17"))) == ["Sale 09:00:00 5s"]
}

test "every turn that waited is played, if the takeover is allowed when the screen is free" {
  film = takeover("Film", 1800, hours("9", "10"))
  sale = each(takeover("Sale", 30, hours("9", "9:40"), repeat: 20), Item {
    ..takeover("Sale", 30, clock.all_day),
    hours: [hours("9", "9:10"), hours("9:20", "9:40")],
  })

  expect log(schedule([film, sale], hours("9", "17")))
    == ["Film 09:00:00 1800s", "Sale 09:30:00 30s", "Sale 09:30:30 30s"]
}
