import ./helpers { hours, spot, starts_and_lengths, takeover }
import ./item { Effect }
import ./takeovers

// Plays the main panel from 9:00 to 9:02, under a takeover from 9:01:00 to 9:01:30.
fn play(items: List<Item>, main: Effect = :pause, sidebar: Effect = :pause) -> List<Text> {
  open = hours("9", "9:02")
  sale = takeover("Sale", 30, hours("9:01", "10"), main: main, sidebar: sidebar)
  starts_and_lengths(schedule(items, [], [], open, takeovers.schedule([sale], open), []).main.track)
}

test "a paused zone picks up where it left off" {
  expect play([spot("A", 40), spot("B", 25)], sidebar: :restart)
    == ["A 09:00:00 40s", "B 09:00:40 20s", "B 09:01:30 5s +20", "A 09:01:35 25s"]
}

test "a restarted zone goes back to the top of its playlist" {
  expect play([spot("A", 40), spot("B", 25)], main: :restart)
    == ["A 09:00:00 40s", "B 09:00:40 20s", "A 09:01:30 30s"]
}

test "an item that ends just as a takeover begins isn't paused" {
  expect play([spot("A", 60), spot("B", 30)]) == ["A 09:00:00 60s", "B 09:01:30 30s"]
}

test "an item is passed over outside its hours" {
  expect play([spot("Late", 20, hours("9:01", "10")), spot("B", 30)])
    == ["B 09:00:00 30s", "B 09:00:30 30s", "Late 09:01:30 20s", "B 09:01:50 10s"]
}

test "a paused item doesn't come back after its hours" {
  expect play([spot("Early", 70, hours("9", "9:01")), spot("B", 30)])
    == ["Early 09:00:00 60s", "B 09:01:30 30s"]
}

test "an item that starts in time may finish, and then the zone is blank" {
  lanes = schedule([spot("A", 45, hours("9:01", "9:02"))], [], [], hours("9", "17"), Track([]), [])
  expect starts_and_lengths(lanes.main.track) == ["A 09:01:00 45s", "A 09:01:45 45s"]
}

expect play([]) == []
