import ./helpers { spot }

// A plays whole, B is paused twice, and then A is cut short.
fn broken_up() -> Track {
  var track = Track([spot("A", 10), spot("B", 20)])
  track.add(Showing { slot: 0, start: 100, end: 110 })
  track.add(Showing { slot: 1, start: 110, end: 115 })
  track.add(Showing { slot: 1, start: 130, end: 135, played: 5 })
  track.add(Showing { slot: 1, start: 140, end: 150, played: 10 })
  track.add(Showing { slot: 0, start: 150, end: 159 })
  track
}

test "the preview follows a play through its pauses" {
  track = broken_up()
  expect track.frame_at(99) is none
  expect track.frame_at(109) == Frame { slot: 0, elapsed: 9 }
  expect track.frame_at(110) == Frame { slot: 1, elapsed: 0 }
  expect track.frame_at(115) is none
  expect track.frame_at(131) == Frame { slot: 1, elapsed: 6 }
  expect track.frame_at(159) is none
}

test "a play that's paused or cut short is interrupted, and counts once" {
  track = broken_up()
  expect (track.complete_plays(0), track.interrupted_plays(0), track.seconds_shown(0)) == (1, 1, 19)
  expect (track.complete_plays(1), track.interrupted_plays(1), track.seconds_shown(1)) == (0, 1, 20)
}
