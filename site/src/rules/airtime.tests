import ./day { Day }
import ./helpers { Sketch, hours, short_day, sketched }
import ./item { Area }

test "an item's shares add up to its time on the screen" (sketches: List<Sketch>, area: Area) {
  track = Day(sketched(sketches), short_day).track(area)
  drawn = shares(track, short_day)
  for slot in 0..track.items.size {
    expect drawn.filter(it => it.slot == slot).sum(it => it.seconds) == track.seconds_shown(slot)
  }
}

expect ticks(hours("9:10", "16")).map(time => time / 3600) == [10, 11, 12, 13, 14, 15]
expect ticks(clock.all_day).size == 12
