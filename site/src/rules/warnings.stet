// Things about a day that break no rule, but that the manager probably didn't mean.
import ./clock
import ./covers
import ./day { Day }
import ./item { Area }
import ./takeovers
import ./track { Track }
import ./waits

pub fn about(day: Day) -> List<Text> {
  item.zones.flat_map(zone => blank_time(day, zone))
    + Area.all.flat_map(area => unplayed(day.track(area)))
    + missed_takeovers(day)
    + item.zones.flat_map(zone => long_waits(day, zone))
}

fn blank_time(day: Day, zone: Area) -> List<Text> {
  filled = day.track(zone).showings.sum(it => it.seconds())
  hidden = covers.seconds_hidden(day.track(:takeover), zone)
  for_rivals = day.seconds_blank_for_rivals(zone)
  blank = day.open.end() - day.open.start() - filled - hidden - for_rivals
  var found = List<Text>()
  if blank > 0 {
    found.push("{zone.label} is blank for {clock.length_text(blank)}.")
  }

  if for_rivals > 0 {
    found.push("{zone.label} is blank for {clock.length_text(for_rivals)} to keep rivals apart.")
  }

  found
}

fn unplayed(track: Track) -> List<Text> {
  var found = List<Text>()
  for slot, item in track.items {
    if track.complete_plays(slot) > 0 { continue }
    how = if track.interrupted_plays(slot) == 0 { "never plays" } else { "is always interrupted" }
    found.push("“{item.title}” {how}.")
  }

  found
}

fn missed_takeovers(day: Day) -> List<Text> {
  track = day.track(:takeover)
  var found = List<Text>()
  for slot, item in track.items {
    missed = takeovers.missed_turns(track, slot, day.open)
    if missed > 0 {
      found.push(
        "“{item.title}” misses {missed.with_noun("turn", "turns")} waiting for the screen."
      )
    }
  }

  found
}

fn long_waits(day: Day, zone: Area) -> List<Text> {
  var found = List<Text>()
  for slot, item in day.track(zone).items {
    wait = waits.long_wait(day, zone, slot) else continue
    (start, length) = (clock.time_text(wait.start), clock.length_text(wait.seconds()))
    found.push("“{item.title}” is held back at {start}, and doesn't play for {length}.")
  }

  found
}
