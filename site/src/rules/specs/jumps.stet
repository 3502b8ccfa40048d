// The loops jump over a stretch of time in one step, where the plain player takes one for each
// second. These say that it comes to the same thing. Nothing here runs.
import ../clock { Second }
import ../covers
import ../item { Area }
import ../track { Showing }
import ./player { Chooser, Place, Player, Queue }

// The zone's loop and line are the same at both times, and nothing has joined the line in between.
pub spec fn is_unmoved(plain: Player, zone: Area, from: Second, to: Second) -> Bool {
  plain.state_at(zone, to).queue == plain.state_at(zone, from).queue
    and none_join(plain, zone, from, to)
}

pub spec fn none_join(plain: Player, zone: Area, from: Second, to: Second) -> Bool {
  every slot in 0..plain.items(zone).size {
    plain.join_times_before(zone, slot, to) == plain.join_times_before(zone, slot, from)
  }
}

pub proof fn keeps_its_queue(plain: Player, zone: Area, time: Second) {
  require time < clock.seconds_a_day and plain.is_clear(zone, time, time + 1)
  claim plain.state_at(zone, time + 1).queue == plain.chosen_at(zone, time).queue
}

pub proof fn plays_on(plain: Player, zone: Area, from: Second, to: Second, place: Place) {
  require from < to and plain.is_clear(zone, from, to)
  require plain.shown_at(zone, from) == place
  require 0 <= place.slot < plain.items(zone).size and place.elapsed >= 0

  spec length = plain.items(zone)[place.slot].clip.seconds_kept()

  require place.elapsed + to - from <= length

  claim every time in from..to {
    plain.shown_at(zone, time) == Place { ..place, elapsed: place.elapsed + time - from }
  }

  claim is_unmoved(plain, zone, from + 1, to)
  claim if place.elapsed + to - from < length {
    plain.state_at(zone, to).playing == Place { ..place, elapsed: place.elapsed + to - from }
  } else {
    plain.state_at(zone, to).playing is none
  }

  if to - 1 > from { plays_on(plain, zone, from, to - 1, place) }
}

// A blank zone stays so while the minute lasts, and nobody that it waits for has finished.
pub proof fn stays_blank(plain: Player, zone: Area, from: Second, to: Second) {
  require from < to <= (from / 60 + 1) * 60 and plain.is_clear(zone, from, to)
  require plain.shown_at(zone, from) is none
  require plain.chosen_at(zone, from).queue.line.is_empty() or every time in from..to {
    bars_as_many(plain.chooser_at(zone, time), plain.chooser_at(zone, from))
  }

  require plain.chosen_at(zone, from).queue.line.is_empty() or has_one_outlook(plain, from, to)

  claim every time in from..to { plain.shown_at(zone, time) is none }
  claim is_unmoved(plain, zone, from + 1, to) and plain.state_at(zone, to).playing is none

  if to - 1 > from {
    stays_blank(plain, zone, from, to - 1)
    if has_one_outlook(plain, from, to) { foresees_no_fewer(plain, zone, from, to - 1) }
    stays_stuck(
      plain.chooser_at(zone, from),
      plain.chooser_at(zone, to - 1),
      plain.state_at(zone, to - 1).queue,
    )
  }
}

pub spec fn bars_as_many(later: Chooser, earlier: Chooser) -> Bool {
  every id: Int { later.bars(id) or not earlier.bars(id) }
}

// The same takeover is on, or none is, and the same items are paused, for all of this stretch.
pub spec fn has_one_outlook(plain: Player, from: Second, to: Second) -> Bool {
  to <= plain.open.end()
    and covers.is_steady(plain.takeovers, from, to)
    and every time in from..to { identical(plain.outlook_at(time), plain.outlook_at(from)) }
}

spec fn foresees_as_many(later: Chooser, earlier: Chooser) -> Bool {
  every it in earlier.items {
    if it.is_allowed_at(earlier.time) and earlier.foresees_a_rival(it) {
      later.foresees_a_rival(it)
    }
  }
}

proof fn foresees_no_fewer(plain: Player, zone: Area, from: Second, later: Second) {
  require from <= later < plain.open.end() and from / 60 == later / 60
  require has_one_outlook(plain, from, later + 1) and not plain.is_hidden_at(zone, from)
  claim foresees_as_many(plain.chooser_at(zone, later), plain.chooser_at(zone, from))

  if zone != :ticker { return }
  ahead = plain.outlook_at(from)
  prove every it in plain.ticker {
    if it.is_allowed_at(from) and ahead.would_meet_a_rival(it, from) {
      ahead.would_meet_a_rival(it, later)
    }
  } by {
    if it.is_allowed_at(from) and ahead.would_meet_a_rival(it, from) {
      ahead.would_still_meet(it, from, later)
    }
  }
}

proof fn stays_stuck(earlier: Chooser, later: Chooser, queue: Queue) {
  require later.items == earlier.items and later.time / 60 == earlier.time / 60
  require earlier.is_stuck(queue.line) and (queue.line.is_empty() or bars_as_many(later, earlier))
  require queue.line.is_empty() or foresees_as_many(later, earlier)
  claim later.choose(queue).slot is none and later.choose(queue).queue == queue

  prove later.is_stuck(queue.line)
  prove queue.line.filter(slot => later.is_allowed(slot)) == queue.line
  prove later.joined(queue.line, queue.next, later.items.size) == queue.line
  prove later.joined(queue.line, 0, queue.next) == queue.line
}

pub proof fn sits_out(plain: Player, zone: Area, takeover: Showing, to: Second) {
  require plain.takeovers.showings.has(takeover)
  require covers.hides(plain.takeovers.items[takeover.slot], zone)
  require plain.open.start() <= takeover.start < to <= takeover.end
  claim none_join(plain, zone, takeover.start, to)
  claim every time in takeover.start + 1..=to {
    plain.state_at(zone, time)
      == if plain.takeovers.items[takeover.slot].takeover.restarts.has(zone) {
        player.at_the_top()
      } else {
        plain.state_at(zone, takeover.start)
      }
  }

  if to - 1 > takeover.start { sits_out(plain, zone, takeover, to - 1) }
}
