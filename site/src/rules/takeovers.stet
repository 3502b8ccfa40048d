// When the takeovers play. They don't depend on the zones, so they're placed first.
import ./clock { Hours, Second }
import ./item { Item }
import ./track { Showing, Track }

// A takeover is due when its hours begin, and then at each repeat until they end.
pub spec fn falls_due(item: Item, minute: Int, open: Hours) -> Bool {
  any hours in item.hours {
    minute < hours.to and match item.takeover.repeat {
      some(repeat) => minute >= hours.from and (minute - hours.from) % repeat == 0
      none => minute == max(hours.from, open.from)
    }
  }
}

// Turns go in order of the minute, and then of the list. This is when the turn of the takeover at
// `slot` comes, if it's due at `minute`: on the minute, or else once those ahead of it are over.
pub spec fn turn_time(items: [Item], open: Hours, minute: Int, slot: Int) -> Int {
  require open.from <= minute <= open.to and 0 <= slot <= items.size
  decreases (minute, slot, 0)
  claim minute * 60 <= result <= open.end()

  if slot == 0 {
    if minute == open.from { return open.start() }
    return max(minute * 60, turn_time(items, open, minute - 1, items.size))
  }

  ahead = slot - 1
  start = turn_time(items, open, minute, ahead)
  plays = joins_line(items, open, minute, ahead) and can_start(items[ahead], open, start)
  if plays { end_of(items[ahead], open, start) } else { start }
}

// A turn that falls due while an earlier one of the same takeover is waiting or playing is missed.
pub spec fn joins_line(items: [Item], open: Hours, minute: Int, slot: Int) -> Bool {
  require open.from <= minute <= open.to and 0 <= slot < items.size
  decreases (minute, slot, 1)

  falls_due(items[slot], minute, open) and in_line_until(items, open, minute, slot) <= minute * 60
}

// When the last turn to join the line before `minute` has played, or has come and been missed.
pub spec fn in_line_until(items: [Item], open: Hours, minute: Int, slot: Int) -> Int {
  require open.from <= minute <= open.to and 0 <= slot < items.size
  decreases (minute, slot, 0)
  claim every earlier in open.from..minute {
    if joins_line(items, open, earlier, slot) {
      turn_time(items, open, earlier, slot + 1) <= result
    }
  }

  claim result == open.start() or any earlier in open.from..minute {
    joins_line(items, open, earlier, slot) and turn_time(items, open, earlier, slot + 1) == result
  }

  if minute == open.from { return open.start() }
  if joins_line(items, open, minute - 1, slot) {
    turn_time(items, open, minute - 1, slot + 1)
  } else {
    in_line_until(items, open, minute - 1, slot)
  }
}

// A turn that's due joins the line just when all of that takeover's earlier turns have left it.
pub proof fn one_turn_at_a_time(items: [Item], open: Hours, minute: Int, slot: Int) {
  require open.from <= minute <= open.to and 0 <= slot < items.size
  claim joins_line(items, open, minute, slot)
    == (falls_due(items[slot], minute, open) and every earlier in open.from..minute {
      if joins_line(items, open, earlier, slot) {
        turn_time(items, open, earlier, slot + 1) <= minute * 60
      }
    })
}

pub spec fn can_start(item: Item, open: Hours, time: Int) -> Bool {
  0 <= time < open.end() and item.is_allowed_at(time)
}

pub spec fn takes_its_turn(items: [Item], open: Hours, minute: Int, slot: Int) -> Bool {
  open.from <= minute <= open.to
    and 0 <= slot < items.size
    and joins_line(items, open, minute, slot)
    and can_start(items[slot], open, turn_time(items, open, minute, slot))
}

// Only closing time cuts a takeover short.
pub spec fn end_of(item: Item, open: Hours, start: Int) -> Int {
  min(start + item.clip.seconds_kept(), open.end())
}

// Each turn that joins the line plays when it comes, unless its hours or the screen's have ended.
pub spec fn has_turn(track: Track, open: Hours, minute: Int, slot: Int) -> Bool {
  require open.from <= minute <= open.to and 0 <= slot < track.items.size

  start = turn_time(track.items, open, minute, slot)
  not takes_its_turn(track.items, open, minute, slot)
    or any it in track.showings { it.slot == slot and it.start == start }
}

// No takeover plays at any other time, and each plays from its first second to its last.
pub spec fn has_only_turns(track: Track, open: Hours) -> Bool {
  every it in track.showings {
    it.played == 0
      and it.end == end_of(track.items[it.slot], open, it.start)
      and any minute in open.from..open.to {
        takes_its_turn(track.items, open, minute, it.slot)
          and it.start == turn_time(track.items, open, minute, it.slot)
      }
  }
}

pub spec fn keeps_to_turns(track: Track, open: Hours) -> Bool {
  has_only_turns(track, open) and every minute in open.from..open.to {
    every slot in 0..track.items.size { has_turn(track, open, minute, slot) }
  }
}

// However the turns work out, the zones never have the screen at a moment when a takeover is due.
pub spec fn is_on_if_due(track: Track, open: Hours, minute: Int) -> Bool {
  track.is_on(minute * 60) or every item in track.items { not falls_due(item, minute, open) }
}

// A takeover plays again only for a turn that fell due once its earlier plays had finished.
pub spec fn never_piles_up(track: Track, open: Hours) -> Bool {
  every earlier in track.showings {
    every later in track.showings {
      if earlier.slot == later.slot and earlier.start < later.start {
        falls_due_between(track.items[later.slot], earlier.end, later.start, open)
      }
    }
  }
}

pub spec fn falls_due_between(item: Item, first: Int, last: Int, open: Hours) -> Bool {
  any minute in open.from..open.to {
    first <= minute * 60 <= last and falls_due(item, minute, open)
  }
}

// Each of a takeover's plays, complete or not, is one turn that it took.
pub spec fn counts_each_turn(track: Track, open: Hours) -> Bool {
  every slot in 0..track.items.size {
    track.complete_plays(slot) + track.interrupted_plays(slot)
      == turns_taken(track.items, open, open.to, slot)
  }
}

pub spec fn turns_taken(items: [Item], open: Hours, until: Int, slot: Int) -> Int {
  range_list(open.from, until).count(minute => takes_its_turn(items, open, minute, slot))
}

fn is_due(item: Item, minute: Int, open: Hours) -> Bool {
  claim result == falls_due(item, minute, open)

  item.hours.any(hours => {
    if not hours.from <= minute < hours.to { return false }

    // One that doesn't repeat has only one chance, so it waits for the screen to come on.
    repeat = item.takeover.repeat else return minute == max(hours.from, open.from)
    (minute - hours.from) % repeat == 0
  })
}

fn times_due(item: Item, open: Hours) -> Int {
  claim result == range_list(open.from, open.to).count(minute => falls_due(item, minute, open))

  var count = 0
  for minute in open.from..open.to {
    if is_due(item, minute, open) { count += 1 }
  }

  count
}

// Every turn that falls due either starts a play or is counted here.
pub fn missed_turns(track: Track, slot: Size, open: Hours) -> Int {
  require slot < track.items.size
  proved require counts_each_turn(track, open)
  claim result == range_list(open.from, open.to).count(minute => {
    falls_due(track.items[slot], minute, open)
      and not takes_its_turn(track.items, open, minute, slot)
  })

  times_due(track.items[slot], open) - track.complete_plays(slot) - track.interrupted_plays(slot)
}

// A takeover that's due while another is on waits its turn, and is missed if its hours end first.
// Those that are due together go in the order of the list. Each has just one place in the line.
pub fn schedule(items: List<Item>, open: Hours) -> Track {
  claim result.items == items
  claim result.lies_within(open.start(), open.end())
  claim keeps_to_turns(result, open)
  claim never_piles_up(result, open)
  claim counts_each_turn(result, open)
  claim every minute in open.from..open.to { is_on_if_due(result, open, minute) }

  var track = Track(items), free_at = open.start()
  var busy_until: List<Second> = List.filled(items.size, open.start())
  for minute in open.from..open.to {
    invariant track.items == items and has_only_turns(track, open) and never_piles_up(track, open)
    invariant busy_until.size == items.size
    invariant every slot, time in busy_until { time == in_line_until(items, open, minute, slot) }
    invariant every time in busy_until { time <= max(minute * 60, free_at) }
    invariant every it in track.showings { it.end <= busy_until[it.slot] }
    invariant every slot in 0..items.size {
      track.showings.count(it => it.slot == slot) == turns_taken(items, open, minute, slot)
    }

    invariant every time in minute * 60..free_at { track.is_on(time) }

    for slot, item in items {
      // `free_at` is all that the loop needs to remember of the turns that are ahead of this one.
      invariant max(minute * 60, free_at) == turn_time(items, open, minute, slot)
      invariant track.items == items and has_only_turns(track, open) and never_piles_up(track, open)
      invariant busy_until.size == items.size
      invariant every other, time in busy_until {
        time == in_line_until(items, open, if other < slot { minute + 1 } else { minute }, other)
      }

      invariant every time in busy_until { time <= max(minute * 60, free_at) }
      invariant every it in track.showings { it.end <= busy_until[it.slot] }
      invariant every time in minute * 60..free_at { track.is_on(time) }
      invariant every ahead in 0..slot {
        free_at > minute * 60 or not falls_due(items[ahead], minute, open)
      }

      invariant every ahead in 0..slot { has_turn(track, open, minute, ahead) }
      invariant every other in 0..items.size {
        track.showings.count(it => it.slot == other)
          == turns_taken(items, open, if other < slot { minute + 1 } else { minute }, other)
      }

      if busy_until[slot] > minute * 60 or not is_due(item, minute, open) { continue }

      start = max(minute * 60, free_at)
      if start < open.end() and item.is_allowed_at(start) {
        free_at = min(start + item.duration(), open.end())
        track.add(Showing { slot, start, end: free_at })
      }

      // A turn that's missed when it comes has still been waiting until then.
      busy_until[slot] = max(start, free_at)
    }
  }

  track
}
