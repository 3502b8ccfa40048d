// What it means for the loops to keep step with the plain player. Nothing here runs.
part of loops

spec fn place_of(frame: Frame) -> Place { Place { slot: frame.slot, elapsed: frame.elapsed } }

// When the takeover before this one ends, or else when the screen turns on.
spec fn end_before(index: Int, plain: Player) -> Second {
  plain.takeovers.showings.get(index - 1)?.end else plain.open.start()
}

// The loop, the line and who has joined it are the player's, as this second begins.
pub spec fn Lane.has_cursor_of(self, time: Second, plain: Player) -> Bool {
  @cursor.queue() == plain.state_at(@zone, time).queue
    and @cursor.join_times.size == plain.items(@zone).size
    and every slot, times in @cursor.join_times {
      times == plain.join_times_before(@zone, slot, time)
    }
}

pub spec fn Lane.has_played_as(self, plain: Player) -> Bool {
  plain.open.start() <= @now
    and plain.agrees_with(@zone, @track, @now)
    and @has_cursor_of(@now, plain)
}

pub spec fn Lane.keeps_step_at(self, time: Second, plain: Player) -> Bool {
  @now == time and @has_played_as(plain) and match @paused {
    some(frame) => plain.state_at(@zone, time).playing == place_of(frame)
    none => plain.state_at(@zone, time).playing is none
  }
}

// It needs an item, unless it has got to `until`.
spec fn Lane.is_ready(self, plain: Player) -> Bool {
  if @now >= @until { return @keeps_step_at(@until, plain) }
  @has_played_as(plain) and @paused is none and plain.going_on_at(@zone, @now) is none
}

// A paused item only resumes after a break, which is how the preview shows the interruption.
spec fn Lane.has_had_a_break(self) -> Bool { @track.lies_within(0, @now - 1) }

// `until` is the first second from this one on at which the zone isn't in view.
spec fn Lane.is_in_view_from(self, time: Second, plain: Player) -> Bool {
  plain.is_clear(@zone, time, @until)
    and @until <= plain.open.end()
    and (@until == plain.open.end() or plain.is_hidden_at(@zone, @until))
}

// It has started all that starts before `time`, and nothing else.
spec fn Lane.is_filled_to(self, time: Second, plain: Player) -> Bool {
  time <= @now
    and @is_in_view_from(time, plain)
    and @is_ready(plain)
    and every it in @track.showings { it.start < time }
}

// That's so, or else it has just sat out a takeover.
spec fn Lane.has_reached(self, time: Second, plain: Player) -> Bool {
  @is_filled_to(time, plain)
    or (@is_in_view_from(time, plain) and @keeps_step_at(time, plain) and @has_had_a_break())
}

// It's either in view for all of this stretch, or has sat it out.
spec fn Lane.can_fill(self, from: Second, to: Second, plain: Player) -> Bool {
  (@has_reached(from, plain) and to <= @until)
    or (@is_in_view_from(to, plain)
      and @keeps_step_at(to, plain)
      and from < to
      and @track.lies_within(0, from))
}

// Zones that are behind `to` are ready to choose.
spec fn Lane.is_filling(self, to: Second, plain: Player) -> Bool {
  if @now >= to { return @has_reached(to, plain) }
  to <= @until and @is_in_view_from(@now, plain) and @is_ready(plain)
}

// All that it has started was chosen before `zone`'s turn to choose at `now`, or was resumed.
spec fn Lane.last_chose_before(self, zone: Area, now: Second) -> Bool {
  every it in @track.showings {
    it.start < now or (it.start == now and (it.played > 0 or Int(@zone) < Int(zone)))
  }
}

pub spec fn Lanes.have_their_zones(self) -> Bool {
  @main.zone == :main and @sidebar.zone == :sidebar and @ticker.zone == :ticker
}

pub spec fn Lanes.keep_step_at(self, time: Second, plain: Player) -> Bool {
  @have_their_zones()
    and @main.keeps_step_at(time, plain)
    and @sidebar.keeps_step_at(time, plain)
    and @ticker.keeps_step_at(time, plain)
}

spec fn Lanes.have_reached(self, time: Second, plain: Player) -> Bool {
  @have_their_zones()
    and @main.has_reached(time, plain)
    and @sidebar.has_reached(time, plain)
    and @ticker.has_reached(time, plain)
}

// The outlook is the player's, and stays the same, for all of this stretch.
spec fn holds_for(outlook: Outlook, from: Second, to: Second, plain: Player) -> Bool {
  to <= plain.open.end()
    and plain.takeovers.lies_within(0, plain.open.end())
    and covers.is_steady(plain.takeovers, from, to)
    and every time in from..to { identical(outlook.as_plain(), plain.outlook_at(time)) }
}

spec fn Lanes.next_to_choose(self) -> Area {
  if @main.now == @now() { :main } else if @sidebar.now == @now() { :sidebar } else { :ticker }
}

spec fn Lanes.are_ready(self, to: Second, plain: Player) -> Bool {
  @have_their_zones()
    and @main.is_filling(to, plain)
    and @main.last_chose_before(@next_to_choose(), @now())
    and @sidebar.is_filling(to, plain)
    and @sidebar.last_chose_before(@next_to_choose(), @now())
    and @ticker.is_filling(to, plain)
    and @ticker.last_chose_before(@next_to_choose(), @now())
}

// The last item that the track has started, unless it's over by then.
spec fn still_on(track: Track, time: Int) -> Item? {
  showing = try track.showings.last()
  if time < showing.end { track.items[showing.slot] } else { none }
}

// That's what a zone that chooses sees in this one, for as long as it lasts.
proof fn Lane.is_seen_as_on(self, zone: Area, now: Second, to: Second, plain: Player) {
  require now < @now or (now == @now and Int(zone) <= Int(@zone))
  require plain.open.start() <= now < to
  require @is_filling(to, plain) and @last_chose_before(zone, now)
  claim plain.seen_at(zone, @zone, now) == still_on(@track, now)
  claim every time in now..to {
    still_on(@track, time) is none or plain.seen_at(zone, @zone, time) == still_on(@track, time)
  }
}

spec fn Screen.is_seen_by(self, zone: Area, now: Second, plain: Player) -> Bool {
  now < @until
    and (every id: Int { @barred.has(id) == plain.chooser_at(zone, now).bars(id) })
    and every time in now..@until {
      jumps.bars_as_many(plain.chooser_at(zone, time), plain.chooser_at(zone, now))
    }
}
