// How the zones loop through their playlists in the time that the takeovers leave them. They play
// side by side, since what one shows can block another's items.
import ./clock { Hours, Second }
import ./covers
import ./cursor { Cursor, Options }
import ./item { Area, Item }
import ./outlook { Outlook }
import ./specs/jumps
import ./specs/player { Place, Player }
import ./track { Frame, Showing, Track }

part specs/loops_in_step

// One zone, which has been played as far as `now`, and stays in view from then to `until`.
pub data Lane {
  zone: Area,
  track: Track,
  cursor: Cursor,
  now: Second,
  until: Second,
  paused: Frame? = none,  // This is where it goes on from, if a takeover broke into a play.
  seconds_blank_for_rivals: Int = 0,  // All its allowed items were blocked for this long.
}

pub data Lanes { main: Lane, sidebar: Lane, ticker: Lane }

fn Lane.new(zone: Area, items: [Item], open: Hours, takeovers: Track) -> Lane {
  Lane {
    zone,
    track: Track(items),
    cursor: Cursor { join_times: List.filled(items.size, List<Int>()) },
    now: open.start(),
    until: covers.in_view_until(takeovers, zone, open.start(), open.end()),
  }
}

pub fn schedule(
  main: [Item],
  sidebar: [Item],
  ticker: [Item],
  open: Hours,
  takeovers: Track,
  kept_apart: [(Int, Int)],
) -> Lanes {
  proved require takeovers.lies_within(open.start(), open.end())
  spec plain = Player { main, sidebar, ticker, open, takeovers, kept_apart }
  claim result.keep_step_at(open.end(), plain)

  var lanes = Lanes {
    main: Lane(:main, main, open, takeovers),
    sidebar: Lane(:sidebar, sidebar, open, takeovers),
    ticker: Lane(:ticker, ticker, open, takeovers),
  }

  outlook = Outlook { takeovers, closing: open.end(), kept_apart }
  for index, takeover in takeovers.showings {
    // The loops keep step with the plain player, in what they've shown and where they've got to.
    invariant lanes.have_reached(end_before(index, plain), plain)

    lanes.fill(proof_only(end_before(index, plain)), takeover.start, outlook, proof_only(plain))
    lanes.main.sit_out(takeover, takeovers, open, proof_only(plain))
    lanes.sidebar.sit_out(takeover, takeovers, open, proof_only(plain))
    lanes.ticker.sit_out(takeover, takeovers, open, proof_only(plain))
    if lanes.ticker.now < takeover.end {
      beneath = Outlook {
        ..outlook,
        main: lanes.main.paused_item(),
        sidebar: lanes.sidebar.paused_item(),
      }

      lanes.fill(proof_only(takeover.start), takeover.end, beneath, proof_only(plain))
    }
  }

  lanes.fill(
    proof_only(end_before(takeovers.showings.size, plain)),
    open.end(),
    outlook,
    proof_only(plain),
  )
  lanes
}

fn Lane.paused_item(self) -> Item? { @track.items[(try @paused).slot] }

// Moves the zone on to the end of the takeover, unless it keeps playing.
fn Lane.sit_out(
  edit self,
  takeover: Showing,
  takeovers: Track,
  open: Hours,
  plain: ProofOnly<Player>,
) {
  proved require takeovers == plain.takeovers
    and open == plain.open
    and takeovers.showings.has(takeover)
  proved require takeover.end <= open.end() and @has_reached(takeover.start, plain)
  claim @zone == old @zone and @can_fill(takeover.start, takeover.end, plain)
  claim if @now >= takeover.end { @has_reached(takeover.end, plain) }
  claim if @zone != :ticker {
    @now == takeover.end and every time in takeover.start..takeover.end {
      identical(plain.paused_at(@zone, time), @paused_item())
    }
  }

  effect = covers.effect_of(takeovers, takeover, @zone)
  if effect == :keep_playing { return }

  proof jumps.sits_out(plain, @zone, takeover, takeover.end)
  @now = takeover.end
  @until = covers.in_view_until(takeovers, @zone, @now, open.end())
  if effect == :restart {
    @paused = none
    @cursor.next = 0
    @cursor.line.clear()
  }
}

// Starts all that the zones start before `to`. No takeover begins or ends in between.
fn Lanes.fill(
  edit self,
  from: ProofOnly<Second>,
  to: Second,
  outlook: Outlook,
  plain: ProofOnly<Player>,
) {
  proved require from <= to and holds_for(outlook, from, to, plain) and @have_their_zones()
  proved require @main.can_fill(from, to, plain)
    and @sidebar.can_fill(from, to, plain)
    and @ticker.can_fill(from, to, plain)
  claim @have_reached(to, plain)

  @main.resume(from, to, plain)
  @sidebar.resume(from, to, plain)
  @ticker.resume(from, to, plain)

  loop {
    invariant @are_ready(to, plain) and from <= @now()

    now = @now()
    if now >= to { return }

    // Zones that need an item in the same second choose in this order.
    screen = @screen(to, outlook.kept_apart, plain)
    if @main.now == now {
      @main.play_next(screen, outlook, plain)
    } else if @sidebar.now == now {
      @sidebar.play_next(screen, outlook, plain)
    } else {
      @ticker.play_next(screen, outlook, plain)
    }
  }
}

// The first second at which a zone needs an item.
fn Lanes.now(self) -> Second { min(@main.now, min(@sidebar.now, @ticker.now)) }

// The advertisers who are barred by what's on. None of them is let back on before `until`.
type Screen { barred: List<Int> = [], until: Second }

fn Lanes.screen(self, to: Second, kept_apart: [(Int, Int)], plain: ProofOnly<Player>) -> Screen {
  proved require kept_apart == plain.kept_apart
  proved require @are_ready(to, plain) and @now() < to
  claim result.is_seen_by(@next_to_choose(), @now(), plain) and result.until <= to

  proof @main.is_seen_as_on(@next_to_choose(), @now(), to, plain)
  proof @sidebar.is_seen_as_on(@next_to_choose(), @now(), to, plain)
  proof @ticker.is_seen_as_on(@next_to_choose(), @now(), to, plain)

  now = @now()
  var screen = Screen { until: to }
  screen.add(@main.track, now, kept_apart)
  screen.add(@sidebar.track, now, kept_apart)
  screen.add(@ticker.track, now, kept_apart)
  screen
}

fn Screen.add(edit self, track: Track, now: Second, kept_apart: [(Int, Int)]) {
  proved require now < @until
  claim now < @until <= old @until
  claim every id: Int {
    @barred.has(id)
      == ((old @barred).has(id) or player.is_kept_from(id, still_on(track, now), kept_apart))
  }

  claim every time in now..@until {
    still_on(track, time)?.advertiser == still_on(track, now)?.advertiser
  }

  showing = track.showings.last() else return
  if showing.end <= now { return }
  shown = track.items[showing.slot].advertiser else return
  @until = min(@until, showing.end)
  for (one, other) in kept_apart {
    if one == shown and other != shown { @barred.push(other) }
    if other == shown and one != shown { @barred.push(one) }
  }
}

// A paused item is dropped if its hours ended during the takeover.
fn Lane.resume(edit self, from: ProofOnly<Second>, to: Second, plain: ProofOnly<Player>) {
  proved require from <= to and @can_fill(from, to, plain)
  claim @zone == old @zone and @now >= from and @is_filling(to, plain)
  claim @last_chose_before(:main, from)

  if @now >= to { return }  // It may yet be hidden again, so a paused item stays paused.
  frame = @paused.take() else return
  proof jumps.keeps_its_queue(plain, @zone, @now)
  if @track.items[frame.slot].is_allowed_at(@now) { @show(frame, plain) }
}

fn Lane.play_next(edit self, screen: Screen, outlook: Outlook, plain: ProofOnly<Player>) {
  proved require @now < @until and plain.is_clear(@zone, @now, @until)
  proved require @is_ready(plain) and screen.is_seen_by(@zone, @now, plain)
  proved require holds_for(outlook, @now, screen.until, plain)
  claim @zone == old @zone and @until == old @until and @now > old @now and @is_ready(plain)
  claim every it in @track.showings { it.start <= old @now }

  options = Options { zone: @zone, items: @track.items, now: @now, barred: screen.barred, outlook }
  chosen = @cursor.choose(options, proof_only(plain.chooser_at(@zone, @now)))
  proof jumps.keeps_its_queue(plain, @zone, @now)
  prove @has_cursor_of(@now + 1, plain)
  if chosen is some(slot) { return @show(Frame { slot, elapsed: 0 }, plain) }

  // Choosing again would change nothing until a rival finishes, or hours begin or end, which they
  // only do on the minute.
  var until = min((@now / 60 + 1) * 60, @until)
  if not @cursor.line.is_empty() {
    until = min(until, screen.until)
    @seconds_blank_for_rivals += until - @now
  }

  proof jumps.stays_blank(plain, @zone, @now, until)
  @now = until
}

// Plays an item from this frame to its end, or for as long as the zone stays in view.
fn Lane.show(edit self, frame: Frame, plain: ProofOnly<Player>) {
  proved require @now < @until and plain.is_clear(@zone, @now, @until) and @paused is none
  proved require plain.agrees_with(@zone, @track, @now) and @has_cursor_of(@now + 1, plain)
  proved require plain.shown_at(@zone, @now) == place_of(frame)
  proved require @track.items.get(frame.slot) is some(item)
    and item.is_allowed_at(@now)
    and 0 <= frame.elapsed < item.clip.seconds_kept()
  proved require frame.elapsed == 0 or @has_had_a_break()
  claim @zone == old @zone and @until == old @until and @now > old @now and @is_ready(plain)
  claim every it in @track.showings {
    it.start < old @now or (it.start == old @now and it.played == frame.elapsed)
  }

  finish = @now + @track.items[frame.slot].duration() - frame.elapsed
  end = min(finish, @until)
  proof jumps.plays_on(plain, @zone, @now, end, place_of(frame))
  @track.add(Showing { slot: frame.slot, start: @now, end, played: frame.elapsed })
  if end < finish {
    @paused = Frame { ..frame, elapsed: frame.elapsed + end - @now }
  }

  @now = end
}
