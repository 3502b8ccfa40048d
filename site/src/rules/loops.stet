// How the zones loop through their playlists in the time that the takeovers leave them. They play
// side by side, since what one shows can block another's items.
import ./clock { Hours, Second }
import ./cursor { Cursor, Options }
import ./item { Area, Item }
import ./player { Place, Player }
import ./track { Frame, Showing, Track }

// One zone, which has been played as far as `now`.
pub data Lane {
  track: Track,
  cursor: Cursor,
  now: Second,
  paused: Frame? = none,     // This is where it goes on from, if a takeover broke into a play.
  seconds_waiting: Int = 0,  // It has been blank for this long with items that were allowed.
}

pub data Lanes { main: Lane, sidebar: Lane, ticker: Lane }

fn Lane.new(items: [Item], open: Hours) -> Lane {
  Lane {
    track: Track(items),
    cursor: Cursor { held_back: List.filled(items.size, 0) },
    now: open.start(),
  }
}

pub fn schedule(
  main: [Item],
  sidebar: [Item],
  ticker: [Item],
  open: Hours,
  takeovers: Track,
  kept_apart: [(Int, Int)],
) -> Lanes {
  proved require takeovers.lies_within(open.start(), open.end())
  spec plain = Player { main, sidebar, ticker, open, takeovers, kept_apart }
  claim plain.agrees_with(:main, result.main.track, open.end())
  claim plain.agrees_with(:sidebar, result.sidebar.track, open.end())
  claim plain.agrees_with(:ticker, result.ticker.track, open.end())

  var lanes = Lanes {
    main: Lane(main, open),
    sidebar: Lane(sidebar, open),
    ticker: Lane(ticker, open),
  }

  for takeover in takeovers.showings {
    lanes.fill(takeover.start, kept_apart, proof_only(plain))
    restarts = takeovers.items[takeover.slot].takeover.restarts
    lanes.main.sit_out(takeover, restarts.has(:main))
    lanes.sidebar.sit_out(takeover, restarts.has(:sidebar))
    lanes.ticker.sit_out(takeover, restarts.has(:ticker))
  }

  lanes.fill(open.end(), kept_apart, proof_only(plain))
  lanes
}

fn Lane.sit_out(edit self, takeover: Showing, is_restarted: Bool) {
  @now = takeover.end
  if is_restarted {
    @paused = none
    @cursor.next = 0
    @cursor.line.clear()
  }
}

// Plays the zones up to `to`, with no takeover in between.
fn Lanes.fill(edit self, to: Second, kept_apart: [(Int, Int)], plain: ProofOnly<Player>) {
  if @main.now == to { return }
  @main.resume(to)
  @sidebar.resume(to)
  @ticker.resume(to)

  loop {
    now = min(@main.now, min(@sidebar.now, @ticker.now))
    if now == to { return }

    var screen = Screen { until: to }
    screen.add(@main.track, now, kept_apart)
    screen.add(@sidebar.track, now, kept_apart)
    screen.add(@ticker.track, now, kept_apart)

    // Zones that need an item in the same second choose in this order.
    if @main.now == now {
      @main.play_next(screen, to, proof_only(Area.main), plain)
    } else if @sidebar.now == now {
      @sidebar.play_next(screen, to, proof_only(Area.sidebar), plain)
    } else {
      @ticker.play_next(screen, to, proof_only(Area.ticker), plain)
    }
  }
}

// The advertisers who are barred by what's on. None of them is let back on before `until`.
type Screen { barred: List<Int> = [], until: Second }

fn Screen.add(edit self, track: Track, now: Second, kept_apart: [(Int, Int)]) {
  showing = track.showings.last() else return
  if showing.end <= now { return }
  shown = track.items[showing.slot].advertiser else return
  @until = min(@until, showing.end)
  for (one, other) in kept_apart {
    if one == shown and other != shown { @barred.push(other) }
    if other == shown and one != shown { @barred.push(one) }
  }
}

// A paused item is dropped if its hours ended during the takeover.
fn Lane.resume(edit self, to: Second) {
  frame = @paused.take() else return
  if @track.items[frame.slot].is_allowed_at(@now) { @show(frame, to) }
}

fn Lane.play_next(
  edit self,
  screen: Screen,
  to: Second,
  zone: ProofOnly<Area>,
  plain: ProofOnly<Player>,
) {
  options = Options { items: @track.items, now: @now, barred: screen.barred }
  if @cursor.choose(options, proof_only(plain.chooser_at(zone, @now))) is some(slot) {
    return @show(Frame { slot, elapsed: 0 }, to)
  }

  // Choosing again would change nothing until a rival finishes, or hours begin or end, which they
  // only do on the minute.
  var until = min((@now / 60 + 1) * 60, to)
  if not @cursor.line.is_empty() {
    until = min(until, screen.until)
    @seconds_waiting += until - @now
  }

  @now = until
}

// Plays an item from this frame to its end, or to `to` if that comes first.
fn Lane.show(edit self, frame: Frame, to: Second) {
  finish = @now + @track.items[frame.slot].duration() - frame.elapsed
  end = min(finish, to)
  @track.add(Showing { slot: frame.slot, start: @now, end, played: frame.elapsed })
  if end < finish {
    @paused = Frame { ..frame, elapsed: frame.elapsed + end - @now }
  }

  @now = end
}
