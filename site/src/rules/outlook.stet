// What the ticker can see coming. Takeovers and paused items don't wait for rivals, and nothing is
// cut short for one. So a ticker item mustn't start if it would be on screen with such a rival.
// This is the code that runs, and specs/plain_outlook.stet is what it's proved against.
import ./clock { Second }
import ./covers
import ./item { Area, Item }
import ./plan { has_pair }
import ./specs/plain_outlook { PlainOutlook, over_at }
import ./specs/player
import ./track { Track }

// `main` and `sidebar` are the items that are paused in those zones.
pub data Outlook {
  takeovers: read Track,
  closing: Second,
  kept_apart: [(Int, Int)],
  main: Item? = none,
  sidebar: Item? = none,
}

pub spec fn Outlook.as_plain(self) -> PlainOutlook {
  PlainOutlook {
    takeovers: @takeovers,
    closing: @closing,
    kept_apart: @kept_apart,
    main: @main,
    sidebar: @sidebar,
  }
}

pub spec fn Outlook.has_ticker_at(self, time: Second) -> Bool {
  @takeovers.lies_within(0, @closing)
    and time < @closing
    and not covers.is_hidden(@takeovers, :ticker, time)
}

pub fn Outlook.blocks(self, item: Item, now: Second) -> Bool {
  proved require @has_ticker_at(now) and item.is_allowed_at(now)
  claim result == @as_plain().would_meet_a_rival(item, now)

  if @kept_apart.is_empty() { return false }
  id = item.advertiser else return false
  end = @end_of_play(item, now)
  @shares_with_a_rival(id, now, end)
    or @resumes_a_rival(id, :main, @main, now, end)
    or @resumes_a_rival(id, :sidebar, @sidebar, now, end)
}

fn Outlook.is_kept_from(self, id: Int, item: Item) -> Bool {
  claim result == player.is_kept_from(id, item, @kept_apart)

  item.advertiser is some(other) and has_pair(@kept_apart, id, other)
}

// When a play in the ticker would finish, or be dropped. Each pause puts that off.
fn Outlook.end_of_play(self, item: Item, start: Second) -> Second {
  proved require @has_ticker_at(start) and item.is_allowed_at(start)
  claim result == @as_plain().end_of_play(item, start)

  var time = start, left: Int = item.duration()
  loop {
    invariant time <= @closing and 0 < left <= clock.seconds_a_day
    invariant every it in @takeovers.showings {
      not (it.start < time < it.end and covers.hides(@takeovers.items[it.slot], :ticker))
    }

    invariant item.is_allowed_at(time) or covers.is_hidden(@takeovers, :ticker, time)

    // The rest of the play is over when the whole of it would be.
    invariant over_at(@takeovers, @closing, item, left, time)
      == @as_plain().end_of_play(item, start)

    finish = min(time + left, @closing)
    next = covers.first(@takeovers, :ticker, time, finish)
    proof plain_outlook.runs_down_in_view(
      @takeovers,
      @closing,
      item,
      left,
      time,
      next?.start else finish,
    )
    cover = next else return finish
    if covers.effect_of(@takeovers, cover, :ticker) == :restart { return cover.start }

    left -= cover.start - time
    time = cover.end
    proof plain_outlook.stands_still_paused(@takeovers, @closing, item, left, cover.start, time)
    if not item.is_allowed_at(time) and covers.first(@takeovers, :ticker, time, time + 1) is none {
      return time
    }
  }
}

// Whether a rival's takeover keeps the ticker playing for any of this stretch.
fn Outlook.shares_with_a_rival(self, id: Int, from: Second, to: Second) -> Bool {
  proved require from < to
  claim result == (any time in from..to {
    plain_outlook.has_rival_above(@takeovers, id, @kept_apart, time)
  })

  prove every it in @takeovers.during(from, to) {
    covers.hides(@takeovers.items[it.slot], :ticker)
      or not @is_kept_from(id, @takeovers.items[it.slot])
      or plain_outlook.has_rival_above(@takeovers, id, @kept_apart, max(from, it.start))
  }

  @takeovers.during(from, to).any(it => {
    covers.effect_of(@takeovers, it, :ticker) == :keep_playing
      and @is_kept_from(id, @takeovers.items[it.slot])
  })
}

// Whether the zone's paused item is a rival's, and comes back during this stretch.
fn Outlook.resumes_a_rival(
  self,
  id: Int,
  zone: Area,
  paused: Item?,
  from: Second,
  to: Second,
) -> Bool {
  proved require zone != :ticker
  claim result
    == (player.is_kept_from(id, paused, @kept_apart) and any time in from..to {
      plain_outlook.resumes_at(@takeovers, zone, paused, from, time)
    })

  item = paused else return false
  if not @is_kept_from(id, item) { return false }

  var back = from
  ahead = @takeovers.during(from, to)
  for index, it in ahead {
    invariant back == if index == 0 { from } else { ahead[index - 1].end }
    invariant every time in from..back {
      covers.is_hidden(@takeovers, zone, time) and not covers.is_restarted(@takeovers, zone, time)
    }

    if it.start > back { break }
    if covers.effect_of(@takeovers, it, zone) == :restart { return false }
    back = it.end
  }

  back < to and item.is_allowed_at(back)
}
