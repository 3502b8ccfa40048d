// A whole day of the screen: one track for each zone, and one for the takeovers.
import ./clock { Hours, Second }
import ./item { Area, Item }
import ./loops
import ./player { Place, Player }
import ./takeovers
import ./track { Frame, Track }

pub type Day {
  pub readonly open: Hours,
  main: Track,
  sidebar: Track,
  ticker: Track,
  takeovers: Track,
}
  claim @main.keeps_clear_of(@takeovers)
  claim @sidebar.keeps_clear_of(@takeovers)
  claim @ticker.keeps_clear_of(@takeovers)
  claim takeovers.counts_each_turn(@takeovers, @open)
  claim player.would_show(@main, :main, @open, @takeovers)
  claim player.would_show(@sidebar, :sidebar, @open, @takeovers)
  claim player.would_show(@ticker, :ticker, @open, @takeovers)

pub fn Day.new(items: [Item], open: Hours) -> Day {
  claim result.open == open
  claim every area: Area {
    result.track(area).items == items.filter(item => item.area == area)
  }

  claim every area: Area { result.track(area).lies_within(open.start(), open.end()) }

  claim takeovers.keeps_to_turns(result.track(:takeover), open)
  claim takeovers.never_piles_up(result.track(:takeover), open)
  claim every minute in open.from..open.to {
    takeovers.is_on_if_due(result.track(:takeover), open, minute)
  }

  // A zone is never left blank while it has an item that's allowed.
  claim every zone: Area {
    every time in open.start()..open.end() {
      zone == :takeover or result.takeovers.is_on(time) or result.track(zone).is_on_if_allowed(time)
    }
  }

  above = takeovers.schedule(playlist(items, :takeover), open)
  Day {
    open,
    main: loops.schedule(playlist(items, :main), :main, open, above),
    sidebar: loops.schedule(playlist(items, :sidebar), :sidebar, open, above),
    ticker: loops.schedule(playlist(items, :ticker), :ticker, open, above),
    takeovers: above,
  }
}

pub fn playlist(items: [Item], area: Area) -> List<Item> { items.filter(item => item.area == area) }

pub fn Day.track(self, area: Area) -> read Track {
  match area {
    :main => @main
    :sidebar => @sidebar
    :ticker => @ticker
    :takeover => @takeovers
  }
}

// What the preview draws in one area.
pub fn Day.frame_at(self, area: Area, time: Int) -> Frame? { @track(area).frame_at(time) }

// So no play is counted, and no overlap is found, where a takeover hides it.
pub proof fn nothing_plays_under_a_takeover(day: Day, zone: Area, time: Second) {
  require zone != :takeover
  claim day.frame_at(:takeover, time) is none or day.frame_at(zone, time) is none
}

pub spec fn Day.player(self, zone: Area) -> Player {
  Player { items: @track(zone).items, zone, open: @open, takeovers: @track(:takeover) }
}

pub proof fn the_preview_is_the_players(day: Day, zone: Area, time: Second) {
  require zone != :takeover and day.open.has(time)
  claim match day.frame_at(zone, time) {
    some(frame) => day.player(zone).shown_at(time)
      == Place { slot: frame.slot, elapsed: frame.elapsed }
    none => day.player(zone).shown_at(time) is none
  }
}
