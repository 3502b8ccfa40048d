// A whole day of the screen: one track for each zone, and one for the takeovers.
import ./clock { Hours, Second }
import ./covers
import ./item { Area, Item }
import ./loops { Lane, Lanes }
import ./plan { Plan }
import ./specs/player { Place, Player }
import ./takeovers
import ./track { Frame, Track }

pub type Day {
  pub readonly open: Hours,
  pub readonly kept_apart: List<(Int, Int)>,
  lanes: Lanes,
  takeovers: Track,
}
  claim covers.are_avoided_by(@takeovers, :main, @lanes.main.track)
  claim covers.are_avoided_by(@takeovers, :sidebar, @lanes.sidebar.track)
  claim covers.are_avoided_by(@takeovers, :ticker, @lanes.ticker.track)
  claim takeovers.counts_each_turn(@takeovers, @open)
  claim @lanes.keep_step_at(@open.end(), player_of(@lanes, @open, @takeovers, @kept_apart))

spec fn player_of(lanes: Lanes, open: Hours, above: Track, kept_apart: [(Int, Int)]) -> Player {
  Player {
    main: lanes.main.track.items,
    sidebar: lanes.sidebar.track.items,
    ticker: lanes.ticker.track.items,
    open,
    takeovers: above,
    kept_apart,
  }
}

pub fn Day.of(plan: Plan) -> Day {
  claim result.open == plan.open and result.kept_apart == plan.kept_apart
  claim every area: Area {
    result.track(area).items == plan.items.filter(it => it.area == area)
  }

  Day(plan.items, plan.open, plan.kept_apart)
}

pub fn Day.new(items: [Item], open: Hours, kept_apart: [(Int, Int)] = []) -> Day {
  claim result.open == open and result.kept_apart == kept_apart
  claim every area: Area {
    result.track(area).items == items.filter(item => item.area == area)
  }

  claim every area: Area { result.track(area).lies_within(open.start(), open.end()) }

  claim takeovers.keeps_to_turns(result.track(:takeover), open)
  claim takeovers.never_piles_up(result.track(:takeover), open)
  claim every minute in open.from..open.to {
    takeovers.is_on_if_due(result.track(:takeover), open, minute)
  }

  above = takeovers.schedule(playlist(items, :takeover), open)
  lanes = loops.schedule(
    playlist(items, :main),
    playlist(items, :sidebar),
    playlist(items, :ticker),
    open,
    above,
    kept_apart,
  )

  spec plain = player_of(lanes, open, above, kept_apart)
  proof plain.keeps_clear_of_takeovers(:main, lanes.main.track)
  proof plain.keeps_clear_of_takeovers(:sidebar, lanes.sidebar.track)
  proof plain.keeps_clear_of_takeovers(:ticker, lanes.ticker.track)
  Day { open, kept_apart, lanes, takeovers: above }
}

pub fn playlist(items: [Item], area: Area) -> List<Item> { items.filter(item => item.area == area) }

pub fn Day.track(self, area: Area) -> read Track {
  match area {
    :main => @lanes.main.track
    :sidebar => @lanes.sidebar.track
    :ticker => @lanes.ticker.track
    :takeover => @takeovers
  }
}

// What the preview draws in one area.
pub fn Day.frame_at(self, area: Area, time: Int) -> Frame? { @track(area).frame_at(time) }

// The preview shows a takeover, and it's one that hides this zone.
pub spec fn Day.is_covered(self, zone: Area, time: Second) -> Bool {
  @frame_at(:takeover, time) is some(frame) and covers.hides(@takeovers.items[frame.slot], zone)
}

pub fn Day.is_hidden(self, zone: Area, time: Second) -> Bool {
  claim result == @is_covered(zone, time)

  covers.first(@takeovers, zone, time, time + 1) is not none
}

fn Day.lane(self, area: Area) -> read Lane? {
  match area {
    :main => @lanes.main
    :sidebar => @lanes.sidebar
    :ticker => @lanes.ticker
    :takeover => none
  }
}

// How many times the item joined its zone's waiting line. A takeover never waits for a rival.
pub spec fn Day.join_count(self, area: Area, slot: Size) -> Int {
  if area == :takeover { 0 } else { @player().join_times_before(area, slot, @open.end()).size }
}

pub fn Day.held_back_count(self, area: Area, slot: Size) -> Int {
  claim result == @join_count(area, slot)

  @join_times(area, slot).size
}

// The seconds at which the item joined its line, in order.
pub fn Day.join_times(self, area: Area, slot: Size) -> [Int] {
  claim result
    == if area == :takeover { [] } else { @player().join_times_before(area, slot, @open.end()) }

  lane = @lane(area) else return []
  lane.cursor.join_times[slot]
}

// How long the zone is blank only because its allowed items are blocked.
pub fn Day.seconds_blank_for_rivals(self, area: Area) -> Int {
  @lane(area)?.seconds_blank_for_rivals else 0
}

// Whether that's so at this second. A blank zone has no other reason to leave an allowed item off.
pub fn Day.is_blank_for_rivals(self, zone: Area, time: Int) -> Bool {
  @open.has(time)
    and not @is_hidden(zone, time)
    and @frame_at(zone, time) is none
    and @track(zone).items.any(it => it.is_allowed_at(time))
}

// So no play is counted, and no overlap is found, where a takeover hides it.
pub proof fn a_takeover_hides_all_but_a_ticker_that_keeps_playing(
  day: Day,
  zone: Area,
  time: Second,
) {
  require zone != :takeover
  claim if day.frame_at(:takeover, time) is some(above) and day.frame_at(zone, time) is not none {
    zone == :ticker and day.track(:takeover).items[above.slot].takeover.keeps_ticker
  }
}

pub spec fn Day.player(self) -> Player { player_of(@lanes, @open, @takeovers, @kept_apart) }

pub proof fn the_preview_is_the_players(day: Day, zone: Area, time: Second) {
  require zone != :takeover and day.open.has(time)
  claim match day.frame_at(zone, time) {
    some(frame) => day.player().shown_at(zone, time)
      == Place { slot: frame.slot, elapsed: frame.elapsed }
    none => day.player().shown_at(zone, time) is none
  }
}
