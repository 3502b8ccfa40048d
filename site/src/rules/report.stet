// The rows of the reports, for the page's tables and for spreadsheets.
import csv
import fields { Fields }
import ./clock { Second }
import ./day { Day }
import ./item { Area }
import ./overlaps { Overlap, Side }
import ./plan { Color, Plan, house_name }
import ./specs/counts_match

// How a report names an item.
pub data Credit { title: Text, advertiser: Text, area: Text, color: Color? }

// The credit has this item's title and area, and its own advertiser's name.
pub spec fn Credit.names(self, day: Day, plan: Plan, area: Area, slot: Size) -> Bool {
  item = day.track(area).items.get(slot) else return false
  @title == item.title
    and @area == area.label
    and (item.advertiser is not none or @advertiser == house_name)
    and every it in plan.advertisers {
      if it.id == item.advertiser { @advertiser == it.name }
    }
}

fn credit(day: Day, plan: Plan, area: Area, slot: Size) -> Credit {
  claim result.names(day, plan, area, slot)

  item = day.track(area).items[slot]
  Credit {
    title: item.title,
    advertiser: plan.owner_name(item),
    area: area.label,
    color: plan.advertiser_of(item)?.color,
  }
}

fn Credit.cells(self) -> List<Text> { [@title, @advertiser, @area] }

pub data PlayRow {
  id: Int,
  item: Credit,
  complete: Int,
  interrupted: Int,
  seconds: Int,
  held_back: Int,
}

pub PlayRow is Fields

// There's a row for each item of the playlist, with the counts that you'd get from the preview.
pub spec fn are_rows_of(rows: [PlayRow], area: Area, day: Day, plan: Plan) -> Bool {
  track = day.track(area)
  rows.size == track.items.size and every slot, row in rows {
    row.id == track.items[slot].id
      and row.item.names(day, plan, area, slot)
      and row.complete == counts_match.complete_plays_seen(track, slot)
      and row.interrupted == counts_match.interrupted_plays_seen(track, slot)
      and row.held_back == day.join_count(area, slot)
  }
}

pub fn plays(day: Day, plan: Plan) -> List<PlayRow> {
  spec sidebar_row = day.track(:main).items.size
  spec ticker_row = sidebar_row + day.track(:sidebar).items.size
  spec takeover_row = ticker_row + day.track(:ticker).items.size
  claim takeover_row <= result.size
    and are_rows_of(result[..sidebar_row], :main, day, plan)
    and are_rows_of(result[sidebar_row..ticker_row], :sidebar, day, plan)
    and are_rows_of(result[ticker_row..takeover_row], :ticker, day, plan)
    and are_rows_of(result[takeover_row..], :takeover, day, plan)

  Area.all.flat_map(area => plays_in(area, day, plan))
}

fn plays_in(area: Area, day: Day, plan: Plan) -> List<PlayRow> {
  claim are_rows_of(result, area, day, plan)

  track = day.track(area)
  prove every slot in 0..track.items.size {
    track.complete_plays(slot) == counts_match.complete_plays_seen(track, slot)
      and track.interrupted_plays(slot) == counts_match.interrupted_plays_seen(track, slot)
  } by {
    counts_match.counts_match_the_preview(track, slot)
  }

  List.filled_by(track.items.size, slot => PlayRow {
    id: track.items[slot].id,
    item: credit(day, plan, area, slot),
    complete: track.complete_plays(slot),
    interrupted: track.interrupted_plays(slot),
    seconds: track.seconds_shown(slot),
    held_back: day.held_back_count(area, slot),
  })
}

pub data OverlapRow { start: Int, end: Int, seconds: Int, first: Credit, second: Credit }

pub OverlapRow is Fields

pub fn overlap_rows(found: [Overlap], day: Day, plan: Plan) -> List<OverlapRow> {
  claim result.size == found.size
  claim every index, row in result {
    row.start == found[index].start
      and row.end == found[index].end
      and row.seconds == row.end - row.start
      and row.first.names(day, plan, found[index].first.area, found[index].first.slot)
      and row.second.names(day, plan, found[index].second.area, found[index].second.slot)
  }

  found.map(it => OverlapRow {
    start: it.start,
    end: it.end,
    seconds: it.seconds(),
    first: credit(day, plan, it.first.area, it.first.slot),
    second: credit(day, plan, it.second.area, it.second.slot),
  })
}

// Whenever the preview has rivals in two areas, a row names them both, and covers that time.
pub proof fn every_rival_overlap_has_a_row(
  day: Day,
  plan: Plan,
  first: Side,
  second: Side,
  time: Second,
) {
  require Int(first.area) < Int(second.area)
  require overlaps.shows(day, first, time) and overlaps.shows(day, second, time)
  require overlaps.are_declared_rivals(first, second, day, plan)
  claim if overlap_rows(overlaps.of_rivals(day, plan), day, plan) returns rows {
    any row in rows {
      row.start <= time < row.end
        and row.first.names(day, plan, first.area, first.slot)
        and row.second.names(day, plan, second.area, second.slot)
    }
  }

  overlaps.every_rival_overlap_is_listed(day, plan, first, second, time)
}

pub data PairRow {
  first: Credit,
  second: Credit,
  are_rivals: Bool,
  start: Int,
  count: Int,
  seconds: Int,
}

pub PairRow is Fields

// Any two items that ever share the screen. Rivals come first, and then the longest together.
pub fn pair_rows(day: Day, plan: Plan) -> List<PairRow> {
  rows = overlaps.by_pair(overlaps.all(day)).map(it => PairRow {
    first: credit(day, plan, it.first.area, it.first.slot),
    second: credit(day, plan, it.second.area, it.second.slot),
    are_rivals: overlaps.are_rivals(it.first, it.second, day, plan),
    start: it.start,
    count: it.count,
    seconds: it.seconds,
  })

  rows.sorted_by(row => (not row.are_rivals, -row.seconds))
}

pub fn plays_sheet(rows: [PlayRow]) -> Text {
  sheet(
    ["Item", "Advertiser", "Shown in", "Complete", "Interrupted", "Seconds on screen", "Held back"],
    rows.map(row => {
      figures = [row.complete, row.interrupted, row.seconds, row.held_back]
      row.item.cells() + figures.map(it => "{it}")
    }),
  )
}

pub fn overlaps_sheet(rows: [OverlapRow]) -> Text {
  sheet(
    ["From", "Until", "Seconds", "Item", "Advertiser", "Zone", "Rival item", "Rival", "Rival zone"],
    rows.map(row => {
      times: List<Text> = [clock.time_text(row.start), clock.time_text(row.end), "{row.seconds}"]
      times + row.first.cells() + row.second.cells()
    }),
  )
}

fn sheet(header: [Text], rows: [List<Text>]) -> Text {
  var writer = csv.Writer.for_people(',')
  writer.write_row(header)
  for row in rows { writer.write_row(row) }
  "\u{feff}{writer.take_text()}"  // Excel needs this mark to read accents.
}
