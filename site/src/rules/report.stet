// The rows of the reports, for the page's tables and for spreadsheets.
import csv
import fields { Fields }
import ./clock
import ./day { Day }
import ./item { Area }
import ./overlaps { Overlap }
import ./plan { Color, Plan }

// How a report names an item.
pub data Credit { title: Text, advertiser: Text, area: Text, color: Color? }

fn credit(day: Day, plan: Plan, area: Area, slot: Size) -> Credit {
  item = day.track(area).items[slot]
  Credit {
    title: item.title,
    advertiser: plan.owner_name(item),
    area: area.label,
    color: plan.advertiser_of(item)?.color,
  }
}

fn Credit.cells(self) -> List<Text> { [@title, @advertiser, @area] }

pub data PlayRow { id: Int, item: Credit, complete: Int, interrupted: Int, seconds: Int }

pub PlayRow is Fields

pub fn plays(day: Day, plan: Plan) -> List<PlayRow> {
  Area.all.flat_map(area => plays_in(area, day, plan))
}

fn plays_in(area: Area, day: Day, plan: Plan) -> List<PlayRow> {
  claim result.size == day.track(area).items.size
  claim every slot, row in result {
    row.id == day.track(area).items[slot].id
      and row.complete == day.track(area).complete_plays(slot)
      and row.interrupted == day.track(area).interrupted_plays(slot)
  }

  track = day.track(area)
  List.filled_by(track.items.size, slot => PlayRow {
    id: track.items[slot].id,
    item: credit(day, plan, area, slot),
    complete: track.complete_plays(slot),
    interrupted: track.interrupted_plays(slot),
    seconds: track.seconds_shown(slot),
  })
}

pub data OverlapRow { start: Int, end: Int, seconds: Int, first: Credit, second: Credit }

pub OverlapRow is Fields

pub fn overlap_rows(found: [Overlap], day: Day, plan: Plan) -> List<OverlapRow> {
  claim result.size == found.size
  claim every index, row in result {
    row.start == found[index].start and row.end == found[index].end
  }

  found.map(it => OverlapRow {
    start: it.start,
    end: it.end,
    seconds: it.seconds(),
    first: credit(day, plan, it.first.zone, it.first.slot),
    second: credit(day, plan, it.second.zone, it.second.slot),
  })
}

pub data PairRow {
  first: Credit,
  second: Credit,
  are_rivals: Bool,
  start: Int,
  count: Int,
  seconds: Int,
}

pub PairRow is Fields

// Any two items that ever share the screen. Rivals come first, and then the longest together.
pub fn pair_rows(day: Day, plan: Plan) -> List<PairRow> {
  rows = overlaps.by_pair(overlaps.all(day)).map(it => PairRow {
    first: credit(day, plan, it.first.zone, it.first.slot),
    second: credit(day, plan, it.second.zone, it.second.slot),
    are_rivals: overlaps.are_rivals(it.first, it.second, day, plan),
    start: it.start,
    count: it.count,
    seconds: it.seconds,
  })

  rows.sorted_by(row => (not row.are_rivals, -row.seconds))
}

pub fn plays_sheet(rows: [PlayRow]) -> Text {
  sheet(
    ["Item", "Advertiser", "Shown in", "Complete", "Interrupted", "Seconds on screen"],
    rows.map(row => row.item.cells() + ["{row.complete}", "{row.interrupted}", "{row.seconds}"]),
  )
}

pub fn overlaps_sheet(rows: [OverlapRow]) -> Text {
  sheet(
    ["From", "Until", "Seconds", "Item", "Advertiser", "Zone", "Rival item", "Rival", "Rival zone"],
    rows.map(row => {
      times: List<Text> = [clock.time_text(row.start), clock.time_text(row.end), "{row.seconds}"]
      times + row.first.cells() + row.second.cells()
    }),
  )
}

fn sheet(header: [Text], rows: [List<Text>]) -> Text {
  var writer = csv.Writer.for_people(',')
  writer.write_row(header)
  for row in rows { writer.write_row(row) }
  "\u{feff}{writer.take_text()}"  // Excel needs this mark to read accents.
}
