import ./helpers { Sketch, hours, short_day, sketched, spot }
import ./item { Item }
import ./sample
import ./warnings

fn titles_at(day: Day, time: Int) -> List<Text> {
  Area.all.filter_map(area => day.track(area).items[(try day.frame_at(area, time)).slot].title)
}

test "the times on screen, alone and together, are the preview's" (sketches: List<Sketch>) {
  day = Day(sketched(sketches), short_day)
  seen = List.filled_by(short_day.end(), time => titles_at(day, time))
  for row in plays(day, Plan()) {
    expect row.seconds == seen.count(titles => titles.has(row.item.title))
  }

  pairs = pair_rows(day, Plan())
  expect pairs.sum(row => row.seconds) == seen.sum(titles => titles.size * (titles.size - 1) / 2)
  for row in pairs {
    together = seen.map(titles => titles.has(row.first.title) and titles.has(row.second.title))
    expect row.seconds == together.count(it => it) and row.start == together.find(true)
  }
}

test "a sheet has each figure under its heading, whatever is in the names" {
  var plan = Plan()
  (ann, bob) = (plan.find_or_add_advertiser("Ann, Ltd"), plan.find_or_add_advertiser("Böb"))
  plan.set_rivals(ann, [bob])
  plan.add_item(spot(`12" pies`, 25, owner: ann))
  plan.add_item(spot("=1+1", 90, area: :ticker, owner: bob))
  day = Day(plan.items, hours("9", "9:01"))
  expect plays_sheet([]).starts_with("\u{feff}")
  expect plays_sheet(plays(day, plan)).lines() == [
    "Item,Advertiser,Shown in,Complete,Interrupted,Seconds on screen,Held back",
    `"12"" pies","Ann, Ltd",Main panel,2,1,60,0`,
    `"'=1+1","Böb","Ticker","0","1","60","0"`,
  ]

  pair = `"12"" pies","Ann, Ltd","Main panel","'=1+1","Böb","Ticker"`
  expect overlaps_sheet(overlap_rows(overlaps.of_rivals(day, plan), day, plan)).lines() == [
    "From,Until,Seconds,Item,Advertiser,Zone,Rival item,Rival,Rival zone",
    `"09:00:00","09:00:25","25",` + pair,
    `"09:00:25","09:00:50","25",` + pair,
    `"09:00:50","09:01:00","10",` + pair,
  ]
}

test "keeping the sample's rivals apart ends its overlaps, for six complete plays" {
  var plan = sample.shopping_center()
  expect plays(Day.of(plan), plan).sum(it => it.complete) == 7574

  plan.keep_all_rivals_apart()
  day = Day.of(plan)
  rows = plays(day, plan)
  expect overlaps.of_rivals(day, plan) == [] and warnings.about(day) == []
  expect rows.sum(it => it.complete) == 7568 and rows.sum(it => it.interrupted) == 76
  swap = rows.first_where(it => it.item.title == "Sneaker swap") else panic("it has a row")
  expect (swap.complete, swap.interrupted, swap.held_back) == (529, 6, 28)
}
