import ./clock { Hours, Second, all_day }
import ./day { Day }
import ./item { Area, Clip, Effect, Item, Length, Repeat, Takeover }
import ./plan { Plan }
import ./report
import ./track { Track }

pub fn at(time: Str) -> Second { clock.read_time(time) else panic("that isn't a time") }

pub fn hours(from: Str, to: Str) -> Hours { Hours { from: at(from) / 60, to: at(to) / 60 } }

pub fn spot(title: Str, seconds: Length, allowed: Hours = all_day, area: Area = :main) -> Item {
  Item { id: 0, area, title, clip: Clip.whole(seconds), hours: [allowed] }
}

pub fn takeover(
  title: Str,
  seconds: Length,
  allowed: Hours,
  repeat: Repeat? = none,
  main: Effect = :pause,
  sidebar: Effect = :pause,
  ticker: Effect = :pause,
) -> Item {
  var made = Item { ..spot(title, seconds, allowed, :takeover), takeover: Takeover { repeat } }
  for (zone, effect) in [(Area.main, main), (Area.sidebar, sidebar), (Area.ticker, ticker)] {
    made.takeover.set_effect(zone, effect)
  }

  made
}

pub fn side(title: Str, seconds: Length, allowed: Hours = all_day) -> Item {
  spot(title, seconds, allowed, :sidebar)
}

// The screen is on for two minutes from 9:00. Ann and Bob, who are 1 and 2, are kept apart. Apples
// is Ann's, Boots and Belts are Bob's, Cakes is Cat's, and the rest keep their owners.
pub fn apart_plan(items: [Item]) -> Plan {
  var plan = Plan()
  plan.set_open(hours("9", "9:02"))
  ann = plan.find_or_add_advertiser("Ann")
  bob = plan.find_or_add_advertiser("Bob")
  cat = plan.find_or_add_advertiser("Cat")
  plan.set_rivals(ann, [bob])
  plan.set_kept_apart(ann, bob, true)
  for item in items {
    advertiser: Int? = match item.title {
      "Apples" => ann
      "Boots" | "Belts" => bob
      "Cakes" => cat
      else => item.advertiser
    }

    plan.add_item(Item { ..item, advertiser })
  }

  plan
}

// Once Apples is allowed, at 10:00, the sidebar only ever chooses just as Apples starts.
pub fn in_step_plan(gifts: Length = 30, boots: Hours = all_day) -> Plan {
  var plan = apart_plan([
    spot("Apples", 15, hours("10", "21")),
    spot("Map", 15),
    side("Boots", 15, boots),
    side("Gifts", gifts),
    news,
  ])
  plan.set_open(hours("9", "21"))
  plan
}

pub const parking = spot("Parking", 25, area: :ticker)
pub const news = spot("News", 15, area: :ticker)

// Both of these are due once, at 9:01. Sale restarts the sidebar, and Film pauses it.
pub fn sale(ticker: Effect) -> Item {
  takeover("Sale", 30, hours("9:01", "9:02"), sidebar: :restart, ticker: ticker)
}

pub fn film(ticker: Effect) -> Item { takeover("Film", 10, hours("9:01", "9:02"), ticker: ticker) }

pub fn ticker_plan(items: List<Item>) -> Plan {
  apart_plan(items + [spot("Map", 40), side("Gifts", 25)])
}

// Writes each showing's start in minutes and seconds, with "+4" if it resumes four seconds in.
pub fn starts(plan: Plan, zone: Area) -> Text {
  day = Day.of(plan)
  track = day.track(zone)
  lines = track.showings.map(it => {
    resumed = if it.played > 0 { " +{it.played}" } else { "" }
    "{track.items[it.slot].title} {clock.time_text(it.start)[4..]}{resumed}"
  })

  lines.join(", ")
}

// Writes each row of the play report as its title, its complete plays and its interrupted ones.
pub fn counts(plan: Plan) -> List<Text> {
  report.plays(Day.of(plan), plan).map(it => "{it.item.title} {it.complete} {it.interrupted}")
}

// Writes each showing as "A 09:00:00 15s", with "+4" after it if it resumes four seconds in.
pub fn log(track: Track) -> List<Text> {
  track.showings.map(it => {
    resumed = if it.played > 0 { " +{it.played}" } else { "" }
    "{track.items[it.slot].title} {clock.time_text(it.start)} {it.seconds()}s{resumed}"
  })
}

// Generated days last a few minutes, so that items, hours and takeovers often run into each other.
pub type Few = Int where 0 <= it <= 3
type Minutes = Int where 1 <= it <= 8
type Seconds = Int where 1 <= it <= 90

pub data Sketch {
  area: Area,
  advertiser: Few?,
  trimmed: Few,
  seconds: Seconds,
  hours: (Few, Minutes),
  later_hours: (Minutes, Minutes)?,
  repeat: Minutes?,
  restarts: List<Area>,
  keeps_ticker: Bool,
}

pub const short_day = Hours { from: 1, to: 9 }

pub fn sketched(sketches: [Sketch]) -> List<Item> {
  List.filled_by(sketches.size, id => {
    sketch = sketches[id]
    var allowed: List<Hours> = [Hours { from: sketch.hours.0, to: sketch.hours.0 + sketch.hours.1 }]
    if sketch.later_hours is some((from, length)) {
      allowed.push(Hours { from, to: from + length })
    }

    Item {
      id,
      area: sketch.area,
      title: "Item {id}",
      advertiser: sketch.advertiser.map(it => it + 1),
      clip: Clip { length: 100, from: sketch.trimmed, to: sketch.trimmed + sketch.seconds },
      hours: allowed,
      takeover: Takeover {
        repeat: sketch.repeat,
        restarts: sketch.restarts,
        keeps_ticker: sketch.keeps_ticker,
      },
    }
  })
}
