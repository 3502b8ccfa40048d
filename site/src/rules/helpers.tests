// What the tests of the rules build their plans from, and read their days with. The page's tests
// use these too, and have more in ../fixture.tests.
import ./clock { Hours, Second, all_day }
import ./day { Day }
import ./item { Area, Clip, Effect, Item, Length, Repeat, Takeover }
import ./plan { Plan }
import ./report
import ./track { Showing, Track }
import ./warnings

pub fn at(time: Str) -> Second { clock.read_time(time) else panic("that isn't a time") }

pub fn hours(from: Str, to: Str) -> Hours { Hours { from: at(from) / 60, to: at(to) / 60 } }

// An item is the center's unless it's given an owner.
pub fn spot(
  title: Str,
  seconds: Length,
  allowed: Hours = all_day,
  area: Area = :main,
  owner: Int? = none,
) -> Item {
  Item { id: 0, area, title, advertiser: owner, clip: Clip.whole(seconds), hours: [allowed] }
}

pub fn side(title: Str, seconds: Length, allowed: Hours = all_day, owner: Int? = none) -> Item {
  spot(title, seconds, allowed, :sidebar, owner)
}

pub fn takeover(
  title: Str,
  seconds: Length,
  allowed: Hours,
  repeat: Repeat? = none,
  main: Effect = :pause,
  sidebar: Effect = :pause,
  ticker: Effect = :pause,
  owner: Int? = none,
) -> Item {
  var above = Takeover { repeat }
  above.set_effect(:main, main)
  above.set_effect(:sidebar, sidebar)
  above.set_effect(:ticker, ticker)
  Item { ..spot(title, seconds, allowed, :takeover, owner), takeover: above }
}

pub const parking = spot("Parking", 25, area: :ticker)
pub const news = spot("News", 15, area: :ticker)

// Both of these are due once, at 9:01. Sale restarts the sidebar, and Film pauses it.
pub fn sale(ticker: Effect, owner: Int? = none) -> Item {
  takeover("Sale", 30, hours("9:01", "9:02"), sidebar: :restart, ticker: ticker, owner: owner)
}

pub fn film(ticker: Effect) -> Item { takeover("Film", 10, hours("9:01", "9:02"), ticker: ticker) }

// The advertisers of the plans below, whose ids count up as they're added.
pub const ann = 1
pub const bob = 2
pub const cat = 3

// Ann and Bob are rivals, who are only reported.
pub fn rivals_plan(items: [Item], open: Hours) -> Plan {
  var plan = Plan()
  plan.set_open(open)
  for name in ["Ann", "Bob", "Cat"] { _ = plan.find_or_add_advertiser(name) }
  plan.set_rivals(ann, [bob])
  for item in items { plan.add_item(item) }
  plan
}

// The screen is on for two minutes from 9:00, and Ann and Bob are kept apart.
pub fn apart_plan(items: [Item]) -> Plan {
  var plan = rivals_plan(items, hours("9", "9:02"))
  plan.set_kept_apart(ann, bob, true)
  plan
}

// For tests of the ticker, this fills the other two zones with the center's own items.
pub fn ticker_plan(items: List<Item>) -> Plan {
  apart_plan(items + [spot("Map", 40), side("Gifts", 25)])
}

// Boots waits for Apples until 0:30, and then holds it back until the screen turns off at 2:00.
pub fn waiting_plan() -> Plan {
  apart_plan([spot("Apples", 30, owner: ann), spot("Map", 30), side("Boots", 45, owner: bob)])
}

// Once Apples is allowed, at 10:00, the sidebar only ever chooses just as Apples starts.
pub fn in_step_plan(gifts: Length = 30, boots: Hours = all_day) -> Plan {
  var plan = apart_plan([
    spot("Apples", 15, hours("10", "21"), owner: ann),
    spot("Map", 15),
    side("Boots", 15, boots, owner: bob),
    side("Gifts", gifts),
    news,
  ])
  plan.set_open(hours("9", "21"))
  plan
}

// Writes each showing as its title and its `timing`, with "+4" if it resumes four seconds in.
fn write_showings(track: Track, timing: fn(Showing) -> Text) -> List<Text> {
  track.showings.map(it => {
    resumed = if it.played > 0 { " +{it.played}" } else { "" }
    "{track.items[it.slot].title} {timing(it)}{resumed}"
  })
}

// As in "Map 0:00, Boots 1:10", which are minutes and seconds, for a day of under ten minutes.
pub fn starts(plan: Plan, area: Area) -> Text {
  write_showings(Day.of(plan).track(area), it => clock.time_text(it.start)[4..]).join(", ")
}

// As in "Map 09:00:00 15s".
pub fn starts_and_lengths(track: Track) -> List<Text> {
  write_showings(track, it => "{clock.time_text(it.start)} {it.seconds()}s")
}

// Writes each row of the play report as its title, its complete plays and its interrupted ones.
pub fn counts(plan: Plan) -> List<Text> {
  report.plays(Day.of(plan), plan).map(it => "{it.item.title} {it.complete} {it.interrupted}")
}

// The warnings of missed turns.
pub fn misses(day: Day) -> List<Text> { warnings.about(day).filter(it => it.contains("misses")) }

// Generated days last a few minutes, so that items, hours and takeovers often run into each other.
pub type Few = Int where 0 <= it <= 3
type Minutes = Int where 1 <= it <= 8
type Seconds = Int where 1 <= it <= 90

pub data Sketch {
  area: Area,
  advertiser: Few?,
  trimmed: Few,
  seconds: Seconds,
  hours: (Few, Minutes),
  later_hours: (Minutes, Minutes)?,
  repeat: Minutes?,
  restarts: List<Area>,
  keeps_ticker: Bool,
}

pub const short_day = Hours { from: 1, to: 9 }

pub fn sketched(sketches: [Sketch]) -> List<Item> {
  List.filled_by(sketches.size, id => {
    sketch = sketches[id]
    var allowed: List<Hours> = [Hours { from: sketch.hours.0, to: sketch.hours.0 + sketch.hours.1 }]
    if sketch.later_hours is some((from, length)) {
      allowed.push(Hours { from, to: from + length })
    }

    Item {
      id,
      area: sketch.area,
      title: "Item {id}",
      advertiser: sketch.advertiser.map(it => it + 1),
      clip: Clip { length: 100, from: sketch.trimmed, to: sketch.trimmed + sketch.seconds },
      hours: allowed,
      takeover: Takeover {
        repeat: sketch.repeat,
        restarts: sketch.restarts,
        keeps_ticker: sketch.keeps_ticker,
      },
    }
  })
}
