// The plan that a new visitor sees. Its three pairs of rivals have hours that don't quite part.
import ./clock { Hours, all_day }
import ./item { Area, Clip, Item, Length, Picture, Repeat, Takeover }
import ./plan { Color, Plan }

pub fn shopping_center() -> Plan {
  var plan = Plan()
  bean = add_shop(edit plan, "Bean There", :brown)
  grind = add_shop(edit plan, "Daily Grind", :green)
  noodle = add_shop(edit plan, "Noodle Bar", :red)
  slice = add_shop(edit plan, "Slice Pizza", :orange)
  stride = add_shop(edit plan, "Stride", :blue)
  fleet = add_shop(edit plan, "Fleet Feet", :pink)
  luna = add_shop(edit plan, "Luna Cinema", :violet)
  books = add_shop(edit plan, "Page One", :teal)
  for (one, other) in [(bean, grind), (noodle, slice), (stride, fleet)] {
    plan.set_rivals(one, [other])
  }

  add_playlist(edit plan, :main, [
    ad(none, "Welcome in", "80 shops under one roof", :star, 12),
    ad(bean, "Morning roast", "Coffee and a croissant, $5", :coffee, 20, [hours("9", "11")]),
    ad(noodle, "Ramen rush", "Hot bowls on level 2", :meal, 15, [hours("11:30", "14")]),
    Item {
      ..ad(stride, "Run further", "Trail shoes have landed", :shoes, 30, [hours("10", "16")]),
      clip: Clip { length: 30, from: 2, to: 26 },
    },
    ad(luna, "Tonight at Luna", "Nine screens, one big night", :film, 25, [hours("15", "21")]),
  ])

  add_playlist(edit plan, :sidebar, [
    ad(books, "3 for 2", "On every paperback", :book, 18),
    ad(grind, "Iced latte", "Half price today", :coffee, 10, [hours("10:30", "15")]),
    ad(slice, "Hot slice", "Two for $6", :pizza, 12, [hours("13:30", "15"), hours("17", "21")]),
    ad(none, "Gift cards", "Good in every shop", :gift, 15),
  ])

  add_playlist(edit plan, :ticker, [
    ad(none, "Free parking", "Your first three hours are on us", :parking, 20),
    ad(books, "Story time", "Every day at 4 in the kids' corner", :book, 14, [hours("9", "16")]),
    ad(fleet, "Sneaker swap", "Trade in a pair for 20% off", :shoes, 15, [hours("15:20", "21")]),
  ])

  add_playlist(edit plan, :takeover, [
    repeating(
      ad(luna, "Premiere week", "Book your seat now", :film, 30, [hours("10", "20")]),
      30,
      [],
    ),
    repeating(ad(fleet, "Flash sale", "40% off until 7", :sale, 45, [hours("17:10", "19")]), 20, [
      :main,
    ]),
    repeating(
      ad(none, "Closing soon", "The doors close at 9", :notice, 40, [hours("20:45", "21")]),
      5,
      item.zones,
    ),
  ])

  plan
}

fn add_shop(edit plan: Plan, name: Str, color: Color) -> Int {
  id = plan.find_or_add_advertiser(name)
  plan.recolor_advertiser(id, color)
  id
}

fn add_playlist(edit plan: Plan, area: Area, items: [Item]) {
  for item in items { plan.add_item(Item { ..item, area }) }
}

fn ad(
  advertiser: Int?,
  title: Str,
  detail: Str,
  picture: Picture,
  seconds: Length,
  allowed: List<Hours> = [all_day],
) -> Item {
  Item {
    id: 0,
    area: :main,
    title,
    detail,
    picture,
    advertiser,
    clip: Clip.whole(seconds),
    hours: allowed,
  }
}

fn repeating(item: Item, repeat: Repeat, restarted: List<Area>) -> Item {
  var takeover = Takeover { repeat }
  for zone in restarted { takeover.set_effect(zone, :restart) }
  Item { ..item, takeover }
}

fn hours(from: Str, to: Str) -> Hours {
  clock.read_hours(from, to) else panic("those aren't hours")
}
