// A three-minute day that's small enough to work out by hand. Ann and Bob are rivals. In minutes
// and seconds after 9:00, it goes like this, where a star marks a play that's interrupted.
//
//   Takeover  Sale 1:00–1:30, which restarts the sidebar and pauses the others
//   Main      Apples 0:00, Map* 0:40–1:00 and 1:30–1:40, Apples 1:40, Map 2:20, Apples* 2:50
//   Sidebar   Cakes 0:00, Boots* 0:25–1:00, Cakes 1:30, Boots 1:55, Cakes* 2:40
//   Ticker    Belts 0:00, Belts* 0:50–1:00 and 1:30–2:10, and then nothing, as its hours end at 2:00
import json
import test_tabs { BrowserTab, css, open_blank_tab }
import ./rules/helpers { ann, bob, cat, hours, rivals_plan, side, spot, takeover }
import ./rules/item { Clip, Item, Takeover }
import ./rules/plan { Plan }

pub fn small_plan() -> Plan {
  items = [
    Item { ..spot("Apples", 60, owner: ann), clip: Clip { length: 60, from: 5, to: 45 } },
    spot("Map", 30),
    side("Cakes", 25, owner: cat),
    side("Boots", 45, owner: bob),
    spot("Belts", 50, hours("9", "9:02"), :ticker, owner: bob),
    takeover("Sale", 30, hours("9:01", "10"), sidebar: :restart),
  ]

  rivals_plan(items, hours("9", "9:03"))
}

// Two rivals, each with one item, who overlap 8 times in three minutes.
pub fn two_rivals(name: Str, title: Str, rival: Str, rival_title: Str) -> Plan {
  var plan = Plan()
  plan.set_open(hours("9", "9:03"))
  (one, other) = (plan.find_or_add_advertiser(name), plan.find_or_add_advertiser(rival))
  plan.set_rivals(one, [other])
  plan.add_item(spot(title, 30, owner: one))
  plan.add_item(spot(rival_title, 45, area: :sidebar, owner: other))
  plan
}

pub fn open_plan(plan: Plan) -> BrowserTab {
  tab = open_blank_tab()
  tab.store(:local, "plan", json.encode(plan))
  tab.visit("/")
  tab
}

pub fn open_small_plan() -> BrowserTab { open_plan(small_plan()) }

pub fn open_file(tab: BrowserTab, name: Str, text: Str) {
  tab.add_file(name, "application/json", text.bytes)
  tab.type(css("input[type=file]"), name)
}

pub fn save_in_another_tab(tab: BrowserTab, plan: Plan) {
  tab.store(:local, "plan", json.encode(plan))
}

pub fn saved_plan(tab: BrowserTab) -> Plan {
  json.decode<Plan>(tab.stored(:local, "plan") else panic("nothing was saved"))
}

pub fn exported_plan(tab: BrowserTab) -> Plan {
  tab.click("Export")
  file = tab.downloads().last() else panic("nothing was exported")
  json.decode<Plan>(file.text())
}

pub fn enter(tab: BrowserTab, field: Str, text: Str) {
  tab.type(field, text)
  tab.press("enter")
}

// The titles that the preview shows.
pub fn on_screen(tab: BrowserTab) -> List<Text> { tab.texts(css("#preview strong")) }

pub fn on_screen_at(tab: BrowserTab, time: Str) -> List<Text> {
  enter(tab, "Time of day", time)
  on_screen(tab)
}

// One property of an element's own style, such as "50%" for "left".
pub fn style_of(tab: BrowserTab, selector: Str, property: Str) -> Text? {
  style = try tab.attribute(css(selector), "style")
  rest = try style.cut_text("{property}:").1
  rest.cut(';').0.trim()
}
