// What the page's tests share: a plan to start from, and ways to work the page and read it.
import json
import test_tabs { BrowserTab, css, open_blank_tab, open_tab }
import ./rules/helpers { ann, bob, cat, hours, rivals_plan, side, spot, takeover }
import ./rules/item { Clip, Item }
import ./rules/plan { Plan }

// A three-minute day that's small enough to work out by hand. Ann and Bob are rivals. In minutes
// and seconds after 9:00, it goes like this, where a star marks a play that's interrupted.
//
//   Takeover  Sale 1:00–1:30, which restarts the sidebar and pauses the others
//   Main      Apples 0:00, Map* 0:40–1:00 and 1:30–1:40, Apples 1:40, Map 2:20, Apples* 2:50
//   Sidebar   Cakes 0:00, Boots* 0:25–1:00, Cakes 1:30, Boots 1:55, Cakes* 2:40
//   Ticker    Belts 0:00, Belts* 0:50–1:00 and 1:30–2:10, and then nothing, as its hours end at 2:00
pub fn small_plan() -> Plan {
  items = [
    Item { ..spot("Apples", 60, owner: ann), clip: Clip { length: 60, from: 5, to: 45 } },
    spot("Map", 30),
    side("Cakes", 25, owner: cat),
    side("Boots", 45, owner: bob),
    spot("Belts", 50, hours("9", "9:02"), :ticker, owner: bob),
    takeover("Sale", 30, hours("9:01", "10"), sidebar: :restart),
  ]

  rivals_plan(items, hours("9", "9:03"))
}

// The small plan's file, with an edit that the forms wouldn't make.
pub const unsound_files: List<Text> = [
  json.encode(small_plan()).replace(`"rivalries":[[1,2]]`, `"rivalries":[[1,2],[1,10]]`),
  json.encode(small_plan()).replace("Cat", "Bob"),
  json.encode(small_plan()).replace(`"next_id":10`, `"next_id":9223372036854775807`),
]

pub fn open_plan(plan: Plan) -> BrowserTab {
  tab = open_blank_tab()
  tab.store(:local, "plan", json.encode(plan))
  tab.visit("/")
  tab
}

pub fn open_small_plan() -> BrowserTab { open_plan(small_plan()) }

pub fn open_file(tab: BrowserTab, name: Str, text: Str) {
  tab.add_file(name, "application/json", text.bytes)
  tab.type(css("input[type=file]"), name)
}

pub type Origin = storage | file

// A first visit that gets its plan from this text, in one of the two ways that it can.
pub fn open_text(text: Str, origin: Origin) -> BrowserTab {
  tab = open_tab("/")
  match origin {
    :storage => {
      tab.store(:local, "plan", text)
      tab.reload()
    }
    :file => open_file(tab, "plan.json", text)
  }

  tab
}

// Exports the tab's plan, and opens that file in a browser that has never seen it.
pub fn open_export_elsewhere(tab: BrowserTab) -> BrowserTab {
  other = open_tab("/", browser: "another")
  open_file(other, "plan.json", exported_text(tab))
  other
}

// A tab that's frozen, or in the back/forward cache, doesn't hear what another saves.
pub fn save_in_another_tab(tab: BrowserTab, plan: Plan, is_heard: Bool = true) {
  tab.store(:local, "plan", json.encode(plan), is_heard: is_heard)
}

pub fn saved_plan(tab: BrowserTab) -> Plan {
  json.decode<Plan>(tab.stored(:local, "plan") else panic("nothing was saved"))
}

pub fn exported_text(tab: BrowserTab) -> Text {
  tab.click("Export")
  tab.downloads().last()?.text() else panic("nothing was exported")
}

pub fn exported_plan(tab: BrowserTab) -> Plan { json.decode<Plan>(exported_text(tab)) }

pub fn enter(tab: BrowserTab, field: Str, text: Str) {
  tab.type(field, text)
  tab.press("enter")
}

pub fn add_to_ticker(tab: BrowserTab, title: Str, advertiser: Str? = none) {
  tab.click("Add to Ticker")
  tab.type("Title", title)
  if advertiser is some(name) { tab.type("Advertiser", name) }
  tab.click("Save")
}

pub const dropped_notice =
  "Another tab has changed the plan, so this tab's unsaved edits were dropped."

pub fn add_without_room(tab: BrowserTab, title: Str) {
  tab.set_storage_full(true)
  add_to_ticker(tab, title)
  tab.set_storage_full(false)
}

pub fn last_on_ticker(tab: BrowserTab) -> Text? { tab.texts(css("#playlist-ticker strong")).last() }

// The titles that the preview shows.
pub fn on_screen(tab: BrowserTab) -> List<Text> { tab.texts(css("#preview strong")) }

pub fn on_screen_at(tab: BrowserTab, time: Str) -> List<Text> {
  enter(tab, "Time of day", time)
  on_screen(tab)
}

// One property of an element's own style, such as "50%" for "left".
pub fn style_of(tab: BrowserTab, selector: Str, property: Str) -> Text? {
  style = try tab.attribute(css(selector), "style")
  rest = try style.cut_text("{property}:").1
  rest.cut(';').0.trim()
}

// The summary's complete plays and interrupted ones.
pub fn totals(tab: BrowserTab) -> List<Text> { tab.texts(css(".totals strong")) }

// What the open form does to the main panel, the sidebar and the ticker.
pub fn chosen_effects(tab: BrowserTab) -> List<Text> {
  tab.texts(css("dialog .segmented [aria-pressed=true]"))
}

// Each pair's setting comes twice, once under each of its advertisers.
pub fn rival_settings(tab: BrowserTab) -> List<Text> {
  tab.texts(css(".setting [aria-pressed=true]"))
}
