import json
import test_tabs { BrowserTab, css }
import ./fixture { open_small_plan, small_plan }
import ./rules/helpers { spot }

with test_tabs

fn their_plan() -> Plan {
  var theirs = small_plan()
  theirs.add_item(spot("Theirs", 5))
  theirs
}

// A tab that's frozen, or in the back/forward cache, doesn't hear what another saves.
fn miss_a_save(tab: BrowserTab) {
  tab.store(:local, "plan", json.encode(their_plan()), is_heard: false)
}

fn main_titles(tab: BrowserTab) -> List<Text> { tab.texts(css("#playlist-main strong")) }

test "a tab that missed another's save doesn't erase it" {
  set_time_limit(120s)
  tab = open_small_plan()
  miss_a_save(tab)
  tab.click("Delete Cakes")
  tab.reload()
  expect main_titles(tab) == ["Apples", "Map", "Theirs"]
}

test "a tab catches up when it's shown again" {
  tab = open_small_plan()
  tab.hide()
  miss_a_save(tab)
  tab.show()
  expect main_titles(tab) == ["Apples", "Map", "Theirs"]
}
