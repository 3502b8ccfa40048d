// Plans that earlier versions of the page wrote still open, from storage or from a file.
import json
import test_tabs { css }
import ./fixture {
  Origin, chosen_effects, on_screen_at, open_text, rival_settings, saved_plan, totals,
}
import ./rules/item { Item }
import ./rules/sample

with test_tabs

// The page wrote this before rivals could be kept apart.
const plan_before_keep_apart = `{"open":{"from":540,"to":543},"items":[`
  + `{"id":3,"area":"main","title":"Apples","detail":"","picture":"star","advertiser":1,`
  + `"clip":{"length":30,"from":0,"to":30},"hours":[{"from":0,"to":1440}],`
  + `"takeover":{"repeat":60,"restarts":[]}},`
  + `{"id":4,"area":"sidebar","title":"Boots","detail":"","picture":"star","advertiser":2,`
  + `"clip":{"length":45,"from":0,"to":45},"hours":[{"from":0,"to":1440}],`
  + `"takeover":{"repeat":60,"restarts":[]}}],`
  + `"advertisers":[{"id":1,"name":"Ann","color":"red"},{"id":2,"name":"Bob","color":"orange"}],`
  + `"rivalries":[[1,2]],"next_id":5}`

test "a plan from before “Keep apart” opens with no notice, and has every pair only reported" {
  set_time_limit(120s)
  tab = open_text(plan_before_keep_apart, each(Origin.storage, Origin.file))
  tab.click("Advertisers and rivals")
  expect rival_settings(tab) == ["Report only", "Report only"] and tab.count(css(".alert")) == 0
  expect tab.texts(css(".verdict strong")) == ["8 rival overlaps"]
}

// The page wrote this before a takeover could keep the ticker playing. Sale restarts the ticker.
const plan_before_keep_playing = `{"open":{"from":540,"to":542},"items":[`
  + `{"id":1,"area":"ticker","title":"Parking","detail":"","picture":"star",`
  + `"clip":{"length":25,"from":0,"to":25},"hours":[{"from":0,"to":1440}],`
  + `"takeover":{"repeat":60,"restarts":[]}},`
  + `{"id":2,"area":"takeover","title":"Sale","detail":"","picture":"star",`
  + `"clip":{"length":30,"from":0,"to":30},"hours":[{"from":541,"to":600}],`
  + `"takeover":{"repeat":null,"restarts":["ticker"]}}],`
  + `"advertisers":[],"rivalries":[],"kept_apart":[],"next_id":3}`

test "a plan from before “Keep playing” opens with no notice, and plays as it did" {
  set_time_limit(120s)
  tab = open_text(plan_before_keep_playing, each(Origin.storage, Origin.file))
  expect tab.count(css(".alert")) == 0 and totals(tab) == ["4", "2"]
  expect on_screen_at(tab, "9:01:10") == ["Sale"]
  tab.click("Edit Sale")
  expect chosen_effects(tab) == ["Pause", "Pause", "Restart"]
}

// The page used to take DailyGrind for a new advertiser, and Iced latte was given to it.
fn with_both_spellings() -> Text {
  var plan = sample.shopping_center()
  twin = plan.find_or_add_advertiser("Twin")
  plan.save_item(Item { ..plan.items[6], advertiser: twin })
  json.encode(plan).replace("Twin", "DailyGrind")
}

test "a plan that has both spellings keeps both advertisers, and an item keeps its own" {
  set_time_limit(120s)
  tab = open_text(with_both_spellings(), each(Origin.storage, Origin.file))
  expect tab.count(css(".alert")) == 0
  expect tab.texts(css(".verdict strong")) == ["48 rival overlaps"]
  tab.click("Edit Iced latte")
  tab.type("Title", "Iced mocha")
  tab.click("Save")
  plan = saved_plan(tab)
  expect plan.advertisers.size == 9
  expect (plan.items[6].title, plan.owner_name(plan.items[6])) == ("Iced mocha", "DailyGrind")
}
