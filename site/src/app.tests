import test_tabs { css, open_tab }
import ./fixture { enter, on_screen_at, open_plan, open_small_plan, saved_plan, totals }
import ./rules/clock
import ./rules/helpers { spot }
import ./rules/item { Item, zones }
import ./rules/plan { Plan }

with test_tabs

test "README's example works as shown" {
  set_time_limit(120s)
  tab = open_tab("/")
  expect tab.is_visible("70 rival overlaps") and tab.count(css(".pair")) == 3
  tab.click(css(".pair b", text: "Ramen rush + Hot slice"))
  expect tab.value("Time of day") == "13:31:09"
  expect tab.texts(css("#preview .area:has(.rival) strong")) == ["Ramen rush", "Hot slice"]

  expect totals(tab)[0] == "7,574"
  tab.click("Keep all rivals apart")
  expect tab.is_visible("No rival overlaps") and totals(tab)[0] == "7,568"

  tab.click("Play report")
  tab.click("Download CSV")
  expect tab.downloads()[0].name == "plays.csv"
  expect tab.downloads()[0].text().lines()[..3] == [
    "Item,Advertiser,Shown in,Complete,Interrupted,Seconds on screen,Held back",
    "Welcome in,The center,Main panel,1024,8,12343,0",
    "Morning roast,Bean There,Main panel,173,1,3480,12",
  ]
}

test "the page fits a phone" {
  set_time_limit(120s)
  tab = open_tab("/")
  tab.resize(390, 800)
  for part in ["Playlists", "Advertisers and rivals", "Play report", "Shown together"] {
    tab.click(part)
    expect not tab.overflows_horizontally(css("html"))
  }
}

test "nothing that's clicked or typed breaks the page" {
  set_time_limit(120s)
  open_small_plan().run_random_steps(80)
}

test "a screen that's on all day, with ninety items, lists all its overlaps" {
  set_time_limit(120s)
  var plan = Plan()
  plan.set_open(clock.all_day)
  shops = zones.map(zone => plan.find_or_add_advertiser(zone.label))
  for index, zone in zones {
    plan.set_rivals(shops[index], shops)
    for number in 1..=30 {
      plan.add_item(spot("Ad {number}", 10, area: zone, owner: shops[index]))
    }
  }

  tab = open_plan(plan)
  expect tab.texts(css(".verdict > *"))
    == ["25,920 rival overlaps", "Rivals share the screen for 24h."]
  expect on_screen_at(tab, "23:59:59") == ["Ad 30", "Ad 30", "Ad 30"]
}

// The last of `path` removes something.
fn plan_after_removing(path: [Text], is_doubled: Bool) -> Plan {
  tab = open_tab("/", browser: "{is_doubled}")
  tab.click("Advertisers and rivals")
  for name in ["Dee", "Eve"] { enter(tab, "New advertiser", name) }
  for index, target in path {
    if is_doubled and index == path.size - 1 { tab.double_click(target) } else { tab.click(target) }
  }

  if tab.count(css("dialog.editor")) > 0 { tab.click("Save") }
  saved_plan(tab)
}

test "a double click removes just what a click does" {
  set_time_limit(5m)
  path: List<Text> = each(
    ["Delete Dee"],
    ["Playlists", "Delete Welcome in"],
    ["Playlists", "Edit Hot slice", "Remove hours 1"],
  )
  expect plan_after_removing(path, true) == plan_after_removing(path, false)
}
