import test_tabs { BrowserTab, css, open_tab }
import ../fixture { open_plan, open_small_plan, save_in_another_tab, small_plan }
import ../rules/helpers { ann, bob, hours, in_step_plan, rivals_plan, spot }
import ../rules/plan { Plan }

with test_tabs

test "the summary adds up the day, and leads to the details" {
  tab = open_small_plan()
  expect tab.texts(css(".verdict > *"))
    == ["4 rival overlaps", "Rivals share the screen for 1m 20s."]
  expect tab.texts(css(".pair b")) == ["Apples + Belts", "Apples + Boots"]
  expect tab.texts(css(".pair span"))
    == ["2 times, 09:00:00–09:02:10", "2 times, 09:00:25–09:02:20"]
  expect tab.texts(css(".caution")) == ["Ticker is blank for 50s."]
  expect tab.texts(css(".totals button > *")) == ["8", "Complete plays", "5", "Interrupted"]

  tab.click(css(".pair b", text: "Apples + Boots"))
  expect tab.value("Time of day") == "09:00:25"
  tab.click(css(".totals button:first-child"))
  expect tab.attribute("Play report", "aria-selected") == "true"
}

test "the verdict clears once the rivals are apart" {
  tab = open_small_plan()
  tab.click("Delete Apples")
  expect tab.is_visible("No rival overlaps") and tab.count(css(".pair")) == 0
}

test "one edit keeps all the sample's rivals apart, and one Undo brings the overlaps back" {
  set_time_limit(120s)
  tab = open_tab("/")
  tab.click("Keep all rivals apart")
  expect tab.texts(css(".verdict strong")) == ["No rival overlaps"]
    and tab.is_focused(css(".verdict"))
  expect tab.count(css(".caution")) == 0 and not tab.is_visible("Keep all rivals apart")
  expect tab.texts(css(".totals strong")) == ["7,568", "76"]
  tab.click("Undo")
  expect tab.texts(css(".verdict strong")) == ["70 rival overlaps"] and tab.is_disabled("Undo")
}

test "the summary isn't all clear when keeping rivals apart keeps an item off" {
  set_time_limit(120s)
  tab = open_plan(in_step_plan())
  expect tab.is_visible("No rival overlaps") and tab.is_visible("1 warning")
  expect tab.texts(css(".caution"))
    == ["“Boots” is held back at 10:00:00, and doesn't play for 11h."]
}

// Each of Ann's items makes a pair with Bob's, and the ticker is blank.
fn plan_with_pairs(count: Int) -> Plan {
  var plan = rivals_plan([], hours("9", "9:{count.zero_pad(2)}"))
  for number in 1..=count { plan.add_item(spot("Ad {number}", 60, owner: ann)) }

  plan.add_item(spot("Boots", 60, area: :sidebar, owner: bob))
  plan
}

const scrolling_list = ".summary > :has(.caution)"

// Whether all of the target's height is inside the frame, and inside a window that's 768 high.
fn is_in_sight(tab: BrowserTab, target: Str, frame: Str) -> Bool {
  (inner, outer) = (tab.bounding_box(target), tab.bounding_box(css(frame)))
  inner.y > max(outer.y, 0.0) - 1.0
    and inner.y + inner.height < min(outer.y + outer.height, 768.0) + 1.0
}

test "a warning below four pairs is counted in sight, and one click shows it" {
  set_time_limit(120s)
  tab = open_plan(plan_with_pairs(4))
  tab.resize(1366, 768)
  expect tab.count(css(".pair")) == 4
  expect is_in_sight(tab, "1 warning", ".summary")
  tab.click("1 warning")
  expect is_in_sight(tab, css(".caution", text: "Ticker is blank for 4m."), scrolling_list)
}

test "however many pairs and warnings there are, the count is in sight, and the keys reach them" {
  set_time_limit(5m)
  (pairs, unplayed) = (each(1, 12), each(1, 20))
  var plan = plan_with_pairs(pairs)
  for number in 1..=unplayed { plan.add_item(spot("Night {number}", 10, hours("22", "23"))) }

  tab = open_plan(plan)
  count = "{unplayed + 1} warnings"
  for width in [1024, 1101, 1366] {
    tab.resize(width, 768)
    expect is_in_sight(tab, count, ".summary")
  }

  expect tab.count(css(".caution")) == unplayed + 1
  tab.press_in(count, "enter")
  expect is_in_sight(tab, css(".caution", showing: "Ticker is blank"), scrolling_list)
  last = css(".caution", text: "“Night {unplayed}” never plays.")
  for _ in 0..unplayed {
    if not is_in_sight(tab, last, scrolling_list) { tab.press("down") }
  }

  expect is_in_sight(tab, last, scrolling_list)
}

test "the count of warnings follows the plan, and isn't shown when there are none" {
  set_time_limit(120s)
  tab = open_small_plan()
  expect tab.is_visible("1 warning")
  var plan = small_plan()
  plan.add_item(spot("News", 10, area: :ticker))
  save_in_another_tab(tab, plan)
  expect not tab.has_text(css(".summary"), "warning")
}
