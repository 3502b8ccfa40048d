import test_tabs
import ../fixture { enter, on_screen, on_screen_at, open_small_plan }

with test_tabs

test "new screen hours restart the loops, and bring the playhead inside them" {
  tab = open_small_plan()
  tab.click("Screen on 09:00–09:03")
  tab.type("Turns on at", "10")
  expect tab.is_disabled("Set hours")
  enter(tab, "Turns off at", "0:00")
  expect tab.is_visible("Screen on 10:00–24:00") and tab.value("Time of day") == "10:00:00"
  expect on_screen(tab) == ["Apples", "Cakes"]
  expect on_screen_at(tab, "23:59:59") == ["Map", "Boots"]
}
