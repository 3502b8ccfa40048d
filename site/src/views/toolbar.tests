import test_tabs { BrowserTab, css }
import ../fixture { enter, on_screen, on_screen_at, open_small_plan }

with test_tabs

fn open_file(tab: BrowserTab, name: Str, text: Str) {
  tab.add_file(name, "application/json", text.bytes)
  tab.type(css("input[type=file]"), name)
}

test "new screen hours restart the loops, and bring the playhead inside them" {
  tab = open_small_plan()
  tab.click("Screen on 09:00–09:03")
  tab.type("Turns on at", "10")
  expect tab.is_disabled("Set hours")
  enter(tab, "Turns off at", "0:00")
  expect tab.is_visible("Screen on 10:00–24:00") and tab.value("Time of day") == "10:00:00"
  expect on_screen(tab) == ["Apples", "Cakes"]
  expect on_screen_at(tab, "23:59:59") == ["Map", "Boots"]
}

test "an exported plan can be opened again" {
  tab = open_small_plan()
  tab.click("Export")
  tab.click("New")
  tab.click("Empty plan")
  expect on_screen(tab) == []
  open_file(tab, "plan.json", tab.downloads()[0].text())
  expect tab.is_visible("4 rival overlaps")
  tab.click("Undo")
  expect on_screen(tab) == []
}

test "a file that isn't a plan changes nothing" {
  tab = open_small_plan()
  open_file(tab, "other.json", each("", "\{}", "hello"))
  expect tab.is_visible("That file isn't a plan, so nothing has changed.")
    and tab.is_disabled("Undo")
}

test "the page says so when what it saved has been damaged" {
  tab = open_small_plan()
  tab.store(:local, "plan", "damaged")
  tab.reload()
  expect tab.is_visible("The plan in this browser couldn't be read, so this is the sample.")
}

test "work goes on when the browser has no room to save it" {
  tab = open_small_plan()
  tab.set_storage_full(true)
  tab.click("Delete Apples")
  tab.click("Delete Cakes")
  expect on_screen(tab) == ["Map", "Boots", "Belts"]
}
