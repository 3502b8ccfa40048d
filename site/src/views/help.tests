import test_tabs
import ../fixture { on_screen, open_small_plan }

with test_tabs

test "the keys move the playhead, and never out of the day" {
  tab = open_small_plan()
  steps = [
    (",", "00:00"), ("l", "01:00"), (",", "00:59"), ("n", "01:40"), ("j", "00:40"), (".", "00:41"),
    ("p", "00:25"),
  ]
  for (pressed, time) in steps {
    tab.press(pressed)
    expect tab.value("Time of day") == "09:{time}"
  }

  tab.press("k")
  expect tab.is_visible("Pause")
  tab.press("?")
  expect tab.is_visible("A restarted zone goes back to the top of its playlist.")
  expect tab.has_text(test_tabs.css("dialog ul"), "“Keep playing”")
}

test "the keys undo and redo, but not from inside a form" {
  tab = open_small_plan()
  tab.click("Delete Apples")
  tab.press("ctrl+z")
  expect on_screen(tab)[0] == "Apples"
  tab.press("ctrl+shift+z")
  tab.click("Edit Map")
  tab.press_in("Save", "ctrl+z")
  tab.click("Cancel")
  expect on_screen(tab)[0] == "Map"
}
