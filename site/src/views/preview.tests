import test_tabs { css, open_tab, wait }
import ../fixture {
  enter, on_screen, on_screen_at, open_plan, open_small_plan, style_of, waiting_plan,
}

with test_tabs

test "a first visit opens on two rivals in the sample" {
  tab = open_tab("/")
  expect tab.texts(css("#preview .area:has(.rival) strong")) == ["Morning roast", "Iced latte"]
}

test "the preview follows the zones through a takeover" {
  tab = open_small_plan()
  expect on_screen_at(tab, "9:00:59") == ["Map", "Boots", "Belts"]
  expect on_screen_at(tab, "9:01:00") == ["Sale"]
  expect on_screen_at(tab, "9:01:30") == ["Map", "Cakes", "Belts"]
  expect tab.texts(css(".timecode")) == ["clip at 20s", "clip at 0s", "clip at 10s"]
  expect on_screen_at(tab, "9:02:10") == ["Apples", "Boots"]
  expect tab.texts(css(".timecode")) == ["clip at 35s", "clip at 15s"]
  expect style_of(tab, ".at-main .progress", "width") == "75%"
  expect tab.is_visible("Ticker: nothing to play")
}

test "the buttons step through the overlaps, and only the rivals are marked" {
  tab = open_small_plan()
  expect tab.is_disabled("Previous overlap")
  expect tab.texts(css("#preview .area:has(.rival) strong")) == ["Apples", "Belts"]
  for time in ["09:00:25", "09:01:40", "09:01:55"] {
    tab.click("Next overlap")
    expect tab.value("Time of day") == time
  }

  expect tab.is_disabled("Next overlap")
  tab.click("Previous overlap")
  expect tab.value("Time of day") == "09:01:40"
}

test "a time that can't be shown is explained, and the playhead stays" {
  tab = open_small_plan()
  enter(tab, "Time of day", "noon")
  expect tab.is_visible("Write the time like 14:30 or 14:30:15.")
  enter(tab, "Time of day", "9:03")
  expect tab.is_visible("The screen is only on 09:00–09:03.")
  expect tab.value("Time of day") == "09:00:00"
}

test "playing runs at the chosen speed, stops at closing, and can start over" {
  tab = open_small_plan()
  tab.set_frame_rate(10)
  tab.click("10×")
  tab.click("Play")
  wait(7s)
  expect on_screen(tab) == ["Sale"]
  wait(12s)
  expect tab.value("Time of day") == "09:02:59"
  tab.click("Play")
  expect tab.value("Time of day") == "09:00:00"
}

test "a zone that's blank for a rival says so" {
  tab = open_plan(waiting_plan())
  expect on_screen_at(tab, "9:00:10") == ["Apples"]
  expect tab.texts(css("#preview .blank"))
    == ["Sidebar: waiting for a rival to finish", "Ticker: nothing to play"]
  expect on_screen_at(tab, "9:00:30") == ["Map", "Boots"]
}
