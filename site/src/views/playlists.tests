import test_tabs { css, open_tab }
import ../fixture { on_screen, open_plan, open_small_plan }
import ../rules/plan { Plan }

with test_tabs

test "each row gives its trim and its hours, and each zone its length" {
  tab = open_small_plan()
  expect tab.texts(css("#playlist-main small")) == ["40s of 1m · All day", "30s · All day"]
  expect tab.texts(css("#playlist-takeover small")) == ["30s once · 09:01–10:00"]
  expect tab.texts(css(".setup header .muted")) == ["1m 10s in all", "1m 10s in all", "50s in all"]
}

test "empty playlists say so" {
  tab = open_plan(Plan())
  expect tab.count(css(".setup header .muted", text: "Nothing here yet")) == 4
}

test "a deletion shows at once, can be undone and redone, and is saved" {
  tab = open_small_plan()
  tab.click("Delete Apples")
  expect on_screen(tab) == ["Map", "Cakes", "Belts"]
  tab.click("Undo")
  expect on_screen(tab) == ["Apples", "Cakes", "Belts"] and tab.is_disabled("Undo")
  tab.click("Redo")
  tab.reload()
  expect tab.texts(css("#playlist-main strong")) == ["Map"]
}

test "an item can be dragged to another zone" {
  tab = open_small_plan()
  tab.resize(1400, 1000)
  tab.point_at(css("#playlist-ticker .about"), 20.0, 10.0)
  tab.pointer_down()
  tab.point_at(css("#playlist-sidebar"), 100.0, 50.0)
  tab.point_at(css("#playlist-main ul"), 100.0, 2.0)
  tab.pointer_up()
  expect tab.texts(css("#playlist-main strong")) == ["Belts", "Apples", "Map"]
  expect on_screen(tab) == ["Belts", "Cakes"]
}

test "an item lands in the zone where it's dropped, with its trim" {
  tab = open_small_plan()
  tab.resize(1400, 1000)
  tab.point_at(css("#playlist-main li:first-child .about"), 20.0, 10.0)
  tab.pointer_down()
  tab.point_at(css("#playlist-sidebar"), 100.0, 50.0)

  // The list moves up as the dragged row leaves the one above it, so aim at its top again.
  ticker = css("#playlist-ticker ul")
  top = tab.bounding_box(ticker).y
  tab.point_at(ticker, 100.0, 2.0)
  expect tab.bounding_box(ticker).y < top
  tab.point_at(ticker, 100.0, 2.0)
  tab.pointer_up()
  expect tab.texts(css("#playlist-main strong")) == ["Map"]
  expect tab.texts(css("#playlist-ticker small")) == ["40s of 1m · All day", "50s · 09:00–09:02"]
}

test "a takeover's row says how often it repeats" {
  expect open_tab("/").texts(css("#playlist-takeover small"))[0] == "30s every 30m · 10:00–20:00"
}
