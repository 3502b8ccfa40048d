import test_tabs { css }
import ../fixture { enter, on_screen, open_plan, open_small_plan, style_of }
import ../rules/helpers { at, news, parking, sale, ticker_plan, waiting_plan }
import ../rules/plan { Color }

with test_tabs

test "the whole day marks the takeover and the overlaps, and stacks each item's share" {
  tab = open_small_plan()
  expect tab.texts(css(".whole-day .ruler span")) == ["09:00", "09:01", "09:02"]
  expect tab.attribute(css("[data-lane=takeover] path"), "d") == "M32460 0H32490V1H32460Z"
  expect tab.attribute(css("[data-lane=rivals] path"), "d")
    == bars([(32_400, 32_440), (32_425, 32_440), (32_500, 32_530), (32_515, 32_540)])

  // In the second minute, the sidebar has 25 seconds of Cakes above 5 of Boots.
  boots = css("[data-lane=sidebar] rect:nth-of-type(4)")
  expect ["x", "width", "y", "height"].filter_map(name => tab.attribute(boots, name))
    == ["32460", "60", "{25.0 / 60.0}", "{5.0 / 60.0}"]
}

test "the close-up names each showing, and stripes the interrupted ones" {
  tab = open_small_plan()
  tab.type("Scrub through the day", "{at("9:01:29")}")
  expect on_screen(tab) == ["Sale"]
  expect tab.texts(css("[data-lane=main] .block"))
    == ["Apples", "Map", "…Map", "Apples", "Map", "Apples"]
  expect tab.texts(css(".interrupted"))
    == ["Map", "…Map", "Apples", "Boots", "Cakes", "Belts", "…Belts"]
  expect tab.count(css("[data-lane=rivals] .block")) == 4
}

test "the close-up is to scale, and follows a drag or a click" {
  tab = open_small_plan()
  tab.resize(1400, 1000)
  enter(tab, "Time of day", "9:01")
  film = tab.bounding_box(css(".film"))
  sale = tab.bounding_box(css("[data-lane=takeover] .block"))
  second = film.width / 180.0
  expect (sale.x - film.x - 90.0 * second).abs() < 1.0 and (sale.width - 30.0 * second).abs() < 1.0

  tab.point_at(css(".film"), 100.0 * second, 50.0)
  tab.pointer_down()
  tab.point_at(css(".film"), 59.7 * second, 50.0)
  tab.pointer_up()
  expect tab.value("Time of day") == "09:01:40"

  tab.point_at(css(".film"), 110.0 * second, 50.0)
  expect tab.value("Time of day") == "09:01:40"
  tab.pointer_down()
  tab.pointer_up()
  expect tab.value("Time of day") == "09:02:00"
}

test "a press on the whole day goes to the time that's under it" {
  tab = open_small_plan()
  tab.resize(1400, 1000)
  slider = "Scrub through the day"
  tab.point_at(slider, tab.bounding_box(slider).width / 6.0, 50.0)
  tab.pointer_down()
  tab.pointer_up()
  expect tab.value("Time of day") == "09:00:30"
}

test "the playhead, the rulers and the overlaps are drawn at their times" {
  tab = open_small_plan()
  enter(tab, "Time of day", "9:00:45")
  expect style_of(tab, ".whole-day .playhead", "left") == "25%"
  expect style_of(tab, ".whole-day .ruler span:first-child", "left") == "0%"
  expect tab.texts(css(".film .ruler span:nth-child(2)")) == ["09:00"]
  expect style_of(tab, ".film .ruler span:nth-child(2)", "left") == "25%"

  // The first overlap lasts 40 of the close-up's 180 seconds.
  first = "[data-lane=rivals] .block:first-child"
  expect style_of(tab, first, "left") == "25%"
  expect style_of(tab, first, "width")?.starts_with("22.22") == true
}

test "both strips give an item its advertiser's color" {
  tab = open_small_plan()
  for boots in ["rect:nth-of-type(2)", ".block:nth-child(2)"] {
    expect style_of(tab, "[data-lane=sidebar] {boots}", "--tint") == poster.tint(Color.orange)
  }
}

test "the timeline follows items that wait" {
  tab = open_plan(waiting_plan())
  expect tab.texts(css("[data-lane=main] .block")) == ["Apples", "Map", "Map", "Map"]
  expect style_of(tab, "[data-lane=sidebar] .block:first-child", "left")?.starts_with("66.66")
    == true
  expect tab.count(css("[data-lane=rivals] .block")) == 0
}

test "a ticker play that runs through a takeover is one block, with no stripes" {
  tab = open_plan(ticker_plan([parking, news, sale(:keep_playing)]))
  enter(tab, "Time of day", "9:01")
  expect tab.texts(css("[data-lane=ticker] .block"))
    == ["Parking", "News", "Parking", "News", "Parking", "News"]
  expect tab.texts(css(".interrupted")) == ["Map", "…Map", "Map", "Gifts", "Gifts"]
}
