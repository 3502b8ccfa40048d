import test_tabs { css, open_tab, wait }
import ../fixture { enter, on_screen, on_screen_at, open_plan, open_small_plan, style_of }
import ../rules/helpers {
  ann, apart_plan, bob, film, hours, news, parking, sale, spot, ticker_plan, waiting_plan,
}
import ../rules/item { Area, Item }

with test_tabs

test "a first visit opens on two rivals in the sample" {
  tab = open_tab("/")
  expect tab.texts(css("#preview .area:has(.rival) strong")) == ["Morning roast", "Iced latte"]
}

test "the preview follows the zones through a takeover" {
  tab = open_small_plan()
  expect on_screen_at(tab, "9:00:59") == ["Map", "Boots", "Belts"]
  expect on_screen_at(tab, "9:01:00") == ["Sale"]
  expect on_screen_at(tab, "9:01:30") == ["Map", "Cakes", "Belts"]
  expect tab.texts(css(".timecode")) == ["clip at 20s", "clip at 0s", "clip at 10s"]
  expect on_screen_at(tab, "9:02:10") == ["Apples", "Boots"]
  expect tab.texts(css(".timecode")) == ["clip at 35s", "clip at 15s"]
  expect style_of(tab, ".at-main .progress", "width") == "75%"
  expect tab.is_visible("Ticker: nothing to play")
}

test "the buttons step through the overlaps, and only the rivals are marked" {
  tab = open_small_plan()
  expect tab.is_disabled("Previous overlap")
  expect tab.texts(css("#preview .area:has(.rival) strong")) == ["Apples", "Belts"]
  for time in ["09:00:25", "09:01:40", "09:01:55"] {
    tab.click("Next overlap")
    expect tab.value("Time of day") == time
  }

  expect tab.is_disabled("Next overlap")
  tab.click("Previous overlap")
  expect tab.value("Time of day") == "09:01:40"
}

test "a time that can't be shown is explained, and the playhead stays" {
  tab = open_small_plan()
  enter(tab, "Time of day", "noon")
  expect tab.is_visible("Write the time like 14:30 or 14:30:15.")
  enter(tab, "Time of day", "9:03")
  expect tab.is_visible("The screen is only on 09:00–09:03.")
  expect tab.value("Time of day") == "09:00:00"
}

test "playing runs at the chosen speed, stops at closing, and can start over" {
  tab = open_small_plan()
  tab.set_frame_rate(10)
  tab.click("10×")
  tab.click("Play")
  wait(7s)
  expect on_screen(tab) == ["Sale"]
  wait(12s)
  expect tab.value("Time of day") == "09:02:59"
  tab.click("Play")
  expect tab.value("Time of day") == "09:00:00"
}

test "a zone that's blank for a rival says so" {
  tab = open_plan(waiting_plan())
  expect on_screen_at(tab, "9:00:10") == ["Apples"]
  expect tab.texts(css("#preview .blank"))
    == ["Sidebar: blank to keep rivals apart", "Ticker: nothing to play"]
  expect on_screen_at(tab, "9:00:30") == ["Map", "Boots"]
}

test "the ticker is shown with just the takeovers that keep it playing" {
  tab = open_plan(ticker_plan([parking, news, film(:pause), sale(:keep_playing)]))
  expect on_screen_at(tab, "9:01:05") == ["Film"] and tab.count(css("#preview .area")) == 1
  expect on_screen_at(tab, "9:01:10") == ["Sale", "Parking"]
    and tab.count(css("#preview .area")) == 2
  expect tab.texts(css(".timecode")) == ["clip at 0s", "clip at 20s"]
}

test "a takeover leaves the ticker at its usual size, or else fills the screen" {
  set_time_limit(120s)
  tab = open_plan(ticker_plan([parking, news, sale(:keep_playing)]))
  (main, ticker) = (tab.bounding_box(css(".at-main")), tab.bounding_box(css(".at-ticker")))
  expect on_screen_at(tab, "9:01:10") == ["Sale", "News"]
  expect tab.bounding_box(css(".at-ticker")) == ticker
  above = tab.bounding_box(css(".at-takeover"))
  expect (above.y, above.width, above.height) == (main.y, ticker.width, main.height)

  for target in ["Edit Sale", "Pause Ticker", "Save"] { tab.click(target) }
  expect on_screen(tab) == ["Sale"]
  expect (tab.bounding_box(css("#preview .at-takeover")).height - main.height - ticker.height).abs()
    < 1.0
}

test "a ticker that's blank below a takeover says so, and is warned of" {
  early = [parking, news].map(it => Item { ..it, hours: [hours("9", "9:01")] })
  tab = open_plan(ticker_plan(early + [sale(:keep_playing)]))
  expect on_screen_at(tab, "9:01:04") == ["Sale", "Parking"]
  expect on_screen_at(tab, "9:01:10") == ["Sale"]
  expect tab.texts(css("#preview .blank")) == ["Ticker: nothing to play"]
  expect tab.texts(css("#warnings li")) == ["Ticker is blank for 55s."]
}

test "a takeover and a rival below it are marked and listed, and can be kept apart" {
  set_time_limit(120s)
  var plan =
    ticker_plan([spot("Belts", 30, area: :ticker, owner: bob), sale(:keep_playing, owner: ann)])
  plan.set_kept_apart(ann, bob, false)
  tab = open_plan(plan)
  expect tab.texts(css("#preview .area:has(.rival) strong")) == ["Sale", "Belts"]
  expect tab.texts(css("tbody td"))
    == ["Bob Belts · Ticker", "Ann Sale · Takeover", "09:01:00", "09:01:30", "30s"]
  tab.click("Keep all rivals apart")
  expect on_screen(tab) == ["Sale"] and tab.is_visible("No rival overlaps")
  expect tab.texts(css("#preview .blank")) == ["Ticker: blank to keep rivals apart"]
}

// Boots would run into Sale from 0:50 on, and so the ticker is blank until Sale is over, at 1:30.
test "a ticker that's blank for a rival who's still to come doesn't say that one is on" {
  tab = open_plan(ticker_plan([
    spot("Boots", 25, area: :ticker, owner: bob),
    sale(:keep_playing, owner: ann),
  ]))
  for time in ["9:00:55", "9:01:10"] {
    enter(tab, "Time of day", time)
    expect tab.texts(css("#preview .blank")) == ["Ticker: blank to keep rivals apart"]
  }

  expect tab.texts(css("#warnings li")) == ["Ticker is blank for 40s to keep rivals apart."]
}

// Boots is allowed from 1:00, and is blocked by Apples in each of the zones that it can be in.
test "every blank zone gives the reason that its warning does, for as long as that says" {
  set_time_limit(5m)
  (rivals_zone, zone) = each((Area.sidebar, Area.main), (:main, :sidebar), (:main, :ticker))
  tab = open_plan(apart_plan([
    spot("Apples", 80, hours("9", "9:01"), rivals_zone, owner: ann),
    spot("Boots", 20, hours("9:01", "10"), zone, owner: bob),
  ]))
  var reasons = List<Text>()
  for time in ["9:00:00", "9:00:20", "9:00:40", "9:01:00", "9:01:20", "9:01:40"] {
    enter(tab, "Time of day", time)
    reasons.append(tab.texts(css("#preview .at-{zone.name} .blank")))
  }

  expect reasons
    == List.filled(3, "{zone.label}: nothing to play")
      + ["{zone.label}: blank to keep rivals apart"]
  expect tab.texts(css("#warnings li")).filter(it => it.starts_with(zone.label))
    == ["{zone.label} is blank for 1m.", "{zone.label} is blank for 20s to keep rivals apart."]
}
