import test_tabs { BrowserTab, css, open_tab }
import ../fixture {
  chosen_effects, exported_plan, on_screen_at, open_export_elsewhere, open_plan, open_small_plan,
  saved_plan, small_plan, totals,
}
import ../rules/helpers { waiting_plan }
import ../rules/sample

with test_tabs

test "a trim is forecast, and then changes the loop" {
  tab = open_small_plan()
  tab.click("Edit Apples")
  expect (tab.value("Cut from start"), tab.value("Cut from end")) == ("5", "15")
  tab.type("Cut from end", "45")
  expect tab.value("Ends at") == "15" and tab.is_visible("Each play lasts 10s.")

  // It starts at 0:00, 0:40, 1:50 and 2:30. It meets Belts three times and Boots three times.
  expect tab.texts(css(".forecast")) == [
    "It would get 4 complete plays and 0 interrupted. The day would have 6 rival overlaps (now 4).",
  ]
  tab.click("Save")
  expect on_screen_at(tab, "9:00:10") == ["Map", "Cakes", "Belts"]
}

test "the slider trims too, but never to nothing" {
  tab = open_small_plan()
  tab.click("Edit Apples")
  tab.type("Ends at", "20")
  expect tab.value("Cut from end") == "40"
  tab.type("Ends at", "5")
  expect tab.value("Cut from end") == "40" and tab.value("Ends at") == "20"
}

test "an item keeps to the hours that it's given" {
  tab = open_small_plan()
  tab.click("Edit Apples")
  tab.click("All day")
  tab.click("Add hours")
  tab.type("Hours 2 from", "9:01")
  tab.type("Hours 2 to", "10")
  tab.click("Remove hours 1")
  tab.click("Save")
  expect tab.is_visible("40s of 1m · 09:01–10:00")
  expect on_screen_at(tab, "9:00:30")[0] == "Map" and on_screen_at(tab, "9:01:30")[0] == "Apples"
}

test "a new takeover repeats, and restarts just the zones that are chosen" {
  tab = open_small_plan()
  tab.click("Add to Takeover")
  tab.type("Title", "Drill")
  tab.type("Minutes between repeats", "2")
  tab.click("Restart Main panel")
  tab.click("Save")
  expect on_screen_at(tab, "9:00:14") == ["Drill"] and on_screen_at(tab, "9:02") == ["Drill"]
  expect on_screen_at(tab, "9:02:15") == ["Apples", "Boots"]
  expect tab.texts(css(".timecode")) == ["clip at 5s", "clip at 5s"]
}

test "a half-filled form is refused, and leaves nothing behind when it's canceled" {
  tab = open_small_plan()
  tab.click("Add to Sidebar")
  tab.type("Advertiser", "Dee")
  expect tab.is_visible("New, with no rivals yet")
  tab.click("Save")
  expect tab.texts(css("dialog .outcome [role=alert]")) == ["Give the item a title."]
  tab.press("escape")
  expect tab.is_disabled("Undo")
  tab.click("Add to Ticker")
  expect tab.value("Advertiser") == "" and tab.value("Shown in") == "ticker"
}

test "a copy leaves the original as it was" {
  tab = open_small_plan()
  tab.click("Edit Map")
  tab.type("Shown in", "ticker")
  tab.click("Save as a copy")
  expect tab.texts(css("#playlist-main strong")) == ["Apples", "Map"]
  expect tab.texts(css("#playlist-ticker strong")) == ["Belts", "Map"]
}

test "the forecast is about the item that's being edited" {
  tab = open_small_plan()
  tab.click("Edit Map")
  tab.type("Clip length", "120")
  expect tab.has_text(css(".forecast"), "It would get 0 complete plays and 1 interrupted.")
}

test "Escape closes the list of advertisers, and not the form" {
  tab = open_small_plan()
  tab.click("Edit Map")
  tab.type("Advertiser", "b")
  expect tab.is_visible(test_tabs.role(:option, "Bob"))
  tab.press("escape")
  expect tab.value("Advertiser") == "b"
}

test "saving each item as it stands leaves the plan as it was" {
  tab = open_small_plan()
  for item in small_plan().items {
    tab.click("Edit {item.title}")
    tab.click("Save")
  }

  expect exported_plan(tab) == small_plan()
}

test "an advertiser whose name is invisible is the center" {
  tab = open_small_plan()
  tab.click("Edit Map")
  tab.type("Advertiser", "\u{a0}\u{feff}")
  expect not tab.is_visible("New, with no rivals yet")
  tab.click("Save")
  expect exported_plan(tab) == small_plan()
}

test "the form shows which zones a takeover restarts, and a restart can become a pause" {
  tab = open_small_plan()
  tab.click("Edit Sale")
  expect chosen_effects(tab) == ["Pause", "Restart", "Pause"]
  tab.click("Pause Sidebar")
  tab.click("Restart Ticker")
  expect chosen_effects(tab) == ["Pause", "Pause", "Restart"]
  tab.click("Save")
  expect on_screen_at(tab, "9:01:30") == ["Map", "Boots", "Belts"]
  expect tab.texts(css(".timecode")) == ["clip at 20s", "clip at 35s", "clip at 0s"]
}

test "only the ticker can keep playing, and a new takeover pauses it" {
  tab = open_small_plan()
  tab.click("Add to Takeover")
  expect tab.texts(css("dialog .segmented button"))
    == ["Pause", "Restart", "Pause", "Restart", "Pause", "Restart", "Keep playing"]
  expect chosen_effects(tab) == ["Pause", "Pause", "Pause"]
  for choice in ["Keep playing", "Restart", "Keep playing", "Pause"] {
    tab.click("{choice} Ticker")
    tab.click("Restart Sidebar")
    expect chosen_effects(tab) == ["Pause", "Restart", choice]
    expect tab.count(css("dialog .with-ticker")) == if choice == "Keep playing" { 1 } else { 0 }
  }
}

test "keeping the ticker playing is saved, and copied with its takeover" {
  set_time_limit(120s)
  tab = open_small_plan()
  for target in ["Edit Sale", "Keep playing Ticker", "Save", "Edit Sale"] { tab.click(target) }
  expect chosen_effects(tab) == ["Pause", "Restart", "Keep playing"]
  tab.click("Save as a copy")
  expect saved_plan(tab).items[5..].map(it => it.takeover.keeps_ticker) == [true, true]
}

fn keep_ticker_playing(tab: BrowserTab, takeover: Str) {
  tab.click("Edit {takeover}")
  tab.click("Keep playing Ticker")
  tab.click("Save")
}

test "the parking notice can stay on at closing, and one Undo takes that back" {
  set_time_limit(120s)
  tab = open_tab("/")
  keep_ticker_playing(tab, "Closing soon")
  expect on_screen_at(tab, "20:45:20") == ["Closing soon", "Free parking"]
  expect totals(tab) == ["7,584", "72"]
  tab.click("Undo")
  expect totals(tab) == ["7,574", "75"]
  tab.click("Edit Closing soon")
  expect chosen_effects(tab) == ["Restart", "Restart", "Restart"]
}

fn expect_ticker_unbroken(tab: BrowserTab) {
  expect totals(tab) == ["7,657", "49"]
  tab.click("Play report")
  expect tab.texts(css(".reports tbody tr:nth-child(10) > *"))[..5]
    == ["Free parking", "The center", "Ticker", "1,234", "0"]
  expect tab.texts(css(".reports tbody tr:nth-child(12) > *"))[..5]
    == ["Sneaker swap", "Fleet Feet", "Ticker", "563", "1"]
}

test "a ticker that keeps playing outlasts a reload and an export" {
  set_time_limit(120s)
  first = open_tab("/")
  for title in ["Premiere week", "Flash sale", "Closing soon"] { keep_ticker_playing(first, title) }
  expect_ticker_unbroken(first)
  first.reload()
  expect_ticker_unbroken(first)

  tab = open_export_elsewhere(first)
  expect_ticker_unbroken(tab)
}

test "the forecast has the overlaps that keeping the ticker playing would bring" {
  set_time_limit(120s)
  tab = open_small_plan()
  tab.click("Edit Sale")
  tab.click("Keep playing Ticker")
  tab.type("Advertiser", "Ann")

  // Belts plays 0:50–1:40, and so meets Sale too.
  expect tab.texts(css(".forecast")) == [
    "It would get 1 complete play and 0 interrupted. The day would have 5 rival overlaps (now 4).",
  ]
}

test "a second space in an advertiser's name doesn't hide its overlaps" {
  tab = open_tab("/")
  tab.click("Edit Morning roast")
  tab.type("Advertiser", "Bean  There")
  tab.click("Save")
  expect tab.texts(css(".verdict strong")) == ["70 rival overlaps"]
}

test "a double click removes one set of hours" {
  set_time_limit(120s)
  tab = open_tab("/")
  tab.click("Edit Hot slice")
  tab.double_click("Remove hours 1")
  expect tab.count(css(".hours")) == 1 and tab.value("Hours 1 from") == "17:00"
}

test "the forecast keeps rivals apart" {
  tab = open_plan(waiting_plan())
  tab.click("Edit Boots")
  tab.type("Clip length", "40")

  // It starts at 0:30, 1:10 and 1:50.
  expect tab.texts(css(".forecast")) == [
    "It would get 2 complete plays and 1 interrupted. The day would have 0 rival overlaps (now 0).",
  ]
}

test "a takeover's Save row has room below it at 1366 by 768, however many hours it has" {
  set_time_limit(120s)
  tab = open_tab("/")
  tab.resize(1366, 768)
  tab.click("Edit Flash sale")
  for _ in 0..4 {
    (frame, save) = (tab.bounding_box(css("dialog.editor")), tab.bounding_box("Save"))
    expect save.y + save.height + 20.0 <= frame.y + frame.height <= 768.0

    // The row doesn't hide the last of the fields from the keys.
    tab.focus("Restart Ticker")
    last = tab.bounding_box("Restart Ticker")
    expect last.y + last.height <= tab.bounding_box(css("dialog.editor footer")).y

    // The ticker's three choices share one line.
    expect tab.bounding_box("Keep playing Ticker").y == last.y
    expect not tab.overflows_horizontally(css("dialog.editor"))
    tab.click("Add hours")
  }
}

test "a space that's left out of an advertiser's name doesn't hide its overlaps" {
  set_time_limit(120s)
  tab = open_tab("/")
  tab.click("Edit Iced latte")
  tab.type("Advertiser", "DailyGrind")
  expect not tab.is_visible("New, with no rivals yet")
  tab.click("Save")
  expect saved_plan(tab) == sample.shopping_center()
  expect tab.texts(css(".verdict strong")) == ["70 rival overlaps"]
}

test "a takeover that's moved to a zone and back keeps its repeat and its choices" {
  set_time_limit(120s)
  tab = open_tab("/")
  keep_ticker_playing(tab, "Flash sale")
  before = saved_plan(tab)
  tab.click("Edit Flash sale")
  tab.type("Shown in", "sidebar")
  tab.click("Save")
  expect tab.texts(css("#playlist-sidebar small")).last() == "45s · 17:10–19:00"

  tab.reload()
  tab.click("Edit Flash sale")
  tab.type("Shown in", "takeover")
  expect tab.value("Minutes between repeats") == "20"
  expect chosen_effects(tab) == ["Restart", "Pause", "Keep playing"]
  tab.click("Save")
  expect saved_plan(tab) == before
}

test "an item can be left with no hours, and then it never plays" {
  set_time_limit(120s)
  tab = open_tab("/")
  tab.click("Edit Iced latte")
  tab.click("Remove hours 1")
  expect tab.is_visible("With no hours, it never plays.")
  expect tab.texts(css(".forecast")) == [
    "It would get 0 complete plays and 0 interrupted. The day would have 51 rival overlaps (now 70).",
  ]
  tab.click("Save")
  expect tab.texts(css("#playlist-sidebar small"))[1] == "10s · No hours"
  expect tab.texts(css(".caution")) == ["“Iced latte” never plays."]
}

test "an item that's given to “THECENTER” is the center's" {
  set_time_limit(120s)
  tab = open_tab("/")
  tab.click("Edit Iced latte")
  tab.type("Advertiser", "THECENTER")
  expect not tab.is_visible("New, with no rivals yet")
  tab.click("Save")
  plan = saved_plan(tab)
  expect plan.items[6].advertiser is none and plan.advertisers.size == 8
  expect tab.texts(css(".verdict strong")) == ["48 rival overlaps"]
}
