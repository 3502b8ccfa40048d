// Saving in one tab, with no room or with a damaged plan. See other_tabs.tests for two tabs.
import test_tabs { css, open_tab }
import ./fixture {
  add_to_ticker, add_without_room, dropped_notice, exported_plan, last_on_ticker, on_screen,
  open_small_plan, saved_plan, small_plan, unsound_files,
}

with test_tabs

test "work goes on when the browser has no room to save it" {
  tab = open_small_plan()
  tab.set_storage_full(true)
  tab.click("Delete Apples")
  tab.click("Delete Cakes")
  expect on_screen(tab) == ["Map", "Boots", "Belts"]
}

test "with no other tab, an edit that there was no room for is saved with the next" {
  set_time_limit(120s)
  tab = open_tab("/")
  add_without_room(tab, "From A")
  tab.hide()
  tab.show()
  tab.click("Delete Gift cards")
  tab.reload()
  expect last_on_ticker(tab) == "From A" and not tab.is_visible("Delete Gift cards")
}

test "the notice that edits couldn't be saved can be dismissed, and the edits stay" {
  set_time_limit(120s)
  tab = open_small_plan()
  add_without_room(tab, "From A")
  expect tab.is_visible("Your changes couldn't be saved on this device.")
  tab.click("OK")
  expect not tab.is_visible("Your changes couldn't be saved on this device.")
  expect last_on_ticker(tab) == "From A"
}

test "catching up keeps edits that there was no room to save, and their Undo" {
  set_time_limit(120s)
  tab = open_small_plan()
  tab.set_storage_full(true)
  tab.click("Delete Apples")
  tab.click("Delete Cakes")
  tab.hide()
  tab.show()
  tab.set_storage_full(false)
  tab.click("Undo")
  tab.reload()
  expect saved_plan(tab).items == small_plan().items[1..] and tab.browser_messages() == []
}

test "clearing the storage to make room keeps the unsaved edits, and their Undo" {
  set_time_limit(120s)
  tab = open_small_plan()
  add_without_room(tab, "From A")
  tab.store(:local, "plan", none)
  expect last_on_ticker(tab) == "From A" and not tab.is_visible(dropped_notice)
  tab.click("Undo")
  expect saved_plan(tab) == small_plan()
}

test "the browser asks before the tab is left only if that would lose work" {
  set_time_limit(120s)
  (is_typed, is_saved, is_full, asks) = each(
    (true, false, false, true),
    (true, true, true, true),
    (true, true, false, false),
    (false, false, false, false),
  )
  tab = open_small_plan()
  tab.set_storage_full(is_full)
  tab.click("Edit Map")
  if is_typed { tab.type("Title", "Guide") }
  if is_saved { tab.click("Save") }
  tab.reload()
  expect tab.browser_messages().has("Leave site?") == asks
}

test "the page says so when what it saved has been damaged" {
  tab = open_small_plan()
  tab.store(:local, "plan", "damaged")
  tab.reload()
  expect tab.is_visible("The plan in this browser couldn't be read, so this is the sample.")
}

test "the page says so when it has mended what it saved" {
  tab = open_small_plan()
  text = json.encode(small_plan()).replace(`"advertiser":1`, `"advertiser":7`)
  tab.store(:local, "plan", text)
  tab.reload()
  expect tab.is_visible("No rival overlaps")
  expect tab.texts(css(".alert"))
    == ["The plan in this browser had to be mended. Check its titles, advertisers and rivals."]
}

test "an unsound plan that's in the browser isn't lost, and a new advertiser has no rivals" {
  set_time_limit(120s)
  tab = open_small_plan()
  tab.store(:local, "plan", unsound_files[each(0..unsound_files.size)])
  tab.reload()
  expect tab.is_visible("4 rival overlaps")
  add_to_ticker(tab, "Drums", advertiser: "Dee")
  plan = exported_plan(tab)
  expect plan.items[..6] == small_plan().items and plan.owner_name(plan.items[6]) == "Dee"
  expect not plan.items.any(it => plan.are_rival_items(it, plan.items[6]))
}

test "a plan that was mended isn't put aside as one that couldn't be read" {
  tab = open_small_plan()
  tab.store(:local, "plan", json.encode(small_plan()).replace("Cat", "Bob"))
  tab.reload()
  tab.click("Delete Map")
  expect tab.stored(:local, "plan.unread") is none and saved_plan(tab).items.size == 5
}

test "there's a warning just when the plan that's shown isn't the one that's saved" {
  set_time_limit(5m)
  (before, after) = each(
    ("Map", "Guide"),
    ("Map", " "),
    ("Cat", "Bob"),
    ("[[1,2]]", "[[1,7]]"),
    ("items", "things"),
  )
  text = json.encode(small_plan()).replace(before, after)
  tab = open_small_plan()
  tab.store(:local, "plan", text)
  if each(false, true) { tab.reload() }
  expect tab.count(css(".alert")) == if json.encode(exported_plan(tab)) == text { 0 } else { 1 }

  tab.click(css("#playlist-main li:first-child [data-tip=Delete]"))
  expect tab.count(css(".alert")) == 0
}

test "an edit that isn't saved ends the warning of a mended plan, but not of an unreadable one" {
  set_time_limit(120s)
  (text, alerts) = each((json.encode(small_plan()).replace("Cat", "Bob"), 0), ("damaged", 1))
  tab = open_small_plan()
  tab.store(:local, "plan", text)
  expect tab.count(css(".alert")) == 1
  add_without_room(tab, "From A")
  expect tab.count(css(".alert")) == alerts
  tab.store(:local, "plan", none)
  expect tab.count(css(".alert")) == 0 and last_on_ticker(tab) == "From A"
}
