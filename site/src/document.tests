import json
import random
import test_tabs { BrowserTab, css, open_tab, role, wait }
import ./fixture {
  add_to_ticker, enter, exported_plan, open_small_plan, save_in_another_tab, saved_plan, small_plan,
}
import ./rules/helpers { ann, spot }

with test_tabs

fn their_plan() -> Plan {
  var theirs = small_plan()
  theirs.add_item(spot("Theirs", 5))
  theirs
}

fn miss_a_save(tab: BrowserTab) { save_in_another_tab(tab, their_plan(), is_heard: false) }

fn main_titles(tab: BrowserTab) -> List<Text> { tab.texts(css("#playlist-main strong")) }

test "a tab that missed another's save doesn't erase it" {
  set_time_limit(120s)
  tab = open_small_plan()
  miss_a_save(tab)
  tab.click("Delete Cakes")
  tab.reload()
  expect main_titles(tab) == ["Apples", "Map", "Theirs"]
}

test "a tab catches up when it's shown again" {
  tab = open_small_plan()
  tab.hide()
  miss_a_save(tab)
  tab.show()
  expect main_titles(tab) == ["Apples", "Map", "Theirs"]
}

type Control =
  | undo
  | redo
  | delete
  | move
  | form
  | hours
  | name
  | color
  | rivals
  | keep_apart
  | keep_all_apart
  | new_plan

fn use(tab: BrowserTab, control: Control) {
  if control is :name | :color | :rivals | :keep_apart { tab.click("Advertisers and rivals") }
  match control {
    :undo => tab.click("Undo")
    :redo => tab.click("Redo")
    :delete => tab.click("Delete Map")
    :move => for pressed in ["space", "right", "space"] { tab.press_in("Move Map", pressed) }
    :form => for target in ["Edit Map", "gift", "Save"] { tab.click(target) }
    :hours => {
      tab.click("Screen on 09:00–09:03")
      enter(tab, "Turns off at", "10")
    }
    :name => enter(tab, "Name of Ann", "Anna")
    :color => {
      tab.click("Color of Ann")
      tab.click(role(:option, "teal"))
    }
    :rivals => tab.press_in("Rivals of Ann", "backspace")
    :keep_apart => tab.click("Keep apart: Ann and Bob")
    :keep_all_apart => tab.click("Keep all rivals apart")
    :new_plan => for target in ["New", "Empty plan", "Replace"] { tab.click(target) }
  }
}

test "no control changes a plan that the manager hasn't seen" {
  set_time_limit(5m)
  tab = open_small_plan()
  for target in ["Delete Cakes", "Delete Boots", "Undo"] { tab.click(target) }
  miss_a_save(tab)
  use(tab, Control.all[each(0..Control.all.size)])
  expect tab.stored(:local, "plan") == json.encode(their_plan())
  expect tab.is_visible("Another tab has changed the plan. Look it over, and try again.")
  expect tab.is_disabled("Undo") and tab.is_disabled("Redo")
}

// These two plans use the same ids for different things, and have different hours.
test "nothing that was opened on one plan changes another" {
  set_time_limit(120s)
  (part, opener, answer) = each(
    ("Playlists", "Edit Welcome in", "Save"),
    ("Playlists", "Screen on 09:00–21:00", "Set hours"),
    ("Advertisers and rivals", "Delete Daily Grind", "Delete"),
  )
  tab = open_tab("/")
  tab.click(part)
  tab.click(opener)
  save_in_another_tab(tab, small_plan())
  tab.click(answer)
  expect saved_plan(tab) == small_plan()
}

test "the browser asks before the tab is left only if that would lose work" {
  set_time_limit(120s)
  (is_typed, is_saved, is_full, asks) = each(
    (true, false, false, true),
    (true, true, true, true),
    (true, true, false, false),
    (false, false, false, false),
  )
  tab = open_small_plan()
  tab.set_storage_full(is_full)
  tab.click("Edit Map")
  if is_typed { tab.type("Title", "Guide") }
  if is_saved { tab.click("Save") }
  tab.reload()
  expect tab.browser_messages().has("Leave site?") == asks
}

test "there's a warning just when the plan that's shown isn't the one that's saved" {
  set_time_limit(5m)
  (before, after) = each(
    ("Map", "Guide"),
    ("Map", " "),
    ("Cat", "Bob"),
    ("[[1,2]]", "[[1,7]]"),
    ("items", "things"),
  )
  text = json.encode(small_plan()).replace(before, after)
  tab = open_small_plan()
  tab.store(:local, "plan", text)
  if each(false, true) { tab.reload() }
  expect tab.count(css(".alert")) == if json.encode(exported_plan(tab)) == text { 0 } else { 1 }

  tab.click(css("#playlist-main li:first-child [data-tip=Delete]"))
  expect tab.count(css(".alert")) == 0
}

test "catching up keeps edits that there was no room to save, and their Undo" {
  set_time_limit(120s)
  tab = open_small_plan()
  tab.set_storage_full(true)
  tab.click("Delete Apples")
  tab.click("Delete Cakes")
  tab.hide()
  tab.show()
  tab.set_storage_full(false)
  tab.click("Undo")
  tab.reload()
  expect saved_plan(tab).items == small_plan().items[1..] and tab.browser_messages() == []
}

const dropped = "Another tab has changed the plan, so this tab's unsaved edits were dropped."

fn add_without_room(tab: BrowserTab, title: Str) {
  tab.set_storage_full(true)
  add_to_ticker(tab, title)
  tab.set_storage_full(false)
}

fn last_on_ticker(tab: BrowserTab) -> Text? { tab.texts(css("#playlist-ticker strong")).last() }

test "a tab whose save failed takes another's later save, and says what it dropped" {
  set_time_limit(5m)
  is_frozen = each(false, true)
  (a, b) = (open_tab("/"), open_tab("/", browser: if is_frozen { "unheard" } else { "tab" }))
  add_without_room(a, "From A")
  add_to_ticker(b, "From B")
  if is_frozen {
    a.store(:local, "plan", b.stored(:local, "plan"), is_heard: false)
  }

  match each("delete", "undo", "new") {
    "delete" => a.click("Delete Gift cards")
    "undo" => a.press("ctrl+z")
    else => {
      for target in ["New", "Empty plan"] { a.click(target) }
      a.click(if is_frozen { "Replace" } else { "Cancel" })
    }
  }

  expect saved_plan(a).items.last()?.title == "From B"
  expect last_on_ticker(a) == "From B" and last_on_ticker(b) == "From B"
  expect a.is_visible(dropped) and not b.is_visible(dropped)
}

test "with no other tab, an edit that there was no room for is saved with the next" {
  set_time_limit(120s)
  tab = open_tab("/")
  add_without_room(tab, "From A")
  tab.hide()
  tab.show()
  tab.click("Delete Gift cards")
  tab.reload()
  expect last_on_ticker(tab) == "From A" and not tab.is_visible("Delete Gift cards")
}

type Step =
  | rename(has_room: Bool)
  | undo(has_room: Bool)
  | redo(has_room: Bool)
  | save_elsewhere(is_heard: Bool)
  | show_again

// What a tab should do, where each version of the plan goes by its first advertiser's name.
data Model {
  shown: Text = "Ann",
  saved: Text = "Ann",
  past: List<Text> = [],
  undone: List<Text> = [],
  is_behind: Bool = false,
  is_unsaved: Bool = false,
  has_dropped: Bool = false,
}

fn Model.catch_up(edit self) {
  if @is_behind {
    self = Model { shown: @saved, saved: @saved, has_dropped: @is_unsaved }
  }
}

fn Model.save(edit self, name: Text, has_room: Bool) {
  if @is_behind { return @catch_up() }
  @shown = name
  if has_room { @saved = name }
  @is_unsaved = name != @saved
}

fn plan_named(name: Str) -> Plan {
  var renamed = small_plan()
  expect renamed.rename_advertiser(ann, name)
  renamed
}

fn take_step(tab: BrowserTab, edit model: Model, step: Step, name: Text) {
  tab.set_storage_full(step is :rename(false) | :undo(false) | :redo(false))
  match step {
    :rename(has_room) => {
      enter(tab, "Name of {model.shown}", name)
      model.past.push(model.shown)
      model.undone.clear()
      model.save(name, has_room)
    }
    :undo(has_room) => {
      earlier = model.past.pop() else return
      tab.click("Undo")
      model.undone.push(model.shown)
      model.save(earlier, has_room)
    }
    :redo(has_room) => {
      later = model.undone.pop() else return
      tab.click("Redo")
      model.past.push(model.shown)
      model.save(later, has_room)
    }
    :save_elsewhere(is_heard) => {
      save_in_another_tab(tab, plan_named(name), is_heard: is_heard)
      model = Model { ..model, saved: name, is_behind: true }
      if is_heard { model.catch_up() }
    }
    :show_again => {
      tab.hide()
      tab.show()
      model.catch_up()
    }
  }
}

fn draw_step(edit rng: random.Rng) -> Step {
  is_so = rng.below(2) == 0
  match rng.below(8) {
    0..=2 => :rename(is_so)
    3 => :undo(is_so)
    4 => :redo(is_so)
    5 | 6 => :save_elsewhere(is_so)
    else => :show_again
  }
}

// A page is slow to open, so this draws a few long sessions and not hundreds of short ones.
test "whichever saves fail, a tab saves only over what it has shown" {
  set_time_limit(10m)
  var rng = random.new(each(1, 2, 3, 4))
  tab = open_small_plan()
  tab.click("Advertisers and rivals")
  var model = Model {}
  for index in 0..80 {
    take_step(tab, edit model, draw_step(edit rng), "Version {index}")
    expect saved_plan(tab) == plan_named(model.saved)
    expect tab.value("Name of {model.shown}") == model.shown
    expect tab.is_disabled("Undo") == model.past.is_empty()
    expect tab.is_disabled("Redo") == model.undone.is_empty()
    expect tab.is_visible("Your changes couldn't be saved on this device.") == model.is_unsaved
    expect tab.is_visible(dropped) == model.has_dropped

    // The notice of dropped edits outlasts the others, which go unless the pointer rests on them.
    tab.hover(css("h1"))
    wait(1m)
    if replace(edit model.has_dropped, false) { tab.click(css("[data-kind=warning] button")) }
  }

  tab.reload()
  expect tab.browser_messages().has("Leave site?") == model.is_unsaved
}

test "clearing the storage to make room keeps the unsaved edits, and their Undo" {
  set_time_limit(120s)
  tab = open_small_plan()
  add_without_room(tab, "From A")
  tab.store(:local, "plan", none)
  expect last_on_ticker(tab) == "From A" and not tab.is_visible(dropped)
  tab.click("Undo")
  expect saved_plan(tab) == small_plan()
}

test "after a failed save, another tab's plan that can't be read is still put aside" {
  set_time_limit(120s)
  tab = open_small_plan()
  add_without_room(tab, "From A")
  tab.store(:local, "plan", "damaged")
  expect tab.is_visible("The plan in this browser couldn't be read, so this is the sample.")
  tab.click("Delete Gift cards")
  expect tab.stored(:local, "plan.unread") == "damaged" and tab.count(css(".alert")) == 0
}

test "a plan that was mended isn't put aside as one that couldn't be read" {
  tab = open_small_plan()
  tab.store(:local, "plan", json.encode(small_plan()).replace("Cat", "Bob"))
  tab.reload()
  tab.click("Delete Map")
  expect tab.stored(:local, "plan.unread") is none and saved_plan(tab).items.size == 5
}

test "an edit that isn't saved ends the warning of a mended plan, but not of an unreadable one" {
  set_time_limit(120s)
  (text, alerts) = each((json.encode(small_plan()).replace("Cat", "Bob"), 0), ("damaged", 1))
  tab = open_small_plan()
  tab.store(:local, "plan", text)
  expect tab.count(css(".alert")) == 1
  add_without_room(tab, "From A")
  expect tab.count(css(".alert")) == alerts
  tab.store(:local, "plan", none)
  expect tab.count(css(".alert")) == 0 and last_on_ticker(tab) == "From A"
}

test "the notice that edits couldn't be saved can be dismissed, and the edits stay" {
  set_time_limit(120s)
  tab = open_small_plan()
  add_without_room(tab, "From A")
  expect tab.is_visible("Your changes couldn't be saved on this device.")
  tab.click("OK")
  expect not tab.is_visible("Your changes couldn't be saved on this device.")
  expect last_on_ticker(tab) == "From A"
}
