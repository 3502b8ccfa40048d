// What a tab does when another has the same plan open. It must never erase the other's work.
import json
import random
import test_tabs { BrowserTab, css, open_tab, role, wait }
import ./fixture {
  add_to_ticker, add_without_room, dropped_notice, enter, last_on_ticker, on_screen, open_plan,
  open_small_plan, save_in_another_tab, saved_plan, small_plan,
}
import ./rules/helpers { ann, bob, hours, spot }
import ./rules/item { Item }
import ./rules/plan { Plan }
import ./views/plan_files { Source, ask_for, choose_new, film_plan, question }

with test_tabs

fn their_plan() -> Plan {
  var theirs = small_plan()
  theirs.add_item(spot("Theirs", 5))
  theirs
}

fn miss_a_save(tab: BrowserTab) { save_in_another_tab(tab, their_plan(), is_heard: false) }

fn main_titles(tab: BrowserTab) -> List<Text> { tab.texts(css("#playlist-main strong")) }

test "a tab that missed another's save doesn't erase it" {
  set_time_limit(120s)
  tab = open_small_plan()
  miss_a_save(tab)
  tab.click("Delete Cakes")
  tab.reload()
  expect main_titles(tab) == ["Apples", "Map", "Theirs"]
}

test "a tab catches up when it's shown again" {
  tab = open_small_plan()
  tab.hide()
  miss_a_save(tab)
  tab.show()
  expect main_titles(tab) == ["Apples", "Map", "Theirs"]
}

type Control =
  | undo
  | redo
  | delete
  | move
  | form
  | hours
  | name
  | color
  | rivals
  | keep_apart
  | keep_all_apart
  | new_plan

fn use(tab: BrowserTab, control: Control) {
  if control is :name | :color | :rivals | :keep_apart { tab.click("Advertisers and rivals") }
  match control {
    :undo => tab.click("Undo")
    :redo => tab.click("Redo")
    :delete => tab.click("Delete Map")
    :move => for pressed in ["space", "right", "space"] { tab.press_in("Move Map", pressed) }
    :form => for target in ["Edit Map", "gift", "Save"] { tab.click(target) }
    :hours => {
      tab.click("Screen on 09:00–09:03")
      enter(tab, "Turns off at", "10")
    }
    :name => enter(tab, "Name of Ann", "Anna")
    :color => {
      tab.click("Color of Ann")
      tab.click(role(:option, "teal"))
    }
    :rivals => tab.press_in("Rivals of Ann", "backspace")
    :keep_apart => tab.click("Keep apart: Ann and Bob")
    :keep_all_apart => tab.click("Keep all rivals apart")
    :new_plan => for target in ["New", "Empty plan", "Replace"] { tab.click(target) }
  }
}

test "no control changes a plan that the manager hasn't seen" {
  set_time_limit(5m)
  tab = open_small_plan()
  for target in ["Delete Cakes", "Delete Boots", "Undo"] { tab.click(target) }
  miss_a_save(tab)
  use(tab, Control.all[each(0..Control.all.size)])
  expect tab.stored(:local, "plan") == json.encode(their_plan())
  expect tab.is_visible("Another tab has changed the plan. Look it over, and try again.")
  expect tab.is_disabled("Undo") and tab.is_disabled("Redo")
}

// These two plans use the same ids for different things, and have different hours.
test "nothing that was opened on one plan changes another" {
  set_time_limit(120s)
  (part, opener, answer) = each(
    ("Playlists", "Edit Welcome in", "Save"),
    ("Playlists", "Screen on 09:00–21:00", "Set hours"),
    ("Advertisers and rivals", "Delete Daily Grind", "Delete"),
  )
  tab = open_tab("/")
  tab.click(part)
  tab.click(opener)
  save_in_another_tab(tab, small_plan())
  tab.click(answer)
  expect saved_plan(tab) == small_plan()
}

test "Undo can't erase another tab's work" {
  tab = open_small_plan()
  tab.click("Delete Apples")
  open_tab("/").click("Delete Cakes")
  expect on_screen(tab) == ["Map", "Boots", "Belts"] and tab.is_disabled("Undo")
}

test "a save keeps what another tab did while the form was open" {
  tab = open_small_plan()
  tab.click("Edit Map")
  tab.type("Title", "Guide")
  open_tab("/").click("Delete Apples")
  tab.click("Save")
  expect tab.texts(css("#playlist-main strong")) == ["Guide"]
}

test "a form doesn't save over an item of a plan that another tab has opened" {
  set_time_limit(120s)
  tab = open_tab("/")
  tab.click("Edit Welcome in")
  save_in_another_tab(tab, small_plan())  // Its Sale has the same id.
  tab.click("Save")
  expect saved_plan(tab) == small_plan()
}

test "a form doesn't put back hours that another tab has changed" {
  set_time_limit(120s)
  tab = open_small_plan()
  tab.click("Edit Belts")
  tab.type("Title", "Straps")
  var theirs = small_plan()
  theirs.save_item(Item { ..theirs.items[4], hours: [hours("9", "9:01")] })
  save_in_another_tab(tab, theirs)
  tab.click("Save")
  expect saved_plan(tab) == theirs
  expect tab.has_text(css(".outcome [role=alert]"), "Another tab has changed this item")

  // What was typed here can still be kept.
  tab.click("Save as a copy")
  expect tab.texts(css("#playlist-ticker strong")) == ["Belts", "Straps"]
}

test "a form doesn't take an item from an advertiser that another tab has renamed" {
  set_time_limit(120s)
  tab = open_small_plan()
  tab.click("Edit Apples")
  var theirs = small_plan()
  expect theirs.rename_advertiser(ann, "Anna")
  save_in_another_tab(tab, theirs)
  tab.click("Save")
  expect tab.texts(css(".verdict strong")) == ["4 rival overlaps"]
}

test "the form for the screen's hours doesn't put back a time that has changed" {
  set_time_limit(120s)
  tab = open_small_plan()
  tab.click("Screen on 09:00–09:03")
  var theirs = small_plan()
  theirs.set_open(hours("8", "9:03"))
  save_in_another_tab(tab, theirs)
  enter(tab, "Turns off at", "10")
  expect saved_plan(tab).open == hours("8", "10")
}

test "deleting an advertiser takes no more than was agreed to" {
  set_time_limit(120s)
  tab = open_small_plan()
  tab.click("Advertisers and rivals")
  tab.click("Delete Bob")
  var theirs = small_plan()
  theirs.add_item(spot("Bags", 10, owner: bob))
  save_in_another_tab(tab, theirs)
  expect tab.is_visible("Delete Bob and its 2 items?")
  tab.click("Delete")
  expect saved_plan(tab) == theirs
}

test "Replace is dropped if another tab changes the plan while the question is open" {
  set_time_limit(120s)
  tab = open_plan(film_plan())
  choose_new(tab, "Empty plan")
  open_tab("/").click("Delete Film")
  tab.click("Replace")
  expect tab.is_visible("Another tab has changed the plan. Look it over, and try again.")
  expect saved_plan(tab).items.map(it => it.title) == ["Map", "Sale"] and question(tab) is none
}

test "another tab's unheard work isn't replaced, with a question or without" {
  set_time_limit(5m)
  var theirs = film_plan()
  theirs.add_item(spot("Theirs", 5))
  (present, source) = each((Plan(), Source.file), (film_plan(), Source.sample))
  tab = open_plan(present)
  save_in_another_tab(tab, theirs, is_heard: false)
  _ = ask_for(tab, source)
  if present != Plan() { tab.click("Replace") }
  expect tab.is_visible("Another tab has changed the plan. Look it over, and try again.")
  expect saved_plan(tab) == theirs
}

test "after a failed save, another tab's plan that can't be read is still put aside" {
  set_time_limit(120s)
  tab = open_small_plan()
  add_without_room(tab, "From A")
  tab.store(:local, "plan", "damaged")
  expect tab.is_visible("The plan in this browser couldn't be read, so this is the sample.")
  tab.click("Delete Gift cards")
  expect tab.stored(:local, "plan.unread") == "damaged" and tab.count(css(".alert")) == 0
}

test "a tab whose save failed takes another's later save, and says what it dropped" {
  set_time_limit(5m)
  is_frozen = each(false, true)
  (a, b) = (open_tab("/"), open_tab("/", browser: if is_frozen { "unheard" } else { "tab" }))
  add_without_room(a, "From A")
  add_to_ticker(b, "From B")
  if is_frozen {
    a.store(:local, "plan", b.stored(:local, "plan"), is_heard: false)
  }

  match each("delete", "undo", "new") {
    "delete" => a.click("Delete Gift cards")
    "undo" => a.press("ctrl+z")
    else => {
      for target in ["New", "Empty plan"] { a.click(target) }
      a.click(if is_frozen { "Replace" } else { "Cancel" })
    }
  }

  expect saved_plan(a).items.last()?.title == "From B"
  expect last_on_ticker(a) == "From B" and last_on_ticker(b) == "From B"
  expect a.is_visible(dropped_notice) and not b.is_visible(dropped_notice)
}

type Step =
  | rename(has_room: Bool)
  | undo(has_room: Bool)
  | redo(has_room: Bool)
  | save_elsewhere(is_heard: Bool)
  | show_again

// What a tab should do, where each version of the plan goes by its first advertiser's name.
data Model {
  shown: Text = "Ann",
  saved: Text = "Ann",
  past: List<Text> = [],
  undone: List<Text> = [],
  is_behind: Bool = false,
  is_unsaved: Bool = false,
  has_dropped: Bool = false,
}

fn Model.catch_up(edit self) {
  if @is_behind {
    self = Model { shown: @saved, saved: @saved, has_dropped: @is_unsaved }
  }
}

fn Model.save(edit self, name: Text, has_room: Bool) {
  if @is_behind { return @catch_up() }
  @shown = name
  if has_room { @saved = name }
  @is_unsaved = name != @saved
}

fn plan_named(name: Str) -> Plan {
  var renamed = small_plan()
  expect renamed.rename_advertiser(ann, name)
  renamed
}

fn take_step(tab: BrowserTab, edit model: Model, step: Step, name: Text) {
  tab.set_storage_full(step is :rename(false) | :undo(false) | :redo(false))
  match step {
    :rename(has_room) => {
      enter(tab, "Name of {model.shown}", name)
      model.past.push(model.shown)
      model.undone.clear()
      model.save(name, has_room)
    }
    :undo(has_room) => {
      earlier = model.past.pop() else return
      tab.click("Undo")
      model.undone.push(model.shown)
      model.save(earlier, has_room)
    }
    :redo(has_room) => {
      later = model.undone.pop() else return
      tab.click("Redo")
      model.past.push(model.shown)
      model.save(later, has_room)
    }
    :save_elsewhere(is_heard) => {
      save_in_another_tab(tab, plan_named(name), is_heard: is_heard)
      model = Model { ..model, saved: name, is_behind: true }
      if is_heard { model.catch_up() }
    }
    :show_again => {
      tab.hide()
      tab.show()
      model.catch_up()
    }
  }
}

fn draw_step(edit rng: random.Rng) -> Step {
  is_so = rng.below(2) == 0
  match rng.below(8) {
    0..=2 => :rename(is_so)
    3 => :undo(is_so)
    4 => :redo(is_so)
    5 | 6 => :save_elsewhere(is_so)
    else => :show_again
  }
}

// A page is slow to open, so this draws a few long sessions and not hundreds of short ones.
test "whichever saves fail, a tab saves only over what it has shown" {
  set_time_limit(10m)
  var rng = random.new(each(1, 2, 3, 4))
  tab = open_small_plan()
  tab.click("Advertisers and rivals")
  var model = Model {}
  for index in 0..80 {
    take_step(tab, edit model, draw_step(edit rng), "Version {index}")
    expect saved_plan(tab) == plan_named(model.saved)
    expect tab.value("Name of {model.shown}") == model.shown
    expect tab.is_disabled("Undo") == model.past.is_empty()
    expect tab.is_disabled("Redo") == model.undone.is_empty()
    expect tab.is_visible("Your changes couldn't be saved on this device.") == model.is_unsaved
    expect tab.is_visible(dropped_notice) == model.has_dropped

    // The notice of dropped edits outlasts the others, which go unless the pointer rests on them.
    tab.hover(css("h1"))
    wait(1m)
    if replace(edit model.has_dropped, false) { tab.click(css("[data-kind=warning] button")) }
  }

  tab.reload()
  expect tab.browser_messages().has("Leave site?") == model.is_unsaved
}
