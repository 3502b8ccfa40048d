import json
import test_tabs { BrowserTab, css, open_tab }
import ../fixture {
  add_to_ticker, enter, exported_plan, on_screen, on_screen_at, open_file, open_plan,
  open_small_plan, save_in_another_tab, saved_plan, small_plan,
}
import ../rules/clock
import ../rules/helpers { hours, spot, takeover }
import ../rules/plan { Plan }
import ../rules/sample

with test_tabs

test "new screen hours restart the loops, and bring the playhead inside them" {
  tab = open_small_plan()
  tab.click("Screen on 09:00–09:03")
  tab.type("Turns on at", "10")
  expect tab.is_disabled("Set hours")
  enter(tab, "Turns off at", "0:00")
  expect tab.is_visible("Screen on 10:00–24:00") and tab.value("Time of day") == "10:00:00"
  expect on_screen(tab) == ["Apples", "Cakes"]
  expect on_screen_at(tab, "23:59:59") == ["Map", "Boots"]
}

test "the form for the screen's hours doesn't put back a time that has changed" {
  set_time_limit(120s)
  tab = open_small_plan()
  tab.click("Screen on 09:00–09:03")
  var theirs = small_plan()
  theirs.set_open(hours("8", "9:03"))
  save_in_another_tab(tab, theirs)
  enter(tab, "Turns off at", "10")
  expect saved_plan(tab).open == hours("8", "10")
}

test "an exported plan can be opened again" {
  tab = open_small_plan()
  tab.click("Export")
  tab.click("New")
  tab.click("Empty plan")
  tab.click("Replace")
  expect on_screen(tab) == []
  open_file(tab, "plan.json", tab.downloads()[0].text())
  expect tab.is_visible("4 rival overlaps")
  tab.click("Undo")
  expect on_screen(tab) == []
}

test "a file that isn't a plan changes nothing" {
  tab = open_small_plan()
  open_file(tab, "other.json", each("", "\{}", "hello"))
  expect tab.is_visible("That file isn't a plan, so nothing has changed.")
    and tab.is_disabled("Undo")
  expect question(tab) is none
}

// The small plan's file, with an edit that the forms wouldn't make.
const edited_files: List<Text> = [
  json.encode(small_plan()).replace(`"rivalries":[[1,2]]`, `"rivalries":[[1,2],[1,10]]`),
  json.encode(small_plan()).replace("Cat", "Bob"),
  json.encode(small_plan()).replace(`"next_id":10`, `"next_id":9223372036854775807`),
]

test "a file that holds what the forms rule out changes nothing" {
  tab = open_small_plan()
  open_file(tab, "plan.json", edited_files[each(0..edited_files.size)])
  expect tab.is_visible(
    "That plan has a wrong id, or a blank or repeated name, so nothing has changed."
  )
  expect tab.is_disabled("Undo") and question(tab) is none
}

test "such a plan isn't lost if it's already in the browser, and a new advertiser has no rivals" {
  set_time_limit(120s)
  tab = open_small_plan()
  tab.store(:local, "plan", edited_files[each(0..edited_files.size)])
  tab.reload()
  expect tab.is_visible("4 rival overlaps")
  add_to_ticker(tab, "Drums", advertiser: "Dee")
  plan = exported_plan(tab)
  expect plan.items[..6] == small_plan().items and plan.owner_name(plan.items[6]) == "Dee"
  expect not plan.items.any(it => plan.are_rival_items(it, plan.items[6]))
}

test "a plan whose ids have run out can still be added to, exported and read back" {
  set_time_limit(120s)
  tab = open_small_plan()
  text = json.encode(small_plan()).replace(`"next_id":10`, `"next_id":9007199254740991`)
  open_file(tab, "plan.json", text)
  tab.click("Replace")
  expect tab.is_visible("The plan was replaced. Undo brings back the old one.")
  add_to_ticker(tab, "Drums", advertiser: "Dee")
  add_to_ticker(tab, "Dolls", advertiser: "Dee")
  expect exported_plan(tab).items[6..].map(it => it.title) == ["Drums", "Dolls"]
}

test "the page says so when what it saved has been damaged" {
  tab = open_small_plan()
  tab.store(:local, "plan", "damaged")
  tab.reload()
  expect tab.is_visible("The plan in this browser couldn't be read, so this is the sample.")
}

test "the page says so when it has mended what it saved" {
  tab = open_small_plan()
  text = json.encode(small_plan()).replace(`"advertiser":1`, `"advertiser":7`)
  tab.store(:local, "plan", text)
  tab.reload()
  expect tab.is_visible("No rival overlaps")
  expect tab.texts(css(".alert"))
    == ["The plan in this browser had to be mended. Check its titles, advertisers and rivals."]
}

test "work goes on when the browser has no room to save it" {
  tab = open_small_plan()
  tab.set_storage_full(true)
  tab.click("Delete Apples")
  tab.click("Delete Cakes")
  expect on_screen(tab) == ["Map", "Boots", "Belts"]
}

fn film_plan() -> Plan {
  var plan = Plan()
  plan.set_open(hours("9", "11"))
  plan.add_item(spot("Map", 30))
  plan.add_item(takeover("Film", 1800, hours("9:30", "10")))
  plan.add_item(takeover("Sale", 20, hours("9", "11"), repeat: 5))
  plan
}

fn promo_plan() -> Plan {
  var plan = Plan()
  plan.set_open(hours("9", "9:06"))
  plan.add_item(spot("Map", 30))
  plan.add_item(takeover("Promo", 90, clock.all_day, repeat: 1))
  plan
}

fn choose_new(tab: BrowserTab, choice: Str) {
  tab.click("New")
  tab.click(choice)
}

fn question(tab: BrowserTab) -> Text? { tab.texts(css("dialog h2")).first() }

test "New asks first, and the plan can be exported and kept" {
  set_time_limit(120s)
  tab = open_plan(film_plan())
  choose_new(tab, "Empty plan")
  expect saved_plan(tab) == film_plan()
  expect question(tab) == "Replace your plan and its 3 items?" and tab.is_focused("Cancel")
  tab.click("Export first")
  expect tab.downloads().map(it => it.text()) == [json.encode(film_plan())]
  expect question(tab) is not none
  if each(true, false) { tab.click("Cancel") } else { tab.press("escape") }
  expect question(tab) is none and tab.is_disabled("Undo") and tab.is_focused("New")
  tab.reload()
  expect exported_plan(tab) == film_plan()
}

test "Open asks each time, and Replace can be undone" {
  set_time_limit(120s)
  tab = open_plan(film_plan())
  for answer in ["Cancel", "Replace"] {
    open_file(tab, "plan.json", json.encode(promo_plan()))
    expect saved_plan(tab) == film_plan()
    tab.click(answer)
  }

  expect saved_plan(tab) == promo_plan() and question(tab) is none
  expect tab.is_visible("“Promo” misses 3 turns waiting for the screen.")
  tab.click("Undo")
  expect saved_plan(tab) == film_plan()
  expect tab.is_visible("“Sale” misses 6 turns waiting for the screen.")
}

test "Replace is dropped if another tab changes the plan while the question is open" {
  set_time_limit(120s)
  tab = open_plan(film_plan())
  choose_new(tab, "Empty plan")
  open_tab("/").click("Delete Film")
  tab.click("Replace")
  expect tab.is_visible("Another tab has changed the plan. Look it over, and try again.")
  expect saved_plan(tab).items.map(it => it.title) == ["Map", "Sale"] and question(tab) is none
}

type Source = empty | sample | file

// Returns the plan that was asked for.
fn ask_for(tab: BrowserTab, source: Source) -> Plan {
  match source {
    :empty => {
      choose_new(tab, "Empty plan")
      Plan()
    }
    :sample => {
      choose_new(tab, "Sample plan")
      sample.shopping_center()
    }
    :file => {
      open_file(tab, "plan.json", json.encode(promo_plan()))
      promo_plan()
    }
  }
}

test "a plan goes without a question just when none of the manager's work would go with it" {
  set_time_limit(10m)
  var recolored = sample.shopping_center(), no_items = Plan()
  recolored.recolor_advertiser(1, :sky)
  no_items.set_open(hours("8", "20"))
  (present, is_own) = each(
    (sample.shopping_center(), false),
    (Plan(), false),
    (recolored, true),
    (no_items, true),
    (promo_plan(), true),
  )
  tab = open_plan(present)
  next = ask_for(tab, Source.all[each(0..Source.all.size)])
  if is_own and next != present {
    expect question(tab) == "Replace your plan and its {present.items.size} items?"
    expect saved_plan(tab) == present
    tab.click("Replace")
  }

  expect question(tab) is none and saved_plan(tab) == next
}

test "another tab's unheard work isn't replaced, with a question or without" {
  set_time_limit(5m)
  var theirs = film_plan()
  theirs.add_item(spot("Theirs", 5))
  (present, source) = each((Plan(), Source.file), (film_plan(), Source.sample))
  tab = open_plan(present)
  save_in_another_tab(tab, theirs, is_heard: false)
  _ = ask_for(tab, source)
  if present != Plan() { tab.click("Replace") }
  expect tab.is_visible("Another tab has changed the plan. Look it over, and try again.")
  expect saved_plan(tab) == theirs
}

test "asking for the plan that's already there changes nothing, and says so" {
  tab = open_tab("/")
  choose_new(tab, "Sample plan")
  expect question(tab) is none and tab.is_visible("That's the plan you already have.")
  expect tab.is_disabled("Undo")
}
