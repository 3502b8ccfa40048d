import test_tabs { BrowserTab, css, open_tab }
import ../fixture {
  add_to_ticker, exported_plan, on_screen, open_file, open_plan, open_small_plan, saved_plan,
  small_plan, unsound_files,
}
import ../rules/clock
import ../rules/helpers { hours, spot, takeover }

with test_tabs

test "an exported plan can be opened again" {
  tab = open_small_plan()
  tab.click("Export")
  tab.click("New")
  tab.click("Empty plan")
  tab.click("Replace")
  expect on_screen(tab) == []
  open_file(tab, "plan.json", tab.downloads()[0].text())
  expect tab.is_visible("4 rival overlaps")
  tab.click("Undo")
  expect on_screen(tab) == []
}

test "a file that isn't a plan changes nothing" {
  tab = open_small_plan()
  open_file(tab, "other.json", each("", "\{}", "hello"))
  expect tab.is_visible("That file isn't a plan, so nothing has changed.")
    and tab.is_disabled("Undo")
  expect question(tab) is none
}

test "a file that holds what the forms rule out changes nothing" {
  tab = open_small_plan()
  open_file(tab, "plan.json", unsound_files[each(0..unsound_files.size)])
  expect tab.is_visible(
    "That plan has a wrong id, or a blank or repeated name, so nothing has changed."
  )
  expect tab.is_disabled("Undo") and question(tab) is none
}

test "a plan whose ids have run out can still be added to, exported and read back" {
  set_time_limit(120s)
  tab = open_small_plan()
  text = json.encode(small_plan()).replace(`"next_id":10`, `"next_id":9007199254740991`)
  open_file(tab, "plan.json", text)
  tab.click("Replace")
  expect tab.is_visible("The plan was replaced. Undo brings back the old one.")
  add_to_ticker(tab, "Drums", advertiser: "Dee")
  add_to_ticker(tab, "Dolls", advertiser: "Dee")
  expect exported_plan(tab).items[6..].map(it => it.title) == ["Drums", "Dolls"]
}

pub fn film_plan() -> Plan {
  var plan = Plan()
  plan.set_open(hours("9", "11"))
  plan.add_item(spot("Map", 30))
  plan.add_item(takeover("Film", 1800, hours("9:30", "10")))
  plan.add_item(takeover("Sale", 20, hours("9", "11"), repeat: 5))
  plan
}

fn promo_plan() -> Plan {
  var plan = Plan()
  plan.set_open(hours("9", "9:06"))
  plan.add_item(spot("Map", 30))
  plan.add_item(takeover("Promo", 90, clock.all_day, repeat: 1))
  plan
}

pub fn choose_new(tab: BrowserTab, choice: Str) {
  tab.click("New")
  tab.click(choice)
}

pub fn question(tab: BrowserTab) -> Text? { tab.texts(css("dialog h2")).first() }

test "New asks first, and the plan can be exported and kept" {
  set_time_limit(120s)
  tab = open_plan(film_plan())
  choose_new(tab, "Empty plan")
  expect saved_plan(tab) == film_plan()
  expect question(tab) == "Replace your plan and its 3 items?" and tab.is_focused("Cancel")
  tab.click("Export first")
  expect tab.downloads().map(it => it.text()) == [json.encode(film_plan())]
  expect question(tab) is not none
  if each(true, false) { tab.click("Cancel") } else { tab.press("escape") }
  expect question(tab) is none and tab.is_disabled("Undo") and tab.is_focused("New")
  tab.reload()
  expect exported_plan(tab) == film_plan()
}

test "Open asks each time, and Replace can be undone" {
  set_time_limit(120s)
  tab = open_plan(film_plan())
  for answer in ["Cancel", "Replace"] {
    open_file(tab, "plan.json", json.encode(promo_plan()))
    expect saved_plan(tab) == film_plan()
    tab.click(answer)
  }

  expect saved_plan(tab) == promo_plan() and question(tab) is none
  expect tab.is_visible("“Promo” misses 3 turns waiting for the screen.")
  tab.click("Undo")
  expect saved_plan(tab) == film_plan()
  expect tab.is_visible("“Sale” misses 6 turns waiting for the screen.")
}

pub type Source = empty | sample | file

// Returns the plan that was asked for.
pub fn ask_for(tab: BrowserTab, source: Source) -> Plan {
  match source {
    :empty => {
      choose_new(tab, "Empty plan")
      Plan()
    }
    :sample => {
      choose_new(tab, "Sample plan")
      sample.shopping_center()
    }
    :file => {
      open_file(tab, "plan.json", json.encode(promo_plan()))
      promo_plan()
    }
  }
}

test "a plan goes without a question just when none of the manager's work would go with it" {
  set_time_limit(10m)
  var recolored = sample.shopping_center(), no_items = Plan()
  recolored.recolor_advertiser(1, :sky)
  no_items.set_open(hours("8", "20"))
  (present, is_own) = each(
    (sample.shopping_center(), false),
    (Plan(), false),
    (recolored, true),
    (no_items, true),
    (promo_plan(), true),
  )
  tab = open_plan(present)
  next = ask_for(tab, Source.all[each(0..Source.all.size)])
  if is_own and next != present {
    expect question(tab) == "Replace your plan and its {present.items.size} items?"
    expect saved_plan(tab) == present
    tab.click("Replace")
  }

  expect question(tab) is none and saved_plan(tab) == next
}

test "asking for the plan that's already there changes nothing, and says so" {
  tab = open_tab("/")
  choose_new(tab, "Sample plan")
  expect question(tab) is none and tab.is_visible("That's the plan you already have.")
  expect tab.is_disabled("Undo")
}
