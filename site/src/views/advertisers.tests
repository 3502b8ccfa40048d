import test_tabs { BrowserTab, css, open_tab, role }
import text_search
import ../fixture {
  enter, exported_plan, exported_text, on_screen, open_export_elsewhere, open_file, open_plan,
  open_small_plan, rival_settings, saved_plan, small_plan, style_of,
}
import ../rules/helpers { ann, bob, cat, hours, side, spot }
import ../rules/plan { Plan }
import ../rules/sample

with test_tabs

fn open_advertisers() -> BrowserTab {
  tab = open_small_plan()
  tab.click("Advertisers and rivals")
  tab
}

fn marked(tab: BrowserTab) -> List<Text> { tab.texts(css("#preview .area:has(.rival) strong")) }

test "a rivalry that one side declares, the other can withdraw" {
  tab = open_advertisers()
  tab.type("Rivals of Ann", "c")
  tab.click(role(:option, "Cat"))
  expect marked(tab) == ["Apples", "Cakes", "Belts"]
  tab.press_in("Rivals of Cat", "backspace")
  expect marked(tab) == ["Apples", "Belts"]
}

test "no two advertisers can have one name" {
  tab = open_advertisers()
  enter(tab, "New advertiser", "Dee")
  tab.type("New advertiser", " dee")
  expect tab.is_disabled("Add advertiser") and tab.is_visible("That name is already on the list.")
  enter(tab, "Name of Ann", "DEE")
  expect tab.is_visible("Each advertiser needs a name of its own.")
  expect tab.value("Name of Ann") == "Ann"
}

test "a new name and color reach the preview, and the rivals stay" {
  tab = open_advertisers()
  enter(tab, "Name of Ann", "Anna")
  tab.click("Color of Anna")
  tab.click(role(:option, "teal"))
  expect tab.texts(css(".at-main .shop")) == ["Anna"] and marked(tab) == ["Apples", "Belts"]
  expect style_of(tab, ".at-main .poster", "--tint") == poster.tint(Color.teal)
}

test "deleting an advertiser asks before it takes their items" {
  tab = open_advertisers()
  tab.click("Delete Bob")
  expect tab.is_visible("Delete Bob and its 2 items?")
  tab.click("Cancel")
  expect on_screen(tab) == ["Apples", "Cakes", "Belts"]
  tab.click("Delete Bob")
  tab.click("Delete")
  expect on_screen(tab) == ["Apples", "Cakes"]
}

test "deleting an advertiser leaves the other items and rivalries as they were" {
  var before = small_plan()
  before.set_rivals(cat, [ann, bob])
  tab = open_plan(before)
  tab.click("Advertisers and rivals")
  tab.click("Delete Bob")
  tab.click("Delete")
  after = exported_plan(tab)
  expect after.items == [0, 1, 2, 5].map(index => before.items[index])
  expect after.are_rivals(ann, cat) and not after.are_rivals(bob, cat)
}

test "no advertiser can have the name of the center's own messages" {
  tab = open_advertisers()
  tab.type("New advertiser", each("The center", "TheCenter"))
  expect tab.is_disabled("Add advertiser")
  expect tab.is_visible("That name is kept for the center's own messages.")
}

fn is_pressed(tab: BrowserTab, label: Str) -> Bool {
  tab.attribute(label, "aria-pressed") == "true"
}

test "a pair that one side keeps apart, the other can go back to reporting" {
  set_time_limit(120s)
  tab = open_advertisers()
  expect rival_settings(tab) == ["Report only", "Report only"]
  tab.click("Keep apart: Ann and Bob")
  expect rival_settings(tab) == ["Keep apart", "Keep apart"]
    and on_screen(tab) == ["Apples", "Cakes"]
  tab.click("Report only: Bob and Ann")
  expect rival_settings(tab) == ["Report only", "Report only"]
    and marked(tab) == ["Apples", "Belts"]

  // Choosing what's already chosen leaves nothing more to undo.
  tab.click("Report only: Ann and Bob")
  tab.click("Undo")
  expect rival_settings(tab) == ["Keep apart", "Keep apart"]
}

fn expect_coffee_kept_apart(tab: BrowserTab) {
  expect tab.texts(css(".verdict strong")) == ["49 rival overlaps"]
  tab.click("Play report")
  latte = tab.texts(css(".reports tbody tr:nth-child(7) > *"))
  expect latte[0] == "Iced latte" and latte[6] == "19"
}

test "a setting outlasts a reload, an export and another rivalry, but not its own" {
  set_time_limit(120s)
  first = open_tab("/")
  first.click("Advertisers and rivals")
  first.click("Keep apart: Bean There and Daily Grind")
  expect_coffee_kept_apart(first)
  first.reload()
  expect_coffee_kept_apart(first)

  tab = open_export_elsewhere(first)
  expect_coffee_kept_apart(tab)

  tab.click("Advertisers and rivals")
  tab.type("Rivals of Bean There", "page")
  tab.click(role(:option, "Page One"))
  expect is_pressed(tab, "Report only: Bean There and Page One")
  expect is_pressed(tab, "Keep apart: Bean There and Daily Grind")

  tab.press_in("Rivals of Daily Grind", "backspace")
  tab.type("Rivals of Bean There", "daily")
  tab.click(role(:option, "Daily Grind"))
  expect is_pressed(tab, "Report only: Bean There and Daily Grind")
}

fn gap_plan() -> Plan {
  var plan = Plan()
  plan.set_open(hours("9", "9:03"))
  shops = ["Stride", "Gap Kids", "Gap"].map(name => plan.find_or_add_advertiser(name))
  plan.add_item(spot("Shoes", 30, owner: shops[0]))
  plan.add_item(side("Jeans", 30, owner: shops[2]))
  plan
}

fn offered(tab: BrowserTab) -> List<Text> { tab.texts(css("[role=option]")) }

test "typing a rival's whole name and Enter declares that rival" {
  set_time_limit(120s)
  tab = open_plan(gap_plan())
  tab.click("Advertisers and rivals")
  tab.type("Rivals of Stride", "Ga")
  expect offered(tab) == ["Gap Kids", "Gap"]
  tab.type("Rivals of Stride", each("Gap", "gap"))
  expect offered(tab) == ["Gap", "Gap Kids"]
  tab.press("enter")
  expect tab.texts(css(".verdict strong")) == ["6 rival overlaps"]
}

// Several of these are inside another, or match it if accents are ignored.
const close_names: List<Text> = ["Cafe Gap", "Gap Kids", "Café", "Cafe", "Gap", "Kids", "Ga"]

test "every list of advertisers offers the one that's named first, and then the rest in order" {
  set_time_limit(5m)
  names = if each(false, true) { close_names.reversed() } else { close_names }
  var plan = Plan()
  for name in names + ["Stride"] { _ = plan.find_or_add_advertiser(name) }
  tab = open_plan(plan)
  (opener, field) =
    each(("Advertisers and rivals", "Rivals of Stride"), ("Add to Ticker", "Advertiser"))
  tab.click(opener)
  for name in names {
    tab.type(field, name.upper_ascii())
    expect offered(tab)
      == [name] + names.filter(it => it != name and text_search.contains(it, name))
  }
}

test "a curly apostrophe makes no new name, but a missing one does" {
  tab = open_advertisers()
  enter(tab, "New advertiser", "Joe's")
  tab.type("New advertiser", "Joe’s")
  expect tab.is_disabled("Add advertiser") and tab.is_visible("That name is already on the list.")
  tab.type("Rivals of Ann", "Joe’s")
  expect offered(tab) == ["Joe's"]
  tab.press("escape")
  tab.type("New advertiser", "Joes")
  expect not tab.is_disabled("Add advertiser")
}

test "one of two spellings of a name can be renamed, but not to a third spelling" {
  set_time_limit(120s)
  tab = open_tab("/")
  open_file(tab, "plan.json", exported_text(tab).replace("Page One", "DailyGrind"))
  tab.click("Advertisers and rivals")
  enter(tab, "Name of DailyGrind", "Dailygrind")
  expect tab.is_visible("Each advertiser needs a name of its own.")
  enter(tab, "Name of DailyGrind", "Page One")
  expect saved_plan(tab) == sample.shopping_center()
}
