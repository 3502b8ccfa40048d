import test_tabs { BrowserTab, css, role }
import ../fixture {
  enter, exported_plan, on_screen, open_plan, open_small_plan, save_in_another_tab, saved_plan,
  small_plan, style_of,
}
import ../rules/helpers { spot }
import ../rules/item { Item }

with test_tabs

fn open_advertisers() -> BrowserTab {
  tab = open_small_plan()
  tab.click("Advertisers and rivals")
  tab
}

fn marked(tab: BrowserTab) -> List<Text> { tab.texts(css("#preview .area:has(.rival) strong")) }

test "a rivalry that one side declares, the other can withdraw" {
  tab = open_advertisers()
  tab.type("Rivals of Ann", "c")
  tab.click(role(:option, "Cat"))
  expect marked(tab) == ["Apples", "Cakes", "Belts"]
  tab.press_in("Rivals of Cat", "backspace")
  expect marked(tab) == ["Apples", "Belts"]
}

test "no two advertisers can have one name" {
  tab = open_advertisers()
  enter(tab, "New advertiser", "Dee")
  tab.type("New advertiser", " dee")
  expect tab.is_disabled("Add advertiser") and tab.is_visible("That name is already on the list.")
  enter(tab, "Name of Ann", "DEE")
  expect tab.is_visible("Each advertiser needs a name of its own.")
  expect tab.value("Name of Ann") == "Ann"
}

test "a new name and color reach the preview, and the rivals stay" {
  tab = open_advertisers()
  enter(tab, "Name of Ann", "Anna")
  tab.click("Color of Anna")
  tab.click(role(:option, "teal"))
  expect tab.texts(css(".at-main .shop")) == ["Anna"] and marked(tab) == ["Apples", "Belts"]
  expect style_of(tab, ".at-main .poster", "--tint") == poster.tint(Color.teal)
}

test "deleting an advertiser asks before it takes their items" {
  tab = open_advertisers()
  tab.click("Delete Bob")
  expect tab.is_visible("Delete Bob and its 2 items?")
  tab.click("Cancel")
  expect on_screen(tab) == ["Apples", "Cakes", "Belts"]
  tab.click("Delete Bob")
  tab.click("Delete")
  expect on_screen(tab) == ["Apples", "Cakes"]
}

test "deleting an advertiser leaves the other items and rivalries as they were" {
  (ann, bob, cat) = (1, 2, 3)
  var before = small_plan()
  before.set_rivals(cat, [ann, bob])
  tab = open_plan(before)
  tab.click("Advertisers and rivals")
  tab.click("Delete Bob")
  tab.click("Delete")
  after = exported_plan(tab)
  expect after.items == [0, 1, 2, 5].map(index => before.items[index])
  expect after.are_rivals(ann, cat) and not after.are_rivals(bob, cat)
}

test "deleting an advertiser takes no more than was agreed to" {
  set_time_limit(120s)
  tab = open_advertisers()
  tab.click("Delete Bob")
  var theirs = small_plan()
  theirs.add_item(Item { ..spot("Bags", 10), advertiser: 2 })
  save_in_another_tab(tab, theirs)
  expect tab.is_visible("Delete Bob and its 2 items?")
  tab.click("Delete")
  expect saved_plan(tab) == theirs
}

test "no advertiser can have the name of the center's own messages" {
  tab = open_advertisers()
  tab.type("New advertiser", "The center")
  expect tab.is_disabled("Add advertiser")
  expect tab.is_visible("That name is kept for the center's own messages.")
}
