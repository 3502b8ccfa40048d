import test_tabs { BrowserTab, css, open_tab }
import ../fixture { on_screen, open_plan, open_small_plan }
import ../rules/helpers { hours, spot, waiting_plan }
import ../rules/item { Item, zones }
import ../rules/plan { Plan }

with test_tabs

fn rows(tab: BrowserTab) -> List<Text> {
  cells = tab.texts(css(".reports tbody :is(th, td)"))
  cells.chunks(tab.count(css(".reports thead th"))).map(row => row.join(" | "))
}

fn downloaded_lines(tab: BrowserTab) -> List<Text> {
  tab.click("Download CSV")
  tab.downloads()[0].text().replace("\"", "").lines()[1..].map(line => "{line}")
}

test "the play report has the counts that were worked out by hand" {
  tab = open_small_plan()
  tab.click("Play report")
  expect rows(tab) == [
    "Apples | Ann | Main panel | 2 | 1 | 1m 30s | 0",
    "Map | The center | Main panel | 1 | 1 | 1m | 0",
    "Cakes | Cat | Sidebar | 2 | 1 | 1m 10s | 0",
    "Boots | Bob | Sidebar | 1 | 1 | 1m 20s | 0",
    "Belts | Bob | Ticker | 1 | 1 | 1m 40s | 0",
    "Sale | The center | Takeover | 1 | 0 | 30s | 0",
  ]

  tab.click("Delete Sale")
  expect rows(tab)[..2] == [
    "Apples | Ann | Main panel | 3 | 0 | 2m | 0",
    "Map | The center | Main panel | 2 | 0 | 1m | 0",
  ]
}

test "the play report and its download say how often each item was held back" {
  tab = open_plan(waiting_plan())
  tab.click("Play report")
  expect rows(tab) == [
    "Apples | Ann | Main panel | 1 | 0 | 30s | 1",
    "Map | The center | Main panel | 3 | 0 | 1m 30s | 0",
    "Boots | Bob | Sidebar | 2 | 0 | 1m 30s | 1",
  ]

  expect downloaded_lines(tab) == [
    "Apples,Ann,Main panel,1,0,30,1",
    "Map,The center,Main panel,3,0,90,0",
    "Boots,Bob,Sidebar,2,0,90,1",
  ]
}

test "every overlap is listed with its time, which leads to the preview" {
  tab = open_small_plan()
  expect rows(tab) == [
    "Ann Apples · Main panel | Bob Belts · Ticker | 09:00:00 | 09:00:40 | 40s",
    "Ann Apples · Main panel | Bob Boots · Sidebar | 09:00:25 | 09:00:40 | 15s",
    "Ann Apples · Main panel | Bob Belts · Ticker | 09:01:40 | 09:02:10 | 30s",
    "Ann Apples · Main panel | Bob Boots · Sidebar | 09:01:55 | 09:02:20 | 25s",
  ]

  expect downloaded_lines(tab)[3] == "09:01:55,09:02:20,25,Apples,Ann,Main panel,Boots,Bob,Sidebar"
  tab.click("09:01:55")
  expect tab.value("Time of day") == "09:01:55" and on_screen(tab) == ["Apples", "Boots", "Belts"]
}

test "overlaps that begin together each get a row, and a download has every page" {
  var plan = Plan()
  plan.set_open(hours("9", "10"))
  shops = ["A", "B", "C"].map(name => plan.find_or_add_advertiser(name))
  for index, zone in zones {
    plan.set_rivals(shops[index], shops)
    plan.add_item(spot("Ad", 60, area: zone, owner: shops[index]))
  }

  tab = open_plan(plan)
  first_page = rows(tab)
  expect first_page[..3] == [
    "A Ad · Main panel | B Ad · Sidebar | 09:00:00 | 09:01:00 | 1m",
    "A Ad · Main panel | C Ad · Ticker | 09:00:00 | 09:01:00 | 1m",
    "B Ad · Sidebar | C Ad · Ticker | 09:00:00 | 09:01:00 | 1m",
  ]

  lines = downloaded_lines(tab)
  expect first_page.size < 180 and lines.size == 180
  expect lines[179] == "09:59:00,10:00:00,60,Ad,B,Sidebar,Ad,C,Ticker"
}

test "every pair that shares the screen is summed up, rivals first" {
  tab = open_small_plan()
  tab.click("Shown together")
  expect rows(tab) == [
    "Apples | Belts Rival | 09:00:00 | 2 | 1m 10s",
    "Apples | Boots Rival | 09:00:25 | 2 | 40s",
    "Apples | Cakes | 09:00:00 | 3 | 50s",
    "Cakes | Belts | 09:00:00 | 2 | 50s",
    "Boots | Belts | 09:00:25 | 3 | 50s",
    "Map | Boots | 09:00:40 | 2 | 40s",
    "Map | Belts | 09:00:40 | 3 | 30s",
    "Map | Cakes | 09:01:30 | 2 | 20s",
  ]
}

test "a download has just the rows that were searched for" {
  tab = open_small_plan()
  tab.click("Play report")
  tab.type(css(".reports input[type=search]"), "ann")
  test_tabs.wait(1s)
  expect downloaded_lines(tab) == ["Apples,Ann,Main panel,2,1,90,0"]
}

test "empty reports say why" {
  tab = open_plan(Plan())
  expect tab.is_visible("No rivals share the screen all day.")
  tab.click("Play report")
  expect tab.is_visible("Add an item to a playlist to see its plays.")
  tab.click("Shown together")
  expect tab.is_visible("No two items share the screen.")
}

test "each column has its own heading" {
  tab = open_small_plan()
  headings = css(".reports thead th")
  expect tab.texts(headings) == ["Advertiser", "Rival", "From", "Until", "Length"]
  tab.click("Play report")
  expect tab.texts(headings)
    == ["Item", "Advertiser", "Shown in", "Complete", "Interrupted", "Time on screen", "Held back"]
  tab.click("Shown together")
  expect tab.texts(headings) == ["Item", "Shown with", "First at", "Times", "Time together"]
}

// The table and the page have nothing to scroll to sideways, and no cell is cut off or spills.
fn expect_in_view(tab: BrowserTab) {
  frame = tab.bounding_box(css(".reports [role=tabpanel]"))
  for cell in tab.bounding_boxes(css(".reports :is(th, td)")) {
    expect frame.x <= cell.x and cell.x + cell.width <= frame.x + frame.width + 0.5
  }

  expect not tab.overflows_horizontally(css("html, .reports :has(> table), .reports tbody tr > *"))
}

// Two rivals, each with one item, who overlap 8 times in three minutes.
fn two_rivals(name: Str, title: Str, rival: Str, rival_title: Str) -> Plan {
  var plan = Plan()
  plan.set_open(hours("9", "9:03"))
  (one, other) = (plan.find_or_add_advertiser(name), plan.find_or_add_advertiser(rival))
  plan.set_rivals(one, [other])
  plan.add_item(spot(title, 30, owner: one))
  plan.add_item(spot(rival_title, 45, area: :sidebar, owner: other))
  plan
}

test "ordinary names leave the overlaps' times in view" {
  set_time_limit(120s)
  tab = open_plan(
    two_rivals(
      "Northern Mountain Outfitters",
      "Winter clearance: half price on coats",
      "Wilderness Warehouse Outlet",
      "Walking boots and waterproofs from $39",
    )
  )

  parties = "Northern Mountain Outfitters Winter clearance: half price on coats · Main panel"
    + " | Wilderness Warehouse Outlet Walking boots and waterproofs from $39 · Sidebar"
  times = [
    "09:00:00 | 09:00:30 | 30s", "09:00:30 | 09:00:45 | 15s", "09:00:45 | 09:01:00 | 15s",
    "09:01:00 | 09:01:30 | 30s", "09:01:30 | 09:02:00 | 30s", "09:02:00 | 09:02:15 | 15s",
    "09:02:15 | 09:02:30 | 15s", "09:02:30 | 09:03:00 | 30s",
  ]
  for width in [1366, 1024] {
    tab.resize(width, 768)
    expect rows(tab) == times.map(it => "{parties} | {it}")
    expect_in_view(tab)
  }
}

// The forms take 40 characters. The tables have least room at 1101, beside the playlists.
test "every table keeps its figures in view and its words whole, however long they are" {
  set_time_limit(5m)
  words = each("W".repeat(39), "Wide sale ".repeat(4)[..39], "W".repeat(199))
  (name, title, rival, rival_title) = ("W{words}", "A{words}", "B{words}", "C{words}")
  var plan = two_rivals(name, title, rival, rival_title)
  plan.set_open(hours("0", "23:59"))  // This makes the counts and lengths wide too.
  tab = open_plan(plan)
  for report in Report.all {
    tab.click(report.label)
    for width in [1024, 1101, 1366, 1920] {
      tab.resize(width, 768)
      expect_in_view(tab)
    }

    drawn = rows(tab).join(" ")
    expect drawn.contains(title) and drawn.contains(rival_title)
    if report == :pairs { continue }

    tab.click("Download CSV")
    sheet = tab.downloads().last()?.text() else panic("nothing was downloaded")
    expect [name, title, rival, rival_title].all(it => drawn.contains(it) and sheet.contains(it))
  }
}

test "the counts stay in view when the play report is sorted, and filtered by a long name" {
  set_time_limit(120s)
  name = "W".repeat(each(40, 200))
  tab = open_plan(two_rivals(name, "Coats", "Bob", "Boots"))
  tab.resize(1101, 768)
  for target in ["Play report", "Complete", "Filter by Advertiser"] { tab.click(target) }
  tab.click(css(".reports label", showing: name))
  tab.press("escape")
  expect rows(tab) == ["Coats | {name} | Main panel | 6 | 0 | 3m | 0"]
  expect_in_view(tab)
}

test "a search looks for text, and doesn't go by the rule for names" {
  set_time_limit(120s)
  tab = open_tab("/")
  tab.click("Play report")
  for (words, count) in [("daily grind", 1), ("DailyGrind", 0)] {
    tab.type(css(".reports input[type=search]"), words)
    test_tabs.wait(1s)
    expect tab.count(css(".reports tbody .swatch")) == count
    expect tab.has_text(css(".reports"), "Iced latte") == (count == 1)
  }
}
