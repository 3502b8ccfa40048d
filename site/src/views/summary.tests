import test_tabs { css }
import ../fixture { open_small_plan }

with test_tabs

test "the summary adds up the day, and leads to the details" {
  tab = open_small_plan()
  expect tab.texts(css(".verdict > *"))
    == ["4 rival overlaps", "Rivals share the screen for 1m 20s."]
  expect tab.texts(css(".pair b")) == ["Apples + Belts", "Apples + Boots"]
  expect tab.texts(css(".pair span"))
    == ["2 times, 09:00:00–09:02:10", "2 times, 09:00:25–09:02:20"]
  expect tab.texts(css(".caution")) == ["Ticker is blank for 50s."]
  expect tab.texts(css(".totals button > *")) == ["8", "Complete plays", "5", "Interrupted"]

  tab.click(css(".pair b", text: "Apples + Boots"))
  expect tab.value("Time of day") == "09:00:25"
  tab.click(css(".totals button:first-child"))
  expect tab.attribute("Play report", "aria-selected") == "true"
}

test "the verdict clears once the rivals are apart" {
  tab = open_small_plan()
  tab.click("Delete Apples")
  expect tab.is_visible("No rival overlaps") and tab.count(css(".pair")) == 0
}
