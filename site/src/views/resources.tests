import test_tabs { css, open_tab }
import ../helpers { headline, hours, search, search_as_planned }

with test_tabs

test "the plan follows the teams, the daylight and the size of a team" {
  tab = open_tab("/")
  tab.click("More teams")
  expect hours(tab) == ["13", "5", "6", "4", "0"] and tab.count(css("#teams li")) == 7
  tab.click("Fewer teams")
  tab.click("More hours of daylight")
  expect headline(tab) == ["30 of 30", "71.3%", "10.0%"]
  tab.click("Fewer hours of daylight")
  tab.double_click("Fewer searchers in a team")
  expect hours(tab) == ["9", "6", "5", "4", "0"]
  expect headline(tab) == ["24 of 24", "47.4%", "10.0%"]
}

test "hours that have been worked can't be taken away" {
  tab = open_tab("/")
  search(tab, "Larch forest", 19)
  expect tab.is_disabled("Fewer hours of daylight")
  tab.click("Fewer teams")
  expect tab.is_disabled("Fewer teams") and headline(tab)[0] == "1 of 20"
}

test "today's ticks hold up the teams and the daylight, and earlier days' don't" {
  tab = open_tab("/")
  search_as_planned(tab, "High pasture")
  expect headline(tab)[0] == "20 of 24"
  expect tab.is_disabled("Fewer teams") and tab.is_disabled("Fewer hours of daylight")
  tab.click("Start day 2")
  tab.click("Fewer teams")
  tab.click("Fewer hours of daylight")
  expect headline(tab)[0] == "15 of 15" and tab.texts(css("#log .who")) == ["Team 6: 4 h"]
}
