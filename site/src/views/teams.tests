import test_tabs { BrowserTab, css, open_tab }
import ../helpers { headline, hours, rota_rows, search, search_as_planned }

with test_tabs

fn letters(tab: BrowserTab, tiles: Str) -> Text { tab.texts(css("#teams {tiles} b")).join("") }

test "each team has a tile for each hour, and a search ticks its own" {
  tab = open_tab("/")
  expect letters(tab, ".tile") == "AAAA" + "AAAA" + "AAAB" + "BBBC" + "CCCC" + "DDDD"
  expect letters(tab, "li:nth-child(3)") == "AAAB"
  search_as_planned(tab, "Summit trail")
  expect rota_rows(tab) == "AAAA AAAA bAAA bbbC CCCC DDDD"
  expect letters(tab, ".spent") == "BBBB"
  tab.click("Start day 2")
  expect letters(tab, ".spent") == ""
}

test "a team that has worked its day keeps its ticks when the plan changes" {
  tab = open_tab("/")
  search_as_planned(tab, "High pasture")
  for _ in 0..4 { tab.click("More hours in Boulder field") }
  for _ in 0..2 {
    expect hours(tab) == ["8", "4", "4", "0", "4"] and headline(tab)[1] == "58.7%"
    expect rota_rows(tab) == "AAAA AAAA BBBB CCCC EEEE dddd"
    tab.reload()
  }
}

test "the plan follows the teams, the daylight and the size of a team" {
  tab = open_tab("/")
  tab.click("More teams")
  expect hours(tab) == ["13", "5", "6", "4", "0"] and tab.count(css("#teams li")) == 7
  tab.click("Fewer teams")
  tab.click("More hours of daylight")
  expect headline(tab) == ["30 of 30", "71.3%", "10.0%"]
  tab.click("Fewer hours of daylight")
  tab.double_click("Fewer searchers in a team")
  expect hours(tab) == ["9", "6", "5", "4", "0"]
  expect headline(tab) == ["24 of 24", "47.4%", "10.0%"]
}

test "hours that have been worked can't be taken away" {
  tab = open_tab("/")
  search(tab, "Larch forest", 19)
  expect tab.is_disabled("Fewer hours of daylight")
  tab.click("Fewer teams")
  expect tab.is_disabled("Fewer teams") and headline(tab)[0] == "1 of 20"
}
