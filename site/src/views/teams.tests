import test_tabs { BrowserTab, css, open_tab }
import ../helpers { headline, hours, open_with, rota_rows, search_as_planned }
import ../rules/fixtures { walked_example }

with test_tabs

fn letters(tab: BrowserTab, tiles: Str) -> Text { tab.texts(css("#teams {tiles} b")).join("") }

test "each team has a tile for each hour, and a search ticks its own" {
  tab = open_tab("/")
  expect letters(tab, ".tile") == "AAAA" + "AAAA" + "AAAB" + "BBBC" + "CCCC" + "DDDD"
  expect letters(tab, "li:nth-child(3)") == "AAAB"
  search_as_planned(tab, "Summit trail")
  expect rota_rows(tab) == "AAAA AAAA bAAA bbbC CCCC DDDD"
  expect letters(tab, ".spent") == "BBBB"
  tab.click("Start day 2")
  expect letters(tab, ".spent") == ""
}

test "a team that has worked its day keeps its ticks when the plan changes" {
  tab = open_tab("/")
  search_as_planned(tab, "High pasture")
  for _ in 0..4 { tab.click("More hours in Boulder field") }
  for _ in 0..2 {
    expect hours(tab) == ["8", "4", "4", "0", "4"] and headline(tab)[1] == "58.7%"
    expect rota_rows(tab) == "AAAA AAAA BBBB CCCC EEEE dddd"
    tab.reload()
  }
}

test "a walking tile says where it leads" {
  tab = open_with(walked_example())
  expect letters(tab, ".walk") == "AAABBCD"
  expect tab.texts(css("#teams li:nth-child(5) .walk .place")) == ["Stream gully"]
  expect tab.count(css("#teams .walk [aria-label='Walking to']")) == 7
}
