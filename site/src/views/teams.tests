import test_tabs { BrowserTab, css, open_tab }
import ../helpers {
  choose, headline, hours, open_with, open_with_text, rota_rows, save_text_elsewhere, search,
  search_as_planned,
}
import ../rules/fixtures { walked_example }

with test_tabs

fn letters(tab: BrowserTab, tiles: Str) -> Text { tab.texts(css("#teams {tiles} b")).join("") }

test "each team has a tile for each hour, and a search ticks its own" {
  tab = open_tab("/")
  expect letters(tab, ".tile") == "AAAA" + "AAAA" + "AAAB" + "BBBC" + "CCCC" + "DDDD"
  expect letters(tab, "li:nth-child(3)") == "AAAB"
  search_as_planned(tab, "Summit trail")
  expect rota_rows(tab) == "AAAA AAAA bAAA bbbC CCCC DDDD"
  expect letters(tab, ".spent") == "BBBB"
  tab.click("Start day 2")
  expect letters(tab, ".spent") == ""
}

test "a team that has worked its day keeps its ticks when the plan changes" {
  tab = open_tab("/")
  search_as_planned(tab, "High pasture")
  for _ in 0..4 { tab.click("More hours in Boulder field") }
  for _ in 0..2 {
    expect hours(tab) == ["8", "4", "4", "0", "4"] and headline(tab)[1] == "58.7%"
    expect rota_rows(tab) == "AAAA AAAA BBBB CCCC EEEE dddd"
    tab.reload()
  }
}

test "the plan follows the teams, the daylight and the size of a team" {
  tab = open_tab("/")
  tab.click("More teams")
  expect hours(tab) == ["13", "5", "6", "4", "0"] and tab.count(css("#teams li")) == 7
  tab.click("Fewer teams")
  tab.click("More hours of daylight")
  expect headline(tab) == ["30 of 30", "71.3%", "10.0%"]
  tab.click("Fewer hours of daylight")
  tab.double_click("Fewer searchers in a team")
  expect hours(tab) == ["9", "6", "5", "4", "0"]
  expect headline(tab) == ["24 of 24", "47.4%", "10.0%"]
}

test "hours that have been worked can't be taken away" {
  tab = open_tab("/")
  search(tab, "Larch forest", 19)
  expect tab.is_disabled("Fewer hours of daylight")
  tab.click("Fewer teams")
  expect tab.is_disabled("Fewer teams") and headline(tab)[0] == "1 of 20"
}

test "today's ticks hold up the teams and the daylight, and earlier days' don't" {
  tab = open_tab("/")
  search_as_planned(tab, "High pasture")
  expect headline(tab)[0] == "20 of 24"
  expect tab.is_disabled("Fewer teams") and tab.is_disabled("Fewer hours of daylight")
  tab.click("Start day 2")
  tab.click("Fewer teams")
  tab.click("Fewer hours of daylight")
  expect headline(tab)[0] == "15 of 15" and tab.texts(css("#log .who")) == ["Team 6: 4 h"]
}

// The page wrote this before a search named its teams.
const older_save = """
  \{"resources":\{"teams":6,"daylight":4,"searchers":4},"areas":[
  \{"letter":"a","details":\{"name":"Larch forest","size":1.50,"estimate":32,"speed":2.00,"width":25}},
  \{"letter":"b","details":\{"name":"Summit trail","size":0.60,"estimate":22,"speed":3.00,"width":30}},
  \{"letter":"c","details":\{"name":"Stream gully","size":0.30,"estimate":16,"speed":1.00,"width":20}},
  \{"letter":"d","details":\{"name":"High pasture","size":2.00,"estimate":12,"speed":3.50,"width":60}},
  \{"letter":"e","details":\{"name":"Boulder field","size":1.20,"estimate":8,"speed":1.00,"width":15}}],
  "outside":10,"searches":[
  \{"letter":"d","day":1,"hours":4,"rate":342953180,"uses_fixed_hours":false},
  \{"letter":"a","day":1,"hours":6,"rate":124826681,"uses_fixed_hours":false}],"day":1}
  """

test "an older save or file gives today's searches to the first teams, where they stay" {
  set_time_limit(2m)
  tab = open_tab("/")
  if each(true, false) {
    save_text_elsewhere(tab, older_save)
    tab.reload()
  } else {
    tab.add_file("older.json", "application/json", older_save.bytes)
    choose(tab, "Open a file…")
    tab.type("Choose a file", "older.json")
  }

  expect headline(tab) == ["14 of 24", "53.4%", "13.8%"]
  expect rota_rows(tab) == "dddd aaaa aaAA AAAB BBBC CCCC"
  tab.click("Strike out 4 h in High pasture on day 1")
  tab.click("Strike out")
  tab.reload()
  expect rota_rows(tab) == "AAAA aaaa aaAB BBBC CCCC DDDD"
}

test "an older save's earlier days name no team" {
  tab = open_with_text(older_save.replace(`],"day":1}`, `],"day":2}`))
  expect tab.count(css("#log li")) == 2 and tab.count(css("#log .who")) == 0
  expect headline(tab)[0] == "24 of 24" and letters(tab, ".spent") == ""
}

test "a walking tile says where it leads" {
  tab = open_with(walked_example())
  expect letters(tab, ".walk") == "AAABBCD"
  expect tab.texts(css("#teams li:nth-child(5) .walk .place")) == ["Stream gully"]
  expect tab.count(css("#teams .walk [aria-label='Walking to']")) == 7
}

test "a save from just before walks opens with none, and with its figures and rota" {
  before_walks = older_save
    .replace(`{"resources"`, `{"stet_version":2,"resources"`)
    .replace(`342953180,`, `342953180,"by_team":[0,0,0,0,1,3],`)
    .replace(`124826681,`, `124826681,"by_team":[2,2,2],`)
  tab = open_with_text(before_walks)
  expect headline(tab) == ["14 of 24", "53.4%", "13.8%"]
  expect rota_rows(tab) == "aaAA aaAA aaAB BBBC dCCC dddC"
  expect tab.texts(css("#plan .walk")) == List.filled(5, "No walk")
}
