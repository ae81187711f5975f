// What earlier versions of the page saved still opens. rules/older.tests tries the same with no
// page.
import test_tabs { css, open_tab }
import ./helpers { choose, headline, open_with_text, rota_rows, save_text_elsewhere }

with test_tabs

// The page wrote this before a search named its teams.
const older_save = """
  \{"resources":\{"teams":6,"daylight":4,"searchers":4},"areas":[
  \{"letter":"a","details":\{"name":"Larch forest","size":1.50,"estimate":32,"speed":2.00,"width":25}},
  \{"letter":"b","details":\{"name":"Summit trail","size":0.60,"estimate":22,"speed":3.00,"width":30}},
  \{"letter":"c","details":\{"name":"Stream gully","size":0.30,"estimate":16,"speed":1.00,"width":20}},
  \{"letter":"d","details":\{"name":"High pasture","size":2.00,"estimate":12,"speed":3.50,"width":60}},
  \{"letter":"e","details":\{"name":"Boulder field","size":1.20,"estimate":8,"speed":1.00,"width":15}}],
  "outside":10,"searches":[
  \{"letter":"d","day":1,"hours":4,"rate":342953180,"uses_fixed_hours":false},
  \{"letter":"a","day":1,"hours":6,"rate":124826681,"uses_fixed_hours":false}],"day":1}
  """

test "an older save or file gives today's searches to the first teams, where they stay" {
  set_time_limit(2m)
  tab = open_tab("/")
  if each(true, false) {
    save_text_elsewhere(tab, older_save)
    tab.reload()
  } else {
    tab.add_file("older.json", "application/json", older_save.bytes)
    choose(tab, "Open a file…")
    tab.type("Choose a file", "older.json")
  }

  expect headline(tab) == ["14 of 24", "53.4%", "13.8%"]
  expect rota_rows(tab) == "dddd aaaa aaAA AAAB BBBC CCCC"
  tab.click("Strike out 4 h in High pasture on day 1")
  tab.click("Strike out")
  tab.reload()
  expect rota_rows(tab) == "AAAA aaaa aaAB BBBC CCCC DDDD"
}

test "an older save's earlier days name no team" {
  tab = open_with_text(older_save.replace(`],"day":1}`, `],"day":2}`))
  expect tab.count(css("#log li")) == 2 and tab.count(css("#log .who")) == 0
  expect headline(tab)[0] == "24 of 24" and tab.count(css("#teams .spent")) == 0
}

test "a save from just before walks opens with none, and with its figures and rota" {
  before_walks = older_save
    .replace(`{"resources"`, `{"stet_version":2,"resources"`)
    .replace(`342953180,`, `342953180,"by_team":[0,0,0,0,1,3],`)
    .replace(`124826681,`, `124826681,"by_team":[2,2,2],`)
  tab = open_with_text(before_walks)
  expect headline(tab) == ["14 of 24", "53.4%", "13.8%"]
  expect rota_rows(tab) == "aaAA aaAA aaAB BBBC dCCC dddC"
  expect tab.texts(css("#plan .walk")) == List.filled(5, "No walk")
}
