import json
import test_tabs { css, open_tab, role }
import ../helpers {
  choose, headline, hours, names, open_with, rota_rows, save_elsewhere, save_text_elsewhere,
  saved_text, search,
}
import ../rules/example
import ../rules/exercise { Exercise }
import ../rules/fixtures { walked_example }

with test_tabs

test "a search can be undone and redone, and outlasts a reload" {
  tab = open_tab("/")
  expect tab.is_disabled("Undo")
  search(tab, "Larch forest", 11)
  tab.click("Undo")
  expect headline(tab) == ["24 of 24", "66.2%", "10.0%"] and tab.is_disabled("Undo")
  tab.click("Redo")
  tab.reload()
  expect headline(tab) == ["13 of 24", "55.1%", "13.3%"]
}

test "the keys undo and redo, but not from inside a dialog" {
  tab = open_tab("/")
  tab.click("More teams")
  tab.click("Add area")
  tab.press("control+z")
  tab.click("Cancel")
  expect headline(tab)[0] == "28 of 28"
  tab.press("control+z")
  expect headline(tab)[0] == "24 of 24"
  tab.press("control+shift+z")
  expect headline(tab)[0] == "28 of 28"
}

test "Undo never erases another tab's work" {
  (first, second) = (open_tab("/"), open_tab("/"))
  first.click("More teams")
  search(second, "Summit trail", 4)
  expect first.is_disabled("Undo") and headline(first)[0] == "24 of 28"
}

test "nor does it erase work that this tab hasn't heard of yet" {
  tab = open_tab("/")
  tab.click("More teams")
  saved = saved_text(tab)
  save_text_elsewhere(tab, saved.replace(`"daylight":4`, `"daylight":5`), is_heard: false)
  tab.click("Undo")
  expect headline(tab)[0] == "35 of 35" and tab.is_disabled("Undo")
}

test "one slip in the menu, and then a reload, loses no search" {
  tab = open_tab("/")
  search(tab, "Summit trail", 4)
  search(tab, "Larch forest", 2)
  choose(tab, "Load the example")
  tab.reload()
  expect tab.texts(css("#log strong")) == ["Larch forest", "Summit trail"]
}

// Any item that's added to the menu is tried too.
test "nothing in the menu changes a saved exercise at one press, even one that's just been saved" {
  set_time_limit(2m)
  var work = example.lost_walker()
  work.mark_searched(:b, [4])
  (saved, is_heard) = (json.encode(work), each(true, false))
  tab = open_tab("/")
  tab.add_file("blank.json", "application/json", json.encode(Exercise.blank()).bytes)
  tab.click("Exercise")
  items = tab.texts(role(:menuitem))
  for item in items {
    save_elsewhere(tab, example.lost_walker())
    tab.reload()
    save_text_elsewhere(tab, saved, is_heard: is_heard)
    choose(tab, item)
    if tab.is_visible("Choose a file") { tab.type("Choose a file", "blank.json") }
    expect (item, saved_text(tab) == saved) == (item, true)
  }

  expect items.size >= 6
}

test "starting again keeps the teams and the areas" {
  tab = open_tab("/")
  tab.click("More teams")
  search(tab, "Larch forest", 11)
  tab.click("Start day 2")
  choose(tab, "Start again from day 1")
  tab.click("Start again")
  expect tab.is_visible("Hours left, day 1") and hours(tab) == ["13", "5", "6", "4", "0"]
}

test "starting the untouched example again asks nothing, and is no change" {
  tab = open_tab("/")
  choose(tab, "Start again from day 1")
  expect tab.count(role(:dialog)) == 0 and tab.is_disabled("Undo")
  expect tab.is_visible("This is day 1, and there were no searches to clear.")
}

test "a notice only offers Undo if there's something for it to bring back" {
  set_time_limit(2m)
  item = each("Start again from day 1", "New, with no areas", "Load the example")
  tab = open_tab("/")
  search(tab, "Larch forest", 11)
  choose(tab, item)
  tab.click(css("dialog .danger"))
  choose(tab, item)
  notices = tab.texts(css(".toast"))
  expect notices.size == 2 and notices.count(notice => notice.contains("Undo")) == 1
}

test "a blank exercise has the walker outside, and says what to do" {
  tab = open_tab("/")
  choose(tab, "New, with no areas")
  expect headline(tab) == ["24 of 24", "0.0%", "100.0%"]
  expect tab.is_visible("Add an area to get a plan.")
  expect tab.is_visible("Each area will have its curve here.")
    and tab.count(css("#comparison")) == 0
  tab.click("Hour by hour")
  choose(tab, "Load the example")
  expect headline(tab) == ["24 of 24", "66.2%", "10.0%"]
  tab.click("Undo")
  expect names(tab).is_empty()
}

test "a saved file opens in another browser, and any other file is refused" {
  tab = open_tab("/")
  search(tab, "Larch forest", 11)
  choose(tab, "Save to a file")
  other = open_tab("/", browser: "laptop")
  other.add_file("saved.json", "application/json", tab.downloads()[0].body)
  other.add_file("shopping.json", "application/json", `["milk"]`.bytes)
  choose(other, "Open a file…")
  other.drop_files(css(".drop-zone"), ["shopping.json"])
  expect other.is_visible("That file isn't an exercise from this page, so nothing has changed.")
  expect headline(other)[0] == "24 of 24"
  other.type("Choose a file", "saved.json")
  expect headline(other) == ["13 of 24", "55.1%", "13.3%"] and other.count(role(:dialog)) == 0
}

test "a file keeps its walks and its orders, and is refused if a team's day has 5 hours of 4" {
  set_time_limit(2m)
  var walked = walked_example()
  walked.mark_searched(:b, [2])
  tab = open_with(walked)
  choose(tab, "Save to a file")
  saved = tab.downloads()[0].body
  other = open_tab("/", browser: "laptop")
  other.add_file("saved.json", "application/json", saved)
  other.add_file("long.json", "application/json", saved.replace(`"walk":2`, `"walk":3`))
  choose(other, "Open a file…")
  other.drop_files(css(".drop-zone"), ["long.json"])
  expect other.is_visible("That file isn't an exercise from this page, so nothing has changed.")
  other.type("Choose a file", "saved.json")
  expect headline(other) == headline(tab) and headline(tab)[0] == "20 of 24"
  expect rota_rows(other) == rota_rows(tab) and rota_rows(tab).starts_with("==bb")
}
