import json
import test_tabs { BrowserTab, css, open_tab, role }
import ../helpers {
  choose, headline, names, open_with, save_elsewhere, saved_text, search_as_planned,
}
import ../rules/example

with test_tabs

fn at_stake(tab: BrowserTab) -> List<Text> { tab.texts(css("#at-stake")) }

test "the untouched example goes unasked, but a search only goes once that's agreed" {
  set_time_limit(2m)
  tab = open_tab("/")
  choose(tab, "New, with no areas")
  expect tab.count(role(:dialog)) == 0 and names(tab).is_empty()
  tab.click("Undo")
  search_as_planned(tab, "Summit trail")
  choose(tab, "Load the example")
  expect at_stake(tab) == ["Its 5 areas and 1 search would go."] and headline(tab)[2] == "12.5%"
  tab.click("Cancel")
  tab.reload()
  expect tab.texts(css("#log strong")) == ["Summit trail"]
  choose(tab, "Load the example")
  tab.click("Replace")
  expect headline(tab)[2] == "10.0%" and tab.count(role(:dialog)) == 0
  tab.click("Undo")
  expect headline(tab)[2] == "12.5%"
}

test "Escape and Enter change nothing, and saving first leaves the question open" {
  set_time_limit(2m)
  tab = open_tab("/")
  search_as_planned(tab, "Summit trail")
  saved = saved_text(tab)
  for key in ["escape", "enter"] {
    choose(tab, "Start again from day 1")
    expect at_stake(tab) == ["Its 1 search would go, and its 5 areas would stay."]
    tab.press(key)
    expect tab.count(role(:dialog)) == 0 and saved_text(tab) == saved
  }

  choose(tab, "New, with no areas")
  tab.click("Save to a file first")
  expect tab.downloads()[0].body == saved.bytes and saved_text(tab) == saved
  tab.click("Replace")
  expect names(tab).is_empty()
}

test "the question says that a file has been saved, until another tab changes the exercise" {
  set_time_limit(2m)
  (first, second) = (open_tab("/"), open_tab("/"))
  search_as_planned(first, "Summit trail")
  choose(first, "Load the example")
  first.click("Save to a file first")
  expect first.texts(css("dialog .note"))
    == ["The file has gone to your downloads. Check that it's there before you go on."]
  second.click("More teams")
  expect first.texts(css("dialog .note"))
    == ["Undo can take this back, but only until the page is reloaded."]
}

test "a file is asked about, unless it's refused or is the same as what's open" {
  set_time_limit(2m)
  tab = open_tab("/")
  search_as_planned(tab, "Summit trail")
  tab.add_file("same.json", "application/json", saved_text(tab).bytes)
  tab.add_file("shopping.json", "application/json", `["milk"]`.bytes)
  tab.add_file("blank.json", "application/json", json.encode(Exercise.blank()).bytes)
  choose(tab, "Open a file…")
  tab.type("Choose a file", "shopping.json")
  expect at_stake(tab).is_empty() and tab.count(css("dialog .alert")) == 1
  tab.type("Choose a file", "same.json")
  expect tab.count(role(:dialog)) == 0
  choose(tab, "Open a file…")
  tab.type("Choose a file", "blank.json")
  expect at_stake(tab) == ["Its 5 areas and 1 search would go."] and tab.is_focused("Cancel")
  tab.click("Replace")
  expect names(tab).is_empty() and tab.count(role(:dialog)) == 0
}

test "an answer doesn't cover a search that another tab has only just recorded" {
  var work = example.lost_walker()
  work.mark_searched(:b, [1])
  tab = open_with(work)
  choose(tab, "Load the example")
  work.mark_searched(:a, [1])
  save_elsewhere(tab, work, is_heard: false)
  tab.click("Replace")
  expect saved_text(tab) == json.encode(work)
  expect tab.is_visible("Another tab has changed the exercise, so nothing was replaced.")
  expect at_stake(tab) == ["Its 5 areas and 2 searches would go."]
}
