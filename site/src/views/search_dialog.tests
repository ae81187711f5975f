import json
import test_tabs { BrowserTab, css, open_tab, role }
import ../helpers {
  headline, hours, likelihoods, open_empty_report, open_with, rota_rows, save_elsewhere, saved_text,
  search, search_as_planned, set_walk,
}
import ../rules/example
import ../rules/fixtures { walked_example }
import ../rules/resources { Resources }

with test_tabs

fn typed_hours(tab: BrowserTab) -> List<Text> {
  if tab.is_visible("Other teams") { tab.click("Other teams") }
  List.filled_by(6, team => tab.value("Hours for Team {team + 1}"))
}

test "a report opens with the hours that the rota plans for that area" {
  tab = open_tab("/")
  tab.click("No find in High pasture")
  expect tab.is_focused("Hours for Team 6") and typed_hours(tab) == ["", "", "", "", "", "4"]
  tab.click("Cancel")
  tab.click("No find in Summit trail")
  expect typed_hours(tab) == ["", "", "1", "3", "", ""]
}

test "any team can report from any area, for up to its own hours" {
  set_time_limit(2m)
  tab = open_tab("/")
  tab.click("No find in Boulder field")
  expect typed_hours(tab) == ["", "", "", "", "", ""]
  tab.press("enter")
  expect tab.is_visible("Give at least one team an hour.") and tab.is_disabled("Record the search")
  tab.type("Hours for Team 2", "2")
  tab.press("enter")
  expect rota_rows(tab) == "AAAA eeAA AAAA BBBB CCCC CDDD"

  open_empty_report(tab, "Larch forest")
  tab.type("Hours for Team 2", "3")
  tab.press("enter")
  expect tab.is_visible("Team 2 has 2 hours left today.") and headline(tab)[0] == "22 of 24"
  tab.type("Hours for Team 1", "1")
  tab.type("Hours for Team 2", "2")
  tab.click("Record the search")
  expect rota_rows(tab) == "aAAA eeaa AAAA BBBB CCCC CDDD"

  tab.click("Strike out 2 h in Boulder field on day 1")
  tab.click("Strike out")
  expect rota_rows(tab) == "aAAA aaAA AAAB BBBC CCCC DDDD" and headline(tab)[1] == "62.2%"
}

test "an unsuccessful search revises every likelihood, as its preview said" {
  tab = open_tab("/")
  tab.click("No find in Larch forest")
  expect typed_hours(tab) == ["4", "4", "3", "", "", ""]
  expect tab.texts(css(".preview dd")) == ["76.9%", "32.0% → 9.8%", "10.0% → 13.3%"]
  tab.click("Record the search")
  expect likelihoods(tab) == ["9.8%", "29.2%", "21.2%", "15.9%", "10.6%"]
  expect hours(tab) == ["0", "4", "5", "4", "0"]
  expect headline(tab) == ["13 of 24", "55.1%", "13.3%"]
}

test "hours spent off the plan come out of the other areas" {
  tab = open_tab("/")
  search(tab, "Boulder field", 4)
  expect hours(tab) == ["9", "4", "4", "3", "0"]
}

test "hours that aren't whole, or that the team doesn't have, can't be recorded" {
  tab = open_tab("/")
  search(tab, "Summit trail", 4)
  open_empty_report(tab, "Larch forest")
  for (mistake, why) in [
    ("5", "Team 2 has 4 hours left today."),
    ("21", "Team 2 has 4 hours left today."),
    ("0", "Give at least one team an hour."),
    ("", "Give at least one team an hour."),
    ("-3", "Give Team 2 a whole number of hours, or none."),
    ("2.5", "Give Team 2 a whole number of hours, or none."),
  ] {
    tab.type("Hours for Team 2", mistake)
    expect tab.is_visible(why)
    tab.press("enter")
    expect tab.is_disabled("Record the search")
  }

  tab.click("Cancel")
  expect tab.count(role(:dialog)) == 0 and headline(tab)[0] == "20 of 24"
}

test "with 20 teams on a phone, the usual report needs no scrolling" {
  var crowd = example.lost_walker()
  crowd.set_resources(Resources { teams: 20 })
  tab = open_with(crowd)
  tab.resize(340, 560)
  tab.click("No find in Boulder field")
  (frame, button) = (tab.bounding_box(css("dialog")), tab.bounding_box("Record the search"))
  expect button.y + button.height <= frame.y + frame.height <= 560.0
  for team in 15..=20 {
    field = tab.bounding_box("Hours for Team {team}")
    expect frame.y <= field.y and field.y + field.height <= button.y
  }

  tab.click("Record the search")
  expect headline(tab)[0] == "57 of 80"
}

test "a double click records one search" {
  tab = open_tab("/")
  tab.click("No find in Summit trail")
  tab.double_click("Record the search")
  expect headline(tab)[0] == "20 of 24"
}

test "a whole day in one small area doesn't empty it, and the next day plans around it" {
  tab = open_tab("/")
  search(tab, "Summit trail", 24)
  expect likelihoods(tab)[1] == "<0.1%"
  expect hours(tab) == ["0", "0", "0", "0", "0"] and tab.is_disabled("No find in Larch forest")
  tab.click("Start day 2")
  expect hours(tab) == ["13", "0", "6", "5", "0"]
  expect headline(tab) == ["24 of 24", "63.6%", "12.8%"]
  expect tab.is_visible("Hours left, day 2")
}

test "two tabs can't spend the same hours" {
  (first, second) = (open_tab("/"), open_tab("/"))
  first.click("No find in Larch forest")
  search(second, "Summit trail", 20)
  expect first.is_disabled("Record the search")
  first.click("Clear")
  first.click("Other teams")
  first.type("Hours for Team 6", "4")
  first.click("Record the search")
  second.reload()
  expect headline(second)[0] == "0 of 24"
}

test "a report stays open if another tab has just used its team's hours, or sent it home" {
  var other = example.lost_walker()
  if each(true, false) {
    other.mark_searched(:a, [0, 0, 0, 0, 0, 4])
  } else {
    other.set_resources(Resources { teams: 5 })
  }

  tab = open_tab("/")
  tab.click("No find in High pasture")
  save_elsewhere(tab, other, is_heard: false)
  tab.click("Record the search")
  expect tab.is_visible("Team 6 has 0 hours left today.") and tab.value("Hours for Team 6") == "4"
  expect saved_text(tab) == json.encode(other)
}

test "an area that has been searched for days is as easy to search as ever, and isn't hopeless" {
  tab = open_tab("/")
  for day in 2..=3 {
    search(tab, "Summit trail", 24)
    tab.click("Start day {day}")
  }

  // An hour on the trail spots a walker with a chance of 1 − e^−0.6.
  tab.click("More hours in Summit trail")
  expect (tab.texts(css(".find"))[1], tab.texts(css(".spot"))[1]) == ("<0.1%", "45.1% if there")
  tab.click("No find in Summit trail")
  expect tab.texts(css(".preview dd"))[0] == "45.1%"
}

fn report(tab: BrowserTab, name: Str, team: Int, team_hours: Int) {
  open_empty_report(tab, name)
  tab.type("Hours for Team {team}", "{team_hours}")
  tab.click("Record the search")
}

test "a report adds the walk once, and striking it out passes the walk to the next" {
  set_time_limit(2m)
  tab = open_with(walked_example())
  tab.click("No find in Summit trail")
  expect tab.texts(css("dialog .walk")) == ["2 h walk"]
    and tab.texts(css(".preview dd"))[0] == "2 hours"
  expect typed_hours(tab) == ["", "", "", "2", "", ""]
  tab.type("Hours for Team 4", "3")
  expect tab.is_visible("Team 4 has 4 hours left today, and needs 2 to walk there.")
  expect tab.is_disabled("Record the search")
  tab.type("Hours for Team 4", "1")
  tab.click("Record the search")
  expect_one_hour_on_the_trail(tab)

  tab.click("No find in Summit trail")
  expect tab.texts(css("dialog .walk")).is_empty() and tab.texts(css(".preview dd"))[0] == "0 hours"
  tab.click("Record the search")
  expect likelihoods(tab)[1] == "7.8%" and headline(tab) == ["20 of 24", "47.0%", "11.8%"]
  expect rota_rows(tab) == "-AAA -AAA -AAA ==bb -CCC -DDD"
  expect tab.texts(css("#log .who")) == ["Team 4: 1 h", "Team 4: 1 h after 2 h walking"]

  tab.click(css("#log li:last-child [aria-label^='Strike out']"))
  tab.click("Strike out")
  expect_one_hour_on_the_trail(tab)
}

fn expect_one_hour_on_the_trail(tab: BrowserTab) {
  expect likelihoods(tab)[1] == "13.4%" and headline(tab) == ["21 of 24", "50.2%", "11.1%"]
  expect rota_rows(tab) == "-AAA -AAA -AAA ==bB -CCC -DDD"
  expect tab.texts(css("#log .who")) == ["Team 4: 1 h after 2 h walking"]
}

test "teams that report against their orders don't trade places" {
  set_time_limit(2m)
  tab = open_with(walked_example())
  report(tab, "High pasture", 1, 1)
  report(tab, "Larch forest", 6, 1)
  rows = rota_rows(tab).split(' ').list()
  expect (rows[0], rows[5]) == ("=dDD", "=aAA")
  expect rows[1..5].sorted() == ["--BB", "-AAA", "-AAA", "-CCC"]
  expect hours(tab) == ["8", "2", "3", "2", "0"] and headline(tab) == ["20 of 24", "51.2%", "10.9%"]
}

test "on a long day teams go on to a second area, and reporting the first moves no other tile" {
  set_time_limit(2m)
  var pair = walked_example()
  pair.set_resources(Resources { teams: 2, daylight: 8 })
  tab = open_with(pair)
  expect hours(tab) == ["4", "3", "2", "2", "0"] and headline(tab)[1] == "45.0%"
  planned = rota_rows(tab)
  expect ["-AAAA-CC --BBB-DD", "-AAAA-DD --BBB-CC"].has(planned)
  search_as_planned(tab, "Larch forest")
  expect rota_rows(tab) == "=aaaa{planned[5..]}"
}

test "today's search holds its walk and the daylight, and its line keeps the walk tomorrow" {
  set_time_limit(2m)
  tab = open_with(walked_example())
  search_as_planned(tab, "Summit trail")
  tab.click("Edit Summit trail")
  expect tab.is_disabled("Walk there in hours")
  tab.click("Cancel")
  expect tab.is_disabled("Fewer hours of daylight")
  tab.click("Start day 2")
  set_walk(tab, "Summit trail", 1)
  expect hours(tab) == ["9", "3", "3", "3", "0"] and headline(tab)[1] == "53.5%"
  expect rota_rows(tab) == "-AAA -AAA -AAA -BBB -CCC -DDD"
  expect tab.texts(css("#log .what small")) == ["Day 1, 2 team hours of searching and 2 of walking"]
}
