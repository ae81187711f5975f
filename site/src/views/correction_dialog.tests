import json
import test_tabs { BrowserTab, css, open_tab, role }
import ../helpers {
  headline, hours, likelihoods, open_empty_report, open_with, open_with_text, rota_rows,
  save_elsewhere, saved_text, search, search_as_planned,
}
import ../rules/example
import ../rules/fixtures { second_day, walked_example }
import ../rules/resources { Resources }

with test_tabs

const pasture = "4 h in High pasture on day 1"
const save = "Save the correction"

fn correct(tab: BrowserTab, line: Str, team: Int, team_hours: Int) {
  tab.click("Correct {line}")
  tab.type("Hours for Team {team}", "{team_hours}")
  tab.click(save)
}

fn expect_refused(tab: BrowserTab, team: Int, typed: Str, why: Str) {
  tab.type("Hours for Team {team}", typed)
  tab.press("enter")
  expect tab.texts(css("dialog .alert")) == [why] and tab.is_disabled(save)
}

fn expect_three_hours_in_the_pasture(tab: BrowserTab) {
  expect tab.texts(css("#log .what small"))[0] == "Day 1, 3 team hours"
  expect tab.texts(css("#log .effect span"))[0] == "27.5% → 9.7%"
  expect headline(tab) == ["24 of 24", "39.7%", "28.6%"] and tab.count(css(".tick")) == 0
  expect likelihoods(tab) == ["21.1%", "5.7%", "12.1%", "9.7%", "22.9%"]
  expect hours(tab) == ["8", "2", "5", "4", "5"]
}

test "correcting yesterday's search costs today nothing, and is one change" {
  set_time_limit(2m)
  tab = open_with(second_day())
  tab.click("Correct {pasture}")
  expect tab.is_focused("Hours for Team 6") and tab.value("Hours for Team 6") == "4"
  too_long = "Team 6's searches and walks on day 1 wouldn't fit in today's 4 hours of daylight."
  for typed in ["5", "999"] { expect_refused(tab, 6, typed, too_long) }
  for typed in ["0", ""] {
    expect_refused(tab, 6, typed, "Give at least one team an hour.")
  }

  tab.type("Hours for Team 6", "3")
  expect tab.texts(css(".preview dd")) == ["6.6% → 9.7%", "29.6% → 28.6%"]
  tab.double_click(save)
  expect_three_hours_in_the_pasture(tab)
  tab.click("Undo")
  expect saved_text(tab) == json.encode(second_day()) and tab.is_disabled("Undo")
  tab.click("Redo")
  tab.reload()
  expect_three_hours_in_the_pasture(tab)
}

test "a correction that's saved untouched is no change" {
  set_time_limit(2m)
  tab = open_tab("/")
  search_as_planned(tab, "Summit trail")
  tab.reload()
  tab.click("Correct 4 h in Summit trail on day 1")
  tab.click(save)
  expect tab.count(role(:dialog)) == 0 and tab.count(css(".toast")) == 0
  expect tab.is_disabled("Undo") and headline(tab) == ["20 of 24", "57.7%", "12.5%"]
}

test "a corrected search keeps the width that it was recorded with" {
  set_time_limit(2m)
  tab = open_with(second_day())
  tab.click("Edit High pasture")
  tab.type("Sweep width in m", "30")
  tab.click("Save area")
  correct(tab, pasture, 6, 3)
  expect likelihoods(tab) == ["21.1%", "5.7%", "12.1%", "9.7%", "22.9%"]
}

test "the oldest line keeps its place, and after a shorter day its hours can only be lowered" {
  set_time_limit(2m)
  tab = open_with(second_day())
  correct(tab, "11 h in Larch forest on day 1", 3, 2)
  expect tab.texts(css("#log .who"))[3] == "Team 1: 4 h, Team 2: 4 h, Team 3: 2 h"
  expect tab.texts(css("#log .effect span"))[3] == "32.0% → 11.0%"
  expect likelihoods(tab) == ["24.2%", "5.7%", "12.1%", "6.4%", "22.9%"]
  expect hours(tab) == ["9", "2", "5", "3", "5"] and headline(tab) == ["24 of 24", "39.5%", "28.7%"]

  for _ in 0..2 { tab.click("Fewer hours of daylight") }
  correct(tab, "10 h in Larch forest on day 1", 1, 3)
  tab.click("Correct 9 h in Larch forest on day 1")
  why = "Team 3's searches and walks on day 1 wouldn't fit in today's 2 hours of daylight."
  expect_refused(tab, 3, "3", why)
}

test "a team that has gone home can still have its earlier hours retyped, but not raised" {
  set_time_limit(2m)
  tab = open_with(second_day())
  tab.click("Fewer teams")
  tab.click("Correct {pasture}")
  expect_refused(tab, 6, "5", "There's no Team 6 today, so its hours can't be raised.")
  tab.type("Hours for Team 6", "")
  tab.type("Hours for Team 6", "3")
  tab.click(save)
  expect tab.texts(css("#log .who"))[0] == "Team 6: 3 h"
}

test "correcting an earlier search of today leaves the team where it is, or moves its hours" {
  set_time_limit(2m)
  var pair = walked_example()
  pair.set_resources(Resources { teams: 2, daylight: 8 })
  pair.mark_searched(:a, [4])
  pair.mark_searched(:c, [1])
  tab = open_with(pair)
  tab.click("Correct 4 h in Larch forest on day 1")
  why = "Team 1's searches and walks on day 1 wouldn't fit in today's 8 hours of daylight."
  expect_refused(tab, 1, "6", why)
  tab.type("Hours for Team 1", "3")
  tab.click(save)
  before = likelihoods(tab)
  expect ticks(tab) == "=aaa=c " and before[0] == "25.0%"
  expect headline(tab)[0] == "10 of 16" and headline(tab)[2] == "11.7%"
  open_empty_report(tab, "Stream gully")
  tab.type("Hours for Team 1", "2")
  tab.click("Record the search")
  expect ticks(tab) == "=aaa=ccc "

  tab.click("Undo")
  tab.click("Correct 3 h in Larch forest on day 1")
  tab.click("Clear")
  tab.click("Other teams")
  tab.type("Hours for Team 2", "3")
  tab.click(save)
  expect ticks(tab) == "=c =aaa" and likelihoods(tab) == before
}

fn ticks(tab: BrowserTab) -> Text {
  rota_rows(tab).bytes.filter(tile => tile is 'a'..='l' | '=' | ' ').utf8_lossy()
}

test "a line that's corrected to another team passes the first one's walk to its next search" {
  set_time_limit(2m)
  var walked = walked_example()
  for _ in 0..2 { walked.mark_searched(:b, [0, 0, 0, 1]) }
  tab = open_with(walked)
  tab.click(css("#log li:last-child [aria-label^='Correct']"))
  tab.click("Clear")
  tab.click("Other teams")
  tab.type("Hours for Team 1", "1")
  tab.click(save)
  expect tab.texts(css("#log .who"))
    == ["Team 4: 1 h after 2 h walking", "Team 1: 1 h after 2 h walking"]
  expect rota_rows(tab) == "==bB -AAA -AAA ==bB -CCC -DDD"
  expect headline(tab) == ["18 of 24", "46.9%", "11.8%"]
}

test "a correction gives back the fixed hours that the search didn't use" {
  set_time_limit(2m)
  var fixed = example.lost_walker()
  fixed.fix_hours(:e, 3)
  fixed.mark_searched(:e, [2])
  tab = open_with(fixed)
  correct(tab, "2 h in Boulder field on day 1", 1, 1)
  expect hours(tab) == ["9", "4", "5", "3", "2"] and tab.count(css(".pin")) == 1
  expect headline(tab)[..2] == ["23 of 24", "63.7%"]
}

test "a correction to more than an area's fixed hours leaves it fixed at none" {
  set_time_limit(2m)
  var fixed = example.lost_walker()
  fixed.fix_hours(:e, 3)
  fixed.mark_searched(:e, [2])
  tab = open_with(fixed)
  correct(tab, "2 h in Boulder field on day 1", 1, 4)
  expect tab.texts(css("#plan tr:has(.pin) .name")) == ["Boulder field"]
  expect hours(tab)[4] == "0" and tab.count(css(".missing")) == 0
  expect rota_rows(tab) == "eeee AAAA AAAA ABBB BCCC CDDD"
  expect headline(tab) == ["20 of 24", "62.4%", "10.1%"]
}

test "a line that names no team can only be struck out" {
  tab = open_with_text(json.encode(second_day()).replace("[0,0,0,0,0,4]", "[]"))
  expect tab.is_disabled("Correct {pasture}") and not tab.is_disabled("Strike out {pasture}")
  expect not tab.is_disabled("Correct 11 h in Larch forest on day 1")
}

test "nothing is corrected once another tab has altered the log's lines, heard or not" {
  set_time_limit(2m)
  var other = second_day()
  tab = open_with(other)
  tab.click("Correct 4 h in Summit trail on day 1")
  tab.type("Hours for Team 4", "2")
  other.strike_search(0)
  save_elsewhere(tab, other, is_heard: each(true, false))
  tab.press("enter")
  expect tab.is_visible("Another tab has changed the exercise, so nothing was corrected.")
  expect saved_text(tab) == json.encode(other)
}

test "a search can be corrected while another tab records one, within the hours that leaves" {
  set_time_limit(2m)
  (first, second) = (open_tab("/"), open_tab("/"))
  search(first, "Larch forest", 1)
  first.click("Correct 1 h in Larch forest on day 1")
  first.type("Hours for Team 1", "3")
  search(second, "Summit trail", 2)
  expect first.is_disabled(save)
  first.type("Hours for Team 1", "2")
  first.click(save)
  expect first.count(role(:dialog)) == 0 and rota_rows(second)[..4] == "aabb"
}
