import test_tabs { css, open_tab }
import ../helpers { headline, hours, likelihoods, search, search_as_planned }

with test_tabs

test "the log says what each search did, newest first" {
  tab = open_tab("/")
  search(tab, "Larch forest", 11)
  search(tab, "Summit trail", 4)
  expect tab.texts(css("#log strong")) == ["Summit trail", "Larch forest"]
  expect tab.texts(css("#log .effect span")) == ["29.2% → 3.6%", "32.0% → 9.8%"]
  expect tab.texts(css("#log small"))
    == ["Day 1, 4 team hours", "outside 18.1%", "Day 1, 11 team hours", "outside 13.3%"]
  expect tab.texts(css("#so-far b")) == ["44.6%"]
}

test "a search by two teams is one line, which gives each team's hours" {
  tab = open_tab("/")
  search_as_planned(tab, "Summit trail")
  expect tab.texts(css("#log .effect span")) == ["22.0% → 2.5%"] and headline(tab)[2] == "12.5%"
  expect tab.texts(css("#log .who")) == ["Team 3: 1 h, Team 4: 3 h"]
}

test "the log follows the first estimates, and ends at the plan's likelihoods" {
  tab = open_tab("/")
  search(tab, "Larch forest", 11)
  tab.click("Start day 2")
  search(tab, "Summit trail", 4)
  tab.click("First estimates")
  tab.type("Estimate for outside", "60")
  tab.click("Save estimates")
  expect tab.texts(css("#log .effect span")) == ["17.5% → 1.9%", "21.3% → 5.9%"]
  expect tab.texts(css("#log .effect small")) == ["outside 56.9%", "outside 47.9%"]
  expect likelihoods(tab)[1] == "1.9%" and headline(tab)[2] == "56.9%"
  expect tab.texts(css("#so-far b")) == ["29.7%"]
}

test "striking out a search gives back its hours and its likelihood" {
  tab = open_tab("/")
  search(tab, "Summit trail", 4)
  search(tab, "Larch forest", 11)
  tab.click("Strike out 4 h in Summit trail on day 1")
  tab.press("escape")
  expect headline(tab)[0] == "9 of 24"
  tab.click("Strike out 4 h in Summit trail on day 1")
  tab.click("Strike out")
  expect likelihoods(tab) == ["9.8%", "29.2%", "21.2%", "15.9%", "10.6%"]
  expect headline(tab) == ["13 of 24", "55.1%", "13.3%"]
}

test "striking out a search gives back the fixed hours that it used, even after a reload" {
  tab = open_tab("/")
  for _ in 0..3 { tab.click("More hours in Boulder field") }
  expect hours(tab) == ["9", "4", "5", "3", "3"]
  search(tab, "Boulder field", 3)
  expect hours(tab) == ["9", "4", "5", "3", "0"]
  tab.reload()
  tab.click("Strike out 3 h in Boulder field on day 1")
  tab.click("Strike out")
  expect hours(tab) == ["9", "4", "5", "3", "3"] and tab.count(css(".pin")) == 1
}

test "of two searches that are alike, the one that was picked is struck out" {
  tab = open_tab("/")
  for (name, spent) in [("Larch forest", 1), ("Summit trail", 2), ("Larch forest", 1)] {
    search(tab, name, spent)
  }

  tab.click(css("#log li:last-child [aria-label^='Strike out']"))
  tab.click("Strike out")
  expect tab.texts(css("#log strong")) == ["Larch forest", "Summit trail"]
  expect tab.texts(css("#log .effect span")) == ["37.8% → 34.7%", "22.0% → 7.8%"]
}

test "two tabs that strike out the same search don't take its twin too" {
  set_time_limit(2m)
  (first, second) = (open_tab("/"), open_tab("/"))
  for _ in 0..2 { search(first, "Larch forest", 1) }
  for tab in [first, second] {
    tab.click(css("#log li:last-child [aria-label^='Strike out']"))
  }

  for tab in [first, second] { tab.click("Strike out") }
  expect second.is_visible("Another tab has changed the exercise, so nothing was struck out.")
  expect headline(first)[0] == "23 of 24"
}

test "a search can be struck out while another tab records one" {
  set_time_limit(2m)
  (first, second) = (open_tab("/"), open_tab("/"))
  search(first, "Larch forest", 1)
  first.click("Strike out 1 h in Larch forest on day 1")
  search(second, "Summit trail", 2)
  first.click("Strike out")
  expect second.texts(css("#log strong")) == ["Summit trail"]
}

test "the log speaks up once the walker is probably somewhere else" {
  set_time_limit(2m)
  tab = open_tab("/")
  for day, name in ["Larch forest", "Summit trail", "Stream gully", "High pasture"] {
    expect tab.count(css("#log .alert")) == 0
    search(tab, name, 24)
    tab.click("Start day {day + 2}")
  }

  // 10 of the 18 + 32 e^−3.2 + 16 e^−6.4 points that are left.
  expect headline(tab)[2] == "51.7%" and tab.count(css("#log .alert")) == 1
}
