import test_tabs { css, open_tab }
import ../helpers { headline, likelihoods, search }

with test_tabs

test "the log says what each search did, newest first" {
  tab = open_tab("/")
  search(tab, "Larch forest", 11)
  search(tab, "Summit trail", 4)
  expect tab.texts(css("#log strong")) == ["Summit trail", "Larch forest"]
  expect tab.texts(css("#log .effect span")) == ["29.2% → 3.6%", "32.0% → 9.8%"]
  expect tab.texts(css("#log small"))
    == ["Day 1, 4 team hours", "outside 18.1%", "Day 1, 11 team hours", "outside 13.3%"]
  expect tab.texts(css("#so-far b")) == ["44.6%"]
}

test "striking out a search gives back its hours and its likelihood" {
  tab = open_tab("/")
  search(tab, "Summit trail", 4)
  search(tab, "Larch forest", 11)
  tab.click("Strike out 4 h in Summit trail on day 1")
  tab.press("escape")
  expect headline(tab)[0] == "9 of 24"
  tab.click("Strike out 4 h in Summit trail on day 1")
  tab.click("Strike out")
  expect likelihoods(tab) == ["9.8%", "29.2%", "21.2%", "15.9%", "10.6%"]
  expect headline(tab) == ["13 of 24", "55.1%", "13.3%"]
}

test "the log speaks up once the walker is probably somewhere else" {
  tab = open_tab("/")
  for day, name in ["Larch forest", "Summit trail", "Stream gully", "High pasture"] {
    expect tab.count(css("#log .alert")) == 0
    search(tab, name, 24)
    tab.click("Start day {day + 2}")
  }

  // 10 of the 18 + 32 e^−3.2 + 16 e^−6.4 points that are left.
  expect headline(tab)[2] == "51.7%" and tab.count(css("#log .alert")) == 1
}
