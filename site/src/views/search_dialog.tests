import test_tabs { css, open_tab, role }
import ../helpers { headline, hours, likelihoods, search }

with test_tabs

test "an unsuccessful search revises every likelihood, as its preview said" {
  tab = open_tab("/")
  tab.click("No find in Larch forest")
  expect tab.value("Team hours spent there") == "11"
  expect tab.texts(css(".preview dd")) == ["76.9%", "32.0% → 9.8%", "10.0% → 13.3%"]
  tab.click("Record the search")
  expect likelihoods(tab) == ["9.8%", "29.2%", "21.2%", "15.9%", "10.6%"]
  expect hours(tab) == ["0", "4", "5", "4", "0"]
  expect headline(tab) == ["13 of 24", "55.1%", "13.3%"]
}

test "hours spent off the plan come out of the other areas" {
  tab = open_tab("/")
  search(tab, "Boulder field", 4)
  expect hours(tab) == ["9", "4", "4", "3", "0"]
}

test "hours that aren't whole, or that today doesn't have, can't be recorded" {
  tab = open_tab("/")
  search(tab, "Summit trail", 4)
  tab.click("No find in Larch forest")
  for mistake in ["21", "0", "-3", "2.5", ""] {
    tab.type("Team hours spent there", mistake)
    expect tab.is_visible("Give a whole number of hours. Today has 20 left.")
    tab.press("enter")
    expect tab.is_disabled("Record the search")
  }

  tab.click("Cancel")
  expect tab.count(role(:dialog)) == 0 and headline(tab)[0] == "20 of 24"
}

test "a double click records one search" {
  tab = open_tab("/")
  tab.click("No find in Summit trail")
  tab.double_click("Record the search")
  expect headline(tab)[0] == "20 of 24"
}

test "a whole day in one small area doesn't empty it, and the next day plans around it" {
  tab = open_tab("/")
  search(tab, "Summit trail", 24)
  expect likelihoods(tab)[1] == "<0.1%"
  expect hours(tab) == ["0", "0", "0", "0", "0"] and tab.is_disabled("No find in Larch forest")
  tab.click("Start day 2")
  expect hours(tab) == ["13", "0", "6", "5", "0"]
  expect headline(tab) == ["24 of 24", "63.6%", "12.8%"]
  expect tab.is_visible("Hours left, day 2")
}

test "two tabs can't spend the same hours" {
  (first, second) = (open_tab("/"), open_tab("/"))
  first.click("No find in Larch forest")
  search(second, "Summit trail", 20)
  expect first.is_disabled("Record the search")
  first.type("Team hours spent there", "4")
  first.click("Record the search")
  second.reload()
  expect headline(second)[0] == "0 of 24"
}

test "an area that has been searched for days is as easy to search as ever, and isn't hopeless" {
  tab = open_tab("/")
  for day in 2..=3 {
    search(tab, "Summit trail", 24)
    tab.click("Start day {day}")
  }

  // An hour on the trail spots a walker with a chance of 1 − e^−0.6.
  tab.click("More hours in Summit trail")
  expect (tab.texts(css(".find"))[1], tab.texts(css(".spot"))[1]) == ("<0.1%", "45.1% if there")
  tab.click("No find in Summit trail")
  expect tab.texts(css(".preview dd"))[0] == "45.1%"
}
