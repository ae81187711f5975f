import test_tabs { css, open_tab }
import ../helpers { headline, hours, likelihoods, save_elsewhere }
import ../rules/example
import ../rules/fixtures { hut }

with test_tabs

test "new first estimates give a new plan" {
  tab = open_tab("/")
  tab.click("First estimates")
  tab.type("Estimate for Larch forest", "10")
  expect tab.is_visible("These add up to 78, so each will be scaled to make 100.")
  tab.type("Estimate for Boulder field", "30")
  expect tab.is_visible("These add up to 100.")
  tab.click("Save estimates")
  expect likelihoods(tab) == ["10.0%", "22.0%", "16.0%", "12.0%", "30.0%"]
  expect hours(tab) == ["2", "4", "6", "4", "8"]
}

test "the outside can be made likelier, but not ruled out" {
  tab = open_tab("/")
  tab.click("First estimates")
  for mistake in ["0", "", "101"] {
    tab.type("Estimate for outside", mistake)
    expect tab.is_disabled("Save estimates")
  }

  tab.type("Estimate for outside", "35")
  tab.click("Save estimates")
  expect headline(tab) == ["24 of 24", "52.9%", "28.0%"]
  expect tab.is_visible("They add up to 125, and are scaled to 100.")
}

test "saving the first estimates keeps one that another tab has changed" {
  (first, second) = (open_tab("/"), open_tab("/"))
  for tab in [first, second] { tab.click("First estimates") }
  first.type("Estimate for Larch forest", "4")
  second.type("Estimate for Summit trail", "50")
  for tab in [second, first] { tab.click("Save estimates") }
  expect likelihoods(first) == ["4.0%", "50.0%", "16.0%", "12.0%", "8.0%"]
}

test "an estimate that's typed for an area isn't saved to the one that gets its letter" {
  set_time_limit(2m)
  var other = example.lost_walker()
  tab = open_tab("/")
  tab.click("First estimates")
  tab.type("Estimate for Boulder field", "40")
  is_heard = each(true, false)
  other.return_area(:e)
  save_elsewhere(tab, other, is_heard: is_heard)
  other.take_area(hut)
  save_elsewhere(tab, other, is_heard: is_heard)
  if is_heard { expect tab.value("Estimate for Alpine hut") == "6" }
  tab.click("Save estimates")
  expect likelihoods(tab) == ["32.0%", "22.0%", "16.0%", "12.0%", "6.0%"]
}

test "what's typed for an area goes with it for good, and the rest stays" {
  set_time_limit(2m)
  var other = example.lost_walker()
  tab = open_tab("/")
  tab.click("First estimates")
  tab.type("Estimate for Larch forest", "30")
  tab.type("Estimate for Boulder field", each("40", "0"))
  other.remove_area(:e)
  save_elsewhere(tab, other)
  expect tab.texts(css("dialog .alert"))
    == ["These add up to 90, so each will be scaled to make 100."]
  save_elsewhere(tab, example.lost_walker())
  expect tab.value("Estimate for Boulder field") == "8"
  tab.click("Save estimates")
  expect likelihoods(tab) == ["30.6%", "22.4%", "16.3%", "12.2%", "8.2%"]
}
