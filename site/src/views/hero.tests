import test_tabs { BrowserTab, css, open_tab }
import ../helpers { headline, hours, likelihoods, search }

with test_tabs

fn height(tab: BrowserTab, selector: Str) -> F64 { tab.bounding_box(css(selector)).height }

test "the peaks show the likelihoods, and a searched one leaves its outline behind" {
  tab = open_tab("/")
  expect tab.texts(css(".share")) == ["32.0%", "22.0%", "16.0%", "12.0%", "8.0%", "10.0%"]
  expect tab.count(css(".former")) == 0

  // A reload skips the animation.
  search(tab, "Larch forest", 11)
  tab.reload()
  expect tab.texts(css(".share")) == ["9.8%", "29.2%", "21.2%", "15.9%", "10.6%", "13.3%"]
  percent = height(tab, "[data-area=a] .former") / 32.0
  expect (height(tab, "[data-area=a] .peak") / percent).is_near(9.8, 0.1)
  expect (height(tab, ".outside .peak") / percent).is_near(13.3, 0.1)
}

test "new first estimates give a new plan" {
  tab = open_tab("/")
  tab.click("First estimates")
  tab.type("Estimate for Larch forest", "10")
  expect tab.is_visible("These add up to 78, so each will be scaled to make 100.")
  tab.type("Estimate for Boulder field", "30")
  expect tab.is_visible("These add up to 100.")
  tab.click("Save estimates")
  expect likelihoods(tab) == ["10.0%", "22.0%", "16.0%", "12.0%", "30.0%"]
  expect hours(tab) == ["2", "4", "6", "4", "8"]
}

test "the outside can be made likelier, but not ruled out" {
  tab = open_tab("/")
  tab.click("First estimates")
  for mistake in ["0", "", "101"] {
    tab.type("Estimate for outside", mistake)
    expect tab.is_disabled("Save estimates")
  }

  tab.type("Estimate for outside", "35")
  tab.click("Save estimates")
  expect headline(tab) == ["24 of 24", "52.9%", "28.0%"]
  expect tab.is_visible("They add up to 125, and are scaled to 100.")
}
