import test_tabs { BrowserTab, css, open_tab }
import ../helpers { search }

with test_tabs

fn height(tab: BrowserTab, selector: Str) -> F64 { tab.bounding_box(css(selector)).height }

test "the peaks show the likelihoods, and a searched one leaves its outline behind" {
  tab = open_tab("/")
  expect tab.texts(css(".share")) == ["32.0%", "22.0%", "16.0%", "12.0%", "8.0%", "10.0%"]
  expect tab.count(css(".former")) == 0

  // A reload skips the animation.
  search(tab, "Larch forest", 11)
  tab.reload()
  expect tab.texts(css(".share")) == ["9.8%", "29.2%", "21.2%", "15.9%", "10.6%", "13.3%"]
  percent = height(tab, "[data-area=a] .former") / 32.0
  expect (height(tab, "[data-area=a] .peak") / percent).is_near(9.8, 0.1)
  expect (height(tab, ".outside .peak") / percent).is_near(13.3, 0.1)
}
