import test_tabs { open_tab }
import ../helpers { likelihoods }

with test_tabs

test "saving the first estimates keeps one that another tab has changed" {
  (first, second) = (open_tab("/"), open_tab("/"))
  for tab in [first, second] { tab.click("First estimates") }
  first.type("Estimate for Larch forest", "4")
  second.type("Estimate for Summit trail", "50")
  for tab in [second, first] { tab.click("Save estimates") }
  expect likelihoods(first) == ["4.0%", "50.0%", "16.0%", "12.0%", "8.0%"]
}
