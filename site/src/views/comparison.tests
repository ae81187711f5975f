import test_tabs { css, open_tab }
import ../helpers { open_with, rota_rows }
import ../rules/fixtures { walked_example }

with test_tabs

test "the plan is compared with each rule of thumb, and with the leader's own" {
  tab = open_tab("/")
  expect tab.texts(css("#comparison b")) == ["66.2%", "63.6%", "60.2%", "53.2%", "30.7%"]
  tab.double_click("More hours in Boulder field")
  expect tab.texts(css("#comparison b"))[..3] == ["66.2%", "64.7%", "63.6%"]

  // With an even split, the forest's five hours find 15.6%.
  bar = "#comparison li:nth-child(4) .bar"
  share = tab.bounding_box(css("{bar} [data-area=a]")).width / tab.bounding_box(css(bar)).width
  expect share.is_near(0.156, 0.002)
}

test "with walks, no plan is called the best" {
  set_time_limit(2m)
  (plain, walked) = (open_tab("/", browser: "laptop"), open_with(walked_example()))
  for tab in [plain, walked] { tab.click("More hours in Summit trail") }
  for words in ["The best is", "best plan", "adds most", "spends every team hour"] {
    expect plain.screen().contains(words) and not walked.screen().contains(words)
  }

  expect walked.texts(css(".overruled p"))
    == ["With the hours that you've fixed, the chance of a find is 53.8%. Without them it's 55.1%."]
  expect walked.texts(css("#comparison b"))[..2] == ["55.1%", "53.8%"]
  walked.click("Release the fixed hours")
  expect rota_rows(walked) == "-AAA -AAA -AAA --BB -CCC -DDD"
}
