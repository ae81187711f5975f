import test_tabs { css, open_tab }

with test_tabs

test "the plan is compared with each rule of thumb, and with the leader's own" {
  tab = open_tab("/")
  expect tab.texts(css("#comparison b")) == ["66.2%", "63.6%", "60.2%", "53.2%", "30.7%"]
  tab.double_click("More hours in Boulder field")
  expect tab.texts(css("#comparison b"))[..3] == ["66.2%", "64.7%", "63.6%"]

  // With an even split, the forest's five hours find 15.6%.
  bar = "#comparison li:nth-child(4) .bar"
  share = tab.bounding_box(css("{bar} [data-area=a]")).width / tab.bounding_box(css(bar)).width
  expect share.is_near(0.156, 0.002)
}
