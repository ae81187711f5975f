import test_tabs { css, open_tab }
import ../helpers { headline, hours, likelihoods, names }

with test_tabs

test "a first visit shows the example's plan" {
  tab = open_tab("/")
  expect headline(tab) == ["24 of 24", "66.2%", "10.0%"]
  expect likelihoods(tab) == ["32.0%", "22.0%", "16.0%", "12.0%", "8.0%"]
  expect hours(tab) == ["11", "4", "5", "4", "0"]
  expect tab.texts(css(".find")) == ["24.6%", "20.0%", "11.8%", "9.8%", "0.0%"]
  expect tab.texts(css(".spot"))[..2] == ["76.9% if there", "90.9% if there"]
  expect tab.texts(css(".terrain"))[3] == "2 km² · 3.5 km/h · 60 m"
}

test "sorting keeps each area with its own figures" {
  tab = open_tab("/")
  tab.click("Area")
  expect names(tab)[..3] == ["Boulder field", "High pasture", "Larch forest"]
  expect hours(tab) == ["0", "4", "11", "5", "4"]
}
