import test_tabs { BrowserTab, css, open_tab, wait }
import ../helpers { headline, hours, likelihoods, names, open_with, rota_rows, search, set_walk }
import ../rules/example
import ../rules/fixtures { walked_example }

with test_tabs

test "a first visit shows the example's plan" {
  tab = open_tab("/")
  expect headline(tab) == ["24 of 24", "66.2%", "10.0%"]
  expect likelihoods(tab) == ["32.0%", "22.0%", "16.0%", "12.0%", "8.0%"]
  expect hours(tab) == ["11", "4", "5", "4", "0"]
  expect tab.texts(css(".find")) == ["24.6%", "20.0%", "11.8%", "9.8%", "0.0%"]
  expect tab.texts(css(".spot"))[..2] == ["76.9% if there", "90.9% if there"]
  expect tab.texts(css(".terrain"))[3] == "2 km² · 3.5 km/h · 60 m"
}

test "sorting keeps each area with its own figures" {
  tab = open_tab("/")
  tab.click("Area")
  expect names(tab)[..3] == ["Boulder field", "High pasture", "Larch forest"]
  expect hours(tab) == ["0", "4", "11", "5", "4"]
  tab.click("Find")
  expect tab.texts(css(".find")) == ["0.0%", "9.8%", "11.8%", "20.0%", "24.6%"]
}

test "overruling the plan takes the least useful hours, and says what that costs" {
  tab = open_tab("/")
  tab.double_click("More hours in Boulder field")
  expect hours(tab) == ["10", "4", "5", "3", "2"]
  expect tab.texts(css(".overruled p"))
    == ["With the hours that you've fixed, the chance of a find is 64.7%. The best is 66.2%."]
  tab.click("Use the best plan")
  expect hours(tab) == ["11", "4", "5", "4", "0"] and tab.count(css(".overruled")) == 0
}

test "fixed hours count down as they're spent, and end with the day" {
  tab = open_tab("/")
  tab.click("Fewer hours in Larch forest")
  search(tab, "Larch forest", 7)
  expect hours(tab) == ["3", "4", "6", "4", "0"] and tab.count(css(".pin")) == 1
  tab.click("Start day 2")
  expect tab.count(css(".pin")) == 0
}

test "fixed hours never come to more than are left" {
  tab = open_tab("/")
  search(tab, "Larch forest", 20)
  for _ in 0..4 { tab.click("More hours in Boulder field") }
  expect tab.is_disabled("More hours in Boulder field")
  expect tab.is_disabled("More hours in Summit trail")
  search(tab, "Summit trail", 3)
  expect hours(tab) == ["0", "0", "0", "0", "1"]
}

test "a fixed hour that's spent elsewhere is missing, and at dusk no area is called out of reach" {
  set_time_limit(2m)
  tab = open_tab("/")
  search(tab, "Larch forest", 20)
  for _ in 0..4 { tab.click("More hours in Boulder field") }
  search(tab, "Summit trail", 1)
  expect hours(tab)[4] == "3" and tab.texts(css(".missing")) == ["1 fixed hour is missing"]
  expect tab.count(css("#comparison")) == 1
  search(tab, "Boulder field", 3)
  expect headline(tab) == ["0 of 24", "0.0%", "16.9%"]
  expect tab.texts(css("#plan footer .note"))
    == ["Today's hours are all spent. The likelihoods carry over to tomorrow."]
  expect tab.count(css(".out-of-reach")) == 0 and tab.count(css("#comparison")) == 0
}

test "if every area is fixed, the hours that are over are shown as unused" {
  tab = open_tab("/")
  tab.click("More hours in Boulder field")
  for name in names(tab) { tab.click("Fewer hours in {name}") }
  unused = 24 - hours(tab).sum(text => text.to_int() else 0)
  expect unused > 1 and tab.count(css(".tile.free")) == unused
  expect tab.has_text(css(".overruled"), "That leaves {unused} hours unused.")
}

test "the last day doesn't offer another" {
  var late = example.lost_walker()
  for _ in 1..98 { late.start_next_day() }
  tab = open_with(late)
  search(tab, "Larch forest", 1)
  tab.click("Start day 99")
  search(tab, "Larch forest", 24)
  expect tab.texts(css("#plan footer"))
    == ["Today's hours are all spent, and this is the last day."]
}

test "with walks, each row has its walk, and its hours of searching and of walking" {
  set_time_limit(2m)
  tab = open_tab("/")
  expect tab.texts(css("#plan .walk")) == List.filled(5, "No walk")
  for at, walk in [1, 2, 1, 1] { set_walk(tab, names(tab)[at], walk) }
  expect tab.texts(css("#plan .walk"))
    == ["Walk of 1 h", "Walk of 2 h", "Walk of 1 h", "Walk of 1 h", "No walk"]
  for _ in 0..2 {
    expect hours(tab) == ["9", "2", "3", "3", "0"]
      and headline(tab) == ["24 of 24", "55.1%", "10.0%"]
    expect tab.texts(css("#plan .walking")) == [3, 2, 1, 1, 0].map(count => "and {count} h walking")
    expect rota_rows(tab) == "-AAA -AAA -AAA --BB -CCC -DDD"
    expect tab.texts(css("#comparison b")) == ["55.1%", "44.5%", "39.3%", "26.0%", "29.1%"]
    tab.reload()
  }

  for name in names(tab)[..4] { set_walk(tab, name, 0) }
  expect hours(tab) == ["11", "4", "5", "4", "0"] and headline(tab)[1] == "66.2%"
}

test "+ fixes hours of searching until no more fit, and the row says how many are missing" {
  set_time_limit(2m)
  tab = open_with(walked_example())
  tab.click("More hours in Summit trail")
  expect hours(tab) == ["6", "3", "3", "3", "1"] and headline(tab)[1] == "53.8%"
  expect rota_rows(tab) == "-AAA -AAA --BB --BE -CCC -DDD"
  for _ in 3..12 { tab.click("More hours in Summit trail") }
  expect tab.is_disabled("More hours in Summit trail") and headline(tab)[1] == "22.0%"
  expect rota_rows(tab) == "--BB --BB --BB --BB --BB --BB" and tab.count(css(".missing")) == 0
  tab.click("Fewer hours of daylight")
  expect hours(tab) == ["0", "6", "0", "0", "0"]
  expect tab.texts(css(".missing")) == ["6 fixed hours are missing"]
}

test "an area that's out of reach says so, keeps its likelihood and takes no report" {
  set_time_limit(2m)
  tab = open_with(walked_example())
  expect tab.count(css(".out-of-reach")) == 0
  set_walk(tab, "Summit trail", 4)
  expect tab.texts(css("#plan tr:has(.out-of-reach) .name")) == ["Summit trail"]
  expect tab.is_visible("Out of reach today") and likelihoods(tab)[1] == "22.0%"
  expect tab.is_disabled("No find in Summit trail")
    and tab.is_disabled("More hours in Summit trail")
  expect hours(tab) == ["9", "0", "6", "3", "0"] and headline(tab)[1] == "43.7%"
  for name in names(tab) { set_walk(tab, name, 4) }
  expect tab.count(css(".tile.free")) == 24 and headline(tab) == ["24 of 24", "0.0%", "10.0%"]
}

test "in a sorted table, four presses at one spot go to one area" {
  set_time_limit(2m)
  tab = open_tab("/")
  for _ in 0..2 { tab.click("Team hours") }
  sorted: List<Text> = [
    "Larch forest", "Stream gully", "Summit trail", "High pasture", "Boulder field",
  ]
  expect names(tab) == sorted
  tab.hover("More hours in High pasture")
  for _ in 0..4 {
    tab.pointer_down()
    tab.pointer_up()
    wait(1s)
  }

  expect hours(tab) == ["8", "4", "4", "8", "0"] and headline(tab)[1] == "63.1%"
  expect names(tab) == sorted and tab.texts(css("#plan tr:has(.pin) .name")) == ["High pasture"]
}

test "on a phone too, the rows keep their order at +, until another order is chosen" {
  set_time_limit(2m)
  tab = open_tab("/")
  tab.resize(375, 800)
  tab.type("Sort by", "Team hours, descending")
  for _ in 0..4 { tab.click("More hours in High pasture") }
  expect names(tab)
    == ["Larch forest", "Stream gully", "Summit trail", "High pasture", "Boulder field"]
  expect hours(tab) == ["8", "4", "4", "8", "0"]
  tab.type("Sort by", "Team hours, ascending")
  expect hours(tab) == ["0", "4", "4", "8", "8"]
}

fn area_under_pointer(tab: BrowserTab) -> List<Text> { tab.texts(css("#plan tr:hover .name")) }

test "however the table is sorted, − and + leave every row in its place" {
  set_time_limit(2m)
  (heading, has_walks) = each(
    ("Area", false),
    ("Likelihood", false),
    ("Team hours", false),
    ("Find", false),
    ("Searching", true),
  )
  tab = open_with(if has_walks { walked_example() } else { example.lost_walker() })
  for _ in 0..2 {
    tab.click(heading)
    order = names(tab)
    for name in order {
      for button in ["More", "More", "Fewer", "Fewer"] {
        tab.click("{button} hours in {name}")
        expect names(tab) == order and area_under_pointer(tab) == [name]
      }

      tab.click(css(".overruled button"))
    }
  }
}

test "the rows are sorted again when a heading is pressed, or anything else changes the plan" {
  set_time_limit(2m)
  tab = open_tab("/")
  for _ in 0..2 { tab.click("Team hours") }
  for _ in 0..4 { tab.click("More hours in High pasture") }
  expect hours(tab) == ["8", "4", "4", "8", "0"]
  match each("heading", "undo and redo", "teams", "another tab") {
    "heading" => for _ in 0..3 { tab.click("Team hours") }
    "undo and redo" => for button in ["Undo", "Redo"] { tab.click(button) }
    "teams" => tab.click("More teams")
    else => open_tab("/").click("More teams")
  }

  counts = hours(tab).map(text => text.to_int() else panic("hours have to be whole"))
  expect counts == counts.sorted().reversed() and names(tab)[1] == "High pasture"
}
