import test_tabs { css, open_tab }
import ./helpers {
  headline, hours, likelihoods, open_with, open_with_text, rota_rows, save_elsewhere,
  save_text_elsewhere, saved_text, search,
}
import ./rules/fixtures { largest_exercise }

with test_tabs

test "README.md's example runs as shown" {
  set_time_limit(2m)
  tab = open_tab("/")
  expect headline(tab) == ["24 of 24", "66.2%", "10.0%"]
  expect likelihoods(tab) == ["32.0%", "22.0%", "16.0%", "12.0%", "8.0%"]
  expect hours(tab) == ["11", "4", "5", "4", "0"]
  expect tab.texts(css(".find")) == ["24.6%", "20.0%", "11.8%", "9.8%", "0.0%"]
  expect rota_rows(tab) == "AAAA AAAA AAAB BBBC CCCC DDDD"

  tab.click("No find in Larch forest")
  expect [1, 2, 3].map(team => tab.value("Hours for Team {team}")) == ["4", "4", "3"]
  expect tab.texts(css(".preview dd"))[0] == "76.9%"
  tab.click("Record the search")
  expect rota_rows(tab) == "aaaa aaaa aaaB BBBC CCCC DDDD"
  expect headline(tab) == ["13 of 24", "55.1%", "13.3%"]
  expect likelihoods(tab) == ["9.8%", "29.2%", "21.2%", "15.9%", "10.6%"]
  expect hours(tab) == ["0", "4", "5", "4", "0"]
  expect tab.texts(css(".find")) == ["0.0%", "26.5%", "15.6%", "13.0%", "0.0%"]

  tab.click("Start day 2")
  expect hours(tab) == ["5", "5", "8", "6", "0"] and headline(tab) == ["24 of 24", "65.8%", "13.3%"]
}

test "the largest exercise hands out all its hours, and fits any screen" {
  tab = open_with(largest_exercise())
  expect hours(tab).sum(text => text.to_int() else 0) == 320
  expect tab.is_disabled("Add area") and tab.is_disabled("More teams")
  for width in [340, 800, 1220] {
    tab.resize(width, 800)
    expect not tab.overflows_horizontally(css("html"))
  }
}

test "a saved exercise that overspends its hours is set aside, and the page says so" {
  notice = "The saved exercise couldn't be read, so this is the example."
  tab = open_tab("/")
  search(tab, "Larch forest", 24)
  expect not tab.is_visible(notice)
  saved = saved_text(tab)
  save_text_elsewhere(tab, saved.replace(`"hours":24`, `"hours":25`))
  tab.reload()
  expect tab.is_visible(notice) and headline(tab) == ["24 of 24", "66.2%", "10.0%"]
}

test "the warning downloads what couldn't be read, exactly as it was stored" {
  stored = each(`{"broken":1}`, " Grüße,\r\n\tnot JSON ")
  tab = open_with_text(stored)
  tab.reload()
  expect headline(tab) == ["24 of 24", "66.2%", "10.0%"]
  tab.click("Download it")
  expect tab.downloads().map(file => file.body) == [stored.bytes]
  expect saved_text(tab) == stored
}

test "the warning doesn't download what another tab has just saved in its place" {
  tab = open_with_text("broken")
  tab.store(:local, "exercise.unread", "broken", is_heard: false)
  save_elsewhere(tab, largest_exercise(), is_heard: false)
  tab.click("Download it")
  expect tab.downloads()[0].body == "broken".bytes
}

test "no button is printed, but the plan's headings and figures are" {
  set_time_limit(2m)
  tab = open_tab("/")
  search(tab, "Larch forest", 4)
  tab.click("More hours in Boulder field")
  tab.resize(each(400, 720, 1280), 800)
  expect tab.is_visible("Use the best plan") and tab.count(css("button:not(th *)")) > 30
  tab.set_printing(true)
  expect tab.texts(css("button:not(th *), select")).is_empty()
  expect tab.has_text(css("#plan"), "Likelihood") and hours(tab) == ["6", "4", "5", "4", "1"]
}

test "pressing things at random never breaks the page or its rules" {
  set_time_limit(2m)
  tab = open_tab("/")
  for _ in 0..8 {
    tab.run_random_steps(15)
    (left, _) = headline(tab)[0].cut(' ')
    assigned = hours(tab).sum(text => text.to_int() else panic("hours have to be whole"))
    expect assigned <= (left.to_int() else -1)
    expect headline(tab)[2] != "0.0%"
  }
}
