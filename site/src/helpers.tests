// What the page tests share. Their figures come from a separate calculation in floating point,
// which tried every split of the hours.
import test_tabs { BrowserTab, css }

pub fn hours(tab: BrowserTab) -> List<Text> { tab.texts(css("#plan .count")) }
pub fn likelihoods(tab: BrowserTab) -> List<Text> { tab.texts(css("#plan .likelihood")) }
pub fn names(tab: BrowserTab) -> List<Text> { tab.texts(css("#plan .name")) }

// The hours that are left, the chance of a find, and the chance of being outside every area.
pub fn headline(tab: BrowserTab) -> List<Text> { tab.texts(css(".top-bar dd")) }

pub fn search(tab: BrowserTab, name: Str, team_hours: Int) {
  tab.click("No find in {name}")
  tab.type("Team hours spent there", "{team_hours}")
  tab.click("Record the search")
}
