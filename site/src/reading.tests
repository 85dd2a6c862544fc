// Steps and questions that the page tests share.
import test_tabs { BrowserTab, css }

pub fn total(tab: BrowserTab) -> Text { tab.texts(css(".total")).join("") }

pub fn steps(tab: BrowserTab) -> List<Text> { tab.texts(css(".step .skill-link")) }

pub fn tick_step(tab: BrowserTab, name: Str) {
  tab.click(css(".step [aria-label='I know {name}']"))
}

pub fn centered(tab: BrowserTab) -> Text { tab.texts(css("#center h2")).join("") }

pub fn describe_skill(tab: BrowserTab, name: Str, hours: Str) {
  tab.type("Name", name)
  tab.type("Hours", hours)
}

// The maps that the menu lists.
pub fn map_names(tab: BrowserTab) -> List<Text> {
  tab.click(css(".switcher"))
  names = tab.texts(css("[role=menuitemradio]"))
  tab.press("escape")
  names
}
