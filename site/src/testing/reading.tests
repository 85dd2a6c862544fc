// What the page shows, for the page tests to share. A question may open a menu or a dialog to look,
// but closes it again, and changes no map.
import test_tabs { BoundingBox, BrowserTab, css }
import ./clicking { open_log }

pub fn total(tab: BrowserTab) -> Text { tab.texts(css(".total")).join("") }

pub fn steps(tab: BrowserTab) -> List<Text> { tab.texts(css(".step .skill-link")) }

pub fn centered(tab: BrowserTab) -> Text { tab.texts(css("#center h2")).join("") }

pub fn branches_taken(tab: BrowserTab) -> List<Text> {
  tab.texts(css(".any-of .neighbor:not(.spare) .skill-link"))
}

pub fn shown_map(tab: BrowserTab) -> Text { tab.texts(css(".map-name")).join("") }

// The maps that the menu lists.
pub fn map_names(tab: BrowserTab) -> List<Text> {
  tab.click(css(".switcher"))
  names = tab.texts(css("[role=menuitemradio]"))
  tab.press("escape")
  names
}

pub fn entries(tab: BrowserTab, name: Str) -> List<Text> {
  open_log(tab, name)
  parts = tab.texts(css(".entry time, .entry .hours"))
  tab.click("Close")
  List.filled_by(parts.size / 2, at => "{parts[2 * at]}: {parts[2 * at + 1]}")
}

// Weeks are numbered from 1 here.
pub fn week_text(tab: BrowserTab, number: Int) -> Text {
  tab.texts(css(".week:nth-child({number}) :is(h3, .done, .skill-link, .hours)")).join(", ")
}

pub fn arrivals(tab: BrowserTab) -> List<Text> { tab.texts(css(".arrival")) }

pub fn prospects(tab: BrowserTab) -> List<Text> { tab.texts(css(".verdict, .remedy")) }

// The cross is each toast's own button.
pub fn toast_texts(tab: BrowserTab) -> List<Text> {
  tab.texts(css(".toast")).map(it => it.replace(" ×", ""))
}

pub fn unread_text(tab: BrowserTab) -> Text {
  tab.click("Download the text")
  tab.downloads().last()?.text() else panic("the button downloads a file")
}

pub fn is_inside(box: BoundingBox, outer: BoundingBox) -> Bool {
  outer.x <= box.x
    and box.x + box.width <= outer.x + outer.width
    and outer.y <= box.y
    and box.y + box.height <= outer.y + outer.height
}
