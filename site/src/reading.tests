// Steps and questions that the page tests share.
import test_tabs { BoundingBox, BrowserTab, css, open_blank_tab, wait }

pub fn total(tab: BrowserTab) -> Text { tab.texts(css(".total")).join("") }

pub fn steps(tab: BrowserTab) -> List<Text> { tab.texts(css(".step .skill-link")) }

pub fn tick_step(tab: BrowserTab, name: Str) {
  tab.click(css(".step [aria-label='I know {name}']"))
}

pub fn centered(tab: BrowserTab) -> Text { tab.texts(css("#center h2")).join("") }

pub fn describe_skill(tab: BrowserTab, name: Str, hours: Str) {
  tab.type("Name", name)
  tab.type("Hours", hours)
}

pub fn pick(tab: BrowserTab, field: Str, typed: Str) {
  tab.type(css("input[aria-label='{field}']"), typed)
  tab.press("enter")
}

pub fn branches_taken(tab: BrowserTab) -> List<Text> {
  tab.texts(css(".any-of .neighbor:not(.spare) .skill-link"))
}

// The maps that the menu lists.
pub fn map_names(tab: BrowserTab) -> List<Text> {
  tab.click(css(".switcher"))
  names = tab.texts(css("[role=menuitemradio]"))
  tab.press("escape")
  names
}

pub fn open_log(tab: BrowserTab, name: Str) {
  tab.press_in("Center {name}", "enter")  // In a small window, it may be out of a pointer's reach.
  tab.click("Log practice")
}

pub fn log_practice(tab: BrowserTab, name: Str, hours: Str, date: Str? = none) {
  open_log(tab, name)
  tab.type("Hours", hours)
  if date is some(typed) { tab.type("Date", typed) }
  tab.click("Log")
}

pub fn entries(tab: BrowserTab, name: Str) -> List<Text> {
  open_log(tab, name)
  parts = tab.texts(css(".entry time, .entry .hours"))
  tab.click("Close")
  List.filled_by(parts.size / 2, at => "{parts[2 * at]}: {parts[2 * at + 1]}")
}

// Weeks are numbered from 1 here.
pub fn week_text(tab: BrowserTab, number: Int) -> Text {
  tab.texts(css(".week:nth-child({number}) :is(h3, .done, .skill-link, .hours)")).join(", ")
}

pub fn arrivals(tab: BrowserTab) -> List<Text> { tab.texts(css(".arrival")) }

pub fn give_ramen_deadline(tab: BrowserTab, month_and_day: Str) {
  tab.click("Set a deadline for Ramen from scratch")
  tab.type("Date", "2027-{month_and_day}")
  tab.click("Save")
}

pub fn prospects(tab: BrowserTab) -> List<Text> { tab.texts(css(".verdict, .remedy")) }

pub fn is_inside(box: BoundingBox, outer: BoundingBox) -> Bool {
  outer.x <= box.x
    and box.x + box.width <= outer.x + outer.width
    and outer.y <= box.y
    and box.y + box.height <= outer.y + outer.height
}
