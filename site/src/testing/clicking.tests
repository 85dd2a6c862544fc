// What a learner does to the page, for the page tests to share.
import test_tabs { BrowserTab, css }

pub fn click_all(tab: BrowserTab, targets: [Str]) {
  for target in targets { tab.click(target) }
}

pub fn enter(tab: BrowserTab, field: Str, text: Str) {
  tab.type(field, text)
  tab.press("enter")
}

pub fn set_pace(tab: BrowserTab, hours: Int) { enter(tab, "Hours a week", "{hours}") }

pub fn tick_step(tab: BrowserTab, name: Str) {
  tab.click(css(".step [aria-label='I know {name}']"))
}

pub fn move_last_goal_up(tab: BrowserTab) {
  tab.focus(css("[aria-label=Goals] li:last-child > button"))
  for key in ["space", "up", "space"] { tab.press(key) }
}

pub fn give_ramen_deadline(tab: BrowserTab, month_and_day: Str) {
  tab.click("Set a deadline for Ramen from scratch")
  tab.type("Date", "2027-{month_and_day}")
  tab.click("Save")
}

pub fn open_log(tab: BrowserTab, name: Str) {
  tab.press_in("Center {name}", "enter")  // In a small window, it may be out of a pointer's reach.
  tab.click("Log practice")
}

pub fn log_practice(tab: BrowserTab, name: Str, hours: Str, date: Str? = none) {
  open_log(tab, name)
  tab.type("Hours", hours)
  if date is some(typed) { tab.type("Date", typed) }
  tab.click("Log")
}

pub fn describe_skill(tab: BrowserTab, name: Str, hours: Str) {
  tab.type("Name", name)
  tab.type("Hours", hours)
}

// Searches one of the editor's fields of needs, and takes the first skill that it offers.
pub fn enter_need(tab: BrowserTab, field: Str, typed: Str) {
  enter(tab, css("input[aria-label='{field}']"), typed)
}

pub fn click_in_menu(tab: BrowserTab, item: Str) { click_all(tab, [css(".switcher"), item]) }

pub fn import_file(tab: BrowserTab, contents: [u8]) {
  click_in_menu(tab, "Import a map…")
  tab.add_file("map.json", "application/json", contents)
  tab.type("Choose a file", "map.json")
}
