import test_tabs { BrowserTab, css, open_blank_tab, open_tab, wait }
import ../testing/clicking { click_all, log_practice, open_log, tick_step }
import ../testing/reading { entries, steps, total }
import ../testing/setup { miss_save, open_on_wednesday, stored_text }

with test_tabs

test "bad hours and a future date are refused with the reason, and change nothing" {
  tab = open_on_wednesday()
  for (hours, date, reason) in [
    ("0", "2027-03-03", "from 0.01 to 24"),
    ("24.01", "2027-03-03", "from 0.01 to 24"),
    ("1.005", "2027-03-03", "two decimals at most"),
    ("soon", "2027-03-03", "as a number"),
    ("1", "2027-03-04", "in the future"),
    ("1", "", "Give the date"),
  ] {
    log_practice(tab, "Kneading", hours, date: date)
    expect tab.has_text(css("dialog .alert"), reason)
    tab.click("Close")
  }

  expect total(tab) == "62 h to go, in 14 steps" and tab.is_disabled("Undo")
}

test "entries are listed from the latest date, and any can be removed and brought back" {
  set_time_limit(120s)
  tab = open_on_wednesday()
  log_practice(tab, "Kneading", "0.01", date: "2027-02-01")
  log_practice(tab, "Kneading", "1,5")
  log_practice(tab, "Kneading", "24", date: "2026-12-31")
  listed = entries(tab, "Kneading")
  expect listed == ["Mar 3, 2027: 1.5 h", "Feb 1, 2027: 0.01 h", "Dec 31, 2026: 24 h"]
  expect entries(tab, "Dashi").is_empty()
  open_log(tab, "Kneading")
  tab.click("Remove 24 h on Dec 31, 2026")
  expect tab.is_visible("1.51 h logged")
  tab.click("Close")
  expect total(tab) == "60.49 h to go, in 14 steps"
  tab.click("Undo")
  expect entries(tab, "Kneading") == listed
}

test "two tabs' entries are both kept, though the second hadn't heard of the first" {
  first = open_on_wednesday()
  second = open_tab("/", browser: "asleep")
  log_practice(first, "Kneading", "1")
  miss_save(second, of: first)
  log_practice(second, "Kneading", "1")
  second.reload()
  expect entries(second, "Kneading") == ["Mar 3, 2027: 1 h", "Mar 3, 2027: 1 h"]
  expect total(second) == "60 h to go, in 14 steps"
}

test "entries outlast ticks, branches, goals and an open editor, but not their skill" {
  set_time_limit(120s)
  (tab, other) = (open_on_wednesday(), open_tab("/"))
  other.click("Edit")
  log_practice(tab, "Ramen broth", "1")
  other.type("Hours", "7")
  other.click("Save")
  click_all(tab, [
    "Go by way of Dashi", "I know this", "Make it a goal", "Mark as not known", "Drop goal",
  ])

  expect entries(tab, "Ramen broth").size == 1
  click_all(tab, ["Edit", "Delete"])
  expect not stored_text(tab).contains("2027-03-03")
  tab.click("Undo")
  expect entries(tab, "Ramen broth").size == 1
}

test "an entry is refused if another tab has deleted its skill, and dropped with its map" {
  (first, second) = (open_tab("/"), open_tab("/"))
  first.click("Log practice")
  first.type("Hours", "1")
  click_all(second, ["Edit", "Delete"])
  first.click("Log")
  expect first.is_visible("Another tab has deleted this skill.")
  click_all(second, ["Maps: Cooking", "Delete this map…", "Delete"])
  expect first.count(css("dialog")) == 0
}

test "today is the device's own, from the first seconds of the day" {
  tab = open_blank_tab()
  tab.set_time_zone("Pacific/Honolulu")
  wait(59m + 50s)
  tab.visit("/")
  open_log(tab, "Kneading")
  expect tab.value("Date") == "2027-02-28"
  tab.click("Close")
  wait(15s)
  log_practice(tab, "Kneading", "1")
  expect entries(tab, "Kneading") == ["Mar 1, 2027: 1 h"]
}

test "twelve hours into a branch of 14, the page stops urging another" {
  set_time_limit(120s)
  tab = open_on_wednesday()
  click_all(tab, [
    "Drop goal Lasagne for eight",
    "Center Alkaline noodles",
    "Go by way of Hand-pulled noodles",
  ])

  before = steps(tab)
  expect total(tab) == "50 h to go, in 9 steps" and tab.is_visible("Save 11 h")
  log_practice(tab, "Hand-pulled noodles", "12", date: "2027-02-27")
  expect total(tab) == "38 h to go, in 9 steps"
  expect before[3..6] == ["Kneading", "Ramen broth", "Hand-pulled noodles"]
  expect steps(tab) == before[..4] + ["Hand-pulled noodles", "Ramen broth"] + before[6..]
  tab.click("Center Alkaline noodles")
  expect tab.texts(css(".difference")) == ["+4 h in all"]
  expect tab.texts(css(".offer p")) == ["Save 3 h by reaching Ramen broth through Dashi."]
}

test "a toast counts the hours that were left" {
  tab = open_tab("/")
  log_practice(tab, "Braising", "2.5")
  tick_step(tab, "Ragù")
  expect tab.is_visible("That's 12.5 h less. No longer needed: Sautéing, Braising, Tomato sauce.")
}

test "a started step says what's left of it everywhere, and the editor keeps its full hours" {
  tab = open_on_wednesday()
  log_practice(tab, "Heat control", "1.5")
  expect total(tab) == "60.5 h to go, in 14 steps"
  expect tab.texts(css(".step .hours"))[..2] == ["1.5 of 3 h left", "5 h"]
  expect tab.is_visible("4 steps serve several goals, which saves you 15.5 h.")
  expect tab.texts(css(".effort")) == ["1.5 of 3 h left"] and not tab.is_visible("Ready to tick?")
  tab.click("Edit")
  expect tab.value("Hours") == "3"
  click_all(tab, ["Cancel", "Within reach (6)", "Center Sautéing"])
  expect tab.texts(css(".reachable .hours"))[0] == "1.5 of 3 h left"
  expect tab.texts(css(".needs .hours")) == ["Known", "1.5 h"]
  expect tab.texts(css(".effort")) == ["3 h, or 4.5 h with the step before it"]
}

fn bar_share(tab: BrowserTab) -> F64? {
  bar = "[aria-label='Center Heat control'] .progress"
  done = try tab.attribute(css("{bar} .done"), "width")?.to_float()
  done / (try tab.attribute(css("{bar} .whole"), "width")?.to_float())
}

test "the map's bar fills, and at 0 h the step stays and asks to be ticked" {
  tab = open_tab("/")
  log_practice(tab, "Heat control", "0.75")
  expect bar_share(tab) == 0.25 and tab.count(css(".progress")) == 1
  log_practice(tab, "Heat control", "5")
  expect bar_share(tab) == 1.0 and total(tab) == "59 h to go, in 14 steps"
  expect tab.texts(css(".step .hours"))[0] == "0 of 3 h left"
  for place in [".step:first-child", "#center"] {
    expect tab.texts(css("{place} .practiced")) == ["Ready to tick?"]
  }

  tick_step(tab, "Heat control")
  expect tab.count(css(".progress, .practiced")) == 0 and tab.texts(css(".effort")) == ["3 h"]
}
