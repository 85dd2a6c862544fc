import test_tabs { BrowserTab, css, open_tab }
import ../rules/fixtures { day, log }
import ../samples/cooking { cooking }
import ../testing/clicking { click_all, give_ramen_deadline, log_practice, set_pace, tick_step }
import ../testing/reading { arrivals, prospects, shown_map, steps, toast_texts, total }
import ../testing/setup { miss_save, open_on_wednesday, store_maps }

with test_tabs

test "each deadline gets its verdict, and the fewest hours that would meet it" {
  set_time_limit(120s)
  tab = open_on_wednesday()
  before = steps(tab)
  for (due, said) in [
    ("05-16", "On time"),
    ("05-15", "Tight, Set 5 hours a week"),
    ("05-10", "Tight, Set 5 hours a week"),
    ("05-09", "Late, Set 5 hours a week"),
    ("03-07", "Late, Set 42 hours a week"),
    ("03-06", "Late, No pace would put it on time."),
    ("01-01", "Late, No pace would put it on time."),
    ("04-11", "Late, Set 7 hours a week"),
  ] {
    give_ramen_deadline(tab, due)
    expect prospects(tab).join(", ") == said
  }

  log_practice(tab, "Dashi", "1")
  expect total(tab) == "62 h to go, in 14 steps"
  tab.click("Set 8 hours a week")
  expect tab.value("Hours a week") == "8" and arrivals(tab)[0] == "Apr 11"
  expect prospects(tab) == ["On time"] and steps(tab) == before
}

test "a deadline is saved, cleared and undone, and goes with its goal" {
  set_time_limit(120s)
  tab = open_on_wednesday()
  give_ramen_deadline(tab, "05-20")
  tab.reload()
  tab.click("Set a deadline for Ramen from scratch")
  expect tab.value("Date") == "2027-05-20"
  tab.click("Clear")
  expect prospects(tab).is_empty()
  tab.click("Undo")
  expect tab.texts(css(".due")) == ["Due May 20"]
  click_all(tab, [css(".opens .skill-link"), "Drop goal", "Make it a goal"])
  expect arrivals(tab).size == 2 and prospects(tab).is_empty()
}

test "a goal that's due later in this, its last week, is just tight, and then just reached" {
  tab = open_on_wednesday()
  tab.type("Hours a week", "42")
  give_ramen_deadline(tab, "03-06")
  expect prospects(tab) == ["Tight"]
  tick_step(tab, "Ramen from scratch")
  expect arrivals(tab)[0] == "Reached" and tab.count(css(".prospect")) == 0
  click_all(tab, ["Center Ramen from scratch", "Mark as not known"])
  expect prospects(tab) == ["Tight"]
}

test "a pace that another tab has made too slow isn't set" {
  tab = open_on_wednesday()
  give_ramen_deadline(tab, "04-11")
  var changed = cooking()
  changed.set_deadline("ramen", day("04-11"))
  log(edit changed, "dashi", 1)
  store_maps(tab, [changed], is_heard: false)
  tab.click("Set 7 hours a week")
  expect tab.is_visible("Another tab has changed this map, so that pace wasn't set.")
  expect tab.value("Hours a week") == "4" and prospects(tab) == ["Late", "Set 8 hours a week"]
}

// Both offer 7 hours a week for Ramen. They're in different browsers, so neither hears the other.
fn two_tabs_with_a_late_goal() -> (BrowserTab, BrowserTab) {
  (tab, other) = (open_on_wednesday(), open_tab("/", browser: "other"))
  for each_tab in [tab, other] { give_ramen_deadline(each_tab, "04-11") }
  (tab, other)
}

test "a pace that another tab has made faster than need be isn't set" {
  set_time_limit(120s)
  (tab, other) = two_tabs_with_a_late_goal()
  tick_step(other, "Ramen broth")
  miss_save(tab, of: other)
  tab.click("Set 7 hours a week")
  expect toast_texts(tab) == ["Another tab has changed this map, so that pace wasn't set."]
  expect tab.value("Hours a week") == "4" and prospects(tab) == ["Late", "Set 6 hours a week"]
}

test "a pace that another tab has set already brings no message, though a lower one would do" {
  set_time_limit(120s)
  (tab, other) = two_tabs_with_a_late_goal()
  tick_step(other, "Ramen broth")
  set_pace(other, 7)
  miss_save(tab, of: other)
  tab.click("Set 7 hours a week")
  expect toast_texts(tab).is_empty()
  expect tab.value("Hours a week") == "7" and prospects(tab) == ["On time"]
}

test "a typed deadline outlasts another tab's tick, but is dropped with its map" {
  (tab, other) = (open_on_wednesday(), open_tab("/"))
  tab.click("Set a deadline for Ramen from scratch")
  tab.type("Date", "2027-05-09")
  tick_step(other, "Kneading")
  expect total(tab) == "59 h to go, in 13 steps" and tab.value("Date") == "2027-05-09"
  click_all(other, ["Maps: Cooking", "Delete this map…", "Delete"])
  expect tab.count(css("dialog")) == 0 and shown_map(tab) == "Coding"
  expect arrivals(tab).size == 2 and prospects(tab).is_empty()
}

test "on a phone, the weeks, a late goal and both dialogs fit" {
  set_time_limit(120s)
  width = each(390, 320)
  tab = open_on_wednesday()
  tab.resize(width, 800)
  log_practice(tab, "Heat control", "1.25")
  give_ramen_deadline(tab, "03-07")
  for listing in ["Study order", "Within reach (6)", "Weeks"] {
    tab.click(listing)
    for part in ["html", "aside"] { expect not tab.overflows_horizontally(css(part)) }
  }

  for button in ["Log practice", "Set a deadline for Ramen from scratch"] {
    tab.click(button)
    box = tab.bounding_box(css("dialog"))
    expect box.x >= 0.0 and box.x + box.width <= F64(width)
    expect not tab.overflows_horizontally(css("dialog"))
    tab.press("escape")
  }
}

test "a shortcut says which goal it would put off, and to when" {
  tab = open_on_wednesday()
  give_ramen_deadline(tab, "05-16")
  expect tab.is_visible("Save 2 h") and not tab.has_text(css(".offer"), "Lasagne")
  expect tab.texts(css(".offer .delay")) == ["Ramen from scratch would move to May 30."]
  tab.click("Take shortcut")
  expect total(tab) == "60 h to go, in 13 steps" and arrivals(tab) == ["May 30", "Jun 13"]
  expect prospects(tab) == ["Late", "Set 5 hours a week"]
}

test "a goal is named even if it has no deadline, but not if it would stay in its week" {
  tab = open_on_wednesday()
  expect tab.count(css(".delay")) == 1
  set_pace(tab, 25)
  expect tab.is_visible("Save 2 h") and tab.count(css(".delay")) == 0
}
