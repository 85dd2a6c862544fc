import test_tabs { css, open_tab, wait }
import ./rules/fixtures { wordy_map }
import ./rules/hours { Hours, show_hours }
import ./testing/clicking { enter, set_pace, tick_step }
import ./testing/reading { centered, steps, total }
import ./testing/setup { open_in_window, store_maps }

with test_tabs

test "the first screen has a study order for ramen and lasagne" {
  tab = open_tab("/")
  expect steps(tab) == [
    "Heat control", "Chicken stock", "Pressure cooking", "Kneading", "Ramen broth", "Rolled pasta",
    "Chashu pork", "Alkaline noodles", "Ramen from scratch", "Sautéing", "Braising", "Tomato sauce",
    "Ragù", "Lasagne for eight",
  ]
  expect tab.texts(css(".step .hours")).join(" ").replace(" h", "") == "3 5 2 3 6 6 4 5 8 3 6 2 4 5"
  expect total(tab) == "62 h to go, in 14 steps"
}

test "steps that serve both goals are highlighted, and are stops on both lines" {
  tab = open_tab("/")
  shared: List<Text> = ["Heat control", "Chicken stock", "Kneading", "Rolled pasta"]
  expect tab.texts(css(".step.shared .skill-link")) == shared
  expect tab.texts(css(".step:has(.line-1.stop):has(.line-2.stop) .skill-link")) == shared
  expect tab.count(css(".line-1.running")) == 9 and tab.count(css(".line-2.running")) == 14
  expect tab.is_visible("4 steps serve several goals, which saves you 17 h.")
}

test "ticking a step removes what was only for it, and lasts after a reload" {
  tab = open_tab("/")
  tick_step(tab, "Chashu pork")
  expect not steps(tab).has("Pressure cooking") and steps(tab).has("Heat control")
  tab.reload()
  expect total(tab) == "56 h to go, in 12 steps"
}

test "the weeks follow the pace, and a pace of nothing is turned down" {
  tab = open_tab("/")
  expect tab.is_visible("16 weeks at")
  for pace in ["10", "0", ""] {
    enter(tab, "Hours a week", pace)
    expect tab.is_visible("7 weeks at")
  }
}

test "the page names the steps that fell away, and Undo brings them back" {
  tab = open_tab("/")
  before = steps(tab)
  tick_step(tab, "Ragù")
  expect tab.is_visible("That's 15 h less. No longer needed: Sautéing, Braising, Tomato sauce.")
  tab.press("ctrl+z")
  expect steps(tab) == before and tab.is_disabled("Undo")
  tab.click("Redo")
  expect total(tab) == "47 h to go, in 10 steps" and tab.is_disabled("Redo")
}

test "two tabs keep each other's marks, and neither can undo the other's" {
  (first, second) = (open_tab("/"), open_tab("/"))
  tick_step(first, "Heat control")
  tick_step(second, "Kneading")
  expect total(first) == "56 h to go, in 12 steps" and total(second) == total(first)
  expect first.is_disabled("Undo")
  second.click("Undo")
  expect total(first) == "59 h to go, in 13 steps"
}

test "a skill is found by part of its name" {
  tab = open_tab("/")
  tab.press("/")
  enter(tab, css("dialog input"), "sourd")
  expect centered(tab) == "Sourdough starter" and tab.count(css("dialog")) == 0
}

test "on a phone the page fits, and the map is zoomed in on the centered skill" {
  tab = open_tab("/")
  tab.resize(390, 800)
  tab.reload()
  expect not tab.overflows_horizontally(css("html"))
  wait(1s)
  expect tab.bounding_box("Center Ramen broth").y > tab.bounding_box(css("#map-frame")).y
  tab.click(css(".opens .skill-link"))
  wait(1s)
  box = tab.bounding_box("Center Ramen from scratch")
  expect box.width > 90.0 and 0.0 < box.x < 390.0 - box.width
}

test "a double click on a step's box doesn't tick the next step too" {
  tab = open_tab("/")
  tab.double_click("I know Heat control")
  expect total(tab) == "59 h to go, in 13 steps"
}

test "after random clicking and typing, the total is the sum of the steps that are listed" {
  set_time_limit(120s)
  tab = open_tab("/")
  tab.run_random_steps(60)
  tab.reload()
  listed = tab.texts(css(".step .hours")).filter_map(text => Hours.read(text.cut(' ').0))
  expect total(tab).starts_with("{show_hours(listed.sum())} to go, in {listed.size} step")
}

test "Undo goes back 100 changes, and forgets them at a reload" {
  set_time_limit(120s)
  tab = open_tab("/")
  for pace in 5..=105 { set_pace(tab, pace) }
  for _ in 0..100 { tab.click("Undo") }
  expect tab.value("Hours a week") == "5" and tab.is_disabled("Undo")
  tab.click("Redo")
  tab.reload()
  expect tab.value("Hours a week") == "6" and tab.is_disabled("Undo") and tab.is_disabled("Redo")
}

test "a long name wraps in every list that has it" {
  tab = open_in_window(1366, 768)
  store_maps(tab, [wordy_map()])
  for button in [css(".needs .skill-link"), "Within reach (1)", "Weeks"] {
    tab.click(button)
    for list in ["aside", ".needs", ".opens"] { expect not tab.overflows_horizontally(css(list)) }
  }
}
