import test_tabs { BrowserTab, css, open_blank_tab, open_tab, wait }
import ../rules/fixtures { skill }
import ../rules/skill_map { SkillMap }
import ../samples/sample { sample }
import ../testing/clicking { click_all, log_practice, open_log }
import ../testing/reading { arrivals, total, week_text }
import ../testing/setup { open_on_map, open_on_wednesday, store_maps }

with test_tabs

test "fresh Cooking is dealt into sixteen weeks, of which twelve show at first" {
  tab = open_on_wednesday()
  tab.click("Weeks")
  expect total(tab) == "62 h to go, in 14 steps" and tab.is_visible("16 weeks at")
  expect arrivals(tab) == ["May 16", "Jun 20"]
  expect week_text(tab, 1) == "This week, 0 of 4 h done, Heat control, 3 h, Chicken stock, 1 h"
  expect week_text(tab, 2) == "From Mar 8, Chicken stock, 4 h"
  expect week_text(tab, 3) == "From Mar 15, Pressure cooking, 2 h, Kneading, 2 h"
  expect tab.count(css(".week")) == 12
  tab.click("Show more weeks")
  expect tab.count(css(".week")) == 16 and not tab.is_visible("Show more weeks")
  expect week_text(tab, 16) == "From Jun 14, Lasagne for eight, 2 h"
}

test "this week's practice uses up its hours, and an open page starts afresh on Monday" {
  set_time_limit(120s)
  tab = open_on_wednesday()
  tab.click("Weeks")
  log_practice(tab, "Heat control", "1.5")
  log_practice(tab, "Heat control", "1", date: "2027-02-28")
  expect total(tab) == "59.5 h to go, in 14 steps" and tab.is_visible("16 weeks at")
  expect week_text(tab, 1) == "This week, 1.5 of 4 h done, Heat control, 0.5 h, Chicken stock, 2 h"
  wait(111h + 1m)
  expect week_text(tab, 1) == "This week, 0 of 4 h done, Heat control, 0.5 h, Chicken stock, 3.5 h"
  expect tab.is_visible("15 weeks at") and arrivals(tab) == ["May 16", "Jun 20"]
}

test "a new week starts within a minute of the device's own midnight" {
  tab = open_blank_tab()
  tab.set_time_zone("Pacific/Honolulu")
  wait(59m + 58s)
  tab.visit("/")
  expect arrivals(tab) == ["May 9", "Jun 13"]
  wait(60s)
  expect arrivals(tab) == ["May 16", "Jun 20"]
}

test "hours past a skill's own fill the week, and count again if the skill grows" {
  set_time_limit(120s)
  tab = open_on_wednesday()
  tab.click("Weeks")
  log_practice(tab, "Heat control", "5")
  expect total(tab) == "59 h to go, in 14 steps"
  expect tab.count(css(".is-later[aria-label='Center Pressure cooking']")) == 1
  expect week_text(tab, 1) == "This week, 5 of 4 h done, Heat control, 0 h"
  expect week_text(tab, 2) == "From Mar 8, Chicken stock, 4 h"
  tab.click("I know this")
  expect total(tab) == "59 h to go, in 13 steps" and week_text(tab, 1) == "This week, 5 of 4 h done"
  click_all(tab, ["Mark as not known", "Edit"])
  tab.type("Hours", "8")
  tab.click("Save")
  expect tab.is_visible("3 of 8 h left") and total(tab) == "62 h to go, in 14 steps"
  expect tab.is_visible("17 weeks at") and arrivals(tab)[0] == "May 23"
  open_log(tab, "Heat control")
  click_all(tab, ["Remove 5 h on Mar 3, 2027", "Close"])
  expect total(tab) == "67 h to go, in 14 steps"
  tab.click("Undo")
  expect total(tab) == "62 h to go, in 14 steps"
}

test "with no steps this week still says what's done, but not what's done in another map" {
  tab = open_tab("/")
  log_practice(tab, "Seasoning", "2")
  click_all(tab, ["Weeks", "Drop goal Lasagne for eight", "Drop goal Ramen from scratch"])
  expect tab.is_visible("0 weeks at") and week_text(tab, 1) == "This week, 2 of 4 h done"
  click_all(tab, ["Maps: Cooking", "Sewing"])
  expect tab.is_visible("0 of 4 h done")
}

// It has 500,000 hours, at one a week.
fn ages_map(goals: [Str]) -> SkillMap {
  skills = List.filled_by(50, at => skill("s{at}", 10_000, if at == 0 { "" } else { "s{at - 1}" }))
  var ages = sample("Ages", skills, known: [], goals: goals)
  ages.weekly_hours = 1
  ages
}

test "a plan that outruns the calendar still shows" {
  tab = open_on_map(ages_map(goals: ["s0", "s49"]))
  tab.click("Weeks")
  expect tab.count(css(".week")) == 12 and week_text(tab, 12) == "From May 17, s0, 1 h"
  expect arrivals(tab) == ["Oct 25, 2218", "a date after 9999"]
}

test "on a phone, the longest hours and dates fit beside many goals' lines" {
  set_time_limit(120s)
  tab = open_tab("/")
  tab.resize(320, 800)
  store_maps(tab, [ages_map(goals: ["s0", "s1", "s2", "s3", "s4", "s49"])])
  log_practice(tab, "s0", "0.25")
  expect tab.is_visible("9999.75 of 10000 h left")
  for listing in ["Study order", "Within reach (1)", "Weeks"] {
    tab.click(listing)
    for part in ["html", "aside"] { expect not tab.overflows_horizontally(css(part)) }
  }
}
