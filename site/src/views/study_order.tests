import test_tabs { BrowserTab, css }
import ../rules/fixtures { wordy_map }
import ../testing/clicking {
  click_all, give_ramen_deadline, log_practice, move_last_goal_up, open_log, tick_step,
}
import ../testing/reading { arrivals, prospects, steps, total, week_text }
import ../testing/setup { open_in_window, open_on_wednesday, store_maps }

with test_tabs

const fresh: List<Text> = [
  "Heat control", "Chicken stock", "Pressure cooking", "Kneading", "Ramen broth", "Rolled pasta",
  "Chashu pork", "Alkaline noodles", "Ramen from scratch", "Sautéing", "Braising", "Tomato sauce",
  "Ragù", "Lasagne for eight",
]

fn number_on_map(tab: BrowserTab, name: Str) -> Text {
  tab.texts(css("[aria-label='Center {name}'] .marker")).join("")
}

test "a started step comes first in the order, on the map, within reach and in the weeks" {
  tab = open_on_wednesday()
  expect steps(tab) == fresh
  log_practice(tab, "Kneading", "1")
  expect steps(tab)[..4] == ["Kneading", "Heat control", "Chicken stock", "Pressure cooking"]
  expect steps(tab)[4..] == fresh[4..] and total(tab) == "61 h to go, in 14 steps"
  expect number_on_map(tab, "Kneading") == "1" and number_on_map(tab, "Heat control") == "2"
  tab.click("Within reach (6)")
  expect tab.texts(css(".reachable .skill-link"))[..2] == ["Kneading", "Heat control"]
  tab.click("Weeks")
  expect week_text(tab, 1) == "This week, 1 of 4 h done, Kneading, 2 h, Heat control, 1 h"
  expect arrivals(tab) == ["May 16", "Jun 20"]
}

test "started steps keep their order, whichever has more practice or was logged first" {
  set_time_limit(120s)
  logs = [("Kneading", "2", "2027-03-03"), ("Chicken stock", "1", "2027-02-20")]
  tab = open_on_wednesday()
  for at in each([0, 1], [1, 0]) { log_practice(tab, logs[at].0, logs[at].1, date: logs[at].2) }
  expect steps(tab)[..4] == ["Chicken stock", "Kneading", "Heat control", "Pressure cooking"]
  expect total(tab) == "59 h to go, in 14 steps"
  tab.click("Weeks")
  expect week_text(tab, 1) == "This week, 2 of 4 h done, Chicken stock, 2 h"
  expect week_text(tab, 2) == "From Mar 8, Chicken stock, 2 h, Kneading, 1 h, Heat control, 1 h"
}

test "a step with 0 h left is started, and is again once it's unticked" {
  set_time_limit(120s)
  tab = open_on_wednesday()
  log_practice(tab, "Kneading", "3", date: "2027-02-27")
  expect steps(tab)[0] == "Kneading" and tab.has_text(css(".step:first-child"), "Ready to tick?")
  tab.click("Weeks")
  expect week_text(tab, 1)
    == "This week, 0 of 4 h done, Kneading, 0 h, Heat control, 3 h, Chicken stock, 1 h"
  tab.click("Study order")
  tick_step(tab, "Kneading")
  expect total(tab) == "59 h to go, in 13 steps"
  expect steps(tab)[..4] == ["Heat control", "Chicken stock", "Pressure cooking", "Ramen broth"]
  tab.click("Mark as not known")
  expect steps(tab)[0] == "Kneading"
}

test "a step goes back to its old place with its last entry, and Undo brings it forward" {
  set_time_limit(120s)
  tab = open_on_wednesday()
  for _ in 0..2 { log_practice(tab, "Kneading", "1") }
  open_log(tab, "Kneading")
  tab.click(css(".entry:last-child button"))
  tab.click("Close")
  expect steps(tab)[0] == "Kneading" and total(tab) == "61 h to go, in 14 steps"
  open_log(tab, "Kneading")
  click_all(tab, ["Remove 1 h on Mar 3, 2027", "Close"])
  expect steps(tab) == fresh and total(tab) == "62 h to go, in 14 steps"
  tab.click("Undo")
  expect steps(tab)[0] == "Kneading"
  tab.reload()
  expect steps(tab)[0] == "Kneading"
}

test "practice doesn't bring a skill into the plan, but it's started if it joins" {
  tab = open_on_wednesday()
  log_practice(tab, "Dashi", "1")
  expect steps(tab) == fresh and total(tab) == "62 h to go, in 14 steps"
  click_all(tab, ["Center Ramen broth", "Go by way of Dashi"])
  expect total(tab) == "63 h to go, in 15 steps"
  expect steps(tab)[..4] == ["Dashi", "Heat control", "Pressure cooking", "Kneading"]
  tab.click("Weeks")
  expect week_text(tab, 1) == "This week, 1 of 4 h done, Dashi, 1 h, Heat control, 2 h"
  expect arrivals(tab)[0] == "May 9"
}

test "a started step stays first when the goals change places, and a deadline moves nothing" {
  tab = open_on_wednesday()
  log_practice(tab, "Kneading", "1")
  move_last_goal_up(tab)
  expected: List<Text> = [
    "Kneading", "Heat control", "Chicken stock", "Sautéing", "Braising", "Tomato sauce",
    "Rolled pasta", "Ragù", "Lasagne for eight", "Pressure cooking", "Ramen broth", "Chashu pork",
    "Alkaline noodles", "Ramen from scratch",
  ]

  expect steps(tab) == expected and arrivals(tab) == ["May 9", "Jun 20"]
  give_ramen_deadline(tab, "05-09")
  expect prospects(tab)[0] == "Late" and steps(tab) == expected
}

test "a started step waits for its prerequisite, and comes first once that's ticked" {
  tab = open_on_wednesday()
  log_practice(tab, "Rolled pasta", "1")
  expect steps(tab) == fresh[..4] + ["Rolled pasta", "Ramen broth"] + fresh[6..]
  tick_step(tab, "Kneading")
  expect steps(tab)[..2] == ["Rolled pasta", "Heat control"]
}

test "a started step waits for its goal's turn, and comes first once that goal is moved up" {
  tab = open_on_wednesday()
  tick_step(tab, "Heat control")
  log_practice(tab, "Sautéing", "1", date: "2027-02-27")
  expect steps(tab) == fresh[1..] and arrivals(tab) == ["May 9", "Jun 13"]
  move_last_goal_up(tab)
  expect steps(tab)[..2] == ["Sautéing", "Chicken stock"]
}

test "a long name stops short of its step's hours" {
  tab = open_in_window(1366, 768)
  store_maps(tab, [wordy_map()])
  name = tab.bounding_box(css(".step:first-child .skill-link"))
  expect name.x + name.width <= tab.bounding_box(css(".step:first-child .hours")).x
}
