import test_tabs { BrowserTab, css, open_tab }
import ../rules/fixtures { slow_or_quick }
import ../samples/cooking { cooking }
import ../testing/clicking { move_last_goal_up, tick_step }
import ../testing/reading { centered, steps, toast_texts, total }
import ../testing/setup { miss_save, open_on_map, open_on_wednesday, store_maps }

with test_tabs

test "moving a goal up brings its week forward, and leaves the total alone" {
  tab = open_tab("/")
  expect tab.texts(css(".arrival")) == ["May 16", "Jun 20"]
  move_last_goal_up(tab)
  expect tab.texts(css(".goal-row .skill-link")) == ["Lasagne for eight", "Ramen from scratch"]
  expect tab.texts(css(".arrival")) == ["May 9", "Jun 20"]
  expect steps(tab)[8] == "Lasagne for eight" and total(tab) == "62 h to go, in 14 steps"
}

test "a shortcut saves what it says" {
  tab = open_tab("/")
  expect tab.texts(css(".offer p")) == ["Save 2 h by reaching Chashu pork through Braising."]
  tab.click("Take shortcut")
  expect total(tab) == "60 h to go, in 13 steps" and not tab.is_visible("Take shortcut")
}

// README.md walks through this.
test "after a dearer pick, the shortcut switches two forks, and one Undo takes both back" {
  tab = open_on_wednesday()
  expect total(tab) == "62 h to go, in 14 steps" and centered(tab) == "Ramen broth"
  expect steps(tab)[..3] == ["Heat control", "Chicken stock", "Pressure cooking"]
  tab.click("Go by way of Dashi")
  expect total(tab) == "64 h to go, in 15 steps"
  expect tab.texts(css(".offer p"))
    == ["Save 4 h by reaching Ramen broth through Chicken stock, and Chashu pork through Braising."]
  tab.click("Take shortcut")
  expect total(tab) == "60 h to go, in 13 steps"
  tab.click("Undo")
  expect total(tab) == "64 h to go, in 15 steps" and tab.is_checked("Go by way of Dashi")
}

test "what's within reach is listed with the plan's steps first" {
  tab = open_tab("/")
  tab.click("Within reach (6)")
  tab.click("I know Heat control")
  expect tab.is_visible("Within reach (7)")
  expect tab.texts(css(".reachable .hours")) == ["5 h", "2 h", "3 h", "3 h", "2 h", "1.5 h", "10 h"]
  expect tab.texts(css(".reachable .skill-link")).join(", ")
    == "Chicken stock, Pressure cooking, Kneading, Sautéing, Dashi, Instant yeast, Sourdough starter"
  expect tab.texts(css(".reachable small"))[3..5] == ["For Lasagne for eight", "Not in your plan"]
}

test "the first step is always within reach, all the way to the last goal" {
  tab = open_tab("/")
  for step in steps(tab) {
    expect steps(tab)[0] == step and tab.count(css(".step:first-child .ready")) == 1
    tick_step(tab, step)
  }

  expect tab.texts(css(".arrival")) == ["Reached", "Reached"]
  expect tab.is_visible("You've reached every goal. What's next?")
}

test "a shortcut through many forks is summed up" {
  tab = open_tab("/")
  tab.click("Go by way of Dashi")
  tab.click("Center Alkaline noodles")
  tab.click("Go by way of Hand-pulled noodles")
  expect tab.texts(css(".offer p")) == ["Save 18 h by taking another branch at 3 forks."]
  tab.click("Take shortcut")
  expect total(tab) == "60 h to go, in 13 steps" and tab.is_checked("Go by way of Rolled pasta")
}

test "with three goals, each shared step says how many it serves" {
  tab = open_tab("/")
  tab.click("Center Country loaf")
  tab.click("Make it a goal")
  expect tab.texts(css(".serves")) == ["2 goals", "2 goals", "3 goals", "2 goals"]
  expect tab.is_visible("4 steps serve several goals, which saves you 20 h.")
}

test "with every goal dropped, the plan says how to get one" {
  tab = open_tab("/")
  tab.click("Drop goal Lasagne for eight")
  tab.click("Drop goal Ramen from scratch")
  expect total(tab) == "0 h to go, in 0 steps" and tab.count(css(".goal-line")) == 0
  expect tab.is_visible("Center a skill and make it a goal, and its route will appear here.")
}

test "a switch that saves 49 hours is offered among eleven forks" {
  tab = open_on_map(slow_or_quick(even_forks: 10))
  expect total(tab) == "61 h to go, in 12 steps"
  expect tab.texts(css(".offer p")) == ["Save 49 h by reaching Goal through Quick."]
  tab.click("Take shortcut")
  expect total(tab) == "12 h to go, in 12 steps"
}

fn says_cut_short(tab: BrowserTab) -> Bool {
  tab.has_text(css("aside"), "There may be a shorter plan")
}

test "the page says that there may be a shorter plan only if it gave up, with or without an offer" {
  is_large = each(false, true)
  tab = if is_large { open_on_map(slow_or_quick(even_forks: 14)) } else { open_tab("/") }
  expect says_cut_short(tab) == is_large
  tab.click("Take shortcut")
  expect says_cut_short(tab) == is_large and not tab.is_visible("Take shortcut")
}

test "a shortcut that another tab has spoiled doesn't make the plan longer" {
  tab = open_tab("/")
  var changed = cooking()
  changed.drop_goal("lasagne")
  store_maps(tab, [changed], is_heard: false)
  tab.click("Take shortcut")
  expect total(tab) == "42 h to go, in 9 steps"
  expect tab.is_visible("Another tab has changed this map, so that shortcut wasn't taken.")
}

test "a shortcut is taken in a tab that has missed a tick, since it still saves what it said" {
  (first, second) = (open_on_wednesday(), open_tab("/", browser: "asleep"))
  tick_step(first, "Kneading")
  miss_save(second, of: first)
  second.click("Take shortcut")
  expect total(second) == "57 h to go, in 12 steps" and toast_texts(second).is_empty()
}

test "a shortcut that another tab has taken already is refused, and leaves nothing to undo" {
  (first, second) = (open_on_wednesday(), open_tab("/", browser: "asleep"))
  first.click("Take shortcut")
  miss_save(second, of: first)
  second.click("Take shortcut")
  expect toast_texts(second) == ["Another tab has changed this map, so that shortcut wasn't taken."]
  expect total(second) == "60 h to go, in 13 steps" and second.is_disabled("Undo")
}
