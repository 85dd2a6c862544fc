import test_tabs { BrowserTab, css, open_tab }
import ../rules/fixtures { skill }
import ../samples/sample { sample }
import ../testing/clicking { click_all, describe_skill, enter, enter_need, tick_step }
import ../testing/reading { branches_taken, centered, steps, total }
import ../testing/setup { store_maps }

with test_tabs

test "a new project gets a route from its prerequisites and alternatives" {
  tab = open_tab("/")
  tab.click("Add a skill")
  describe_skill(tab, "Miso udon", "2,5")
  enter_need(tab, "Needs all of", "knead")
  tab.click("Add a set of alternatives")
  enter_need(tab, "Needs any one of", "dashi")
  enter_need(tab, "Needs any one of", "stock")
  tab.click("Save")
  tab.click("Make it a goal")
  expect steps(tab)[14..] == ["Dashi", "Miso udon"] and total(tab) == "66.5 h to go, in 16 steps"
  expect tab.texts(css(".difference")) == ["−2 h in all"]
}

test "skills are added on either side of the centered one" {
  tab = open_tab("/")
  tab.click("Add a skill that it needs")
  describe_skill(tab, "Tare", "3")
  tab.click("Save")
  expect centered(tab) == "Ramen broth" and tab.texts(css(".all-of .skill-link")) == ["Tare"]
  expect steps(tab)[7..10] == ["Tare", "Ramen broth", "Ramen from scratch"]
  tab.click("Add a skill that it opens up")
  describe_skill(tab, "Tsukemen", "4")
  tab.click("Save")
  expect centered(tab) == "Tsukemen" and tab.texts(css(".all-of .skill-link")) == ["Ramen broth"]
}

test "a half-filled form says what's missing, and Cancel forgets it" {
  tab = open_tab("/")
  tab.click("Add a skill")
  for (name, hours, problem) in [
    ("", "1", Problem.no_name),
    ("dashi", "1", Problem.name_taken),
    ("Tare", "", Problem.bad_hours),
  ] {
    describe_skill(tab, name, hours)
    tab.click("Save")
    expect tab.is_visible(problem.message)
  }

  tab.click("Cancel")
  expect tab.is_disabled("Undo")
  tab.press("n")
  expect tab.value("Name") == ""
}

test "a skill isn't offered any prerequisite that would make a circle" {
  tab = open_tab("/")
  tab.click("Center Rolled pasta")
  tab.click("Edit")
  tab.type(css("input[aria-label='Needs all of']"), "noodles")
  expect tab.texts(css("[role=option]")) == ["Hand-pulled noodles"]
}

test "more hours on a shared skill are added once" {
  tab = open_tab("/")
  tab.click("Center Kneading")
  tab.click("Edit")
  enter(tab, "Hours", "13")
  expect total(tab) == "72 h to go, in 14 steps"
}

test "deleting the chosen branch takes the other, and can be undone" {
  tab = open_tab("/")
  tab.click("Center Rolled pasta")
  tab.click("Edit")
  tab.click("Delete")
  expect steps(tab).has("Hand-pulled noodles") and total(tab) == "70 h to go, in 14 steps"
  tab.click("Undo")
  expect centered(tab) == "Rolled pasta" and total(tab) == "62 h to go, in 14 steps"
}

test "a prerequisite that another tab has deleted is refused, and can be taken out" {
  (first, second) = (open_tab("/"), open_tab("/"))
  first.click("Center Dashi")
  first.click("Add a skill that it opens up")
  describe_skill(first, "Miso soup", "1")
  click_all(second, ["Center Dashi", "Edit", "Delete"])
  first.click("Save")
  expect first.is_visible(Problem.bad_needs.message)
  first.click(css(".chip-remove"))
  first.click("Save")
  expect centered(first) == "Miso soup"
}

test "a prerequisite that's typed but not picked isn't silently lost" {
  tab = open_tab("/")
  tab.click("Edit")
  tab.type(css("input[aria-label='Needs all of']"), "Skimming")
  tab.press_in("Name", "enter")
  expect tab.is_visible(Problem.unpicked.message)
  tab.type(css("input[aria-label='Needs all of']"), "")
  tab.press_in("Name", "enter")
  expect tab.count(css("dialog")) == 0
}

test "a new fork starts on its first branch, whatever an overlapping one has chosen" {
  tab = open_tab("/")
  click_all(tab, ["Center Bread dough", "Go by way of Sourdough starter", "Edit"])
  tab.click("Add a set of alternatives")
  enter_need(tab, "And any one of (set 2)", "dashi")
  enter_need(tab, "And any one of (set 2)", "sourdough")
  tab.click("Save")
  expect branches_taken(tab) == ["Sourdough starter", "Dashi"]
}

test "saving an edit keeps a branch that another tab has picked meanwhile" {
  (first, second) = (open_tab("/"), open_tab("/"))
  first.click("Edit")
  second.click("Go by way of Dashi")
  first.type("Hours", "7")
  first.click("Save")
  expect branches_taken(first) == ["Dashi"] and total(second) == "65 h to go, in 15 steps"
}

test "a skill that's needed twice over after a deletion is listed and counted once" {
  tab = open_tab("/")
  tab.click("Edit")
  enter_need(tab, "Needs all of", "dashi")
  enter_need(tab, "Needs all of", "heat")
  tab.press_in("Name", "enter")
  click_all(tab, ["Center Chicken stock", "Edit", "Delete", "Center Heat control"])
  expect tab.texts(css(".opens .skill-link"))[2] == "Ramen broth"
  expect tab.texts(css(".outlook"))[2] == "Needs 1 more"
  tab.click("Center Ramen broth")
  expect tab.texts(css(".all-of .skill-link")) == ["Dashi", "Heat control"]
  tab.click("Edit")
  expect tab.count(css(".chip-remove")) == 2
}

test "if two tabs edit one skill, the later save wins where both changed it" {
  (first, second) = (open_tab("/"), open_tab("/"))
  first.click("Edit")
  second.click("Edit")
  describe_skill(second, "Shoyu broth", "9")
  second.click("Save")
  tick_step(second, "Kneading")
  first.type("Hours", "7")
  first.click("Save")
  expect centered(second) == "Shoyu broth" and total(second) == "60 h to go, in 13 steps"
}

test "a draft is closed if another tab deletes its map" {
  (first, second) = (open_tab("/"), open_tab("/"))
  first.click("Add a skill")
  click_all(second, ["Maps: Cooking", "Delete this map…", "Delete"])
  expect first.count(css("dialog")) == 0 and first.is_visible("Maps: Coding")
}

test "changing a skill's hours keeps a prerequisite that another tab has added meanwhile" {
  (first, second) = (open_tab("/"), open_tab("/"))
  first.click("Edit")
  second.click("Add a skill that it needs")
  describe_skill(second, "Tare", "3")
  second.click("Save")
  first.type("Hours", "7")
  first.click("Save")
  expect steps(first).has("Tare") and total(second) == "66 h to go, in 15 steps"
}

fn two_tabs_on_one_skill() -> (BrowserTab, BrowserTab) {
  (first, second) = (open_tab("/"), open_tab("/"))
  store_maps(first, [sample("Baking", [skill("Bread", 1)], known: [], goals: [])])
  (first, second)
}

test "a deleted prerequisite can be taken out even if it was the last skill on offer" {
  (first, second) = two_tabs_on_one_skill()
  first.click("Add a skill that it opens up")
  click_all(second, ["Edit", "Delete"])
  expect first.count(css(".chip-remove")) == 1
}

test "whatever a picker holds can be cleared and the draft saved, even on a map that's been emptied" {
  field = css("input[aria-label='{each("Needs all of", "Needs any one of")}']")
  is_picked = each(true, false)
  (first, second) = two_tabs_on_one_skill()
  first.click("Add a skill")
  describe_skill(first, "Jam", "2")
  first.click("Add a set of alternatives")
  first.type(field, "b")
  if is_picked { first.press("enter") }
  click_all(second, ["Edit", "Delete"])
  if is_picked { first.press_in(field, "backspace") } else { first.type(field, "") }
  first.press_in("Name", "enter")
  expect steps(first) == ["Jam"]
}

test "a doubled space doesn't make a new name, and a zero-width one isn't a name" {
  tab = open_tab("/")
  tab.click("Add a skill")
  for (name, message) in [
    ("Heat  control", "Another skill on this map has that name."),
    ("\u{200b}", "Give the skill a name."),
  ] {
    describe_skill(tab, name, "1")
    tab.click("Save")
    expect tab.is_visible(message)
  }
}

test "with no skill left to pick, a space isn't taken for a name that none has" {
  (tab, _) = two_tabs_on_one_skill()
  tab.click("Add a skill that it opens up")
  for (typed, is_told) in [("x", true), ("", false), (" ", false)] {
    tab.type(css("input[aria-label='Needs all of']"), typed)
    expect tab.is_visible("No skill that it could need has that name.") == is_told
  }
}
