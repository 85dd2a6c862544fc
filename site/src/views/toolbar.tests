import test_tabs { BrowserTab, css, open_tab }
import ../rules/fixtures { Padding }
import ../testing/clicking { click_all, enter, enter_need }
import ../testing/reading { centered }

with test_tabs

fn options(tab: BrowserTab) -> List<Text> { tab.texts(css("[role=option]")) }

fn chips(tab: BrowserTab) -> List<Text> { tab.texts(css(".chip")).map(it => it.replace(" ×", "")) }

// What the editor offers in each kind of field, and then what Find a skill does.
fn offers(tab: BrowserTab, typed: Str) -> List<List<Text>> {
  var found = List<List<Text>>()
  click_all(tab, ["Add a skill", "Add a set of alternatives"])
  for field in ["Needs all of", "Needs any one of"] {
    tab.type(css("input[aria-label='{field}']"), typed)
    found.push(options(tab))
    tab.focus("Name")
  }

  tab.click("Cancel")
  tab.click("Find a skill")
  tab.type(css("dialog input"), typed)
  found.push(options(tab))
  tab.press("escape")
  found
}

fn rename(tab: BrowserTab, name: Str, to: Str) {
  click_all(tab, ["Center {name}", "Edit"])
  tab.type("Name", to)
  tab.click("Save")
}

test "a name with a stray space is picked in the editor, and centered by Find a skill" {
  typed = each("Kneading ", " kneading")
  tab = open_tab("/")
  click_all(tab, ["Add a skill", "Add a set of alternatives"])
  for field in ["Needs all of", "Needs any one of"] { enter_need(tab, field, typed) }
  expect chips(tab) == ["Kneading", "Kneading"]
  tab.focus("Name")
  tab.click("Cancel")
  tab.click("Find a skill")
  enter(tab, css("dialog input"), typed)
  expect centered(tab) == "Kneading" and tab.count(css("dialog")) == 0
}

test "a name that was saved with two spaces is found with one or with three" {
  set_time_limit(120s)
  tab = open_tab("/")
  rename(tab, "Heat control", to: "Heat  control")
  expect offers(tab, each("Heat control", "Heat   control")).all(it => it == ["Heat control"])
}

test "every search ignores each kind of space, in the name and in what's typed" {
  set_time_limit(120s)
  space = each(Padding.all).text
  tab = open_tab("/")
  rename(tab, "Heat control", to: "Heat {space}control")
  for typed in ["Heat control", "{space}Heat{space} control{space}"] {
    expect offers(tab, typed).all(it => it.size == 1 and it[0].starts_with("Heat"))
  }

  expect offers(tab, space.repeat(2)).map(it => it.size) == [26, 26, 30]
}

test "a search still wants its letters together and in order, whatever their case or accents" {
  set_time_limit(120s)
  tab = open_tab("/")
  for typed in ["Kneading x", "broth ramen", "heatcontrol", "dsh"] {
    expect offers(tab, typed).all(it => it.is_empty())
  }

  expect offers(tab, "SAUTE").all(it => it == ["Sautéing"])
  expect offers(tab, "amen").all(it => it == ["Ramen broth", "Ramen from scratch"])
}

test "Find a skill also lists the commands with their keys, and runs them" {
  tab = open_tab("/")
  tab.click("Find a skill")
  expect options(tab).size == 30
  tab.type(css("dialog input"), "nothing")
  expect tab.is_visible("No matches")
  tab.type(css("dialog input"), "a sk")
  expect options(tab) == ["Find a skill /", "Add a skill N"]
  tab.press("enter")
  expect tab.count(css("dialog")) == 1
  enter(tab, css("dialog input"), "add")
  expect tab.is_visible("New skill") and tab.count(css("dialog")) == 1
}
