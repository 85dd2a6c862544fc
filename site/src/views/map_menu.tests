import test_tabs { BrowserTab, css, open_tab }
import ../reading { describe_skill, steps, tick_step, total }

with test_tabs

fn choose(tab: BrowserTab, item: Str) {
  tab.click(css(".switcher"))
  tab.click(item)
}

fn import_file(tab: BrowserTab, contents: [u8]) {
  choose(tab, "Import a map…")
  tab.add_file("map.json", "application/json", contents)
  tab.type("Choose a file", "map.json")
}

test "a new map is built backward from its goal, and is still open after a reload" {
  tab = open_tab("/")
  choose(tab, "New map…")
  expect tab.is_disabled("Save")
  tab.type("What are you learning?", "Woodwork")
  tab.click("Save")
  tab.click("Add your goal")
  describe_skill(tab, "Canoe", "90")
  tab.click("Save")
  tab.click("Add a skill that it needs")
  describe_skill(tab, "Planing", "6")
  tab.click("Save")
  tab.reload()
  expect steps(tab) == ["Planing", "Canoe"] and total(tab) == "96 h to go, in 2 steps"
}

test "each map has its own plan, and Undo goes back to the one that changed" {
  tab = open_tab("/")
  tick_step(tab, "Kneading")
  choose(tab, "Sewing")
  expect total(tab) == "107 h to go, in 13 steps"
  tab.click("Undo")
  expect tab.is_visible("Maps: Cooking") and total(tab) == "62 h to go, in 14 steps"
}

test "maps are renamed and deleted, apart from the last" {
  tab = open_tab("/")
  choose(tab, "Rename this map…")
  tab.type("What are you learning?", " Noodles ")
  tab.press("enter")
  for _ in 0..2 { choose(tab, "Delete this map") }
  tab.click("Maps: Sewing")
  expect tab.is_disabled("Delete this map")
  tab.press("escape")
  for _ in 0..2 { tab.click("Undo") }
  expect tab.is_visible("Maps: Noodles")
}

test "an exported map is imported beside the original, with its progress" {
  tab = open_tab("/")
  tick_step(tab, "Kneading")
  choose(tab, "Export this map")
  tick_step(tab, "Heat control")
  import_file(tab, tab.downloads()[0].body)
  expect total(tab) == "59 h to go, in 13 steps"
  choose(tab, css("[role=menuitemradio]:first-child"))
  expect total(tab) == "56 h to go, in 12 steps"
}

test "a file whose skills go round in a circle is refused" {
  tab = open_tab("/")
  circle = `{"id":"a","name":"A","hours":1,"needs":[{"options":["a"],"chosen":"a"}]}`
  import_file(tab, `{"id":"m","name":"M","graph":{"skills":[` + circle + `]}}`)
  expect tab.is_visible("That file isn't a map that this page can read.")
}

test "damaged storage is reported, and set aside at the next save" {
  tab = open_tab("/")
  tab.store(:local, "library", "damaged")
  tab.reload()
  expect tab.is_visible("Your saved maps couldn't be read, so these are the samples.")
  tick_step(tab, "Kneading")
  expect tab.stored(:local, "library.unread") == "damaged"
}
