import test_tabs { BrowserTab, css, open_tab }
import ../rules/fixtures { library_text, toast_text }
import ../samples/cooking { cooking }
import ../testing/clicking {
  click_in_menu, describe_skill, enter, give_ramen_deadline, import_file, log_practice, tick_step,
}
import ../testing/reading { entries, map_names, prospects, shown_map, steps, toast_texts, total }
import ../testing/setup { open_on_wednesday, store_text }

with test_tabs

test "a new map is built backward from its goal, and is still open after a reload" {
  tab = open_tab("/")
  click_in_menu(tab, "New map…")
  expect tab.is_disabled("Save")
  tab.type("What are you learning?", "Woodwork")
  tab.click("Save")
  tab.click("Add your goal")
  describe_skill(tab, "Canoe", "90")
  tab.click("Save")
  tab.click("Add a skill that it needs")
  describe_skill(tab, "Planing", "6")
  tab.click("Save")
  tab.reload()
  expect steps(tab) == ["Planing", "Canoe"] and total(tab) == "96 h to go, in 2 steps"
}

test "each map has its own plan, and Undo goes back to the one that changed" {
  tab = open_tab("/")
  tick_step(tab, "Kneading")
  click_in_menu(tab, "Sewing")
  expect total(tab) == "107 h to go, in 13 steps"
  tab.click("Undo")
  expect tab.is_visible("Maps: Cooking") and total(tab) == "62 h to go, in 14 steps"
}

test "maps are renamed and deleted, apart from the last" {
  tab = open_tab("/")
  click_in_menu(tab, "Rename this map…")
  enter(tab, "What are you learning?", " Noodles ")
  for _ in 0..2 {
    click_in_menu(tab, "Delete this map…")
    tab.click("Delete")
  }

  tab.click("Maps: Sewing")
  expect tab.is_disabled("Delete this map…")
  tab.press("escape")
  for _ in 0..2 { tab.click("Undo") }
  expect tab.is_visible("Maps: Noodles")
}

test "an exported map is imported beside the original, with its progress" {
  tab = open_tab("/")
  tick_step(tab, "Kneading")
  click_in_menu(tab, "Export this map")
  tick_step(tab, "Heat control")
  import_file(tab, tab.downloads()[0].body)
  expect total(tab) == "59 h to go, in 13 steps"
  click_in_menu(tab, css("[role=menuitemradio]:first-child"))
  expect total(tab) == "56 h to go, in 12 steps"
}

test "Undo takes an import back to the map that was open, and Redo opens it again" {
  tab = open_on_wednesday()
  click_in_menu(tab, "Sewing")
  import_file(tab, toast_text())
  expect shown_map(tab) == "Toast"
  tab.click("Undo")
  expect map_names(tab) == ["Cooking", "Coding", "Sewing"] and shown_map(tab) == "Sewing"
  tab.click("Redo")
  expect shown_map(tab) == "Toast"
  click_in_menu(tab, "Export this map")
  expect tab.downloads().map(file => file.name) == ["Toast.json"]
}

test "a file whose skills go round in a circle is refused" {
  tab = open_tab("/")
  circle = `{"id":"a","name":"A","hours":1,"needs":[{"options":["a"],"chosen":"a"}]}`
  import_file(tab, `{"id":"m","name":"M","graph":{"skills":[` + circle + `]}}`)
  expect tab.is_visible("Skills can't need each other in a circle, but A needs A.")
}

test "a file with a missing goal, or a blank or repeated name, is refused" {
  tab = open_tab("/")
  for (file, message) in [
    (toast_text(goal: "gone"), `The goal "gone" isn't a skill on the map.`),
    (toast_text(name: " "), "The map must have a name, in quotes, that isn't blank."),
    (
      toast_text(second_skill: " "),
      "Skill 2 in the file must have a name, in quotes, that isn't blank.",
    ),
    (
      toast_text(second_skill: " BREAD"),
      "Two skills are named BREAD, and each must have a name of its own.",
    ),
  ] {
    import_file(tab, file)
    expect tab.is_visible(message)
    tab.click("Cancel")
    expect tab.is_visible("Maps: Cooking") and tab.is_disabled("Undo")
  }

  import_file(tab, toast_text())
  expect steps(tab) == ["Bread", "Jam"]
}

test "one slip in the menu doesn't lose a map" {
  tab = open_tab("/")
  click_in_menu(tab, "Delete this map…")
  tab.reload()
  expect tab.is_visible("Maps: Cooking")
}

test "a yes deletes only the map that was asked about" {
  (first, second) = (open_tab("/"), open_tab("/"))
  for tab in [first, second] { click_in_menu(tab, "Delete this map…") }
  expect first.is_visible("Delete Cooking?")
  for tab in [second, first] { tab.click("Delete") }
  expect map_names(first) == ["Coding", "Sewing"]
  expect toast_texts(second) == ["Deleted Cooking. Undo brings it back."]
  expect toast_texts(first).is_empty()
}

const name_taken = "Another map has that name."

fn enter_name(tab: BrowserTab, name: Str) {
  tab.type("What are you learning?", name)
  tab.click("Save")
}

test "New map and Rename refuse another map's name, but a map may respell its own" {
  tab = open_tab("/")
  click_in_menu(tab, each("New map…", "Rename this map…"))
  enter_name(tab, "sewing")
  expect tab.is_visible(name_taken)
  tab.type("What are you learning?", "\u{200b}")
  expect tab.is_disabled("Save") and not tab.is_visible(name_taken)
  tab.click("Cancel")
  click_in_menu(tab, "Rename this map…")
  enter_name(tab, "COOKING")
  expect map_names(tab) == ["COOKING", "Coding", "Sewing"]
}

test "an imported map whose name is taken gets a number" {
  tab = open_tab("/")
  click_in_menu(tab, "Export this map")
  for _ in 0..2 { import_file(tab, tab.downloads()[0].body) }
  expect map_names(tab) == ["Cooking", "Coding", "Sewing", "Cooking 2", "Cooking 3"]
}

test "maps that were saved under one name keep it, through a tick and an idle Rename" {
  tab = open_tab("/")
  twins = [toast_text(), toast_text(id: "n")]
  store_text(tab, library_text(twins))
  tick_step(tab, "Bread")
  click_in_menu(tab, "Rename this map…")
  tab.click("Save")
  expect map_names(tab) == ["Toast", "Toast"]
}

test "a name is refused even if this tab hasn't heard that another took it" {
  tab = open_tab("/")
  click_in_menu(tab, each("New map…", "Rename this map…"))
  maps = [json.encode(cooking()), toast_text()]
  store_text(tab, library_text(maps), is_heard: false)
  enter_name(tab, "To\u{200b}ast")
  expect tab.is_visible(name_taken)
}

test "a refused file is told what's wrong with it, and changes nothing" {
  tab = open_tab("/")
  for (file, message) in [
    (
      toast_text().replace(`"hours":1`, `"hours":1,"needs":[{"options":["b"],"chosen":"b"}]`),
      "Skills can't need each other in a circle, but Bread needs Jam, which needs Bread.",
    ),
    (
      toast_text().replace(`"hours":2`, `"hours":0`),
      "Jam must take from 0.01 to 10,000 hours, given as a number with two decimals at most.",
    ),
    (Text("hello"), "That file isn't a map."),
  ] {
    import_file(tab, file)
    expect tab.texts(css("dialog .alert")) == [message]
    tab.click("Cancel")
  }

  expect map_names(tab) == ["Cooking", "Coding", "Sewing"] and tab.is_disabled("Undo")
}

test "entries and deadlines are exported and imported, unless an entry is bad" {
  set_time_limit(120s)
  tab = open_on_wednesday()
  log_practice(tab, "Heat control", "1.5")
  give_ramen_deadline(tab, "05-09")
  click_in_menu(tab, "Export this map")
  file = tab.downloads()[0].text()
  import_file(tab, file)
  expect tab.is_visible("Maps: Cooking 2") and total(tab) == "60.5 h to go, in 14 steps"
  expect entries(tab, "Heat control") == ["Mar 3, 2027: 1.5 h"] and prospects(tab)[0] == "Late"
  import_file(tab, file.replace(`"2027-03-03","hours":1.50`, `"2027-03-03","hours":25`))
  expect tab.has_text(
    css("dialog .alert"),
    "entry for Heat control must have from 0.01 to 24 hours",
  )
}

test "a file with a misspelled field is refused, and is told which" {
  tab = open_tab("/")
  for (file, message) in [
    (toast_text().replace("needs", "need"), `Jam has a field that the page doesn't know: "need".`),
    (
      toast_text().replace(`"color":1`, `"color":1,"dedline":"2027-03-28"`),
      `The goal Jam has a field that the page doesn't know: "dedline".`,
    ),
  ] {
    import_file(tab, file)
    expect tab.texts(css("dialog .alert")) == [message]
    tab.click("Cancel")
  }

  expect map_names(tab) == ["Cooking", "Coding", "Sewing"]
  import_file(tab, toast_text())
  expect total(tab) == "3 h to go, in 2 steps" and steps(tab) == ["Bread", "Jam"]
}

const old_cooking: Str = embed "../rules/cooking_before_practice.json"

test "a file from before entries and deadlines is still imported" {
  tab = open_tab("/")
  import_file(tab, old_cooking)
  expect tab.is_visible("Maps: Cooking 2") and total(tab) == "62 h to go, in 14 steps"
}
