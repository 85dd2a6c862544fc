// How the commands, Undo and the open map work together, above all when another tab has saved.
import json
import test_tabs { BrowserTab, css, open_tab }
import ./rules/library { Library }
import ./rules/skill_map { SkillMap }
import ./samples/coding { coding }
import ./samples/cooking { cooking }
import ./samples/sewing { sewing }
import ./testing/clicking {
  click_all, enter, give_ramen_deadline, log_practice, set_pace, tick_step,
}
import ./testing/reading { shown_map, steps, total }
import ./testing/setup { store_maps, stored_text }

with test_tabs

fn saved_library(tab: BrowserTab) -> Library {
  json.try_decode<Library>(stored_text(tab)) else panic("what the tab saves can be read")
}

// Saves as another tab would that has learned Kneading, and started a map of its own.
fn save_elsewhere(tab: BrowserTab, is_heard: Bool) {
  var library = saved_library(tab)
  var changed = library.get_or_first("cooking")
  changed.set_known("knead", true)
  library.put(changed)
  library.put(SkillMap("pottery", "Pottery"))
  store_maps(tab, library.maps, is_heard: is_heard)
}

test "a tick in a tab that slept through a save keeps that save" {
  tab = open_tab("/")
  tick_step(tab, "Heat control")
  save_elsewhere(tab, is_heard: false)
  tick_step(tab, "Chicken stock")
  expect not steps(tab).has("Kneading") and total(tab) == "51 h to go, in 11 steps"
}

test "Undo in a tab that slept through a save keeps that save" {
  tab = open_tab("/")
  tick_step(tab, "Heat control")
  save_elsewhere(tab, is_heard: false)
  tab.click("Undo")
  expect saved_library(tab).maps.map(it => it.name) == ["Cooking", "Coding", "Sewing", "Pottery"]
}

// Each way that the page has of changing what's saved.
type Change =
  | known
  | branch
  | goal
  | pace
  | practice
  | deadline
  | edit_skill
  | delete_skill
  | new_map
  | rename_map
  | delete_map
  | undo
  | redo

// The Cooking map has to be open.
fn make(tab: BrowserTab, change: Change) {
  match change {
    :known => tick_step(tab, "Ragù")
    :branch => click_all(tab, ["Center Ramen broth", "Go by way of Dashi"])
    :goal => click_all(tab, ["Center Dashi", "Make it a goal"])
    :pace => set_pace(tab, 9)
    :practice => log_practice(tab, "Braising", "1")
    :deadline => give_ramen_deadline(tab, "05-09")
    :edit_skill => {
      click_all(tab, ["Center Braising", "Edit"])
      enter(tab, "Hours", "9")
    }
    :delete_skill => click_all(tab, ["Center Braising", "Edit", "Delete"])
    :new_map | :rename_map => {
      click_all(tab, [
        "Maps: Cooking",
        if change is :new_map { "New map…" } else { "Rename this map…" },
      ])
      enter(tab, "What are you learning?", "Baking")
    }
    :delete_map => click_all(tab, ["Maps: Cooking", "Delete this map…", "Delete"])
    :undo => tab.press_in("Find a skill", "ctrl+z")
    :redo => tab.press_in("Find a skill", "ctrl+shift+z")
  }
}

// The id of a new map or entry is random, so the ids are left out.
fn saved_maps(tab: BrowserTab) -> List<SkillMap> {
  saved_library(tab).maps.map(it => {
    var plain = it.with_id("")
    for id, _ in it.practice { plain.remove_entry(id) }
    for at, entry in it.practice.values() { plain.add_entry("{at}", entry) }
    plain
  })
}

test "whatever a tab does, it saves the same whether or not it heard the last save" {
  set_time_limit(5m)
  change = each(Change.all)
  (awake, asleep) = (open_tab("/", browser: "awake"), open_tab("/", browser: "asleep"))
  for (tab, is_heard) in [(awake, true), (asleep, false)] {
    // This leaves one change to undo, and one to redo.
    for pace in [5, 6] { set_pace(tab, pace) }
    make(tab, :undo)
    save_elsewhere(tab, is_heard)
  }

  for next in [change, :undo, :undo] {
    for tab in [awake, asleep] { make(tab, next) }
    expect saved_maps(asleep) == saved_maps(awake)
    expect asleep.texts(css(".toasts")) == awake.texts(css(".toasts"))
  }
}

test "a change to a map that has just been deleted brings it back, and lands in no other" {
  tab = open_tab("/")
  store_maps(tab, [sewing()], is_heard: false)
  make(tab, :rename_map)
  expect saved_library(tab).maps.map(it => it.name) == ["Sewing", "Baking"]
}

test "while the storage is full, changes and Undo still work, and the next save keeps them" {
  tab = open_tab("/")
  tab.set_storage_full(true)
  for step in ["Heat control", "Chicken stock", "Pressure cooking"] { tick_step(tab, step) }
  tab.click("Undo")
  expect total(tab) == "54 h to go, in 12 steps"
  tab.set_storage_full(false)
  tick_step(tab, "Kneading")
  tab.reload()
  expect total(tab) == "51 h to go, in 11 steps"
}

test "an edit that changes nothing isn't a step to undo" {
  tab = open_tab("/")
  click_all(tab, ["Edit", "Save"])
  expect tab.is_disabled("Undo")
}

test "a draft isn't closed when another tab brings back a different map" {
  (first, second) = (open_tab("/"), open_tab("/"))
  make(second, :delete_map)
  first.click("Add a skill")
  first.type("Name", "Recursion")
  second.click("Undo")
  expect first.value("Name") == "Recursion"
}

test "whatever happens to the other maps, a tab stays on its own" {
  tab = open_tab("/")
  for _ in 0..2 {
    shown = shown_map(tab)
    kept: List<SkillMap> = each([coding()], [cooking(), coding()], [sewing(), coding(), cooking()])
    store_maps(tab, kept)
    expect shown_map(tab) == if kept.any(it => it.name == shown) { shown } else { kept[0].name }
  }
}

test "Redo shows the map that it changes" {
  tab = open_tab("/")
  tick_step(tab, "Kneading")
  click_all(tab, ["Maps: Cooking", "Sewing", "Undo", "Redo"])
  expect shown_map(tab) == "Cooking"
}

test "Undo and Redo open the map that they change, wherever they're pressed" {
  set_time_limit(5m)
  tab = open_tab("/")
  make(
    tab,
    each(
      Change.known, :branch, :goal, :pace, :practice, :deadline, :edit_skill, :delete_skill,
      :rename_map,
    ),
  )
  changed = shown_map(tab)
  for (button, expected) in [("Undo", "Cooking"), ("Redo", changed[..]), ("Undo", "Cooking")] {
    click_all(tab, [css(".switcher"), "Sewing", button])
    expect shown_map(tab) == expected
  }
}
