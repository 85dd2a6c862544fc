import json
import test_tabs { BrowserTab, open_tab }
import ./reading { steps, tick_step, total }

with test_tabs

fn saved_library(tab: BrowserTab) -> Library {
  json.try_decode<Library>(tab.stored(:local, "library") else "") else panic("the tab has saved")
}

// Saves as another tab would that has learned Kneading, and started a map of its own.
fn save_elsewhere(tab: BrowserTab, is_heard: Bool) {
  var library = saved_library(tab)
  var changed = library.get_or_first("cooking")
  changed.set_known("knead", true)
  library.put(changed)
  library.put(SkillMap("pottery", "Pottery"))
  tab.store(:local, "library", json.encode(library), is_heard: is_heard)
}

test "a tick in a tab that slept through a save keeps that save" {
  tab = open_tab("/")
  tick_step(tab, "Heat control")
  save_elsewhere(tab, is_heard: false)
  tick_step(tab, "Chicken stock")
  expect not steps(tab).has("Kneading") and total(tab) == "51 h to go, in 11 steps"
}

test "Undo in a tab that slept through a save keeps that save" {
  tab = open_tab("/")
  tick_step(tab, "Heat control")
  save_elsewhere(tab, is_heard: false)
  tab.click("Undo")
  expect saved_library(tab).maps.map(it => it.name) == ["Cooking", "Coding", "Sewing", "Pottery"]
}
