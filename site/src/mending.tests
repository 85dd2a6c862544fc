// Saved maps that open only because the page mends them.
import test_tabs { open_tab }
import ./rules/fixtures { library_text, toast_text }
import ./testing/clicking { click_in_menu, tick_step }
import ./testing/reading { map_names, shown_map, steps, total, unread_text }
import ./testing/setup { open_on_text, store_text }

with test_tabs

test "saved maps with a missing goal or a bad name are mended, and no other map is lost" {
  tab = open_tab("/")
  maps = [
    toast_text(name: "", second_skill: "Bread"),
    toast_text(id: "n", name: "Aimless", goal: "gone"),
    toast_text(id: "o"),
  ]

  store_text(tab, library_text(maps))
  tab.reload()
  expect tab.is_visible("Maps: Unnamed map") and steps(tab) == ["Bread", "Bread 2"]
  tick_step(tab, "Bread")
  tab.reload()
  expect steps(tab) == ["Bread 2"]
  expect unread_text(tab) == maps[1]  // Only this one lost anything.
  click_in_menu(tab, "Aimless")
  expect tab.is_visible("Center a skill and make it a goal, and its route will appear here.")
  click_in_menu(tab, "Toast")
  expect steps(tab) == ["Bread", "Jam"]
}

test "a map that was saved with look-alike or unseen names opens, and is mended" {
  tab = open_tab("/")
  saved = toast_text(name: "\u{200b}", second_skill: "Rye  bread").replace("Bread", "Rye bread")
  store_text(tab, library_text([saved]))
  expect tab.is_visible("Maps: Unnamed map") and steps(tab) == ["Rye bread", "Rye bread 2"]
}

test "two saved maps with one id both open, and each keeps its own ticks" {
  tab = open_on_text(library_text([toast_text(), toast_text(name: "Tea")]))
  expect map_names(tab) == ["Toast", "Tea"] and not tab.is_visible("Download the text")
  click_in_menu(tab, "Tea")
  tick_step(tab, "Bread")
  tab.reload()
  expect shown_map(tab) == "Tea" and total(tab) == "2 h to go, in 1 step"
  click_in_menu(tab, "Toast")
  expect total(tab) == "3 h to go, in 2 steps"
}
