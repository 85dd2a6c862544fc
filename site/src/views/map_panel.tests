import test_tabs { BrowserTab, css, open_blank_tab, open_tab, role, wait }
import ../rules/fixtures { skill }
import ../rules/skill_map { SkillMap }
import ../samples/coding { coding }
import ../samples/cooking { cooking }
import ../samples/sample { sample }
import ../samples/sewing { sewing }
import ../testing/clicking { describe_skill, tick_step }
import ../testing/reading { centered, is_inside }
import ../testing/setup { open_in_window, store_maps }

with test_tabs

fn stations(tab: BrowserTab, selector: Str) -> List<Text> {
  tab.texts(css(".station{selector} .name:first-of-type")).sorted()
}

fn has_line(tab: BrowserTab, color: Int, from: Str, to: Str) -> Bool {
  tab.count(css(".goal-line.line-{color}[data-from='{from}'][data-to='{to}']")) == 1
}

test "the map shows what's known, within reach and shared" {
  tab = open_tab("/")
  expect stations(tab, ".is-known") == ["Baking by weight", "Knife skills", "Seasoning"]
  expect stations(tab, ".is-within_reach")
    == ["Chicken stock", "Dashi", "Heat control", "Instant yeast", "Kneading", "Sourdough"]
  expect stations(tab, ".shared") == ["Chicken stock", "Heat control", "Kneading", "Rolled pasta"]
  expect tab.texts(css("[aria-label='Center Braising'] .marker")) == ["11"]
}

test "a goal's line follows the chosen branch, and goes once that's not needed" {
  tab = open_tab("/")
  expect tab.count(css(".goal-line.line-1")) == 8 and tab.count(css(".goal-line.line-2")) == 9
  expect has_line(tab, 1, "pressure", "chashu") and not has_line(tab, 1, "braise", "chashu")
  expect has_line(tab, 1, "knead", "pasta") and has_line(tab, 2, "knead", "pasta")
  tick_step(tab, "Braising")
  expect not has_line(tab, 1, "pressure", "chashu") and not has_line(tab, 1, "heat", "pressure")
}

test "a skill is centered by a click, by a key, or from the plan" {
  tab = open_tab("/")
  tab.click("Center Dashi")
  expect stations(tab, "[aria-current=true]") == ["Dashi"]
  tab.press_in("Center Ragù", "enter")
  expect stations(tab, "[aria-current=true]") == ["Ragù"]
  tab.click(css(".step .skill-link", text: "Kneading"))
  expect stations(tab, "[aria-current=true]") == ["Kneading"]
}

test "two goals that leave a skill along one track run side by side" {
  tab = open_tab("/")
  tab.click("Maps: Cooking")
  tab.click("Sewing")
  starts = ["shirt", "coat"].map(goal => {
    path = tab.attribute(css(".goal-line[data-from=holes][data-to={goal}]"), "d") else ""
    Text(path.cut('C').0)
  })

  expect starts[0] != starts[1]
}

test "zoomed in, a drag only pans the map, and a click still centers a skill" {
  tab = open_tab("/")
  tab.click("Zoom in")
  wait(1s)
  tab.drag("Center Tomato sauce", "Center Hand-pulled noodles")
  expect stations(tab, "[aria-current=true]") == ["Ramen broth"]
  wait(1s)
  tab.click("Center Tomato sauce")
  expect stations(tab, "[aria-current=true]") == ["Tomato sauce"]
}

test "only the branch that isn't taken is dashed" {
  tab = open_tab("/")
  dashed = css(".track.spare[data-to=broth]")
  expect tab.count(css(".track.spare")) == 4 and tab.attribute(dashed, "data-from") == "dashi"
  tab.click("Go by way of Dashi")
  expect tab.attribute(dashed, "data-from") == "stock"
}

fn expect_all_in_sight(tab: BrowserTab, skill_count: Int) {
  (panel, frame) = (tab.bounding_box(role(:region, "Map")), tab.bounding_box(css("#map-frame")))
  (legend, buttons) = (tab.bounding_box(css(".legend")), tab.bounding_box(css(".zoomable-buttons")))
  boxes = tab.bounding_boxes(css(".station .box"))
  expect boxes.size == skill_count and is_inside(frame, panel) and is_inside(buttons, panel)
  for box in boxes {
    expect is_inside(box, frame) and not box.overlaps(legend) and not box.overlaps(buttons)
  }

  entries = tab.bounding_boxes(css(".legend li"))
  expect entries.size == 6
  for entry in entries {
    expect is_inside(entry, panel) and not entry.overlaps(buttons)
  }
}

test "on a small laptop, each sample is wholly in sight, and can be zoomed" {
  set_time_limit(120s)
  shown = each(cooking(), coding(), sewing())
  tab = open_in_window(1120, 600)
  tab.click("Maps: Cooking")
  tab.click(css("[role=menuitemradio]", text: shown.name))
  expect_all_in_sight(tab, shown.graph.skills.size)
  tab.click("Zoom in")
  expect not tab.is_disabled("Zoom out")
}

test "ten skills that are added to Cooking are in sight, and a press centers any skill" {
  set_time_limit(5m)
  tab = open_in_window(1366, 650)
  added = List.filled_by(10, at => "Extra {at + 1}")
  for name in added {
    tab.click("Add a skill")
    describe_skill(tab, name, "1")
    tab.click("Save")
  }

  expect_all_in_sight(tab, 36)
  for name in cooking().graph.skills.map(it => it.name) + added {
    tab.click("Center {name}")
    expect centered(tab) == name
    wait(1s)  // A press straight after one on its neighbor is a double click, and zooms in.
  }
}

// Its skills fill the drawing, right into the corners.
fn grid_map(columns: Int, rows: Int) -> SkillMap {
  cells = List.filled_by(columns * rows, at => {
    skill("s{at}", 1, if at < rows { "" } else { "s{at - rows}" })
  })

  sample("Grid", cells, known: [], goals: [])
}

test "zoomed out, a map of any shape is wholly in sight in any window, with its legend and buttons" {
  set_time_limit(5m)
  (columns, rows) = each((1, 1), (1, 40), (12, 1), (9, 9), (14, 10))
  tab = open_blank_tab()
  if each(false, true) { tab.add_touch_screen() }
  tab.visit("/")
  store_maps(tab, [grid_map(columns, rows)])
  tab.click("Zoom in")
  tab.click("Show all")
  wait(1s)
  for (width, height) in [
    (360, 740), (768, 1024), (844, 390), (1120, 576), (1366, 650), (1920, 1080),
  ] {
    tab.resize(width, height)
    expect_all_in_sight(tab, columns * rows)
  }
}
