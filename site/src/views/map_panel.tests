import test_tabs { BrowserTab, css, open_tab, wait }
import ../reading { tick_step }

with test_tabs

fn stations(tab: BrowserTab, selector: Str) -> List<Text> {
  tab.texts(css(".station{selector} .name:first-of-type")).sorted()
}

fn has_line(tab: BrowserTab, color: Int, from: Str, to: Str) -> Bool {
  tab.count(css(".goal-line.line-{color}[data-from='{from}'][data-to='{to}']")) == 1
}

test "the map shows what's known, within reach and shared" {
  tab = open_tab("/")
  expect stations(tab, ".is-known") == ["Baking by weight", "Knife skills", "Seasoning"]
  expect stations(tab, ".is-within_reach")
    == ["Chicken stock", "Dashi", "Heat control", "Instant yeast", "Kneading", "Sourdough"]
  expect stations(tab, ".shared") == ["Chicken stock", "Heat control", "Kneading", "Rolled pasta"]
  expect tab.texts(css("[aria-label='Center Braising'] .marker")) == ["11"]
}

test "a goal's line follows the chosen branch, and goes once that's not needed" {
  tab = open_tab("/")
  expect tab.count(css(".goal-line.line-1")) == 8 and tab.count(css(".goal-line.line-2")) == 9
  expect has_line(tab, 1, "pressure", "chashu") and not has_line(tab, 1, "braise", "chashu")
  expect has_line(tab, 1, "knead", "pasta") and has_line(tab, 2, "knead", "pasta")
  tick_step(tab, "Braising")
  expect not has_line(tab, 1, "pressure", "chashu") and not has_line(tab, 1, "heat", "pressure")
}

test "a skill is centered by a click, by a key, or from the plan" {
  tab = open_tab("/")
  tab.click("Center Dashi")
  expect stations(tab, "[aria-current=true]") == ["Dashi"]
  tab.press_in("Center Ragù", "enter")
  expect stations(tab, "[aria-current=true]") == ["Ragù"]
  tab.click(css(".step .skill-link", text: "Kneading"))
  expect stations(tab, "[aria-current=true]") == ["Kneading"]
}

test "two goals that leave a skill along one track run side by side" {
  tab = open_tab("/")
  tab.click("Maps: Cooking")
  tab.click("Sewing")
  starts = ["shirt", "coat"].map(goal => {
    path = tab.attribute(css(".goal-line[data-from=holes][data-to={goal}]"), "d") else ""
    Text(path.cut('C').0)
  })

  expect starts[0] != starts[1]
}

test "zoomed in, a drag only pans the map, and a click still centers a skill" {
  tab = open_tab("/")
  tab.click("Zoom in")
  wait(1s)
  tab.drag("Center Tomato sauce", "Center Hand-pulled noodles")
  expect stations(tab, "[aria-current=true]") == ["Ramen broth"]
  wait(1s)
  tab.click("Center Tomato sauce")
  expect stations(tab, "[aria-current=true]") == ["Tomato sauce"]
}

test "only the branch that isn't taken is dashed" {
  tab = open_tab("/")
  dashed = css(".track.spare[data-to=broth]")
  expect tab.count(css(".track.spare")) == 4 and tab.attribute(dashed, "data-from") == "dashi"
  tab.click("Go by way of Dashi")
  expect tab.attribute(dashed, "data-from") == "stock"
}
