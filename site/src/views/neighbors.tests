import json
import test_tabs { BrowserTab, css, open_tab }
import ../reading { branches_taken, pick, steps, tick_step, total }
import ../rules/fixtures { skill }
import ../rules/library { Library }
import ../samples/sample { sample }

with test_tabs

const refusal = "Another tab has changed this map, so that branch wasn't picked."

fn save_tart(tab: BrowserTab, needs: Str) {
  skills = [
    skill("Apple", 1),
    skill("Berry", 5),
    skill("Cream", 9),
    skill("Dough", 1),
    skill("Tart", 1, needs),
  ]

  saved = Library([sample("Baking", skills, known: [], goals: ["Tart"])])
  tab.store(:local, "library", json.encode(saved))
}

fn open_tart(browser: Str = "tab") -> BrowserTab {
  tab = open_tab("/", browser: browser)
  save_tart(tab, "Apple|Berry Cream|Berry")
  tab
}

fn add_prerequisite(tab: BrowserTab, name: Str) {
  tab.click("Edit")
  pick(tab, "Needs all of", name)
  tab.press_in("Name", "enter")
}

// Gives a tab what another has saved, without its hearing of that.
fn miss_save(tab: BrowserTab, of: BrowserTab) {
  tab.store(:local, "library", of.stored(:local, "library"), is_heard: false)
}

fn branch(name: Str, fork: Int) -> Text {
  css(".any-of:nth-child({fork} of .any-of) [aria-label='Go by way of {name}']")
}

test "a pick is refused in a tab that has missed a new prerequisite, and can then be made again" {
  (first, second) = (open_tart(browser: "first"), open_tart())
  expect total(second) == "11 h to go, in 3 steps"
  add_prerequisite(first, "Dough")
  miss_save(second, of: first)
  second.click(branch("Berry", fork: 2))
  expect total(second) == "12 h to go, in 4 steps" and second.is_visible(refusal)
  expect branches_taken(second) == ["Apple", "Cream"] and second.is_disabled("Undo")
  expect second.is_checked(branch("Apple", fork: 1)) and second.is_checked(branch("Cream", fork: 2))
  expect second.stored(:local, "library") == first.stored(:local, "library")

  second.click(branch("Berry", fork: 2))
  expect total(second) == "8 h to go, in 4 steps"
  expect steps(second) == ["Apple", "Berry", "Dough", "Tart"]
}

test "a pick whose fork has moved isn't dropped in silence" {
  (first, second) = (open_tab("/", browser: "first"), open_tab("/"))
  add_prerequisite(first, "Knife skills")
  miss_save(second, of: first)
  second.click("Go by way of Dashi")
  expect second.is_visible(refusal) and total(second) == "62 h to go, in 14 steps"
  expect second.is_checked("Go by way of Chicken stock")
  expect not second.is_checked("Go by way of Dashi")
}

test "a pick goes ahead in a tab that has only missed a tick" {
  (first, second) = (open_tab("/", browser: "first"), open_tab("/"))
  tick_step(first, "Heat control")
  miss_save(second, of: first)
  second.click("Go by way of Dashi")
  expect total(second) == "61 h to go, in 14 steps" and not second.is_visible(refusal)
}

// A window catches up as it gets the focus, which a press gives it.
test "a press doesn't land in a fork that has taken its own fork's place meanwhile" {
  tab = open_tart()
  tab.point_at(branch("Berry", fork: 1), 8.0, 8.0)
  tab.pointer_down()
  save_tart(tab, "Cream|Berry")
  tab.pointer_up()
  expect branches_taken(tab) == ["Cream"]
}

fn lines_in(tab: BrowserTab, name: Str) -> F64 {
  one_line = tab.bounding_box(css(".neighbor .hours", text: "6 h")).height
  (tab.bounding_box(css(".neighbor .skill-link", text: name)).height / one_line).round()
}

test "on a tablet or a phone, a branch can be read and picked" {
  set_time_limit(120s)
  (width, height) = each((768, 1024), (1180, 820), (844, 390), (360, 740))
  tab = open_tab("/")
  tab.resize(width, height)
  tab.press_in("Center Alkaline noodles", "enter")
  expect lines_in(tab, "Hand-pulled noodles") <= 3.0
  expect tab.is_visible("+14 h in all") and tab.texts(css(".needs .hours")) == ["6 h", "14 h"]
  tab.click("Go by way of Hand-pulled noodles")
  expect total(tab) == "76 h to go, in 15 steps"
}

test "on a small laptop's first screen, Dashi is on one line" {
  tab = open_tab("/")
  tab.resize(1120, 600)
  expect tab.bounding_box(css(".neighbor .skill-link", text: "Dashi")).height
    == tab.bounding_box(css(".neighbor .hours", text: "2 h")).height
}
