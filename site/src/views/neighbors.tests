import test_tabs { BoundingBox, BrowserTab, css, open_tab }
import ../rules/fixtures { skill }
import ../rules/hours { Hours }
import ../rules/skill_map { SkillMap }
import ../samples/coding { coding }
import ../samples/cooking { cooking }
import ../samples/sample { sample }
import ../samples/sewing { sewing }
import ../testing/clicking { click_all, enter_need, tick_step }
import ../testing/reading { branches_taken, is_inside, steps, toast_texts, total }
import ../testing/setup { miss_save, open_on_map, open_on_wednesday, store_maps, stored_text }

with test_tabs

test "what a skill is said to bring within reach does come within reach" {
  tab = open_tab("/")
  tab.click("Center Chicken stock")
  expect tab.texts(css(".opens .skill-link")) == ["Ramen broth", "Braising"]
  expect tab.texts(css(".outlook")) == ["Comes within reach", "Needs 1 more"]
  tab.click("I know this")
  expect tab.texts(css(".outlook")) == ["Within reach", "Needs 1 more"]
}

test "a known skill's list says how each skill that it opens up stands now" {
  tab = open_on_wednesday()
  tab.click("Center Knife skills")
  expect tab.texts(css(".opens legend")) == ["Now that you know it"]
  expect tab.texts(css(".opens .skill-link")) == ["Chicken stock", "Sautéing"]
  expect tab.texts(css(".outlook")) == ["Within reach", "Needs 1 more"]
  tick_step(tab, "Chicken stock")
  expect tab.texts(css(".outlook")) == ["Known", "Needs 1 more"]
}

test "knowing the other branch meets a fork, and unmarking it brings the choice back" {
  tab = open_tab("/")
  tab.click("Center Alkaline noodles")
  tab.click("Go by way of Hand-pulled noodles")
  before = steps(tab)
  tab.click("Center Rolled pasta")
  tab.click("I know this")
  expect before.filter(step => not steps(tab).has(step))
    == ["Kneading", "Hand-pulled noodles", "Rolled pasta"]
  tab.click("Center Alkaline noodles")
  expect not tab.is_visible("Go by way of Hand-pulled noodles")
  tab.click("Center Rolled pasta")
  tab.click("Mark as not known")
  expect steps(tab) == before
}

test "a quick branch makes the plan longer if the slow one is needed anyway" {
  tab = open_tab("/")
  tab.click("Center Ramen broth")
  expect tab.texts(css(".difference")) == ["+2 h in all"]
  tab.click("Go by way of Dashi")
  expect total(tab) == "64 h to go, in 15 steps" and tab.is_checked("Go by way of Dashi")
  expect tab.texts(css(".difference")) == ["−2 h in all"]
  expect not tab.texts(css(".step.shared .skill-link")).has("Chicken stock")
}

test "a skill that's on no route doesn't promise to shorten the total" {
  tab = open_tab("/")
  tab.click("Center Bread dough")
  tab.click("Go by way of Sourdough starter")
  expect total(tab) == "62 h to go, in 14 steps"
  expect tab.texts(css(".difference")) == ["−8.5 h if planned"]
}

fn hours_to_go(tab: BrowserTab) -> Hours {
  Hours.read(total(tab).cut(' ').0) else panic("the total starts with its hours")
}

test "on every sample skill with an unmet fork, switching does to the total just what it says" {
  set_time_limit(120s)
  shown = each(cooking(), coding(), sewing())
  forked = each(
    shown.graph.skills.filter(skill => skill.forks().any(fork => not fork.is_met(shown.known)))
  )
  tab = open_tab("/")
  click_all(tab, [
    "Maps: Cooking",
    css("[role=menuitemradio]", text: shown.name),
    "Center {forked.name}",
  ])

  promise = tab.texts(css(".difference"))[0]
  if promise.ends_with(" if planned") {
    expect not steps(tab).has(forked.name)
    tab.click("Make it a goal")
  }

  before = hours_to_go(tab)
  tab.click("Go by way of {tab.texts(css(".neighbor:has(.difference) .skill-link"))[0]}")
  extra = hours_to_go(tab) - before
  sign = if extra > 0 { "+" } else { "−" }
  expect promise.starts_with(if extra == 0 { "Same " } else { "{sign}{show_hours(extra.abs())} " })
}

const refusal = "Another tab has changed this map, so that branch wasn't picked."

fn tart_map(needs: Str = "Apple|Berry Cream|Berry") -> SkillMap {
  skills = [
    skill("Apple", 1),
    skill("Berry", 5),
    skill("Cream", 9),
    skill("Dough", 1),
    skill("Tart", 1, needs),
  ]

  sample("Baking", skills, known: [], goals: ["Tart"])
}

fn add_prerequisite(tab: BrowserTab, name: Str) {
  tab.click("Edit")
  enter_need(tab, "Needs all of", name)
  tab.press_in("Name", "enter")
}

fn branch(name: Str, fork: Int) -> Text {
  css(".any-of:nth-child({fork} of .any-of) [aria-label='Go by way of {name}']")
}

test "a pick is refused in a tab that has missed a new prerequisite, and can then be made again" {
  (first, second) = (open_on_map(tart_map(), browser: "first"), open_on_map(tart_map()))
  expect total(second) == "11 h to go, in 3 steps"
  add_prerequisite(first, "Dough")
  miss_save(second, of: first)
  second.click(branch("Berry", fork: 2))
  expect total(second) == "12 h to go, in 4 steps" and second.is_visible(refusal)
  expect branches_taken(second) == ["Apple", "Cream"] and second.is_disabled("Undo")
  expect second.is_checked(branch("Apple", fork: 1)) and second.is_checked(branch("Cream", fork: 2))
  expect stored_text(second) == stored_text(first)

  second.click(branch("Berry", fork: 2))
  expect total(second) == "8 h to go, in 4 steps"
  expect steps(second) == ["Apple", "Berry", "Dough", "Tart"]
}

test "a pick whose fork has moved isn't dropped in silence" {
  (first, second) = (open_tab("/", browser: "first"), open_tab("/"))
  add_prerequisite(first, "Knife skills")
  miss_save(second, of: first)
  second.click("Go by way of Dashi")
  expect second.is_visible(refusal) and total(second) == "62 h to go, in 14 steps"
  expect second.is_checked("Go by way of Chicken stock")
  expect not second.is_checked("Go by way of Dashi")
}

test "a pick goes ahead in a tab that has only missed a tick" {
  (first, second) = (open_tab("/", browser: "first"), open_tab("/"))
  tick_step(first, "Heat control")
  miss_save(second, of: first)
  second.click("Go by way of Dashi")
  expect total(second) == "61 h to go, in 14 steps" and not second.is_visible(refusal)
}

test "a pick that another tab has made already brings no message" {
  (first, second) = (open_tab("/", browser: "first"), open_tab("/"))
  first.click("Go by way of Dashi")
  miss_save(second, of: first)
  second.click("Go by way of Dashi")
  expect total(second) == "64 h to go, in 15 steps" and toast_texts(second).is_empty()
}

// A window catches up as it gets the focus, which a press gives it.
test "a press doesn't land in a fork that has taken its own fork's place meanwhile" {
  tab = open_on_map(tart_map())
  tab.point_at(branch("Berry", fork: 1), 8.0, 8.0)
  tab.pointer_down()
  store_maps(tab, [tart_map(needs: "Cream|Berry")])
  tab.pointer_up()
  expect branches_taken(tab) == ["Cream"]
}

fn lines_in(tab: BrowserTab, name: Str) -> F64 {
  one_line = tab.bounding_box(css(".neighbor .hours", text: "6 h")).height
  (tab.bounding_box(css(".neighbor .skill-link", text: name)).height / one_line).round()
}

test "on a tablet or a phone, a branch can be read and picked" {
  set_time_limit(120s)
  (width, height) = each((768, 1024), (1180, 820), (844, 390), (360, 740))
  tab = open_tab("/")
  tab.resize(width, height)
  tab.press_in("Center Alkaline noodles", "enter")
  expect lines_in(tab, "Hand-pulled noodles") <= 3.0
  expect tab.is_visible("+14 h in all") and tab.texts(css(".needs .hours")) == ["6 h", "14 h"]
  tab.click("Go by way of Hand-pulled noodles")
  expect total(tab) == "76 h to go, in 15 steps"
}

test "on a small laptop's first screen, Dashi is on one line" {
  tab = open_tab("/")
  tab.resize(1120, 600)
  expect tab.bounding_box(css(".neighbor .skill-link", text: "Dashi")).height
    == tab.bounding_box(css(".neighbor .hours", text: "2 h")).height
}

const words = [
  "Pho", "Caramelizing", "HTML/CSS", "Deglaze—reduce", "手打ちうどん",
  "Donaudampfschifffahrtskapitän",
]

// Each word is a branch of the centered skill, with the longest price that there is. Each is also
// the name of a skill that it opens up, twice over with a space between.
fn open_wordy_fork() -> BrowserTab {
  branches = words.map(word => skill(word, 9999.25))
  hub = skill("Hub", 1, "Quick|{words.join("|")}")
  opened = words.map(word => skill("{word} {word}", 1, "Hub"))
  saved = sample("Words", [skill("Quick", 0.5)] + branches + [hub] + opened, known: [], goals: [])
  tab = open_on_map(saved)
  tab.press_in("Center Hub", "enter")
  tab
}

// A row's border and padding take this much of its width.
const row_edges = 24.0

fn expect_apart_within(row: BoundingBox, parts: [BoundingBox]) {
  for at, part in parts {
    expect is_inside(part, row) and not parts[..at].any(other => other.overlaps(part))
  }
}

test "at any width, a word that fits in its row is whole, and all of the row shows" {
  set_time_limit(5m)
  tab = open_wordy_fork()
  tab.resize(3000, 900)
  whole = tab.bounding_boxes(css(".needs .skill-link"))[1..]
  for width in [360, 500, 703, 704, 768, 844, 1000, 1119, 1120, 1180, 1366, 1600, 1920] {
    tab.resize(width, 900)
    for (side, word_count, others) in [
      (".needs", 1.0, [".difference", ".hours", "input"][..]),
      (".opens", 2.0, [".outlook"][..]),
    ] {
      expect not tab.overflows_horizontally(css("{side}, {side} .neighbor, {side} .difference"))
      columns = ([".neighbor", ".skill-link", ".word:last-child"] + others).map(part => {
        boxes = tab.bounding_boxes(css("{side} {part}"))
        List.filled_by(words.size, at => boxes[boxes.size - words.size + at])
      })

      for at, word in whole {
        (row, name, last_word) = (columns[0][at], columns[1][at], columns[2][at])
        expect_apart_within(row, [name] + columns[3..].map(column => column[at]))
        if word.width <= row.width - row_edges {
          expect name.width >= word.width - 0.5 and name.height < (word_count + 0.5) * word.height
          expect last_word.height < 1.5 * word.height
        }
      }
    }
  }
}
