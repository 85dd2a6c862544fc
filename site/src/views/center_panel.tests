import test_tabs { BrowserTab, css, open_tab, wait }
import ../rules/hours { Hours }
import ../rules/skill_map { SkillMap }
import ../samples/coding { coding }
import ../samples/cooking { cooking }
import ../samples/sample as samples
import ../samples/sewing { sewing }
import ../testing/clicking { click_all, tick_step }
import ../testing/reading { centered, steps, total }
import ../testing/setup { open_in_window, store_maps }

with test_tabs

test "centering a skill shows what it needs and what it opens up" {
  tab = open_tab("/")
  tab.click("Center Bread dough")
  expect tab.texts(css(".all-of .skill-link")) == ["Kneading"]
  expect tab.texts(css(".any-of .skill-link")) == ["Instant yeast", "Sourdough starter"]
  expect tab.texts(css(".needs .hours")) == ["3 h", "1.5 h", "10 h"]
  expect tab.texts(css(".difference")) == ["+8.5 h if planned"]
  expect tab.texts(css(".opens .skill-link")) == ["Stretching a base", "Shaping and scoring"]
  expect tab.texts(css(".effort")) == ["5 h, or 9.5 h with the 2 steps before it"]
  tab.click(css(".needs .skill-link", text: "Kneading"))
  expect centered(tab) == "Kneading" and tab.texts(css(".standing")) == ["Within reach"]
}

test "what a skill is said to bring within reach does come within reach" {
  tab = open_tab("/")
  tab.click("Center Chicken stock")
  expect tab.texts(css(".opens .skill-link")) == ["Ramen broth", "Braising"]
  expect tab.texts(css(".outlook")) == ["Comes within reach", "Needs 1 more"]
  tab.click("I know this")
  expect tab.texts(css(".outlook")) == ["Within reach", "Needs 1 more"]
}

test "a quick branch makes the plan longer if the slow one is needed anyway" {
  tab = open_tab("/")
  tab.click("Center Ramen broth")
  expect tab.texts(css(".difference")) == ["+2 h in all"]
  tab.click("Go by way of Dashi")
  expect total(tab) == "64 h to go, in 15 steps" and tab.is_checked("Go by way of Dashi")
  expect tab.texts(css(".difference")) == ["−2 h in all"]
  expect not tab.texts(css(".step.shared .skill-link")).has("Chicken stock")
}

test "knowing the other branch meets a fork, and unmarking it brings the choice back" {
  tab = open_tab("/")
  tab.click("Center Alkaline noodles")
  tab.click("Go by way of Hand-pulled noodles")
  before = steps(tab)
  tab.click("Center Rolled pasta")
  tab.click("I know this")
  expect before.filter(step => not steps(tab).has(step))
    == ["Kneading", "Hand-pulled noodles", "Rolled pasta"]
  tab.click("Center Alkaline noodles")
  expect not tab.is_visible("Go by way of Hand-pulled noodles")
  tab.click("Center Rolled pasta")
  tab.click("Mark as not known")
  expect steps(tab) == before
}

test "goals are made and dropped, and a dropped one stays centered" {
  tab = open_tab("/")
  tab.click("Center Ramen from scratch")
  tab.click("Drop goal")
  expect centered(tab) == "Ramen from scratch" and total(tab) == "37 h to go, in 9 steps"
  tab.click("Center Neapolitan pizza")
  tab.click("Make it a goal")
  expect total(tab) == "52.5 h to go, in 13 steps"
}

test "the page starts at the plan's next fork, and stays there once that's known" {
  tab = open_tab("/")
  tab.click("I know this")
  expect centered(tab) == "Ramen broth" and tab.texts(css(".standing")) == ["Known"]
}

test "a skill that's on no route doesn't promise to shorten the total" {
  tab = open_tab("/")
  tab.click("Center Bread dough")
  tab.click("Go by way of Sourdough starter")
  expect total(tab) == "62 h to go, in 14 steps"
  expect tab.texts(css(".difference")) == ["−8.5 h if planned"]
}

fn hours_to_go(tab: BrowserTab) -> Hours {
  Hours.read(total(tab).cut(' ').0) else panic("the total starts with its hours")
}

test "on every sample skill with an unmet fork, switching does to the total just what it says" {
  set_time_limit(120s)
  sample = each(cooking(), coding(), sewing())
  forked = each(
    sample.graph.skills.filter(skill => skill.forks().any(fork => not fork.is_met(sample.known)))
  )
  tab = open_tab("/")
  click_all(tab, [
    "Maps: Cooking",
    css("[role=menuitemradio]", text: sample.name),
    "Center {forked.name}",
  ])

  promise = tab.texts(css(".difference"))[0]
  if promise.ends_with(" if planned") {
    expect not steps(tab).has(forked.name)
    tab.click("Make it a goal")
  }

  before = hours_to_go(tab)
  tab.click("Go by way of {tab.texts(css(".neighbor:has(.difference) .skill-link"))[0]}")
  extra = hours_to_go(tab) - before
  sign = if extra > 0 { "+" } else { "−" }
  expect promise.starts_with(if extra == 0 { "Same " } else { "{sign}{show_hours(extra.abs())} " })
}

// The card's border and its round corners hide what's this near to its edge.
const rim = 8.0

fn expect_whole_buttons(tab: BrowserTab) {
  card = tab.bounding_box(css("#center article"))
  buttons = tab.bounding_boxes(css("#center article button"))
  expect buttons.size == 4 and card.y + card.height <= tab.bounding_box(css(".app")).height
  for button in buttons {
    expect card.x + rim < button.x and button.x + button.width < card.x + card.width - rim
    expect card.y + rim < button.y and button.y + button.height < card.y + card.height - rim
  }

  for place in 1..=3 {
    expect not tab.overflows_horizontally(css("#center footer button:nth-child({place})"))
  }
}

fn expect_toasts_clear_of(tab: BrowserTab, selector: Str) {
  expect tab.count(css(".toast")) > 0
  toasts = tab.bounding_box(css(".toasts"))
  for box in tab.bounding_boxes(css(selector)) { expect not toasts.overlaps(box) }
}

test "on a laptop, a known skill's card shows its buttons whole" {
  tab = open_in_window(1366, 768)
  tab.click("Center Ragù")
  tab.click("I know this")
  expect tab.is_visible("Mark as not known") and tab.is_visible("Make it a goal")
  expect_whole_buttons(tab)
}

test "on a laptop, all three of Ramen's needs can be pressed while a toast shows" {
  tab = open_in_window(1366, 768)
  click_all(tab, ["Center Ragù", "I know this", "Center Ramen from scratch"])
  wait(1s)
  expect tab.count(css(".needs .neighbor")) == 3
  expect_toasts_clear_of(tab, ".needs")
  tab.click(css(".needs .skill-link", text: "Alkaline noodles"))
  expect centered(tab) == "Alkaline noodles" and tab.has_text(css(".toast"), "15 h")
}

// Each of its skills needs the one before, and has too much to say.
fn wordy_map() -> SkillMap {
  words = " and so on".repeat(8)
  skills = List.filled_by(30, at => {
    samples.skill(
      "s{at}",
      "Step {at}{words}",
      1,
      if at == 0 { "" } else { "s{at - 1}" },
      words.repeat(4),
    )
  })

  samples.sample("Wordy", skills, known: [], goals: ["s29"])
}

// A browser's own bars leave about 620 of a laptop's 768 pixels.
test "on a laptop, however much a card says, its buttons are whole in every state" {
  set_time_limit(120s)
  tab = open_in_window(1366, each(768, 620))
  if each(false, true) { store_maps(tab, [wordy_map()]) }
  for button in ["first", "last", "first", "last"] {
    expect_whole_buttons(tab)
    tab.click(css("#center footer button:{button}-child"))
  }
}

test "on a laptop, no pile of long toasts reaches the lower panel, the plan or the top's buttons" {
  set_time_limit(120s)
  tab = open_in_window(1366, each(768, 620))
  store_maps(tab, [wordy_map()])
  tab.store(:local, "library.unread", "damaged")
  for count in 1..=3 {
    tick_step(tab, steps(tab)[7])
    wait(1s)
    expect tab.count(css(".toast")) == count
    expect_toasts_clear_of(tab, "#center, aside, .app > header button")
  }
}

test "a long name stops short of its step's hours" {
  tab = open_in_window(1366, 768)
  store_maps(tab, [wordy_map()])
  name = tab.bounding_box(css(".step:first-child .skill-link"))
  expect name.x + name.width <= tab.bounding_box(css(".step:first-child .hours")).x
}

test "a long name wraps in every list that has it" {
  tab = open_in_window(1366, 768)
  store_maps(tab, [wordy_map()])
  for button in [css(".needs .skill-link"), "Within reach (1)", "Weeks"] {
    tab.click(button)
    for list in ["aside", ".needs", ".opens"] { expect not tab.overflows_horizontally(css(list)) }
  }
}
