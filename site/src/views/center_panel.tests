import test_tabs { BrowserTab, css, open_tab }
import ../rules/fixtures { wordy_map }
import ../testing/reading { centered, total }
import ../testing/setup { open_in_window, store_maps }

with test_tabs

test "centering a skill shows what it needs and what it opens up" {
  tab = open_tab("/")
  tab.click("Center Bread dough")
  expect tab.texts(css(".all-of .skill-link")) == ["Kneading"]
  expect tab.texts(css(".any-of .skill-link")) == ["Instant yeast", "Sourdough starter"]
  expect tab.texts(css(".needs .hours")) == ["3 h", "1.5 h", "10 h"]
  expect tab.texts(css(".difference")) == ["+8.5 h if planned"]
  expect tab.texts(css(".opens .skill-link")) == ["Stretching a base", "Shaping and scoring"]
  expect tab.texts(css(".effort")) == ["5 h, or 9.5 h with the 2 steps before it"]
  tab.click(css(".needs .skill-link", text: "Kneading"))
  expect centered(tab) == "Kneading" and tab.texts(css(".standing")) == ["Within reach"]
}

test "goals are made and dropped, and a dropped one stays centered" {
  tab = open_tab("/")
  tab.click("Center Ramen from scratch")
  tab.click("Drop goal")
  expect centered(tab) == "Ramen from scratch" and total(tab) == "37 h to go, in 9 steps"
  tab.click("Center Neapolitan pizza")
  tab.click("Make it a goal")
  expect total(tab) == "52.5 h to go, in 13 steps"
}

test "the page starts at the plan's next fork, and stays there once that's known" {
  tab = open_tab("/")
  tab.click("I know this")
  expect centered(tab) == "Ramen broth" and tab.texts(css(".standing")) == ["Known"]
}

// The card's border and its round corners hide what's this near to its edge.
const rim = 8.0

fn expect_whole_buttons(tab: BrowserTab) {
  card = tab.bounding_box(css("#center article"))
  buttons = tab.bounding_boxes(css("#center article button"))
  expect buttons.size == 4 and card.y + card.height <= tab.bounding_box(css(".app")).height
  for button in buttons {
    expect card.x + rim < button.x and button.x + button.width < card.x + card.width - rim
    expect card.y + rim < button.y and button.y + button.height < card.y + card.height - rim
  }

  for place in 1..=3 {
    expect not tab.overflows_horizontally(css("#center footer button:nth-child({place})"))
  }
}

test "on a laptop, a known skill's card shows its buttons whole" {
  tab = open_in_window(1366, 768)
  tab.click("Center Ragù")
  tab.click("I know this")
  expect tab.is_visible("Mark as not known") and tab.is_visible("Make it a goal")
  expect_whole_buttons(tab)
}

// A browser's own bars leave about 620 of a laptop's 768 pixels.
test "on a laptop, however much a card says, its buttons are whole in every state" {
  set_time_limit(120s)
  tab = open_in_window(1366, each(768, 620))
  if each(false, true) { store_maps(tab, [wordy_map()]) }
  for button in ["first", "last", "first", "last"] {
    expect_whole_buttons(tab)
    tab.click(css("#center footer button:{button}-child"))
  }
}
