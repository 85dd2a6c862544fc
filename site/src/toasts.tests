// Where the toasts show, which style.css decides.
import test_tabs { BrowserTab, css, wait }
import ./rules/fixtures { wordy_map }
import ./testing/clicking { click_all, tick_step }
import ./testing/reading { centered, steps }
import ./testing/setup { open_in_window, store_maps }

with test_tabs

fn expect_toasts_clear_of(tab: BrowserTab, selector: Str) {
  expect tab.count(css(".toast")) > 0
  toasts = tab.bounding_box(css(".toasts"))
  for box in tab.bounding_boxes(css(selector)) { expect not toasts.overlaps(box) }
}

test "on a laptop, all three of Ramen's needs can be pressed while a toast shows" {
  tab = open_in_window(1366, 768)
  click_all(tab, ["Center Ragù", "I know this", "Center Ramen from scratch"])
  wait(1s)
  expect tab.count(css(".needs .neighbor")) == 3
  expect_toasts_clear_of(tab, ".needs")
  tab.click(css(".needs .skill-link", text: "Alkaline noodles"))
  expect centered(tab) == "Alkaline noodles" and tab.has_text(css(".toast"), "15 h")
}

test "on a laptop, no pile of long toasts reaches the lower panel, the plan or the top's buttons" {
  set_time_limit(120s)
  tab = open_in_window(1366, each(768, 620))
  store_maps(tab, [wordy_map()])
  tab.store(:local, "library.unread", "damaged")
  for count in 1..=3 {
    tick_step(tab, steps(tab)[7])
    wait(1s)
    expect tab.count(css(".toast")) == count
    expect_toasts_clear_of(tab, "#center, aside, .app > header button")
  }
}
