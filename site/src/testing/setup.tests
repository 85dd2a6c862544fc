// How a page test opens a tab, and gives it maps of its own.
import json
import test_tabs { BrowserTab, open_blank_tab, open_tab, wait }
import ../rules/library { Library }
import ../rules/skill_map { SkillMap }

const library_key = "library"

// A test's clock starts on Monday 1 March 2027, at 09:00 UTC.
pub fn open_on_wednesday() -> BrowserTab {
  tab = open_blank_tab()
  wait(48h)
  tab.visit("/")
  tab
}

// The page loads again, since the map's first zoom depends on the window.
pub fn open_in_window(width: Int, height: Int) -> BrowserTab {
  tab = open_tab("/")
  tab.resize(width, height)
  tab.reload()
  tab
}

pub fn open_on_map(map: SkillMap, browser: Str = "tab") -> BrowserTab {
  tab = open_tab("/", browser: browser)
  store_maps(tab, [map])
  tab
}

// The page finds this text as it loads.
pub fn open_on_text(saved: Str) -> BrowserTab {
  tab = open_tab("/")
  store_text(tab, saved, is_heard: false)
  tab.reload()
  tab
}

// Saves as another tab would. A tab that's asleep doesn't hear of that.
pub fn store_text(tab: BrowserTab, saved: Str, is_heard: Bool = true) {
  tab.store(:local, library_key, saved, is_heard: is_heard)
}

pub fn store_maps(tab: BrowserTab, maps: [SkillMap], is_heard: Bool = true) {
  store_text(tab, json.encode(Library(maps)), is_heard: is_heard)
}

// Gives a tab what one in another browser has saved, without its hearing of that.
pub fn miss_save(tab: BrowserTab, of: BrowserTab) {
  store_text(tab, stored_text(of), is_heard: false)
}

pub fn stored_text(tab: BrowserTab) -> Text {
  tab.stored(:local, library_key) else panic("the tab has saved")
}
