import test_tabs { BrowserTab, open_tab }
import ../reading { map_names, tick_step, total }

with test_tabs

const notice = "Something that was saved couldn't be read. Its text is kept until you discard it."

const toast = `{"id":"t","name":"Toast","graph":{"skills":[{"id":"a","name":"Bread","hours":1},`
  + `{"id":"b","name":"Jam","hours":2,"needs":[{"options":["a"],"chosen":"a"}]}]},`
  + `"goals":[{"skill":"b","color":1}]}`

const woodwork = `{"id":"w", "name":"Woodwork", "graph":{"skills":[`
  + `{"id":"c","name":"Canoe","hours":90,"needs":[{"options":["gone"],"chosen":"gone"}]}]}}`

fn library_text(maps: [Str]) -> Text { `{"maps":[` + maps.join(",") + `]}` }

fn open_with(saved: Str) -> BrowserTab {
  tab = open_tab("/")
  tab.store(:local, "library", saved, is_heard: false)
  tab.reload()
  tab
}

fn downloaded(tab: BrowserTab) -> Text {
  tab.click("Download the text")
  tab.downloads().last()?.text() else panic("the button downloads a file")
}

fn discard(tab: BrowserTab) {
  tab.click("Discard it…")
  tab.click("Discard")
}

test "a sound map opens beside a damaged one, whose text is kept until it's discarded" {
  tab = open_with(library_text([toast, woodwork]))
  expect total(tab) == "3 h to go, in 2 steps" and map_names(tab) == ["Toast"]
  tick_step(tab, "Bread")
  tab.reload()
  expect total(tab) == "2 h to go, in 1 step" and tab.is_visible(notice)
  expect downloaded(tab) == woodwork
  discard(tab)
  expect not tab.is_visible(notice)
  tab.reload()
  expect total(tab) == "2 h to go, in 1 step" and not tab.is_visible(notice)
}

test "the samples stand in if nothing can be read, and the notice outlasts a save" {
  tab = open_with("damaged")
  expect map_names(tab) == ["Cooking", "Coding", "Sewing"] and tab.is_visible(notice)
  tick_step(tab, "Kneading")
  tab.reload()
  expect total(tab) == "59 h to go, in 13 steps" and downloaded(tab) == "damaged"
}
