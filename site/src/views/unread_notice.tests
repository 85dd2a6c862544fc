import test_tabs { BrowserTab, open_tab }
import ../rules/fixtures { library_text, toast_text }
import ../testing/clicking { log_practice, set_pace, tick_step }
import ../testing/reading { map_names, steps, total, unread_text }
import ../testing/setup { open_on_text, store_text, stored_text }

with test_tabs

const notice = "Something that was saved couldn't be read. Its text is kept until you discard it."

const woodwork = `{"id":"w", "name":"Woodwork", "graph":{"skills":[`
  + `{"id":"c","name":"Canoe","hours":90,"needs":[{"options":["gone"],"chosen":"gone"}]}]}}`

fn discard(tab: BrowserTab) {
  tab.click("Discard it…")
  tab.click("Discard")
}

test "a sound map opens beside a damaged one, whose text is kept until it's discarded" {
  tab = open_on_text(library_text([toast_text(), woodwork]))
  expect total(tab) == "3 h to go, in 2 steps" and map_names(tab) == ["Toast"]
  tick_step(tab, "Bread")
  tab.reload()
  expect total(tab) == "2 h to go, in 1 step" and tab.is_visible(notice)
  expect unread_text(tab) == woodwork
  discard(tab)
  expect not tab.is_visible(notice)
  tab.reload()
  expect total(tab) == "2 h to go, in 1 step" and not tab.is_visible(notice)
}

test "the samples stand in if nothing can be read, and the notice outlasts a save" {
  tab = open_on_text("damaged")
  expect map_names(tab) == ["Cooking", "Coding", "Sewing"] and tab.is_visible(notice)
  tick_step(tab, "Kneading")
  tab.reload()
  expect total(tab) == "59 h to go, in 13 steps" and unread_text(tab) == "damaged"
}

test "a saved map with a misspelled field is damaged, and its text is kept" {
  set_time_limit(120s)
  field = each("practice", "known", "goals", "note")
  tab = open_tab("/")
  log_practice(tab, "Kneading", "1")
  log_practice(tab, "Heat control", "2")
  expect total(tab) == "59 h to go, in 14 steps"

  saved = stored_text(tab)
  (before, after) = saved.cut_text("\"{field}\"")
  damaged = "{before}\"{field[..2]}{field[3..]}\"{after else panic("Cooking has that field")}"
  cooking = damaged[`{"maps":[`.size..].cut_text(`,{"id":"coding"`).0
  store_text(tab, damaged, is_heard: false)
  for _ in 0..2 {
    tab.reload()
    expect map_names(tab) == ["Coding", "Sewing"] and tab.is_visible(notice)
    expect unread_text(tab) == cooking and cooking.count(`"date"`) == 2
    tick_step(tab, steps(tab)[0])
  }
}

test "an unknown field beside the maps keeps all of the text, and the maps still open" {
  saved = library_text([toast_text()]).replace(`"maps"`, `"version":2,"maps"`)
  tab = open_on_text(saved)
  expect map_names(tab) == ["Toast"] and tab.is_visible(notice)
  tick_step(tab, "Bread")
  tab.reload()
  expect total(tab) == "2 h to go, in 1 step" and unread_text(tab) == saved
  expect tab.downloads()[0].name == "Unreadable maps.txt"
}

// The first few break a rule of maps, and the rest aren't even JSON.
const damages = [
  (`"options":["a"],"chosen":"a"`, `"options":["b"],"chosen":"b"`),
  (`"hours":2`, `"hours":0`),
  (`"graph"`, `"grape"`),
  (`"Bread"`, `"Bread`),
  (`"color":1}]}`, `"col`),
  (`"goals"`, `]}"goals"`),
]

test "however a map is damaged, and wherever it stands, the others open and its text is kept" {
  set_time_limit(5m)
  (part, replacement) = each(damages)
  damaged = toast_text(id: "d").replace(part, replacement)
  var maps: List<Text> = [toast_text(), toast_text(id: "u", name: "Tea")]
  maps.insert(each(0..=2), damaged)
  tab = open_on_text(library_text(maps))
  tick_step(tab, "Bread")
  tab.reload()
  expect map_names(tab) == ["Toast", "Tea"] and total(tab) == "2 h to go, in 1 step"
  expect unread_text(tab).contains(damaged)
}

type Event = save | undo | reload | damage | unheard_damage | full_storage | say_no

test "whatever happens short of a yes, all the text that couldn't be read is still offered" {
  set_time_limit(5m)
  tab = open_on_text(library_text([toast_text(), woodwork]))

  // An earlier release put unreadable text here.
  tab.store(:local, "library.unread", "set aside long ago")
  var kept: List<Text> = [woodwork, "set aside long ago"]
  for turn in 0..2 {
    event = each(Event.all)
    match event {
      :save => set_pace(tab, 5 + turn)
      :undo => {
        set_pace(tab, 7)
        tab.click("Undo")
      }
      :reload => tab.reload()
      :damage | :unheard_damage => {
        kept.push("damage {turn}")
        store_text(tab, "damage {turn}", is_heard: event is :damage)
        if event is :unheard_damage { set_pace(tab, 5 + turn) }
      }
      :full_storage => {
        tab.set_storage_full(true)
        set_pace(tab, 5 + turn)
        tab.set_storage_full(false)
      }
      :say_no => {
        tab.click("Discard it…")
        tab.click("Cancel")
      }
    }
  }

  tab.reload()
  text = unread_text(tab)
  expect kept.all(it => text.count(it) == 1)
}

test "text that there was no room to copy outlasts the next save, and damage after that" {
  tab = open_tab("/")
  tab.set_storage_full(true)
  store_text(tab, library_text([toast_text(), woodwork]))
  tab.set_storage_full(false)
  tick_step(tab, "Bread")
  store_text(tab, "damaged")
  tab.reload()
  expect unread_text(tab).contains(woodwork)
}

test "a discard reaches every tab, and Undo doesn't take it back" {
  first = open_on_text(library_text([toast_text(), woodwork]))
  first.store(:local, "library.unread", "set aside long ago")
  second = open_tab("/")
  expect second.is_visible(notice)
  tick_step(first, "Bread")
  discard(first)
  first.click("Undo")
  for tab in [first, second] {
    expect total(tab) == "3 h to go, in 2 steps" and not tab.is_visible(notice)
  }
}

test "a yes discards only the text that was asked about" {
  tab = open_on_text("damaged")
  tab.click("Discard it…")
  store_text(tab, library_text([toast_text(), woodwork]), is_heard: each(true, false))
  tab.click("Discard")
  expect unread_text(tab) == woodwork and map_names(tab) == ["Toast"]
}
