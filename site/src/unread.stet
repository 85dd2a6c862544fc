// Saved text that couldn't be read. It's kept with the maps, and each text is also copied to a key
// of its own, out of the way of later damage.
import page
import storage
import ./saved

// Earlier releases left a text under just this key.
const prefix = "library.unread"

var copies = stored_copies()

pub live texts = Set.of(@copies + saved.slot.value.unread).keys()

live other_tabs = storage.watch(prefix, on.outside_change: @copies = stored_copies())

fn keys() -> List<Text> { Storage.keys(:local).filter(key => key.starts_with(prefix)) }

fn stored_copies() -> List<Text> { keys().filter_map(key => Storage.get(:local, key)) }

// This doesn't wait for a save, since more damage may come first. If there's no room for a copy,
// the library still has the text, and this tries again at each change.
task make_copies {
  restart on saved.slot.value

  for text in saved.slot.value.unread {
    if not stored_copies().has(text) { _ = Storage.set(:local, "{prefix}.{page.uuid()}", text) }
  }

  @copies = stored_copies()
}

pub fn discard(discarded: [Text]) {
  saved.slot.change(library => library.discard(discarded))
  for key in keys() {
    if discarded.has(Storage.get(:local, key) else continue) { _ = Storage.set(:local, key, none) }
  }

  @copies = stored_copies()
}
