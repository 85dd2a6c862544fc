// Saved text that couldn't be read. Each has a key of its own, out of the way of later damage.
import page
import storage

// Earlier releases left a text under just this key.
const prefix = "library.unread"

pub var texts = stored_texts()

live other_tabs = storage.watch(prefix, on.outside_change: @texts = stored_texts())

fn keys() -> List<Text> { Storage.keys(:local).filter(key => key.starts_with(prefix)) }

fn stored_texts() -> List<Text> { keys().filter_map(key => Storage.get(:local, key)) }

// If there's no room for a copy, the library still has the text.
pub fn keep(unread: [Text]) {
  for text in unread {
    if not stored_texts().has(text) { _ = Storage.set(:local, "{prefix}.{page.uuid()}", text) }
  }

  @texts = stored_texts()
}

pub fn discard(discarded: [Text]) {
  for key in keys() {
    if discarded.has(Storage.get(:local, key) else continue) { _ = Storage.set(:local, key, none) }
  }

  @texts = stored_texts()
}
