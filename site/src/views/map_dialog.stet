import ../session

// The state of a dialog that changes the open map. It's open for as long as it has a subject.
pub helper map_dialog<T: Copy + Owned>() {
  pub var subject: T? = none

  pub fn open(take opened: T) { @subject = opened }

  pub fn close() { @subject = none }

  // If another tab deletes the open map, what's typed mustn't land in the one that takes its place.
  task close_with_map {
    restart on session.map.id

    close()
  }
}
