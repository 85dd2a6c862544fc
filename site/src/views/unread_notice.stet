import browser
import widgets/dialog
import ../unread

pub view UnreadNotice() {
  if unread.texts.is_empty() { return }
  <div class="alert warning unread" role="alert">
    <p>"Something that was saved couldn't be read. Its text is kept until you discard it."</p>
    <button class="small" on.click={download()}>"Download the text"</button>
    <button class="small" on.click={ask_to_discard()}>"Discard it…"</button>
  </div>
}

fn download() {
  Files.download(File([unread.texts.join("\n\n")], "Unreadable maps.txt"))
}

action ask_to_discard() {
  skip if running

  // More may have been damaged by the time of the answer.
  texts = copy unread.texts
  is_sure = await dialog.confirm(
    "Discard the text that couldn't be read?",
    detail: "Undo can't bring it back. The maps in the menu stay as they are.",
    accept: "Discard",
    is_destructive: true,
  )

  if is_sure { unread.discard(texts) }
}
