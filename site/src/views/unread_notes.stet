// The warning that saved notes can't be read, which stays until the supervisor discards them.
import widgets/dialog
import ../desk

pub view UnreadNotes() {
  if not desk.has_unread_notes { return }
  <div class="alert warning unread-notes" role="alert">
    <p>
      <strong>"This page can’t read saved notes. "</strong>
      "Only the days that it can read show theirs, and nothing can be changed until you discard the rest."
    </p>
    <button class="small" on.click={ask_to_discard()}>"Discard what can’t be read"</button>
  </div>
}

action ask_to_discard() {
  skip if running

  // Her yes is for this text alone, and another tab may save something else while she's asked.
  unread = copy desk.unread_text else return
  detail = if desk.readable_days == 0 {
    "No day’s notes can be read, so they’ll all go. This can’t be undone."
  } else {
    "The notes for {desk.readable_days.with_noun("day", "days")} can be read, and will be kept. Any other day’s will go. This can’t be undone."
  }

  question = "Discard the notes that can’t be read?"
  if await dialog.confirm(question, detail: detail, accept: "Discard", is_destructive: true) {
    desk.discard_unread(unread)
  }
}
