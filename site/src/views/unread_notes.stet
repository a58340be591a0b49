// The warning that saved notes can't be read, which stays until the supervisor discards them.
import ../desk

pub view UnreadNotes() {
  if not desk.has_unread_notes { return }
  <div class="alert warning unread-notes" role="alert">
    <p>
      <strong>"This page can’t read saved notes. "</strong>
      "Only the days that it can read show theirs, and nothing can be changed until you discard the rest."
    </p>
    <button class="small" on.click={desk.ask_to_discard()}>"Discard what can’t be read"</button>
  </div>
}
