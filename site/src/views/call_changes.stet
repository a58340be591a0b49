// Every change that the supervisor can make to a call, and what she's told about it.
import unicode
import widgets/toasts
import ../desk
import ../rules/calls { Call, Decision }
import ../rules/notes { Notes }
import ../rules/town { Address }
import ./reasons
import ./wording

// Returns false if the home already has a call, or the notes can't be changed.
pub fn log(address: Address, name: Str, words: Str) -> ignorable Bool {
  call = Call { address, name: unicode.trim(name), words: unicode.trim(words) }
  desk.change(notes => notes.log_call(desk.day.calls, call))
}

pub fn delete(address: Address) { change_listed_call(notes => notes.delete_call(address)) }

pub fn decide(address: Address, decision: Decision) {
  change_listed_call(notes => notes.decide_call(desk.day.calls, address, decision))
}

pub fn reopen(address: Address, decision: Decision) {
  change_listed_call(notes => notes.reopen_call(address, decision))
}

pub fn close_as_emptied(address: Address) {
  // The verdict is read inside the change, which first catches up with what other tabs have saved.
  is_closed = change_listed_call(notes => {
    notes.close_call_as_emptied(desk.town, desk.day.calls, address, desk.verdict_at(address))
  })

  verdict = desk.verdict_at(address)
  if is_closed and verdict.status.needs_service {
    toasts.show(
      "The call from {desk.town.name(address)} is closed, but its curb stays on the return list. {reasons.still_owed(verdict)}",
      kind: :warning,
      duration: 12s,
    )
  }
}

// The page offers only what a call's state allows, so if nothing changes, this tab was out of date.
fn change_listed_call(make_change: fn(edit Notes)) -> ignorable Bool {
  is_changed = desk.change(make_change)
  if not is_changed and not desk.has_unread_notes { toasts.show(wording.refused_for_other_tab) }
  is_changed
}
