// A call's state, and what the supervisor can do about it.
import unicode
import ../desk
import ../rules/calls { Decision }
import ../rules/town { Address }
import ./call_changes
import ./reasons

pub view DecisionForm(address: Address) {
  live decision = desk.notes.decisions.get(address)

  <div class="decision" tabindex="-1">
    if @decision is none | some(:promised) and desk.review.is_out_of_reach(address.curb) {
      <p class="out-of-reach">
        <span class="badge warning">"Out of reach"</span>
        " {reasons.out_of_reach(address.curb)}"
      </p>
    }
    if @decision is some(decision) {
      <Decided address={address} decision={decision}/>
    } else {
      <Open address={address}/>
    }
  </div>
}

view Decided(address: Address, decision: Decision) {
  live name = desk.town.name(address)

  fn reopen() { call_changes.reopen(address, decision) }

  match decision {
    :closed(note) => {
      <span class="status">"Closed"</span>
      <button class="small" aria-label="Reopen the call from {@name}" on.click={reopen()}>
        "Reopen"
      </button>
      if not note.is_empty() { <p class="recorded">"“{note}”"</p> }
    }
    :promised => {
      <span class="status primary">"Promised"</span>
      <button class="small" aria-label="Take back the promise to {@name}" on.click={reopen()}>
        "Take back"
      </button>
    }
  }
}

view Open(address: Address) {
  var is_closing = false
  var note = ""
  live name = desk.town.name(address)

  <span class="status warning">"Open"</span>
  <button
    class="small"
    aria-label="Promise a return to {@name}"
    data-tip="Promise that the truck will come back for this bin"
    on.click={call_changes.decide(address, :promised)}
  >
    "Promise"
  </button>
  <button
    class="small"
    aria-label="Close the call from {@name}"
    aria-expanded={@is_closing}
    on.click={@is_closing = not @is_closing}
  >
    "Close…"
  </button>
  <button
    class="small"
    aria-label="Emptied after all at {@name}"
    on.click={call_changes.close_as_emptied(address)}
  >
    "Emptied after all"
  </button>
  if not desk.day.calls.any(it => it.address == address) {
    <button
      class="small"
      aria-label="Delete the call from {@name}"
      on.click={call_changes.delete(address)}
    >
      "Delete"
    </button>
  }
  if @is_closing {
    <form class="one-line" on.submit={call_changes.decide(address, :closed(unicode.trim(@note)))}>
      <input aria-label="Closing note" placeholder="Note (optional)" autofocus value={edit @note}/>
      <button>"Close call"</button>
    </form>
  }
}
