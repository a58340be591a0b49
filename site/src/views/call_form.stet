// Where the supervisor logs a call.
import widgets/combobox
import ../desk
import ../rules/calls { find_address, suggestions }
import ../rules/town { Address }
import ./call_changes

// The combobox draws every option, and one letter can match most of the town.
const most_suggestions = 100

// The home whose call was entered. The call isn't new if the home already had one.
pub data Entry { address: Address, is_new: Bool }

pub view CallForm(on.enter: Entry) {
  var typed = ""
  var name = ""
  var words = ""
  var refusal: Text? = none

  // A whole address needs no list, which would only cover the fields below it.
  live offered = if find_address(desk.town, @typed) is none {
    suggestions(desk.town, @typed)
  } else {
    []
  }

  fn set_typed(text: Str) { (@typed, @refusal) = (text, none) }

  fn submit() {
    address = find_address(desk.town, @typed) else {
      @refusal = why_refused(@typed)
      return
    }

    is_new = call_changes.log(address, @name, @words)
    if desk.call_number(address) is none { return }
    (@typed, @name, @words) = ("", "", "")
    on.enter(Entry { address, is_new })
  }

  <form class="call-form" aria-label="Log a call" on.submit={submit()}>
    if @refusal is some(refusal) { <p class="alert danger" role="alert">{refusal}</p> }
    <div class="address">
      <combobox.Combobox
        aria-label="Caller’s address"
        aria-invalid={@refusal is not none}
        placeholder="Caller’s address"
        text={@typed}
        options={@offered[..min(@offered.size, most_suggestions)]}
        no_options=""
        on.input={set_typed(value)}
        on.pick={set_typed(desk.town.name(value))}
      >
        view row(address) { {desk.town.name(address)} }
      </combobox.Combobox>
    </div>
    <CallerFields name={edit @name} words={edit @words}/>
  </form>
}

fn why_refused(typed: Str) -> Text {
  if typed.is_blank() { return "Type the caller’s address first." }
  "Wrenfield has no home at “{typed.trim()}”. An address is a house number and a street."
}

// The same for a home that she has chosen from its curb's panel.
pub view HomeCallForm(address: Address, on.done) {
  var name = ""
  var words = ""

  fn submit() {
    call_changes.log(address, @name, @words)
    if desk.call_number(address) is not none { on.done() }
  }

  <form class="call-form" aria-label="Call from {desk.town.name(address)}" on.submit={submit()}>
    <CallerFields name={edit @name} words={edit @words} has_focus/>
  </form>
}

view CallerFields(edit name: Text, edit words: Text, has_focus: Bool = false) {
  <input
    aria-label="Caller’s name"
    placeholder="Name (optional)"
    autofocus={has_focus}
    value={edit @name}
  />
  <div class="one-line">
    <input aria-label="What they said" placeholder="What they said (optional)" value={edit @words}/>
    <button>"Log call"</button>
  </div>
}
