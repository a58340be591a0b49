// Where the supervisor notes the blocks that can't be driven, and opens them again.
import text_search
import unicode
import widgets/combobox
import ../desk
import ../rules/notes { Closure }
import ./wording

pub view ClosureForm(block: Size) {
  <section class="task" tabindex="-1">
    <h3>"Is this block open?"</h3>
    if desk.notes.closure(block) is some(closure) {
      <p class="recorded">
        "It’s blocked, so the return trip keeps out."
        if not closure.reason.is_empty() { " “{closure.reason}”" }
      </p>
      <div class="row">
        <button on.click={desk.change(notes => notes.reopen_block(block))}>"Reopen block"</button>
      </div>
    } else {
      <NewClosure block={block}/>
    }
  </section>
}

view NewClosure(block: Size) {
  var reason: Text = desk.day.obstacles.first_where(it => it.block == block)?.reason else ""

  fn close() {
    closure = Closure { block, reason: unicode.trim(@reason) }
    desk.change(notes => notes.close_block(closure))
  }

  <form class="one-line" on.submit={close()}>
    <input
      aria-label="What’s in the way"
      placeholder="What’s in the way"
      maxlength="120"
      value={edit @reason}
    />
    <button>"Mark blocked"</button>
  </form>
}

pub view Closures() {
  <section class="task" class.none-blocked={desk.closures.is_empty()} tabindex="-1">
    <h3>"Blocked streets"</h3>
    <ul class="list closures">
      for closure in desk.closures key closure.block {
        name = wording.block(desk.town.blocks[closure.block])
        <li>
          <div class="recorded">{name}<small>{closure.reason}</small></div>
          <button
            class="small"
            aria-label="Reopen {name}"
            on.click={desk.change(notes => notes.reopen_block(closure.block))}
          >
            "Reopen"
          </button>
        </li>
      }
    </ul>
    <BlockChooser/>
  </section>
}

view BlockChooser() {
  var typed = ""
  live matches = desk.town.curbs().filter(curb => curb.is_forward and can_close(curb.block, @typed))

  fn close(block: Size) {
    desk.change(notes => notes.close_block(Closure { block, reason: "" }))
    @typed = ""
  }

  <div class="block-chooser">
    <combobox.Combobox
      aria-label="Block to close"
      placeholder="Type a street to close one of its blocks"
      text={@typed}
      options={@matches}
      no_options="No open block has that name."
      on.input={@typed = value}
      on.pick={close(value.block)}
    >
      view row(curb) { {wording.block(desk.town.blocks[curb.block])} }
    </combobox.Combobox>
  </div>
}

fn can_close(block: Size, typed: Str) -> Bool {
  block != desk.town.depot.block
    and desk.notes.closure(block) is none
    and text_search.contains(wording.block(desk.town.blocks[block]), unicode.trim(typed))
}
