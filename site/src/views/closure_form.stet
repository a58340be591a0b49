// Where the supervisor notes that a block can't be driven.
import unicode
import ../desk
import ../rules/notes { Closure }

pub view ClosureForm(block: Size) {
  <section class="task" tabindex="-1">
    <h3>"Is this block open?"</h3>
    if desk.noted.closure(block) is some(closure) {
      <p class="recorded">
        "It’s blocked, so the return trip keeps out."
        if not closure.reason.is_empty() { " “{closure.reason}”" }
      </p>
      <div class="row">
        <button on.click={desk.change(notes => notes.reopen(block))}>"Reopen block"</button>
      </div>
    } else {
      <NewClosure block={block}/>
    }
  </section>
}

view NewClosure(block: Size) {
  var reason: Text = desk.day.obstacles.first_where(it => it.block == block)?.reason else ""

  fn close() {
    closure = Closure { block, reason: unicode.trim(@reason) }
    desk.change(notes => notes.close(closure))
  }

  <form class="one-line" on.submit={close()}>
    <input
      aria-label="What’s in the way"
      placeholder="What’s in the way"
      maxlength="120"
      value={edit @reason}
    />
    <button>"Mark blocked"</button>
  </form>
}
