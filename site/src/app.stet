// Streets Planned and Driven: where a garbage truck went, and what it collected.
import icons { Icon }
import widgets/dialog
import widgets/shortcuts { Command }
import widgets/toasts
import widgets/tooltips
import ./desk
import ./focus
import ./replay
import ./rules/notebook { Notebook }
import ./rules/verdicts { Status }
import ./sample/days { DayNumber }
import ./views/help { Help }
import ./views/layers
import ./views/map
import ./views/panel
import ./views/return_list { BrowserPrinter, Printer }
import ./views/timeline
import ./views/unread_notes { UnreadNotes }
import ./views/wording

// Saved notes that can't be read are given up only once the supervisor has said yes.
claim before Notebook.discard(_, _) { dialog.confirm returned true }

with Printer = BrowserPrinter {}

type Action = toggle_replay | back | undo | redo | help

live commands: List<Command<Action>> = [
  Command { id: :toggle_replay, label: "Replay or pause", keys: "p" },
  Command { id: :back, label: "Back to the list", keys: "escape" },
  Command { id: :undo, label: "Undo", keys: "mod+z" },
  Command { id: :redo, label: "Redo", keys: "mod+shift+z" },
  Command { id: :help, label: "How it works", keys: "?" },
]

var shows_help = false

fn run(chosen: Action) {
  match chosen {
    :toggle_replay => timeline.toggle()
    :back => focus.go_back()
    :undo => desk.step_back()
    :redo => desk.step_forward()
    :help => @shows_help = true
  }
}

view Page() {
  var listener = shortcuts.Listener()

  <div
    class="app"
    on.keydown={if @listener.press(event, @commands) is some(chosen) { run(chosen) }}
  >
    <header class="top">
      <h1><Icon name={icons.truck}/>"Streets Planned and Driven"</h1>
      <DayPicker/>
      <UndoButtons/>
      <button
        class="ghost icon"
        aria-label="How it works"
        data-tip="How it works"
        on.click={run(:help)}
      >
        <Icon name={icons.circle_question_mark}/>
      </button>
    </header>
    <UnreadNotes/>
    <main>
      <section class="stage" aria-label="Map">
        <div class="map-bar"><Tally/><layers.Switches/></div>
        <map.TownMap/>
        <timeline.Timeline/>
      </section>
      <panel.Panel/>
    </main>
    if @shows_help {
      <Help on.close={@shows_help = false}><shortcuts.Sheet commands={@commands}/></Help>
    }
    <dialog.ConfirmDialog/>
    <tooltips.Tooltips/>
    <toasts.ToastList/>
  </div>
}

fn open_day(number: DayNumber) {
  replay.stop()
  desk.open(number)
  focus.clear()
}

view DayPicker() {
  <select aria-label="Day" value={desk.day_number} on.change={open_day(value)}>
    for number in 0..days.day_count {
      <option value={number}>{wording.day(number)}</option>
    }
  </select>
}

view UndoButtons() {
  <button
    class="ghost icon"
    aria-label="Undo"
    data-tip="Undo"
    disabled={not desk.can_undo}
    on.click={desk.step_back()}
  >
    <Icon name={icons.undo_2}/>
  </button>
  <button
    class="ghost icon"
    aria-label="Redo"
    data-tip="Redo"
    disabled={not desk.can_redo}
    on.click={desk.step_forward()}
  >
    <Icon name={icons.redo_2}/>
  </button>
}

// The counts double as the map's legend.
view Tally() {
  <ul class="tally" aria-label="Curbs by status">
    for status in Status.all {
      <li data-status={status}>
        <strong>"{desk.review.verdicts.count(it => it.status == status)}"</strong>
        " {status.label}"
      </li>
    }
  </ul>
}
