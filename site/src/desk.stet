// The supervisor's desk: the day that's open, her notes on it, and the review that they give.
import storage
import extra/undo
import widgets/toasts
import ./rules/errands { Errand }
import ./rules/homes { Answer }
import ./rules/notebook { Notebook, from_text, to_text }
import ./rules/notes { Notes }
import ./rules/review
import ./rules/roads { Roads }
import ./rules/stretches { Stretch }
import ./rules/town { Address, Curb }
import ./rules/verdicts { Verdict }
import ./sample/days { DayNumber }
import ./sample/wrenfield
import ./views/wording

// If another tab writes in the notebook, Undo here would erase its work.
live notebook = storage.slot(
  "notebook",
  Notebook(),
  from_text: read_notebook,
  to_text: to_text,
  on.outside_change: @history.clear(),
)

var history = undo.History<Notes>.new()

fn read_notebook(saved: Str) -> Notebook? { from_text(saved) }

// Each tab has its own day open, which lasts through a reload.
live open_day = storage.slot<DayNumber>("day", 0, area: :session)

pub live town = wrenfield.town()
live open_roads = Roads(@town)
pub live route = wrenfield.route(@open_roads)

pub live day_number = @open_day.value
pub live day = days.make(@town, @route.stops, @day_number)
pub live notes = @notebook.value.days.get(@day_number) else Notes {}
pub live review = review.review(@open_roads, @route.stops, @day.shift, @notes)
pub live stretches = stretches.of(@review.track, @review.lifts)

pub live doubtful_stretches = @stretches.filter(it => it.is_doubtful(@town, @notes.pins))

pub live unsettled = @review.verdicts.filter(it => it.is_unsettled())

pub live calls = @notes.all_calls(@town, @day.calls)
pub live open_calls = @calls.count(it => not @notes.decisions.has(it.address))

// Saved notes could name a block that the town doesn't have.
pub live closures = @notes.closures.filter(it => it.block < @town.blocks.size)

// The saved text, if it can't all be read, and how many days' notes can be.
pub live unread_text = @notebook.value.unread
pub live has_unread_notes = @unread_text is not none
pub live readable_days = @notebook.value.days.size

pub live can_undo = @history.can_undo()
pub live can_redo = @history.can_redo()

pub fn stretch_that_may_explain(verdict: Verdict) -> Stretch? {
  stretches.that_may_explain(@town, @doubtful_stretches, verdict)
}

// The route takes in every home, so every home's curb has a verdict.
pub fn verdict_at(address: Address) -> Verdict {
  @review.verdict(address.curb) else panic("every curb that has homes is planned")
}

pub fn answer(address: Address) -> Answer {
  verdict = verdict_at(address)
  is_in_doubt = stretch_that_may_explain(verdict) is not none
  homes.answers(@town, verdict, @review.lifts, is_in_doubt)[address.home]
}

// The work at a curb that's on the return list.
pub fn errand_at(curb: Curb) -> Errand { @review.errand(curb) else panic("it's on the list") }

// The number of the call from a home, if it has one.
pub fn call_number(address: Address) -> Int? {
  1 + try @calls.find_where(it => it.address == address)
}

pub fn open(number: DayNumber) {
  @open_day.set(number)
  @history.clear()
}

// Changes the open day's notes, as one step that can be undone. Returns whether they changed.
pub fn change(make_change: fn(edit Notes)) -> ignorable Bool {
  var next = notes_to_change() else return false
  make_change(edit next)
  is_changed = next != @notes
  if is_changed { @history.record(@notes) }
  save(next)
  is_changed
}

pub fn step_back() {
  var next = notes_to_change() else return
  if @history.undo(edit next) { save(next) }
}

pub fn step_forward() {
  var next = notes_to_change() else return
  if @history.redo(edit next) { save(next) }
}

// It's none, and she's told, while there are saved notes that can't be read.
fn notes_to_change() -> Notes? {
  // A tab that was frozen hasn't heard what the others saved meanwhile.
  @notebook.read_again()
  if not @has_unread_notes { return @notes }
  toasts.show(wording.refused_for_unread_notes)
  none
}

fn save(next: Notes) {
  number = @day_number
  @notebook.change(it => it.write(number, next))
}

// `agreed` is the unread text that she said could go.
pub fn discard_unread(agreed: Str) { @notebook.change(it => it.discard(agreed)) }
