// The supervisor's desk: the day that's open, her notes on it, and the review that they give.
import json { Json }
import storage
import extra/undo
import ./rules/notes { Notes }
import ./rules/review
import ./rules/roads { Roads }
import ./rules/stretches as legs { Stretch }
import ./rules/verdicts { Verdict }
import ./sample/days { DayNumber }
import ./sample/wrenfield

data Notebook { days: Map<Int, Notes> = Map() }
Notebook is Json

// If another tab writes in the notebook, Undo here would erase its work.
live notebook = storage.slot("notebook", Notebook {}, on.outside_change: @history.clear())
var history = undo.History<Notes>.new()

// Each tab has its own day open, which lasts through a reload.
live open_day = storage.slot<DayNumber>("day", 0, area: :session)

pub live town = wrenfield.town()
live open_roads = Roads(@town)
pub live route = wrenfield.route(@open_roads)

pub live day_number = @open_day.value
pub live day = days.make(@town, @route.stops, @day_number)
pub live noted = @notebook.value.days.get(@day_number) else Notes {}
pub live findings = review.review(@open_roads, @route.stops, @day.shift, @noted)
pub live stretches = legs.of(@findings.track, @findings.lifts)

pub live doubtful_stretches = @stretches.filter(it => it.is_doubtful(@town, @noted.pins))

pub live unsettled = @findings.verdicts.filter(it => it.is_unsettled())

// Saved notes could name a block that the town doesn't have.
pub live closures = @noted.closures.filter(it => it.block < @town.blocks.size)

pub live can_undo = @history.can_undo()
pub live can_redo = @history.can_redo()

// A doubtful stretch that may really have been on this curb's block.
pub fn stretch_that_may_explain(verdict: Verdict) -> Stretch? {
  if verdict.status == :collected or verdict.ruling is not none { return none }
  @doubtful_stretches.first_where(
    it => it.lifts() > 0 and it.other_blocks(@town).has(verdict.curb.block)
  )
}

pub fn open(number: DayNumber) {
  @open_day.set(number)
  @history.clear()
}

// Changes the open day's notes, as one step that can be undone.
pub fn change(make_change: fn(edit Notes)) {
  var next = newest_notes()
  @history.change(edit next, it => make_change(edit it))
  save(next)
}

pub fn step_back() {
  var next = newest_notes()
  if @history.undo(edit next) { save(next) }
}

pub fn step_forward() {
  var next = newest_notes()
  if @history.redo(edit next) { save(next) }
}

// A tab that was frozen hasn't heard what the others saved meanwhile.
fn newest_notes() -> Notes {
  @notebook.read_again()
  @noted
}

fn save(next: Notes) {
  number = @day_number
  @notebook.change(it => it.days[number] = copy next)
}
