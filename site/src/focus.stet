// What the supervisor is looking at.
import ./camera
import ./desk
import ./rules/shift { Time }
import ./rules/stretches { Stretch }
import ./rules/town { Curb }

const close_up = 2.6

pub table Tab | label: Str {
  calls       | "Calls"
  checks      | "To check"
  return_trip | "Return trip"
  curbs       | "Curbs"
}

// A stretch is known by a time in it, so it stays selected when it's moved to another street.
pub type Selection = curb(Curb) | stretch(Time)

pub var tab = Tab.calls
pub var selection: Selection? = none

pub live curb: Curb? = if @selection is some(:curb(chosen)) { chosen } else { none }

pub live stretch: Stretch? = if @selection is some(:stretch(time)) {
  desk.stretches.first_where(it => it.covers(time))
} else {
  none
}

pub fn open_tab(chosen: Tab) {
  clear()
  @tab = chosen
}

// For a click on the map, which mustn't move under the pointer.
pub fn select(chosen: Curb) { @selection = :curb(chosen) }

// For a choice from a list, which may be out of view.
pub fn go_to(chosen: Curb) {
  select(chosen)
  camera.pan_to(desk.town.middle(chosen).at)
}

pub fn go_to_stretch(chosen: Stretch) {
  @selection = :stretch(chosen.readings[chosen.readings.size / 2].time)
  camera.zoom_to(desk.town.middle(chosen.curb).at, close_up)
}

// Leaving a stretch ends its close-up.
pub fn clear() {
  if @selection is some(:stretch(_)) { camera.show_all() }
  @selection = none
}

// The keyboard's focus was in the selection's panel, so it goes to the list that comes back.
pub fn go_back() {
  if @selection is none { return }
  clear()
  Window.focus("review")
}
