// What the supervisor has selected.
import ./camera
import ./desk
import ./rules/town { Curb }

pub var curb: Curb? = none

// For a click on the map, which mustn't move under the pointer.
pub fn select(chosen: Curb) { @curb = chosen }

// For a choice from a list, which may be out of view.
pub fn go_to(chosen: Curb) {
  select(chosen)
  camera.pan_to(desk.town.middle(chosen).at)
}

pub fn clear() { @curb = none }
