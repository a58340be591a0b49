// The map, with the day's review drawn over the town.
import ../camera
import ../desk
import ../focus
import ../rules/town { Curb }
import ../sample/wrenfield { height, width }
import ./layers
import ./marks
import ./scenery
import ./shapes
import ./street_names { StreetNames }
import ./truck { Truck }
import ./wording

pub view TownMap() {
  <camera.Frame>
    <svg viewBox="0 0 {width} {height}" width={width} height={height}>
      <scenery.Ground/>
      if focus.curb is some(curb) {
        <path class="halo" d={shapes.strip(desk.town, curb, offset: 18.0)}/>
      }
      <scenery.Streets/>
      <Curbs/>
      <g class.faded={focus.stretch is not none or focus.tab == :return_trip}><layers.Layers/></g>
      if focus.stretch is some(stretch) {
        <marks.CloseUp stretch={stretch}/>
      } else if focus.tab == :return_trip {
        <marks.ReturnTrip/>
      } else {
        <marks.Calls/>
      }
      <StreetNames has_plates={focus.stretch is none and focus.tab == :return_trip}/>
      <marks.Roadblocks/>
      <Truck/>
    </svg>
  </camera.Frame>
}

// Each curb has an unseen target, which is wide so that it's easy to hit, and so overlaps other
// curbs' targets and houses. Whatever is drawn last gets the click. So the sides with no homes go
// first, and all the houses go over all the targets.
view Curbs() {
  for curb in desk.town.curbs().sorted_by(has_homes) key curb {
    <CurbGroup curb={curb} class="curb" data-curb={curb.index()}>
      <path class="target" d={target(curb)}/>
      if has_homes(curb) { <path class="strip" d={shapes.strip(desk.town, curb)}/> }
    </CurbGroup>
  }
  for curb in desk.town.curbs().filter(has_homes) key curb {
    <CurbGroup curb={curb} class="terrace">
      // Pointing at a house should light up its curb's target, but that's in the other group. So
      // this glows in its place. It takes no clicks, or it would take them from other houses.
      <path class="glow" d={target(curb)}/>
      <path class="houses" d={shapes.houses(desk.town, curb)}/>
    </CurbGroup>
  }
}

fn has_homes(curb: Curb) -> Bool { desk.town.bins(curb) > 0 }

fn target(curb: Curb) -> Text { shapes.strip(desk.town, curb, offset: 14.0) }

// Shapes that take a curb's color and name, and select it when they're clicked. The keyboard
// reaches each curb through the list of curbs, so these aren't in the tab order.
view CurbGroup(curb: Curb, children: view(), ...g) {
  live status = desk.review.verdict(curb)?.status

  <g role="presentation" data-status={@status} on.click={focus.select(curb)} ...>
    <title>"{wording.curb(desk.town, curb)}: {@status?.label else "No homes"}"</title>
    children()
  </g>
}
