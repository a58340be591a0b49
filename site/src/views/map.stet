// The map, with the day's review drawn over the town.
import ../camera
import ../desk
import ../focus
import ../rules/town { Curb }
import ../sample/wrenfield { height, width }
import ./layers
import ./marks
import ./scenery
import ./shapes
import ./truck { Truck }
import ./wording

pub view TownMap() {
  <camera.Frame>
    <svg viewBox="0 0 {width} {height}" width={width} height={height}>
      <scenery.Ground/>
      if focus.curb is some(curb) {
        <path class="halo" d={shapes.strip(desk.town, curb, offset: 18.0)}/>
      }
      <scenery.Streets/>
      <Curbs/>
      <g class.faded={focus.stretch is not none or focus.tab == :return_trip}><layers.Layers/></g>
      if focus.stretch is some(stretch) {
        <marks.CloseUp stretch={stretch}/>
      } else if focus.tab == :return_trip {
        <marks.ReturnTrip/>
      } else {
        <marks.Calls/>
      }
      <scenery.StreetNames has_plates={focus.stretch is none and focus.tab == :return_trip}/>
      <marks.Roadblocks/>
      <Truck/>
    </svg>
  </camera.Frame>
}

// A curb's target is wide, and overlaps its neighbors'. Whatever is drawn last gets the click, so
// the sides with no homes go first, and the houses go over every target.
view Curbs() {
  for curb in desk.town.curbs().sorted_by(has_homes) key curb {
    <CurbPart curb={curb} class="curb" data-curb={curb.index()}>
      if has_homes(curb) { <path class="strip" d={shapes.strip(desk.town, curb)}/> }
    </CurbPart>
  }
  for curb in desk.town.curbs().filter(has_homes) key curb {
    <CurbPart curb={curb} class="terrace">
      <path class="houses" d={shapes.houses(desk.town, curb)}/>
    </CurbPart>
  }
}

fn has_homes(curb: Curb) -> Bool { desk.town.bins(curb) > 0 }

// The keyboard reaches each curb through the list of curbs, so these aren't in the tab order.
view CurbPart(curb: Curb, children: view(), ...g) {
  live status = desk.review.verdict(curb)?.status

  <g role="presentation" data-status={@status} on.click={focus.select(curb)} ...>
    <title>"{wording.curb(desk.town, curb)}: {@status?.label else "No homes"}"</title>
    <path class="target" d={shapes.strip(desk.town, curb, offset: 14.0)}/>
    children()
  </g>
}
