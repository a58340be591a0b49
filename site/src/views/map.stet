// The map, with the day's findings drawn over the town.
import ../camera
import ../desk
import ../focus
import ../rules/town { Curb }
import ../sample/wrenfield { height, width }
import ./layers
import ./marks
import ./scenery
import ./shapes
import ./truck { Truck }
import ./wording

pub view TownMap() {
  <camera.Frame>
    <svg viewBox="0 0 {width} {height}" width={width} height={height}>
      <scenery.Ground/>
      if focus.curb is some(curb) {
        <path class="halo" d={shapes.strip(desk.town, curb, offset: 18.0)}/>
      }
      <scenery.Streets/>
      for curb in desk.town.curbs() key curb { <CurbMark curb={curb}/> }
      <g class.faded={focus.stretch is not none or focus.tab == :return_trip}><layers.Layers/></g>
      if focus.stretch is some(stretch) {
        <marks.CloseUp stretch={stretch}/>
      } else if focus.tab == :return_trip {
        <marks.ReturnTrip/>
      } else {
        <marks.Calls/>
      }
      <scenery.StreetNames has_plates={focus.stretch is none and focus.tab == :return_trip}/>
      <marks.Roadblocks/>
      <Truck/>
    </svg>
  </camera.Frame>
}

// The keyboard reaches each curb through the list of curbs, so these aren't in the tab order.
view CurbMark(curb: Curb) {
  live status = desk.findings.verdict(curb)?.status

  <g
    class="curb"
    role="presentation"
    data-status={@status}
    data-curb={curb.index()}
    on.click={focus.select(curb)}
  >
    <title>"{wording.curb(desk.town, curb)}: {@status?.label else "No homes"}"</title>
    <path class="target" d={shapes.strip(desk.town, curb, offset: 14.0)}/>
    if @status is not none {
      <path class="houses" d={shapes.houses(desk.town, curb)}/>
      <path class="strip" d={shapes.strip(desk.town, curb)}/>
    }
  </g>
}
