// The map, with the day's findings drawn over the town.
import ../camera
import ../desk
import ../focus
import ../rules/stretches { Stretch }
import ../rules/town { Curb }
import ../sample/days { Call }
import ../sample/wrenfield { height, width }
import ./layers
import ./scenery
import ./shapes
import ./wording

pub view TownMap() {
  <camera.Frame>
    <svg viewBox="0 0 {width} {height}" width={width} height={height}>
      <scenery.Ground/>
      if focus.curb is some(curb) {
        <path class="halo" d={shapes.strip(desk.town, curb, offset: 18.0)}/>
      }
      <scenery.Streets/>
      for curb in desk.town.curbs() key curb { <CurbMark curb={curb}/> }
      <layers.Layers/>
      <scenery.StreetNames/>
      if focus.stretch is some(stretch) {
        <CloseUp stretch={stretch}/>
      } else {
        for i, call in desk.day.calls key i { <CallMark number={i + 1} call={call}/> }
      }
    </svg>
  </camera.Frame>
}

// The keyboard reaches each curb through the list of curbs, so these aren't in the tab order.
view CurbMark(curb: Curb) {
  live status = desk.findings.verdict(curb)?.status

  <g class="curb" data-status={@status} data-curb={curb.index()} on.click={focus.select(curb)}>
    <title>"{wording.curb(desk.town, curb)}: {@status?.label else "No homes"}"</title>
    <path class="target" d={shapes.strip(desk.town, curb, offset: 14.0)}/>
    if @status is not none {
      <path class="houses" d={shapes.houses(desk.town, curb)}/>
      <path class="strip" d={shapes.strip(desk.town, curb)}/>
    }
  </g>
}

view CallMark(number: Int, call: Call) {
  live along = desk.town.side(call.curb).homes[call.home].along
  live at = desk.town.pose(call.curb, @along).beside(shapes.house_offset + 3.0)

  <g
    class="pin call"
    data-status={desk.findings.verdict(call.curb)?.status}
    transform="translate({@at.x} {@at.y})"
    on.click={focus.select(call.curb)}
  >
    <title>"Call from {call.name}"</title>
    <circle r="10"/>
    <text>"{number}"</text>
  </g>
}

// The selected stretch, with a thread from each reading to the place that it's matched to.
view CloseUp(stretch: Stretch) {
  live track = desk.findings.track
  live fixes = @track.fixes.filter(fix => stretch.covers(fix.reading.time))

  <g class="close-up">
    <path
      class="lane"
      d={shapes.lane(desk.town, [stretch.curb]) + shapes.arrows(desk.town, [stretch.curb])}
    />
    <path class="threads" d={shapes.threads(desk.town, @track, @fixes)}/>
    <path class="spots" d={shapes.dots(stretch.readings.map(it => it.at))}/>
  </g>
}
