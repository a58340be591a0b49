// The map, with the day's findings drawn over the town.
import extra/zoomable { Zoomable }
import ../desk
import ../rules/town { Curb }
import ../sample/wrenfield
import ./layers
import ./scenery
import ./shapes

pub view TownMap() {
  <Zoomable label="Map of Wrenfield" class="map" fills wheel_zooms most={6.0}>
    <svg
      viewBox="0 0 {wrenfield.width} {wrenfield.height}"
      width={wrenfield.width}
      height={wrenfield.height}
    >
      <scenery.Ground/>
      <scenery.Streets/>
      for curb in desk.town.curbs() key curb { <CurbMark curb={curb}/> }
      <layers.Layers/>
      <scenery.StreetNames/>
    </svg>
  </Zoomable>
}

view CurbMark(curb: Curb) {
  live status = desk.findings.verdict(curb)?.status

  <g class="curb" data-status={@status}>
    if @status is not none {
      <path class="houses" d={shapes.houses(desk.town, curb)}/>
      <path class="strip" d={shapes.strip(desk.town, curb)}/>
    }
  </g>
}
