// The marks that go on top of the map: calls, stops, roadblocks and the stretch in close-up.
import ../desk
import ../focus
import ../rules/geometry { Point, Pose }
import ../rules/stretches { Stretch }
import ../rules/town { Address, Curb }
import ../rules/verdicts { Status }
import ./answers
import ./shapes

// A numbered disc, which selects its curb. It has its status's color, or else the route's.
view Disc(at: Point, number: Int, curb: Curb, status: Status? = none) {
  <g
    class="pin"
    role="presentation"
    data-status={status}
    transform="translate({at.x} {at.y})"
    on.click={focus.select(curb)}
  >
    <circle r="10"/>
    <text>"{number}"</text>
  </g>
}

pub view Calls() {
  <g class="call-marks">
    for i, call in desk.calls key call.address {
      address = call.address
      <Disc
        at={outside(address)
          .beside(shapes.house_offset + if is_crowded(address) { 19.0 } else { 3.0 })}
        number={i + 1}
        curb={address.curb}
        status={answers.tone(desk.answer(address), desk.verdict_at(address))}
      />
    }
  </g>
}

fn outside(address: Address) -> Pose { desk.town.pose(address.curb, desk.town.home(address).along) }

// Discs next door to each other would overlap, so every other one stands back.
fn is_crowded(address: Address) -> Bool {
  address.home % 2 == 1 and desk.calls.any(call => {
    call.address.curb == address.curb and (Int(call.address.home) - address.home).abs() == 1
  })
}

pub view ReturnTrip() {
  live trip = desk.review.return_trip

  if @trip.stops.is_empty() { return }
  <g class="return-trip">
    <path class="lane" d={shapes.lane(desk.town, @trip.path)}/>
    <path class="flow" d={shapes.lane(desk.town, @trip.path)}/>
    for i, curb in @trip.stops key curb {
      errand = desk.review.errand(curb) else continue

      // A stop that's only for promised bins is numbered at the first of them.
      pose = if errand.is_owed { desk.town.middle(curb) } else { outside(errand.promised[0]) }
      <Disc at={pose.beside(shapes.house_offset + 3.0)} number={i + 1} curb={curb}/>
      for address in errand.promised key address {
        at = outside(address).beside(shapes.curb_offset + 1.0)
        <circle
          class="promised-bin"
          data-address={desk.town.name(address)}
          cx={at.x}
          cy={at.y}
          r="4.5"
          role="presentation"
          on.click={focus.select(curb)}
        >
          <title>"{desk.town.name(address)}: Promised"</title>
        </circle>
      }
    }
  </g>
}

pub view Roadblocks() {
  for closure in desk.closures key closure.block {
    curb = Curb { block: closure.block, is_forward: true }
    at = desk.town.pose(curb, 22.0).at
    <g
      class="roadblock"
      role="presentation"
      transform="translate({at.x} {at.y})"
      on.click={focus.select(curb)}
    >
      <title>"{desk.town.street(curb)} is blocked"</title>
      <circle r="10"/>
      <path d="M-5 0h10"/>
    </g>
  }
}

// The selected stretch, with a thread from each reading to the place that it's matched to.
pub view CloseUp(stretch: Stretch) {
  live track = desk.review.track
  live fixes = @track.fixes.filter(fix => stretch.covers(fix.reading.time))

  <g class="close-up">
    <path
      class="lane"
      d={shapes.lane(desk.town, [stretch.curb]) + shapes.arrows(desk.town, [stretch.curb])}
    />
    <path class="threads" d={shapes.threads(desk.town, @track, @fixes)}/>
    <path class="spots" d={shapes.dots(stretch.readings.map(it => it.at))}/>
  </g>
}
