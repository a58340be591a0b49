// The truck in a replay, with its latest readings tied to the path behind it.
import ../desk
import ../replay
import ../rules/track { Fix }
import ./shapes

const tail_seconds = 90

pub view Truck() {
  (some(time), some(fix)) = (replay.time, replay.fix) else return

  <g class="truck" aria-hidden="true">
    <Tail latest={fix}/>
    if desk.review.track.pose_at(desk.town, time) is some(pose) {
      at = pose.beside(shapes.lane_offset)
      <g class="body" transform="translate({at.x} {at.y}) rotate({pose.degrees()})">
        <circle r="19"/>
        <rect x="-13" y="-6" width="18" height="12" rx="2"/>
        <rect class="cab" x="6" y="-5.5" width="7" height="11" rx="2.5"/>
        if fix.reading.speed == 0 { <path class="arm" d="M-2 6v7m-3 0h6"/> }
      </g>
    } else {
      // Nobody knows where the truck is, so this marks where it was last seen.
      at = desk.review.track.pose(desk.town, fix).at
      <g class="last-seen" transform="translate({at.x} {at.y})">
        <circle r="11"/>
        <text>"?"</text>
      </g>
    }
  </g>
}

view Tail(latest: Fix) {
  live track = desk.review.track
  live fixes = @track.fixes.filter(it => 0 <= latest.reading.time - it.reading.time <= tail_seconds)

  <path class="threads" d={shapes.threads(desk.town, @track, @fixes)}/>
  <path class="spots" d={shapes.dots(@fixes.map(it => it.reading.at))}/>
}
