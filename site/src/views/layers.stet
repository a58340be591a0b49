// The things that can be drawn over the town, and the switches for them.
import ../desk
import ../replay
import ../rules/gaps { Gap }
import ../rules/geometry { Point }
import ../rules/lifts { Lift }
import ../rules/shift { Reading, Time, longest_silence }
import ../rules/town { Town }
import ../rules/track { Fix, Track }
import ./shapes

table Layer | label: Str {
  plan      | "Planned route"
  readings  | "Readings"
  matched   | "Matched path"
  lifts     | "Lifts"
}

var shown: List<Layer> = [:plan, :readings, :lifts]

// A replay draws the day only as far as it has come.
live latest = replay.fix else desk.review.track.fixes[desk.review.track.fixes.size - 1]

fn has_happened(time: Time) -> Bool { time <= @latest.reading.time }

fn set_shown(layer: Layer, is_shown: Bool) {
  @shown.retain(other => other != layer)
  if is_shown { @shown.push(layer) }
}

pub fn show_matched_path() { set_shown(:matched, true) }

pub view Switches() {
  <fieldset class="switches" aria-label="Show on the map">
    for layer in Layer.all {
      <label data-layer={layer}>
        <input type="checkbox" checked={@shown.has(layer)} on.change={set_shown(layer, checked)}/>
        {layer.label}
      </label>
    }
  </fieldset>
}

pub view Layers() {
  <g class="layers" aria-hidden="true">
    if @shown.has(:plan) { <Plan/> }
    if @shown.has(:matched) {
      <MatchedPath/>
    }
    if @shown.has(:readings) {
      <Trail readings={desk.day.shift.readings.filter(it => has_happened(it.time))}/>
    }
    if @shown.has(:lifts) { <Lifts/> }
  </g>
}

view Plan() {
  <g data-layer="plan">
    <path class="lane" d={shapes.lane(desk.town, desk.route.path)}/>
    <path class="arrows" d={shapes.arrows(desk.town, desk.route.path)}/>
  </g>
}

// The way across a gap is only a guess, so it's dashed.
view MatchedPath() {
  live track = desk.review.track
  live gaps = desk.review.gaps.filter(it => has_happened(it.to.reading.time))
  live finished = desk.stretches.filter(it => has_happened(it.to()))

  <g data-layer="matched">
    <path class="lane" d={seen_lanes(desk.town, @track, @gaps, @latest)}/>
    <path class="arrows" d={shapes.arrows(desk.town, @finished.map(it => it.curb))}/>
    for i, gap in @gaps key i {
      <path class="guess" d={shapes.lane_between(desk.town, @track, gap.from, gap.to)}/>
    }
  </g>
}

fn seen_lanes(town: Town, track: Track, gaps: [Gap], end: Fix) -> Text {
  var drawn = "", from = track.fixes[0]
  for gap in gaps {
    drawn += shapes.lane_between(town, track, from, gap.from)
    from = gap.to
  }

  drawn + shapes.lane_between(town, track, from, end)
}

view Trail(readings: List<Reading>) {
  <g data-layer="readings">
    <path class="trail" d={unbroken_runs(readings).map(run => shapes.line(run)).join("")}/>
    <path class="readings" d={shapes.dots(readings.map(it => it.at))}/>
  </g>
}

// The trail isn't joined up across a gap.
fn unbroken_runs(readings: [Reading]) -> List<List<Point>> {
  var runs = List<List<Point>>()
  for i, reading in readings {
    if i == 0 or reading.time - readings[i - 1].time > longest_silence { runs.push([]) }
    runs[runs.size - 1].push(reading.at)
  }

  runs
}

view Lifts() {
  live lifts = desk.review.lifts.filter(it => has_happened(it.time))

  <g data-layer="lifts">
    <path
      class="lifts"
      d={shapes.dots(@lifts.filter(it => it.place is :at(_)).filter_map(it => spot(it)))}
    />
    <path
      class="jolts"
      d={shapes.crosses(@lifts.filter(it => it.place is :jolt(_)).filter_map(it => spot(it)))}
    />
  </g>
}

fn spot(lift: Lift) -> Point? {
  desk.review.track.pose(desk.town, try lift.fix).beside(shapes.curb_offset)
}
