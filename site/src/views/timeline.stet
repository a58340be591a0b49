// The day from left to right, with the controls for playing it back.
import icons { Icon }
import ../desk
import ../replay { Pace }
import ../rules/stretches { Stretch }
import ../rules/verdicts { Status }
import ./layers
import ./wording { clock }

// A bar of this speed, in km/h, is as tall as the chart.
const top_speed = 32

pub view Timeline() {
  <div class="timeline">
    <div class="controls">
      <button class="primary play" on.click={toggle()}>
        if replay.is_playing {
          <Icon name={icons.pause}/>"Pause"
        } else {
          <Icon name={icons.play}/>"Replay"
        }
      </button>
      <select aria-label="Replay speed" value={replay.pace} on.change={replay.set_pace(value)}>
        for pace in Pace.all { <option value={pace.name}>{pace.label}</option> }
      </select>
      <p class="caption">{caption()}</p>
      if replay.second is not none {
        <button class="ghost small" on.click={replay.stop()}>"Show whole day"</button>
      }
    </div>
    <div class="chart" class.idle={replay.second is none}>
      <Chart/>
      <Scrubber/>
    </div>
    <Hours/>
  </div>
}

// The point of a replay is to watch the path being found, so it turns that layer on.
pub fn toggle() {
  if replay.second is none { layers.show_matched_path() }
  replay.toggle()
}

fn caption() -> Text {
  (shift, track) = (desk.day.shift, desk.review.track)
  (some(now), some(fix)) = (replay.second, replay.fix) else {
    counts = "{shift.readings.size.with_commas()} readings and {shift.lifts.size} lifts"
    return "{counts}, {clock(shift.start)} to {clock(shift.end)}. Taller bars are faster."
  }

  if desk.review.gaps.any(gap => gap.from.reading.time <= now < gap.to.reading.time) {
    return "{clock(now)} · No signal"
  }

  curb = track.curb(fix)
  speed = if fix.reading.speed == 0 { "stopped" } else { "{fix.reading.speed} km/h" }
  "{clock(now)} · {desk.town.street(curb)}, heading {wording.heading(desk.town, curb)} · {speed}"
}

// One unit across is a second, and one unit up is a km/h. The lifts hang below the bars.
view Chart() {
  live shift = desk.day.shift

  <svg
    viewBox="{@shift.start} {-top_speed} {@shift.end - @shift.start} {top_speed + 8}"
    preserveAspectRatio="none"
    aria-hidden="true"
  >
    for stretch in desk.stretches key stretch.from() {
      height = stretch.average_speed().clamp(1, top_speed)
      <rect
        class="bar"
        data-status={color_of(stretch)}
        x={stretch.from()}
        y={-height}
        width={stretch.to() - stretch.from() + 1}
        height={height}
      />
    }
    for i, gap in desk.review.gaps key i {
      <rect
        class="gap"
        x={gap.from.reading.time}
        y={-top_speed}
        width={gap.seconds()}
        height={top_speed}
      />
    }
    <path class="ticks" d={@shift.lifts.map(time => "M{time} 2v6").join("")}/>
  </svg>
}

// A run that's only on the way to somewhere else has no color.
fn color_of(stretch: Stretch) -> Status? {
  status = try desk.review.verdict(stretch.curb)?.status
  if stretch.lifts() > 0 or status == :passed { status } else { none }
}

view Scrubber() {
  live now: Int = replay.second else desk.day.shift.start

  <input
    type="range"
    aria-label="Time of day"
    aria-valuetext={clock(@now)}
    min={desk.day.shift.start}
    max={desk.day.shift.end}
    step="5"
    value={@now}
    on.input={replay.seek(value)}
  />
}

view Hours() {
  live shift = desk.day.shift

  <div class="hours" aria-hidden="true">
    for time in @shift.start..@shift.end - 300 by 900 {
      <span style.left="{100.0 * F64(time - @shift.start) / F64(@shift.end - @shift.start)}%">
        {clock(time)}
      </span>
    }
  </div>
}
