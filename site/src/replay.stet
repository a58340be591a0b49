// Plays the day back. Its clock runs in seconds since midnight.
import ./desk
import ./rules/shift { Time }
import ./rules/track { Fix }

pub table Pace | label: Str | factor: F64 {
  slow         | "15×"      | 15.0
  brisk        | "60×"      | 60.0
  fast         | "240×"     | 240.0
}

// It's none until a replay begins, and while it's none the map shows the whole day.
pub var time: F64? = none
pub var is_playing = false
pub var pace = Pace.brisk

// A replay of one stretch is slow, and pauses at that stretch's end.
var stretch_end: Time? = none

pub live second: Time? = @time.map(it => Time(it.floor().to_int_clamped(0, desk.day.shift.end)))

// The latest fix that the replay has come to.
pub live fix: Fix? = if @second is some(now) {
  desk.review.track.fixes.last_where(it => it.reading.time <= now)
} else {
  none
}

pub fn set_pace(chosen: Pace) { @pace = chosen }

pub fn toggle() {
  if @second is none or @second == desk.day.shift.end { @time = F64(desk.day.shift.start) }
  (@is_playing, @stretch_end) = (not @is_playing, none)
}

pub fn play_between(from: Time, to: Time) {
  (@time, @is_playing, @stretch_end) = (F64(from), true, to)
}

pub fn seek(to: Int) { (@time, @is_playing, @stretch_end) = (F64(to), false, none) }

pub fn stop() { (@time, @is_playing, @stretch_end) = (none, false, none) }

task play {
  run while @is_playing

  var last_frame = await Window.next_frame()
  loop {
    frame = await Window.next_frame()

    // A hidden tab gets no frames, and shouldn't leap ahead when it's shown again.
    advance(min(frame - last_frame, 250.0) / 1000.0)
    last_frame = frame
  }
}

fn advance(seconds: F64) {
  now = @time else return
  factor = if @stretch_end is none { @pace.factor } else { Pace.slow.factor }
  end = F64(@stretch_end else desk.day.shift.end)
  @time = min(now + seconds * factor, end)
  if @time == end { @is_playing = false }
}
