// The time axis that every row of the board shares.
import ./clock { Hours, minutes_a_day, time_text }

// How far along the axis a time is, as a percentage. Work that runs past closing stops at the edge.
pub fn place(hours: Hours, minute: Int) -> F64 {
  100.0 * F64(min(minute, hours.end()) - hours.start()) / F64(hours.length())
}

pub fn width(hours: Hours, from: Int, to: Int) -> F64 { place(hours, to) - place(hours, from) }

// The minute under the pointer, for a handler on an element that spans the hours.
pub fn minute_at(hours: Hours, event: PointerEvent) -> Int {
  hours.start() + minutes_in(hours, event.x, event.width)
}

pub fn minutes_in(hours: Hours, pixels: F64, track_width: F64) -> Int {
  (pixels / track_width * F64(hours.length())).floor().to_int_clamped(-minutes_a_day, minutes_a_day)
}

pub view Axis(hours: Hours) {
  <div class="band" aria-hidden="true">
    <span></span>
    <div class="hours">
      for hour in hours.opens..=hours.closes {
        <span style.left="{place(hours, hour * 60)}%">
          {hour.zero_pad(2)}<span class="minutes">":00"</span>
        </span>
      }
    </div>
  </div>
}

// A line down the lanes and the queue, at the last admission.
pub view DoorLine(hours: Hours, time: Int) {
  <div class="overlay" aria-hidden="true">
    <div class="door" class.early={place(hours, time) < 50.0} style.left="{place(hours, time)}%">
      <span>"Door shuts {time_text(time)}"</span>
    </div>
  </div>
}

// A line down the lanes and the queue, at the minute that the hall is shown at.
pub view Playhead(hours: Hours, time: Int) {
  <div class="overlay" aria-hidden="true">
    <div class="playhead" style.left="{place(hours, time)}%"></div>
  </div>
}
