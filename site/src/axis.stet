// The time axis that every row of the board shares.
import ./clock { Hours, time_text }

// How far along the axis a time is, as a percentage. Work that runs past closing stops at the edge.
pub fn place(hours: Hours, minute: Int) -> F64 {
  100.0 * F64(min(minute, hours.end()) - hours.start()) / F64(hours.length())
}

pub fn width(hours: Hours, from: Int, to: Int) -> F64 { place(hours, to) - place(hours, from) }

pub view Axis(hours: Hours) {
  <div class="band" aria-hidden="true">
    <span></span>
    <div class="hours">
      for hour in hours.opens..=hours.closes {
        <span style.left="{place(hours, hour * 60)}%">
          {hour.zero_pad(2)}<span class="minutes">":00"</span>
        </span>
      }
    </div>
  </div>
}

// A line down the whole board, at the last admission.
pub view DoorLine(hours: Hours, time: Int) {
  <div class="overlay" aria-hidden="true">
    <div class="door" class.early={place(hours, time) < 50.0} style.left="{place(hours, time)}%">
      <span>"Door shuts {time_text(time)}"</span>
    </div>
  </div>
}
