// The minute that the hall is shown at, and the clock that moves it on.
import ./planner
import ./waiting

// The whole of an eight-hour day takes about a minute to watch.
const real_time_a_minute = 120ms

// Until a minute is chosen, the hall follows the day's busiest one.
var chosen: Int? = none

pub var is_playing = false

pub live is_at_peak = @chosen is none
pub live last_minute = planner.hours.end() - 1

pub live minute: Int = match @chosen {
  some(it) => it.clamp(planner.hours.start(), @last_minute)
  none => waiting.peak(planner.today.visits, planner.hours).minute
}

pub fn go_to(time: Int) { (@chosen, @is_playing) = (time, false) }

pub fn go_to_peak() { (@chosen, @is_playing) = (none, false) }

pub fn toggle() {
  if not @is_playing and (@is_at_peak or @minute == @last_minute) {
    @chosen = planner.hours.start()
  }

  @is_playing = not @is_playing
}

task play {
  run while @is_playing

  while @minute < @last_minute {
    await sleep(real_time_a_minute)
    @chosen = @minute + 1
  }

  @is_playing = false
}
