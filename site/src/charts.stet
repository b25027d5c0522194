// The length of the queue through the day, and the longest wait in each hour.
import ./axis { minute_at, place }
import ./clock { span_text, time_text }
import ./plan { Line }
import ./planner
import ./playback
import ./waiting

// Each area holds the ones that are drawn over it, so the lines look stacked.
const layers: List<(Line, List<Line>)> = [
  (:appointments, [:appointments, :collections, :walk_ins]),
  (:collections, [:collections, :walk_ins]),
  (:walk_ins, [:walk_ins]),
]

pub view QueueChart() {
  live peak = waiting.peak(planner.today.visits, planner.hours)
  live earlier = planner.before.map(it => waiting.line_lengths(it.visits, planner.hours, Line.all))
  live top = scale_for(max(@peak.length, @earlier?.max() else 0))
  live caption = if @peak.length == 0 {
    "Nobody has to wait"
  } else {
    "{@peak.length} waiting at {time_text(@peak.minute)}"
  }

  <div class="band chart under-door">
    <div class="band-label">
      <h2>"The queue"</h2>
      <small>"People waiting"</small>
      if @earlier is not none { <small class="key">"Before your change"</small> }
    </div>
    // The hall's slider does for the keyboard what a click does here.
    <div
      class="track queue"
      role="presentation"
      on.click={playback.go_to(minute_at(planner.hours, event))}
    >
      for level in [@top / 2, @top] {
        <span class="level" style.bottom="{100 * level / @top}%">{level}</span>
      }
      <svg
        viewBox="0 0 {planner.hours.length()} {@top}"
        preserveAspectRatio="none"
        role="img"
        aria-label="The queue through the day. At its longest: {@caption}."
      >
        for (line, lines) in layers key line {
          lengths = waiting.line_lengths(planner.today.visits, planner.hours, lines)
          <path data-duty={line.name} d={outline(lengths, @top)}/>
        }
        if @earlier is some(lengths) { <path class="earlier" d={outline(lengths, @top)}/> }
      </svg>
      <span
        class="peak"
        style.--at="{place(planner.hours, @peak.minute)}%"
        style.bottom="{100 * @peak.length / @top}%"
      >
        {@caption}
      </span>
    </div>
  </div>
}

// Returns a round number for the top of a chart, with room for a label over the highest value.
fn scale_for(highest: Int) -> Int { (highest + highest / 6 + 1).ceil_div(10) * 10 }

expect [0, 8, 9, 32, 35].map(scale_for) == [10, 10, 20, 40, 50]

// An SVG path that has a step for each change in the line's length, and ends on the floor.
fn outline(lengths: [Int], top: Int) -> Text {
  var path = "M0 {top}", level = 0
  for minute, length in lengths {
    if length != level { path.add("H{minute}V{top - length}") }
    level = length
  }

  "{path}H{lengths.size}V{top}"
}

expect outline([0, 2, 2, 1], 10) == "M0 10H1V8H3V9H4V10"

pub view WaitChart() {
  live top = scale_for(waiting.longest_wait(planner.today.visits, planner.hours) else 0)

  <div class="band chart">
    <div class="band-label">
      <h2>"Longest wait"</h2>
      <small>"Minutes, by the hour of arrival"</small>
    </div>
    <div class="track waits">
      for hour in planner.hours.opens..planner.hours.closes { <HourBars hour={hour} top={@top}/> }
    </div>
  </div>
}

view HourBars(hour: Int, top: Int) {
  live waits = Line.all.map(line => {
    waiting.longest_wait_in(planner.today.visits, planner.hours, line, hour)
  })

  live worst = @waits.filter_map(wait => wait).max()

  <div class="hour" id="waits-{hour}" role="img" aria-label={describe(hour, @waits)}>
    for line in Line.all {
      wait = @waits[Int(line)]
      <span
        class="bar"
        class.unused={wait is none}
        class.worst={wait == @worst}
        data-duty={line.name}
        style.height="{100.0 * F64(wait else 0) / F64(top)}%"
      >
        if wait is some(minutes) { <b>{minutes}</b> }
      </span>
    }
  </div>
}

fn describe(hour: Int, waits: [Int?]) -> Text {
  parts = Line.all.filter_map(line => waits[Int(line)].map(wait => "{line.label} {wait} min"))
  said = if parts.is_empty() { "Nobody is let in" } else { parts.join(", ") }
  "{span_text(hour * 60, hour * 60 + 60)}: {said}"
}
