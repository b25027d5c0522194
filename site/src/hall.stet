// A picture of the office at one minute, with its counters and the people in its lines.
import icons { Icon }
import ./clock { time_text }
import ./plan { Counter, Line, counter_count }
import ./planner
import ./playback
import ./scene { Activity, Person }

// The floor's measurements, in the picture's own units.
const floor_width = 330
const booth_width = floor_width / counter_count
const person_width = 15
const row_height = 23
const people_a_row = 21

// Each line has room for so many rows, below a heading that's this far down.
table floor_space(line: Line) -> (Int, Int) {
  :walk_ins     => (116, 2)
  :collections  => (186, 1)
  :appointments => (233, 1)
}

pub view Hall() {
  <section class="panel" aria-labelledby="hall-title">
    <header>
      <h2 id="hall-title">"The hall at {time_text(playback.minute)}"</h2>
      <button
        class="ghost small"
        aria-pressed={playback.is_at_peak}
        on.click={playback.go_to_peak()}
      >
        "Busiest moment"
      </button>
    </header>
    <Floor/>
    <div class="controls">
      <button class="primary" on.click={playback.toggle()}>
        if playback.is_playing {
          <Icon name={icons.pause}/>"Pause"
        } else {
          <Icon name={icons.play}/>"Play"
        }
      </button>
      <input
        type="range"
        aria-label="Time of day"
        aria-valuetext={time_text(playback.minute)}
        min={planner.hours.start()}
        max={playback.last_minute}
        value={playback.minute}
        on.input={playback.go_to(value)}
      />
    </div>
  </section>
}

view Floor() {
  live people = scene.people_at(planner.plan, planner.today, playback.minute)

  <svg class="floor" viewBox="0 0 {floor_width} 270">
    for counter in 0..counter_count {
      <Booth
        counter={counter}
        activity={scene.activity_of(planner.plan, planner.today, counter, playback.minute)}
      />
    }
    for line in [Line.walk_ins, :collections, :appointments] {
      <LineHeading
        line={line}
        waiting={@people.filter(it => it.line == line and it.place is :in_line(_))}
      />
    }
    for person in @people {
      (x, y) = position(person) else continue
      <g class="person" data-duty={person.line.name} style.translate="{x}px {y}px"><Figure/></g>
    }
  </svg>
}

// Returns none for someone who's so far back that the picture has no room for them. A line doubles
// back at the end of each row.
fn position(person: Person) -> (Int, Int)? {
  match person.place {
    :at_counter(counter) => (counter * booth_width + booth_width / 2, 84)
    :in_line(place) => {
      (top, rows) = floor_space(person.line)
      (row, along) = (place / people_a_row, place % people_a_row)
      if row >= rows { return none }
      column = if row % 2 == 0 { along } else { people_a_row - 1 - along }
      ((column + 1) * person_width, top + 20 + row * row_height)
    }
  }
}

view Booth(counter: Counter, activity: Activity) {
  duty = activity.duty

  <g
    class="booth"
    data-duty={duty.name}
    transform="translate({counter * booth_width + booth_width / 2})"
  >
    <rect class="window" x="-31" y="6" width="62" height="56" rx="5"/>
    <text class="numeral" y="20">{counter + 1}</text>
    if activity.helping is some(line) {
      <rect class="helping" data-duty={line.name} x="-30" y="21.5" width="60" height="19"/>
      <text y="29.5">"Helping " <tspan x="0" y="38">{line.plural()}</tspan></text>
    } else {
      <text y="31">{duty.label}</text>
    }
    if duty.line is not none { <g class="clerk" transform="translate(0 51)"><Figure/></g> }
    if duty == :rest {
      <path
        class="cup"
        d="M-7 47h12v6a6 5 0 0 1-12 0zM5 48h2a2.5 2.5 0 0 1 0 5H5M-3 44v-4M1 44v-4"
      />
    }
    <rect class="desk" x="-32" y="59" width="64" height="7" rx="2"/>
  </g>
}

view LineHeading(line: Line, waiting: List<Person>) {
  (top, rows) = floor_space(line)
  room = rows * people_a_row

  <g class="heading" id="line-{line.name}" transform="translate(0 {top})">
    <rect x="4" y="5" width={floor_width - 8} height={rows * row_height + 4} rx="6"/>
    <text x="8">
      "{line.label}: {waiting.size} waiting"
      if waiting.size > room { ", {room} shown" }
    </text>
    if waiting.first() is some(front) {
      <text class="so-far" x={floor_width - 8}>
        "longest so far {playback.minute - front.arrived} min"
      </text>
    }
  </g>
}

view Figure() {
  <circle cy="-7" r="3.8"/>
  <path d="M-5.5 9V3a5.5 5.5 0 0 1 11 0v6z"/>
}
