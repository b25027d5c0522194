// The same plan on every sample day, since one day's last admission may be a lucky one.
import ./clock { Mark, time_text }
import ./demand { sample_days }
import ./forecast { Setup }
import ./luck { Trial }
import ./planner

var trials: List<Trial> = []

// The setup that the trials were run on. Until new ones are ready, the old ones stay in view.
var tried: Setup? = none

task try_every_day {
  restart on planner.saved

  setup = copy planner.saved
  var finished = List<Trial>()
  for sample in 1..=sample_days {
    // Pausing between days keeps the page quick to answer.
    await sleep(5ms)
    finished.push(luck.try_day(setup, sample))
  }

  (@trials, @tried) = (finished, setup)
}

pub view OtherDays() {
  // This comes from the trials, so that the panel agrees with itself while it's out of date.
  live door_shuts = planner.door.shuts_at(@trials, planner.sample)

  <section class="panel" aria-labelledby="days-title" aria-busy={@tried != planner.setup}>
    <h2 id="days-title">"Was that a lucky day?"</h2>
    <p class="verdict">{verdict(@trials, @door_shuts) else "Playing {sample_days} days…"}</p>
    <div class="days">
      for trial in @trials {
        <button
          class.overrun={@door_shuts is some(time) and not trial.is_cleared_at(time)}
          aria-pressed={trial.sample == planner.sample}
          aria-label={describe(trial)}
          on.click={planner.choose_sample(trial.sample)}
        >
          <b>{time_text(trial.last_admission)}</b>
          <small>"{trial.longest_wait} min"</small>
        </button>
      }
    </div>
    <p class="key">
      "Each sample day has your numbers with different luck, and shows its own last admission and "
      "longest wait. Pick one to plan against it."
    </p>
  </section>
}

fn verdict(days: [Trial], door_shuts: Mark?) -> Text? {
  time = try door_shuts
  found = try luck.judge(days, time)
  start = "Shutting the door at {time_text(time)} clears the line on"
  if found.days_cleared == days.size { return "{start} all {days.size} sample days." }
  "{start} {found.days_cleared} of {days.size} sample days. {time_text(found.safest)} would on all of them."
}

fn describe(day: Trial) -> Text {
  "Day {day.sample}: last admission {time_text(day.last_admission)}, longest wait {day.longest_wait} min"
}
