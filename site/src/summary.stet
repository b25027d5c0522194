// The day in four figures.
import ./clock { time_text }
import ./forecast { Tally }
import ./planner
import ./waiting

pub view Summary() {
  live tally = planner.today.tally
  live longest = waiting.longest_wait(planner.today.visits, planner.hours)
  live average = waiting.average_wait(planner.today.visits, planner.hours)

  <dl class="summary">
    <LastAdmission/>
    <div class="panel" id="longest-wait">
      <dt>"Longest wait"</dt>
      <dd class="figure">
        if @longest is some(minutes) { "{minutes} min" } else { "–" }
      </dd>
      <dd>
        if @average is some(minutes) { "{minutes} min on average" } else { "Nobody is let in" }
      </dd>
    </div>
    <div class="panel" id="served">
      <dt>"Served"</dt>
      <dd class="figure">{@tally.served}</dd>
      <dd>"of {(@tally.served + @tally.turned_away()).with_noun("visitor", "visitors")}"</dd>
    </div>
    <div class="panel" id="turned-away">
      <dt>"Turned away"</dt>
      <dd class="figure">{@tally.turned_away()}</dd>
      <dd>{reasons(@tally)}</dd>
    </div>
  </dl>
}

view LastAdmission() {
  live time = planner.today.last_admission

  <div class="panel" id="last-admission">
    <dt>"Stop admitting walk-ins at"</dt>
    <dd class="figure">{time_text(@time)}</dd>
    <dd>
      if @time == planner.hours.start() {
        "No walk-ins can be let in"
      } else {
        "Every walk-in let in by then is served"
      }
    </dd>
  </div>
}

fn reasons(tally: Tally) -> Text {
  if tally.turned_away() == 0 { return "Everyone is served" }
  counts = [
    (tally.stopped_at_door, "at the door"),
    (tally.no_slot, "with no appointment"),
    (tally.sent_home, "still in line at closing"),
  ]
  counts.filter(((count, _)) => count > 0).map(((count, why)) => "{count} {why}").join(", ")
}
