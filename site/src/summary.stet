// The day in four figures, and how the latest change moved each of them.
import ./clock { time_text }
import ./forecast { Tally }
import ./planner
import ./waiting

pub view Summary() {
  <dl class="summary">
    <LastAdmission/>
    <LongestWait/>
    <Headcounts/>
  </dl>
}

view LastAdmission() {
  live time = planner.today.last_admission
  live is_shut_all_day = @time == planner.hours.start()

  <div class="panel" id="last-admission">
    <dt>"Stop admitting walk-ins at"</dt>
    <dd>
      <span class="figure">{time_text(@time)}</span>
      <Change now={@time} before={planner.before?.last_admission} unit=" min" is_more_better/>
    </dd>
    <dd>
      if planner.door.too_late_for(planner.today) is some(own) {
        "Your {time_text(own)} is too late on day {planner.sample}"
      } else if planner.door is :chosen(_) {
        "Your own time"
      } else if @is_shut_all_day {
        "No walk-ins can be let in"
      } else {
        "Clears their line on sample day {planner.sample}"
      }
    </dd>
  </div>
}

view LongestWait() {
  live before = if planner.before is some(it) {
    waiting.longest_wait(it.visits, planner.hours)
  } else {
    none
  }

  <div class="panel" id="longest-wait">
    <dt>"Longest wait"</dt>
    if waiting.longest_wait(planner.today.visits, planner.hours) is some(longest)
        and waiting.average_wait(planner.today.visits, planner.hours) is some(average) {
      <dd>
        <span class="figure">"{longest} min"</span>
        <Change now={longest} before={@before} unit=" min"/>
      </dd>
      <dd>"{average} min on average"</dd>
    } else {
      <dd><span class="figure">"–"</span></dd>
      <dd>"Nobody is let in"</dd>
    }
  </div>
}

view Headcounts() {
  live tally = planner.today.tally

  <div class="panel" id="served">
    <dt>"Served"</dt>
    <dd>
      <span class="figure">{@tally.served}</span>
      <Change now={@tally.served} before={planner.before?.tally.served} is_more_better/>
    </dd>
    <dd>"of {(@tally.served + @tally.turned_away()).with_noun("visitor", "visitors")}"</dd>
  </div>
  <div class="panel" id="turned-away">
    <dt>"Turned away"</dt>
    <dd>
      <span class="figure">{@tally.turned_away()}</span>
      <Change now={@tally.turned_away()} before={planner.before?.tally.turned_away()}/>
    </dd>
    <dd>{reasons(@tally)}</dd>
  </div>
}

view Change(now: Int, before: Int?, unit: Str = "", is_more_better: Bool = false) {
  if before is some(was) and was != now {
    <span
      class="badge {if (now > was) == is_more_better { "success" } else { "danger" }}"
      data-tip="Since your last change"
      tabindex="0"
    >
      "{if now > was { "+" } else { "−" }}{(now - was).abs()}{unit}"
    </span>
  }
}

fn reasons(tally: Tally) -> Text {
  if tally.turned_away() == 0 { return "Everyone is served" }
  counts = [
    (tally.stopped_at_door, "at the door"),
    (tally.no_slot, "with no slot"),
    (tally.sent_home, "at closing"),
  ]
  counts.filter(((count, _)) => count > 0).map(((count, why)) => "{count} {why}").join(", ")
}
