// The notice for the office's door, with the appointment times and the last admission. Under it are
// the warnings of times that aren't kept, and the choice of when the door shuts.
import icons { Icon }
import widgets/toasts
import ./appointments { Opening }
import ./clock { span_text, step, time_text }
import ./demand { sample_days }
import ./planner
import ./unkept { UnkeptTime }

// A warning names this many times, and only counts the rest.
const most_named = 5

live openings = appointments.openings(planner.today.slots)
live hours_line = "Open {span_text(planner.hours.start(), planner.hours.end())}"

live door_shuts = planner.today.last_admission

live door_line = if @door_shuts == planner.hours.start() {
  "No walk-ins are admitted"
} else {
  "Walk-ins are admitted until {time_text(@door_shuts)}"
}

// The warnings play twenty days or more, so they wait for a drag's drop. Picking another day only
// redoes them if it moves the door.
live saved_door_shuts = planner.saved_day.last_admission
live warnings = unkept.warnings(planner.saved, @saved_door_shuts)

pub view Notice() {
  <section class="panel publish" aria-labelledby="publish-title">
    <header>
      <h2 id="publish-title">"To publish"</h2>
      <button class="ghost small" on.click={copy_notice()}>
        <Icon name={icons.copy_icon}/>"Copy"
      </button>
      <button class="ghost small" on.click={Window.print()}>
        <Icon name={icons.printer}/>"Print"
      </button>
    </header>
    <div class="sheet">
      <h3>"Passport desk"</h3>
      <p>{@hours_line}</p>
      <p class="stamp">{@door_line}</p>
      <h4>"Appointment times"</h4>
      if @openings.is_empty() { <p>"There are no appointments."</p> }
      for hour in planner.hours.opens..planner.hours.closes {
        times = @openings.filter(opening => opening.time / 60 == hour)
        if times.is_empty() { continue }
        <ul>
          for opening in times key opening.time {
            <li>
              {time_text(opening.time)} if opening.places > 1 {
                <small>" ×{opening.places}"</small>
              }
            </li>
          }
        </ul>
      }
    </div>
    <p class="supply">
      {supply(planner.today.slots.size, planner.setup.demand.appointments_wanted)}
    </p>
    <Warning
      lead="Times at which someone who booked waits over an hour or is never called"
      times={@warnings.as_booked}
    />
    <Warning lead="At risk if every slot is booked" times={@warnings.if_full}/>
    <DoorChoices/>
  </section>
}

view Warning(lead: Str, times: [UnkeptTime]) {
  if not times.is_empty() { <p class="unkept danger">"{lead}: {listed(times)}."</p> }
}

view DoorChoices() {
  <label class="own-time">
    "Last admission"
    <select value={planner.door.own_time()} on.change={planner.choose_own_time(value)}>
      <option value="">"Automatic"</option>
      for time in planner.hours.start()..=planner.hours.end() by step {
        <option value={time}>{time_text(time)}</option>
      }
    </select>
  </label>
  if planner.door.too_late_for(planner.today) is some(own) {
    <p class="too-late danger" role="status">
      "{time_text(own)} is too late for this plan on sample day {planner.sample}. The door shuts at "
      "{time_text(@door_shuts)} instead, so that every walk-in who's let in is served."
    </p>
  }
  <label>
    <input
      type="checkbox"
      role="switch"
      checked={planner.door == :cautious}
      on.change={planner.set_cautious(checked)}
    />
    "Shut the door in time for all {sample_days} sample days"
  </label>
}

fn supply(slots: Int, wanted: Int) -> Text {
  counts = "{slots.with_noun("slot", "slots")} for {wanted} wanted"
  if slots < wanted {
    return "{counts}, so {(wanted - slots).with_noun("person gets", "people get")} none."
  }

  if slots > wanted { "{counts}, with {slots - wanted} to spare." } else { "{counts}." }
}

fn listed(times: [UnkeptTime]) -> Text {
  named = times[..min(times.size, most_named)]
  var parts = named.map(it => "{time_text(it.time)} on {it.days} of {sample_days} days")
  if times.size > named.size { parts.push("and {times.size - named.size} more") }
  parts.join(", ")
}

action copy_notice() {
  skip if running

  times = if @openings.is_empty() { "none" } else { @openings.map(opening_text).join(", ") }
  if await Clipboard.write(
    "Passport desk\n{@hours_line}\n{@door_line}\nAppointment times: {times}\n"
  ) {
    toasts.show("The notice is copied.", kind: :success)
  } else {
    toasts.show("This browser wouldn't copy the notice.", kind: :error)
  }
}

fn opening_text(opening: Opening) -> Text {
  time = time_text(opening.time)
  if opening.places > 1 { "{time} ({opening.places} places)" } else { time }
}
