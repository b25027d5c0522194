// The fields in which the supervisor describes a typical day.
import ./clock { Hour, earliest_hour, latest_hour, step, time_text }
import ./demand { Arrivals, ServiceTime, Variety, longest_service, most_an_hour, most_appointments }
import ./plan { Line }
import ./planner

pub view TypicalDay() {
  <section class="panel typical" aria-labelledby="typical-title">
    <h2 id="typical-title">"A typical day"</h2>
    <p class="muted">"How many come in each hour, and how long they take at a counter."</p>
    <ArrivalsByHour/>
    <div class="settings">
      <ServiceTimes/>
      <Bookings/>
      <OpeningHours/>
    </div>
  </section>
}

view ArrivalsByHour() {
  live demand = planner.saved.demand

  <div class="band">
    <div class="names">
      <span data-duty="walk_ins">
        <i class="swatch"></i><span class="wide-only">"Walk-ins"</span>
      </span>
      <span data-duty="collections">
        <i class="swatch"></i><span class="wide-only">"Collections"</span>
      </span>
    </div>
    <div class="arrivals">
      for hour in planner.hours.opens..planner.hours.closes {
        <div>
          <small>{time_text(hour * 60)}</small>
          <ArrivalsField
            line={:walk_ins}
            hour={hour}
            count={@demand.walk_ins.arrivals[hour]}
            on.set={planner.change(it => it.demand.walk_ins.arrivals[hour] = value)}
          />
          <ArrivalsField
            line={:collections}
            hour={hour}
            count={@demand.collections.arrivals[hour]}
            on.set={planner.change(it => it.demand.collections.arrivals[hour] = value)}
          />
        </div>
      }
    </div>
  </div>
}

// The field fills with its line's color in proportion to its number, so the rush stands out.
view ArrivalsField(line: Line, hour: Int, count: Arrivals, on.set: Arrivals) {
  live demand = planner.saved.demand
  live busiest =
    max(@demand.walk_ins.arrivals.max() else 0, @demand.collections.arrivals.max() else 0)

  <input
    type="number"
    min="0"
    max={most_an_hour}
    aria-label="{line.label} from {time_text(hour * 60)}"
    data-duty={line.name}
    style.--fill="{100 * count / max(@busiest, 1)}%"
    value={count}
    on.change={on.set(value)}
  />
}

view ServiceTimes() {
  live demand = planner.saved.demand

  <fieldset>
    <legend>"Minutes at the counter"</legend>
    <MinutesField
      label="An appointment"
      minutes={@demand.appointment_minutes}
      on.set={planner.change(it => it.demand.appointment_minutes = value)}
    />
    <MinutesField
      label="A walk-in"
      minutes={@demand.walk_ins.minutes}
      on.set={planner.change(it => it.demand.walk_ins.minutes = value)}
    />
    <MinutesField
      label="A collection"
      minutes={@demand.collections.minutes}
      on.set={planner.change(it => it.demand.collections.minutes = value)}
    />
  </fieldset>
}

view MinutesField(label: Str, minutes: ServiceTime, on.set: ServiceTime) {
  <label>
    {label}
    <input type="number" min="1" max={longest_service} value={minutes} on.change={on.set(value)}/>
  </label>
}

view Bookings() {
  live demand = planner.saved.demand

  <fieldset>
    <legend>"Appointments"</legend>
    <label>
      "Wanted each day"
      <input
        type="number"
        min="0"
        max={most_appointments}
        value={@demand.appointments_wanted}
        on.change={planner.change(it => it.demand.appointments_wanted = value)}
      />
    </label>
    <label>
      "One every"
      <select
        value={@demand.slot_length}
        on.change={planner.change(it => it.demand.slot_length = value)}
      >
        for minutes in step..=longest_service by step {
          <option value={minutes}>"{minutes} min"</option>
        }
      </select>
    </label>
  </fieldset>
}

view OpeningHours() {
  live hours = planner.hours

  <fieldset>
    <legend>"The office"</legend>
    <label>
      "Opens"
      <select value={@hours.opens} on.change={open_at(value)}>
        for hour in earliest_hour..@hours.closes {
          <option value={hour}>{time_text(hour * 60)}</option>
        }
      </select>
    </label>
    <label>
      "Closes"
      <select value={@hours.closes} on.change={close_at(value)}>
        for hour in @hours.opens + 1..=latest_hour {
          <option value={hour}>{time_text(hour * 60)}</option>
        }
      </select>
    </label>
    <label>
      "Visitors are"
      <select
        value={planner.saved.demand.variety}
        on.change={planner.change(it => it.demand.variety = value)}
      >
        for variety in Variety.all { <option value={variety.name}>{variety.label}</option> }
      </select>
    </label>
  </fieldset>
}

// The other end is taken from the newest plan, where another tab may have moved it.
fn open_at(opens: Hour) {
  planner.change(it => if opens < it.plan.hours.closes { it.plan.hours.opens = opens })
}

fn close_at(closes: Hour) {
  planner.change(it => if closes > it.plan.hours.opens { it.plan.hours.closes = closes })
}
