// The list of everyone who came, and what became of each of them.
import fields
import extra/data_table { DataTable, column }
import ./clock { time_text }
import ./plan { Plan }
import ./planner
import ./visit { Outcome, Visit }
import ./waiting

pub data Entry {
  number: Int,
  arrived: Text,
  line: Text,
  waited: Int?,
  called: Text,
  finished: Text,
  counter: Int?,
  outcome: Text,
}

pub Entry is fields.Fields

const columns: List<data_table.Column> = [
  column("arrived", "Arrived"),
  column("line", "Line", filter: true),
  column("waited", "Waited (min)", numeric: true),
  column("counter", "Counter", numeric: true),
  column("called", "Called"),
  column("finished", "Finished"),
  column("outcome", "Outcome", filter: true),
]

pub view Register() {
  var is_open = false

  <section class="panel" id="register" aria-labelledby="register-title">
    <header>
      <h2 id="register-title">"Every visitor"</h2>
      <button aria-expanded={@is_open} on.click={@is_open = not @is_open}>
        if @is_open { "Hide the list" } else { "Show the list" }
      </button>
    </header>
    // The table would slow a drag down, so it's only drawn while it's in use.
    if @is_open { <Entries/> }
  </section>
}

view Entries() {
  live visits = planner.today.visits
  live entries = List.filled_by(@visits.size, i => entry(i, @visits[i], planner.plan))
  live table = data_table.table(@entries, it => "{it.number}", columns)
  live no_slot = planner.today.tally.no_slot

  if @no_slot > 0 {
    <p class="muted">
      "Not listed, but counted as turned away: {@no_slot} who found no appointment slot, and never came."
    </p>
  }
  <DataTable table={@table} label="Visitors"/>
}

fn entry(number: Int, visit: Visit, plan: Plan) -> Entry {
  service = if visit.outcome is :served(spell) { some(spell) } else { none }
  Entry {
    number,
    arrived: time_text(visit.visitor.arrives),
    line: visit.visitor.line.label,
    waited: waiting.wait_of(visit, plan.hours),
    called: service.map(it => time_text(it.from)) else "",
    finished: service.map(it => time_text(it.to)) else "",
    counter: service.map(it => it.counter + 1),
    outcome: if visit.is_helped(plan) {
      "Served by a helping counter"
    } else {
      outcome_text(visit.outcome)
    },
  }
}

table outcome_text(outcome: Outcome) -> Str {
  :served(_)       => "Served"
  :stopped_at_door => "Turned away at the door"
  :sent_home       => "Turned away at closing"
}
