// The panel that shows a suggested block, and what drawing it would change.
import ./advice { Score, Suggestion }
import ./clock { span_text, time_text }
import ./plan { Block, Plan }
import ./planner
import ./search
import ./suggest_button { SuggestButton }

pub view Adviser() {
  <section class="panel" aria-labelledby="adviser-title">
    <header>
      <h2 id="adviser-title">"A better plan"</h2>
      <SuggestButton/>
    </header>
    <div class="answer" role="status">
      if search.suggestion is some(it) {
        <Proposal suggestion={it}/>
      } else if search.is_running {
        <p class="muted">"Trying each counter on other work and second lines…"</p>
      } else if search.has_answer {
        <p>
          "No block that was tried does better. Try moving a break out of the rush, or opening a closed counter."
        </p>
      } else {
        <p class="muted">
          "Ask for a suggestion, and the page tries each counter on other work through the day, "
          "and on other second lines. It leaves your breaks alone."
        </p>
      }
    </div>
  </section>
}

// Says what drawing the block would change.
fn instruction(plan: Plan, block: Block) -> Text {
  (counter, now) = ("counter {block.counter + 1}", plan.role_at(block.counter, block.from))
  match (now.second, block.role.second) {
    (none, some(line)) => "Let {counter} help {line.plural()}"
    (some(was), some(line)) => "Let {counter} help {line.plural()} instead of {was.plural()}"
    (some(was), none) if now.duty == block.role.duty => "Stop {counter} helping {was.plural()}"
    else => "Give {counter} to {block.role.duty.label.lower_ascii()}"
  }
}

view Proposal(suggestion: Suggestion) {
  block = suggestion.block

  <p class="proposal" data-duty={block.role.duty.name}>
    "{instruction(planner.saved.plan, block)}, {span_text(block.from, block.to)}"
  </p>
  <dl>
    for row in Row.all {
      (before, after) = (row.figure(suggestion.before), row.figure(suggestion.after))
      if not row.is_shown(before, after) { continue }
      gain = if row.is_more_better { after - before } else { before - after }
      <div>
        <dt>{row.label}</dt>
        <dd>
          "{row.written(before)} → "
          <b class.success={gain > 0} class.danger={gain < 0}>"{row.written(after)}{row.unit}"</b>
        </dd>
      </div>
    }
  </dl>
}

table Row         | label: Str       | unit: Str | is_more_better: Bool {
  longest_wait    | "Longest wait"   | " min"    | false
  average_wait    | "Average wait"   | " min"    | false
  turned_away     | "Turned away"    | ""        | false
  stopped_at_door | "At the door"    | ""        | false
  no_slot         | "With no slot"   | ""        | false
  sent_home       | "At closing"     | ""        | false
  slots           | "Slots"          | ""        | true
  last_admission  | "Last admission" | ""        | true
}

fn Row.figure(self, score: Score) -> Int {
  match self {
    :longest_wait => score.longest_wait
    :average_wait => score.average_wait
    :turned_away => score.turned_away()
    :stopped_at_door => score.tally.stopped_at_door
    :no_slot => score.tally.no_slot
    :sent_home => score.tally.sent_home
    :slots => score.slots
    :last_admission => score.last_admission
  }
}

fn Row.is_shown(self, before: Int, after: Int) -> Bool {
  match self {
    :longest_wait | :average_wait | :turned_away => true
    :stopped_at_door | :no_slot | :sent_home => before > 0 or after > 0
    :slots | :last_admission => before != after
  }
}

fn Row.written(self, figure: Int) -> Text {
  if self == :last_admission { time_text(figure) } else { "{figure}" }
}
