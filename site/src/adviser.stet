// The panel that shows a suggested block, and what drawing it would change.
import ./advice { Suggestion }
import ./clock { span_text, time_text }
import ./plan { Block, Plan }
import ./planner
import ./search
import ./suggest_button { SuggestButton }

pub view Adviser() {
  <section class="panel" aria-labelledby="adviser-title">
    <header>
      <h2 id="adviser-title">"A better plan"</h2>
      <SuggestButton/>
    </header>
    <div class="answer" role="status">
      if search.suggestion is some(it) {
        <Proposal suggestion={it}/>
      } else if search.is_running {
        <p class="muted">"Trying each counter on other work and second lines…"</p>
      } else if search.has_answer {
        <p>
          "No block that was tried does better. Try moving a break out of the rush, or opening a closed counter."
        </p>
      } else {
        <p class="muted">
          "Ask for a suggestion, and the page tries each counter on other work through the day, "
          "and on other second lines. It leaves your breaks alone."
        </p>
      }
    </div>
  </section>
}

// Says what drawing the block would change.
fn instruction(plan: Plan, block: Block) -> Text {
  (counter, now) = ("counter {block.counter + 1}", plan.role_at(block.counter, block.from))
  match (now.second, block.role.second) {
    (none, some(line)) => "Let {counter} help {line.plural()}"
    (some(was), some(line)) => "Let {counter} help {line.plural()} instead of {was.plural()}"
    (some(was), none) if now.duty == block.role.duty => "Stop {counter} helping {was.plural()}"
    else => "Give {counter} to {block.role.duty.label.lower_ascii()}"
  }
}

view Proposal(suggestion: Suggestion) {
  (block, before, after) = (suggestion.block, suggestion.before, suggestion.after)

  <p class="proposal" data-duty={block.role.duty.name}>
    "{instruction(planner.saved.plan, block)}, {span_text(block.from, block.to)}"
  </p>
  <dl>
    <Effect
      label="Longest wait"
      before={before.longest_wait}
      after={after.longest_wait}
      unit=" min"
    />
    <Effect
      label="Average wait"
      before={before.average_wait}
      after={after.average_wait}
      unit=" min"
    />
    <Effect label="Turned away" before={before.turned_away()} after={after.turned_away()}/>
    <Reason
      label="At the door"
      before={before.tally.stopped_at_door}
      after={after.tally.stopped_at_door}
    />
    <Reason label="With no slot" before={before.tally.no_slot} after={after.tally.no_slot}/>
    <Reason label="At closing" before={before.tally.sent_home} after={after.tally.sent_home}/>
    if after.slots != before.slots {
      <Effect label="Slots" before={before.slots} after={after.slots} is_more_better/>
    }
    if after.last_admission != before.last_admission {
      <Row
        label="Last admission"
        before={time_text(before.last_admission)}
        after={time_text(after.last_admission)}
        gain={after.last_admission - before.last_admission}
      />
    }
  </dl>
}

view Reason(label: Str, before: Int, after: Int) {
  if before > 0 or after > 0 { <Effect label={label} before={before} after={after}/> }
}

view Effect(label: Str, before: Int, after: Int, unit: Str = "", is_more_better: Bool = false) {
  gain = if is_more_better { after - before } else { before - after }

  <Row label={label} before="{before}" after="{after}{unit}" gain={gain}/>
}

view Row(label: Str, before: Str, after: Str, gain: Int) {
  <div>
    <dt>{label}</dt>
    <dd>
      "{before} → "
      <b class.success={gain > 0} class.danger={gain < 0}>{after}</b>
    </dd>
  </div>
}
