// The panel that searches for a better plan, one block at a time.
import icons { Icon }
import ./advice { Candidate, Suggestion }
import ./clock { span_text, time_text }
import ./demand { SampleDay }
import ./door { Door }
import ./forecast { Setup }
import ./plan { Block, Plan, counter_count }
import ./planner

data Answer { setup: Setup, sample: SampleDay, door: Door, suggestion: Suggestion? }

var latest: Answer? = none

// An answer only holds for the day that it was worked out on, with the door set as it was.
live answer = if @latest is some(it)
    and it.setup == planner.saved
    and it.sample == planner.sample
    and it.door == planner.door {
  some(it)
} else {
  none
}

pub live suggestion = @answer?.suggestion

var is_searching = false

task search {
  run while @is_searching
  restart on planner.saved, planner.sample, planner.door

  (setup, sample, door) = (copy planner.saved, planner.sample, planner.door)
  var rated = List<Candidate>()
  for counter in 0..counter_count {
    for block in advice.candidates(setup.plan, counter) {
      // Pausing now and then keeps the page quick to answer.
      if rated.size % 10 == 0 { await sleep(1ms) }
      rated.push(Candidate {
        block,
        strain: advice.strain(advice.with_block(setup, block), sample, door),
      })
    }
  }

  var found: Suggestion? = none
  for blocks in advice.rank(rated).chunks(5) {
    await sleep(1ms)
    found = advice.choose(setup, sample, door, blocks)
    if found is not none { break }
  }

  @latest = Answer { setup, sample, door, suggestion: found }
  @is_searching = false
}

// How long a suggestion has to be on show before a press draws it. Like the times of frames and
// events, it's in milliseconds.
const time_to_read = 500.0

var shown_at: F64? = none

task note_when_shown {
  restart on @suggestion

  loop {
    @shown_at = none
    if @suggestion is none { return }

    // The first frame paints it, and on a busy page that frame's time may be long past.
    _ = await Window.next_frame()
    @shown_at = await Window.next_frame()

    // A hidden tab has no frames, so the time starts again once it's back in view.
    await Window.wait_for(["visibilitychange"])
  }
}

// A press counts from when it began, however late it's let go or the page hears of it.
var pressed_at: F64? = none

fn note_key(event: KeyEvent) {
  if event.key is not "Enter" | " " { return }

  // The browser would otherwise click again each time that a held key repeats.
  if event.repeat { event.prevent_default() } else { @pressed_at = event.time_stamp }
}

fn take_next_step(click: PointerEvent) {
  // A screen reader may click with neither a pointer nor a key.
  began = @pressed_at.take() else click.time_stamp
  has_been_read = @shown_at is some(shown) and began - shown >= time_to_read
  if @suggestion is not none and not has_been_read { return }

  // Anything that another tab has saved withdraws the suggestion, whose figures would be wrong.
  planner.read_again()
  if has_been_read and @suggestion is some(it) { planner.make(:draw(it.block)) }
  @is_searching = true
}

pub view Adviser() {
  <section class="panel" aria-labelledby="adviser-title">
    <header>
      <h2 id="adviser-title">"A better plan"</h2>
      // It's one button throughout, so that it keeps the focus from one suggestion to the next.
      <button
        class.primary={@suggestion is not none}
        aria-busy={@is_searching}
        on.pointerdown={@pressed_at = event.time_stamp}
        on.keydown={note_key(event)}
        on.click={take_next_step(event)}
      >
        if @suggestion is none {
          <Icon name={icons.lightbulb}/>"Suggest"
        } else {
          <Icon name={icons.check}/>"Draw it"
        }
      </button>
    </header>
    <div class="answer" role="status">
      if @suggestion is some(it) {
        <Proposal suggestion={it}/>
      } else if @is_searching {
        <p class="muted">"Trying each counter on other work and second lines…"</p>
      } else if @answer is not none {
        <p>
          "No block that was tried does better. Try moving a break out of the rush, or opening a closed counter."
        </p>
      } else {
        <p class="muted">
          "Ask for a suggestion, and the page tries each counter on other work through the day, "
          "and on other second lines. It leaves your breaks alone."
        </p>
      }
    </div>
  </section>
}

// Says what drawing the block would change.
fn instruction(plan: Plan, block: Block) -> Text {
  (counter, now) = ("counter {block.counter + 1}", plan.role_at(block.counter, block.from))
  match (now.second, block.role.second) {
    (none, some(line)) => "Let {counter} help {line.plural()}"
    (some(was), some(line)) => "Let {counter} help {line.plural()} instead of {was.plural()}"
    (some(was), none) if now.duty == block.role.duty => "Stop {counter} helping {was.plural()}"
    else => "Give {counter} to {block.role.duty.label.lower_ascii()}"
  }
}

view Proposal(suggestion: Suggestion) {
  (block, before, after) = (suggestion.block, suggestion.before, suggestion.after)

  <p class="proposal" data-duty={block.role.duty.name}>
    "{instruction(planner.saved.plan, block)}, {span_text(block.from, block.to)}"
  </p>
  <dl>
    <Effect
      label="Longest wait"
      before={before.longest_wait}
      after={after.longest_wait}
      unit=" min"
    />
    <Effect
      label="Average wait"
      before={before.average_wait}
      after={after.average_wait}
      unit=" min"
    />
    <Effect label="Turned away" before={before.turned_away()} after={after.turned_away()}/>
    <Reason
      label="At the door"
      before={before.tally.stopped_at_door}
      after={after.tally.stopped_at_door}
    />
    <Reason label="With no slot" before={before.tally.no_slot} after={after.tally.no_slot}/>
    <Reason label="At closing" before={before.tally.sent_home} after={after.tally.sent_home}/>
    if after.slots != before.slots {
      <Effect label="Slots" before={before.slots} after={after.slots} is_more_better/>
    }
    if after.last_admission != before.last_admission {
      <Row
        label="Last admission"
        before={time_text(before.last_admission)}
        after={time_text(after.last_admission)}
        gain={after.last_admission - before.last_admission}
      />
    }
  </dl>
}

view Reason(label: Str, before: Int, after: Int) {
  if before > 0 or after > 0 { <Effect label={label} before={before} after={after}/> }
}

view Effect(label: Str, before: Int, after: Int, unit: Str = "", is_more_better: Bool = false) {
  gain = if is_more_better { after - before } else { before - after }

  <Row label={label} before="{before}" after="{after}{unit}" gain={gain}/>
}

view Row(label: Str, before: Str, after: Str, gain: Int) {
  <div>
    <dt>{label}</dt>
    <dd>
      "{before} → "
      <b class.success={gain > 0} class.danger={gain < 0}>{after}</b>
    </dd>
  </div>
}
