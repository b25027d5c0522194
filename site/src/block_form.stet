// A form for one block, which gives exact times and needs no pointer.
import widgets/dialog
import ./clock { Mark, span_text, step, time_text }
import ./edits { Edit }
import ./plan { Block, Counter, Duty, Line, Role, counter_count }
import ./planner

type Subject = new(Block) | existing(Block)

var subject: Subject? = none

pub fn open(block: Block) { @subject = :existing(block) }

pub fn open_new() {
  from = planner.hours.start()
  @subject = :new(Block { counter: 0, role: Role { duty: :walk_ins }, from, to: from + 60 })
}

pub fn close() { @subject = none }

pub view BlockDialog() {
  match @subject {
    some(:new(block)) => <BlockForm block={block} is_new/>
    some(:existing(block)) => <BlockForm block={block}/>
    none => {}
  }
}

// If another tab changes the plan while the form is open, its block may no longer be there.
task close_when_outdated {
  restart on planner.plan

  close()
}

view BlockForm(block: Block, is_new: Bool = false) {
  var counter: Counter = block.counter
  var duty = block.role.duty
  var second = block.role.second
  var from: Mark = block.from
  var to: Mark = block.to

  live title = if is_new { "Add a block" } else { "Block on counter {block.counter + 1}" }

  fn finish(chosen: Edit) {
    planner.make(chosen)
    close()
  }

  fn set_duty(chosen: Duty) {
    @duty = chosen
    if not chosen.allows(@second) { @second = none }
  }

  fn save() {
    if @from >= @to { return }
    role = Role { duty: @duty, second: @second }
    entered = Block { counter: @counter, role, from: @from, to: @to }
    finish(if is_new { :draw(entered) } else { :reshape(block, entered) })
  }

  <dialog.Dialog aria-label={@title} on.close={close()}>
    <form on.submit={save()}>
      <h2>{@title}</h2>
      if is_new { <CounterField counter={edit @counter}/> } else { <HowItWent block={block}/> }
      <DutyField duty={@duty} on.choose={set_duty(value)}/>
      <SecondField duty={@duty} second={edit @second}/>
      <div class="times">
        <TimeField label="From" time={edit @from}/>
        <TimeField label="Until" time={edit @to}/>
      </div>
      if @from >= @to {
        <p class="danger" role="alert">"A block has to end after it starts."</p>
      }
      <footer>
        if not is_new {
          <button type="button" class="ghost danger" on.click={finish(edits.erase(block))}>
            "Remove"
          </button>
        }
        <button type="button" on.click={close()}>"Cancel"</button>
        <button class="primary" disabled={@from >= @to}>"Save"</button>
      </footer>
    </form>
  </dialog.Dialog>
}

view HowItWent(block: Block) {
  if planner.today.rests.first_where(rest => rest.planned == block) is some(rest) {
    <p class="muted">
      "On the sample day, this break runs {span_text(rest.taken.from, rest.taken.to)}."
    </p>
  } else {
    called = planner.today.visits.filter(visit => {
      visit.outcome is :served(service)
        and service.counter == block.counter
        and block.has(service.from)
    })
    <p class="muted">
      "On the sample day, this block serves {called.size.with_noun("visitor", "visitors")}"
      if block.role.second is not none {
        ", with {called.count(visit => visit.is_helped(planner.plan))} from its second line"
      }
      "."
    </p>
  }
}

view CounterField(edit counter: Counter) {
  <label>
    "Counter"
    <select value={edit @counter}>
      for choice in 0..counter_count { <option value={choice}>"Counter {choice + 1}"</option> }
    </select>
  </label>
}

view DutyField(duty: Duty, on.choose: Duty) {
  <label>
    "Given over to"
    <select value={duty} on.change={on.choose(value)}>
      for choice in Duty.all {
        if choice != :closed { <option value={choice.name}>{choice.label}</option> }
      }
    </select>
  </label>
}

view SecondField(duty: Duty, edit second: Line?) {
  <label>
    "Second line"
    <select value={edit @second} disabled={duty.line is none} aria-describedby="second-hint">
      <option value="">"None"</option>
      for choice in Line.all {
        if duty.allows(choice) { <option value={choice.name}>{choice.label}</option> }
      }
    </select>
    <small id="second-hint" aria-hidden="true">
      "The counter helps this line when nobody is waiting in its own."
    </small>
  </label>
}

view TimeField(label: Str, edit time: Mark) {
  <label>
    {label}
    <select value={edit @time}>
      for choice in planner.hours.start()..=planner.hours.end() by step {
        <option value={choice}>{time_text(choice)}</option>
      }
    </select>
  </label>
}
