// The tool that's in hand, and the drag or the run of arrow keys that's under way on a lane.
import ./axis { minute_at, minutes_in }
import ./edits { Edit, Grip }
import ./plan { Block, Counter, Duty, Plan }
import ./planner

pub type Tool = brush(Duty) | move

pub var tool = Tool.brush(:walk_ins)

// `plan` is the one that the drag began on. If that's replaced meanwhile, the drag is void.
data Drag { pointer: Int, plan: Plan, grip: Grip, from: Int, from_x: F64 }

var drag: Drag? = none

pub live is_dragging = @drag is not none

// Like a drag, a run of arrow keys counts from the plan that it began on. So whatever the block
// passes over comes back.
data KeyRun { plan: Plan, first: Block, latest: Block }

var key_run: KeyRun? = none

// The browser ends a drag with a click too, which mustn't be taken for one.
var was_dragged = false

// A press that wanders by fewer pixels than this isn't a drag.
const slack = 4.0

// How many pixels from its end a block is held by that end.
const edge_reach = 8.0

pub fn pick(chosen: Tool) { @tool = chosen }

pub fn press(counter: Counter, event: PointerEvent) {
  if event.button != 0 { return }
  cancel()
  @was_dragged = false
  from = minute_at(planner.hours, event)
  reach = minutes_in(planner.hours, edge_reach, event.width)
  grip = match @tool {
    :brush(duty) => Grip.brush(counter, duty)
    :move => edits.grip_at(planner.plan, counter, from, reach) else return
  }

  @drag = Drag { pointer: event.id, plan: planner.saved.plan, grip, from, from_x: event.x }
}

pub fn follow(event: PointerEvent) {
  held = @drag else return
  if held.pointer == event.id and (event.x - held.from_x).abs() >= slack { @was_dragged = true }
  if pending_edit(event) is some(pending) { planner.try_out(pending) }
}

pub fn release(event: PointerEvent) {
  if @drag?.pointer != event.id { return }
  if pending_edit(event) is some(pending) { planner.make(pending) }
  cancel()
}

// Returns the block that a pointer clicked on. A click from the keyboard has no place on the lane.
pub fn clicked_block(counter: Counter, event: PointerEvent) -> Block? {
  if @was_dragged or event.click_count == 0 { return none }
  planner.plan.block_at(counter, minute_at(planner.hours, event))
}

// Slides a block, or moves just its end, and returns where that leaves it.
pub fn nudge(block: Block, by: Int, is_end_only: Bool) -> Block {
  var run = if @key_run is some(it) and it.goes_on_with(block, planner.saved.plan) {
    copy it
  } else {
    KeyRun { plan: planner.saved.plan, first: block, latest: block }
  }

  chosen = if is_end_only {
    edits.end_at(run.latest, planner.hours, run.latest.to + by)
  } else {
    edits.slide(run.latest, planner.hours, by)
  }

  run.latest = chosen.block()
  planner.redraw(run.plan_now())
  @key_run = run
  run.latest
}

fn KeyRun.plan_now(self) -> Plan {
  var plan = copy @plan
  Edit.reshape(@first, @latest).apply(edit plan)
  plan
}

// The block that's shown is longer than the run's own while that touches another of its kind.
fn KeyRun.goes_on_with(self, shown: Block, plan: Plan) -> Bool {
  @plan_now() == plan and plan.block_at(@latest.counter, @latest.from) == shown
}

pub fn end_key_run() { @key_run = none }

pub fn cancel() {
  @drag = none
  end_key_run()
  planner.try_out(none)
}

fn pending_edit(event: PointerEvent) -> Edit? {
  held = try @drag
  if held.pointer != event.id or not @was_dragged or held.plan != planner.saved.plan { return none }

  held.grip.dragged(planner.hours, held.from, minute_at(planner.hours, event))
}
