// The tool that's in hand, and the drag that's under way on a lane.
import ./axis { minute_at, minutes_in }
import ./edits { Grip }
import ./plan { Block, Counter, Duty, Plan }
import ./planner

pub type Tool = brush(Duty) | move

pub var tool = Tool.brush(:walk_ins)

// `plan` is the one that the drag began on. If that's replaced meanwhile, the drag is void.
data Drag { pointer: Int, plan: Plan, grip: Grip, from: Int, from_x: F64 }

var drag: Drag? = none

// The browser ends a drag with a click too, which mustn't be taken for one.
var was_dragged = false

// A press that wanders by fewer pixels than this isn't a drag.
const slack = 4.0

// How many pixels from its end a block is held by that end.
const edge_reach = 8.0

pub fn pick(chosen: Tool) { @tool = chosen }

pub fn press(counter: Counter, event: PointerEvent) {
  if event.button != 0 { return }
  cancel()
  @was_dragged = false
  from = minute_at(planner.hours, event)
  reach = minutes_in(planner.hours, edge_reach, event.width)
  grip = match @tool {
    :brush(duty) => Grip.brush(counter, duty)
    :move => edits.grip_at(planner.plan, counter, from, reach) else return
  }

  @drag = Drag { pointer: event.id, plan: planner.saved.plan, grip, from, from_x: event.x }
}

pub fn follow(event: PointerEvent) {
  held = @drag else return
  if held.pointer == event.id and (event.x - held.from_x).abs() >= slack { @was_dragged = true }
  if pending_edit(event) is some(pending) { planner.try_out(pending) }
}

pub fn release(event: PointerEvent) {
  if @drag?.pointer != event.id { return }
  if pending_edit(event) is some(pending) { planner.make(pending) }
  cancel()
}

// Returns the block that a pointer clicked on. A click from the keyboard has no place on the lane.
pub fn clicked_block(counter: Counter, event: PointerEvent) -> Block? {
  if @was_dragged or event.click_count == 0 { return none }
  planner.plan.block_at(counter, minute_at(planner.hours, event))
}

pub fn cancel() {
  @drag = none
  planner.try_out(none)
}

fn pending_edit(event: PointerEvent) -> edits.Edit? {
  held = try @drag
  if held.pointer != event.id or not @was_dragged or held.plan != planner.saved.plan { return none }

  held.grip.dragged(planner.hours, held.from, minute_at(planner.hours, event))
}
