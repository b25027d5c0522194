// The changes that can be made to a plan, and the one that a drag along a lane stands for.
import ./clock { Hours, step }
import ./plan { Block, Counter, Duty, Plan }

// A reshaped block stays on its counter, and may get other times and another duty.
pub type Edit = draw(Block) | reshape(before: Block, after: Block)

pub fn Edit.block(self) -> Block {
  match self {
    :draw(block) | :reshape(_, block) => block
  }
}

pub fn erase(block: Block) -> Edit { :draw(Block { ..block, duty: :closed }) }

pub fn Edit.apply(self, edit plan: Plan) {
  if self is :reshape(before, after) {
    // The plan may have changed since the block was taken hold of.
    if not plan.has_block(before) { return }
    close_up(edit plan, before, after)
  }

  plan.draw(@block())
}

// The time that a block gives up goes to the work next to it, so that sliding a break along a day
// leaves no hole.
fn close_up(edit plan: Plan, before: Block, after: Block) {
  earlier = heir(plan, before, before.from - 1, before.to)
  later = heir(plan, before, before.to, before.from - 1)
  if after.from > before.from {
    plan.draw(Block { ..before, duty: earlier, to: min(after.from, before.to) })
  }

  if after.to < before.to {
    plan.draw(Block { ..before, duty: later, from: max(after.to, before.from) })
  }
}

// Returns the duty that takes over on one side of a block. A break never grows that way. One that
// opens or ends the day has no neighbor on that side, so the work on its other side takes over.
fn heir(plan: Plan, block: Block, beside: Int, opposite: Int) -> Duty {
  is_break_at_edge = block.duty == :rest and not plan.hours.has(beside)
  neighbor = plan.duty_at(block.counter, if is_break_at_edge { opposite } else { beside })
  if neighbor == :rest { :closed } else { neighbor }
}

// Moves a block as far as it can go toward `by` minutes later, and keeps its length.
pub fn slide(block: Block, hours: Hours, by: Int) -> Edit {
  from = (block.from + by).clamp(hours.start(), hours.end() - block.length())
  :reshape(block, Block { ..block, from, to: from + block.length() })
}

pub fn start_at(block: Block, hours: Hours, time: Int) -> Edit {
  :reshape(block, Block { ..block, from: time.clamp(hours.start(), block.to - step) })
}

pub fn end_at(block: Block, hours: Hours, time: Int) -> Edit {
  :reshape(block, Block { ..block, to: time.clamp(block.from + step, hours.end()) })
}

// What a drag has hold of.
pub type Grip = brush(Counter, Duty) | whole(Block) | start(Block) | end(Block)

// A drag snaps to quarters of an hour, which are easy to hit.
const snap = 15

fn snapped(minutes: Int) -> Int { (minutes + snap / 2).floor_div(snap) * snap }

// Returns what dragging from one minute to another does. The pointer may have left the lane.
pub fn Grip.dragged(self, hours: Hours, from: Int, to: Int) -> Edit {
  match self {
    :brush(counter, duty) => {
      first = snapped(min(from, to)).clamp(hours.start(), hours.end() - snap)
      last = snapped(max(from, to)).clamp(first + snap, hours.end())
      :draw(Block { counter, duty, from: first, to: last })
    }
    :whole(block) => slide(block, hours, snapped(to - from))
    :start(block) => start_at(block, hours, snapped(to))
    :end(block) => end_at(block, hours, snapped(to))
  }
}

// Takes hold of the block at this minute. Within `reach` minutes of an end, that's just the end,
// though even a short block keeps a middle.
pub fn grip_at(plan: Plan, counter: Counter, minute: Int, reach: Int) -> Grip? {
  block = try plan.block_at(counter, minute)
  edge = min(reach, block.length() / 4)
  if minute < block.from + edge { return :start(block) }
  if minute >= block.to - edge { :end(block) } else { :whole(block) }
}
