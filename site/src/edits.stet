// The changes that can be made to a plan, and the one that a drag along a lane stands for.
import ./clock { Hours, minutes_a_day, step }
import ./plan { Block, Counter, Duty, Plan, Role, closed }

// A reshaped block stays on its counter, and may get other times and another role.
pub type Edit = draw(Block) | reshape(before: Block, after: Block)

pub fn Edit.block(self) -> Block {
  match self {
    :draw(block) | :reshape(_, block) => block
  }
}

pub fn erase(block: Block) -> Edit { :draw(Block { ..block, role: closed }) }

spec fn covers(block: Block, counter: Counter, minute: Int) -> Bool {
  counter == block.counter and block.has(minute)
}

// An edit does nothing if the block that it would reshape has gone.
spec fn Edit.is_stale(self, plan: Plan) -> Bool {
  self is :reshape(before, _) and not plan.is_one_block(before)
}

// Whether the block had this minute, and won't have it afterward.
spec fn Edit.gives_up(self, counter: Counter, minute: Int) -> Bool {
  self is :reshape(before, after) and covers(before, counter, minute) and not after.has(minute)
}

pub fn Edit.apply(self, edit plan: Plan) {
  spec was = old plan
  claim plan.hours == was.hours
  claim if @is_stale(was) { identical(plan, was) }

  // The block has all the time where it lands. Nothing else changes, apart from the time it left.
  claim if not @is_stale(was) {
    every counter: Counter {
      every minute in 0..minutes_a_day {
        if covers(@block(), counter, minute) {
          plan.drawn_at(counter, minute) == @block().role
        } else {
          @gives_up(counter, minute)
            or plan.drawn_at(counter, minute) == was.drawn_at(counter, minute)
        }
      }
    }
  }

  // None of the block stays behind, and no break grows into the time that it left. That goes to the
  // work on the side that the block moved away from, if there's any, with its second line.
  claim if self is :reshape(before, after)
      and was.is_one_block(before)
      and after.counter == before.counter {
    every minute in before.from..before.to {
      role = plan.role_at(before.counter, minute)
      neighbor =
        was.role_at(before.counter, if minute < after.from { before.from - 1 } else { before.to })
      after.has(minute)
        or (role != before.role
          and role.duty != :rest
          and (neighbor.duty.line is none or role == neighbor))
    }
  }

  if self is :reshape(before, after) {
    // The plan may have changed since the block was taken hold of.
    if not plan.has_block(before) { return }
    close_up(edit plan, before, after)
  }

  plan.draw(@block())
}

// The time that a block gives up goes to the work next to it, so that sliding a break along a day
// leaves no hole.
fn close_up(edit plan: Plan, before: Block, after: Block) {
  earlier = heir(plan, before, before.from - 1, before.to)
  later = heir(plan, before, before.to, before.from - 1)
  if after.from > before.from {
    plan.draw(Block { ..before, role: earlier, to: min(after.from, before.to) })
  }

  if after.to < before.to {
    plan.draw(Block { ..before, role: later, from: max(after.to, before.from) })
  }
}

// Returns the role that takes over on one side of a block. A break never grows that way. One that
// opens or ends the day has no neighbor on that side, so the work on its other side takes over.
fn heir(plan: Plan, block: Block, beside: Int, opposite: Int) -> Role {
  is_break_at_edge = block.role.duty == :rest and not plan.hours.has(beside)
  neighbor = plan.role_at(block.counter, if is_break_at_edge { opposite } else { beside })
  if neighbor.duty == :rest { closed } else { neighbor }
}

spec fn is_within(block: Block, hours: Hours) -> Bool {
  hours.start() <= block.from and block.to <= hours.end()
}

// Moves a block as far as it can go toward `by` minutes later, and keeps its length.
pub fn slide(block: Block, hours: Hours, by: Int) -> Edit {
  spec moved = result.block()
  claim result == :reshape(block, Block { ..block, from: moved.from, to: moved.to })
  claim moved.to - moved.from == block.to - block.from
  claim is_within(moved, hours)
  claim if block.from + by < hours.start() {
    moved.from == hours.start()
  } else if block.to + by > hours.end() {
    moved.to == hours.end()
  } else {
    moved.from == block.from + by
  }

  from = (block.from + by).clamp(hours.start(), hours.end() - block.length())
  :reshape(block, Block { ..block, from, to: from + block.length() })
}

pub fn start_at(block: Block, hours: Hours, time: Int) -> Edit {
  claim result == :reshape(block, Block { ..block, from: result.block().from })
  claim if hours.start() <= time <= block.to - step { result.block().from == time }
  claim if is_within(block, hours) { is_within(result.block(), hours) }

  :reshape(block, Block { ..block, from: time.clamp(hours.start(), block.to - step) })
}

pub fn end_at(block: Block, hours: Hours, time: Int) -> Edit {
  claim result == :reshape(block, Block { ..block, to: result.block().to })
  claim if block.from + step <= time <= hours.end() { result.block().to == time }
  claim if is_within(block, hours) { is_within(result.block(), hours) }

  :reshape(block, Block { ..block, to: time.clamp(block.from + step, hours.end()) })
}

// What a drag has hold of.
pub type Grip = brush(Counter, Duty) | whole(Block) | start(Block) | end(Block)

// A drag snaps to quarters of an hour, which are easy to hit.
const snap = 15

fn snapped(minutes: Int) -> Int { (minutes + snap / 2).floor_div(snap) * snap }

// Returns what dragging from one minute to another does. The pointer may have left the lane.
pub fn Grip.dragged(self, hours: Hours, from: Int, to: Int) -> Edit {
  spec made = result.block()
  claim match self {
    :brush(counter, duty) => result == :draw(Block { ..made, counter, role: Role { duty } })
    :whole(block) => result == :reshape(block, Block { ..block, from: made.from, to: made.to })
      and made.length() == block.length()
    :start(block) => result == :reshape(block, Block { ..block, from: made.from })
    :end(block) => result == :reshape(block, Block { ..block, to: made.to })
  }

  match self {
    :brush(counter, duty) => {
      first = snapped(min(from, to)).clamp(hours.start(), hours.end() - snap)
      last = snapped(max(from, to)).clamp(first + snap, hours.end())
      :draw(Block { counter, role: Role { duty }, from: first, to: last })
    }
    :whole(block) => slide(block, hours, snapped(to - from))
    :start(block) => start_at(block, hours, snapped(to))
    :end(block) => end_at(block, hours, snapped(to))
  }
}

// Takes hold of the block at this minute. Within `reach` minutes of an end, that's just the end,
// though even a short block keeps a middle.
pub fn grip_at(plan: Plan, counter: Counter, minute: Int, reach: Int) -> Grip? {
  block = try plan.block_at(counter, minute)
  edge = min(reach, block.length() / 4)
  if minute < block.from + edge { return :start(block) }
  if minute >= block.to - edge { :end(block) } else { :whole(block) }
}
