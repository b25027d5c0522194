// The supervisor's plan, which says what each counter does at each time of the day.
import json { Json }
import ./clock { Hours, Mark, minutes_a_day, step }

pub const counter_count = 5

pub type Counter = Int where 0 <= it < counter_count

// The three lines that visitors wait in.
pub table Line | label: Str     | singular: Str {
  appointments | "Appointments" | "appointment"
  walk_ins     | "Walk-ins"     | "walk-in"
  collections  | "Collections"  | "collection"
}

pub table Duty | label: Str     | line: Line? {
  appointments | "Appointments" | some(:appointments)
  walk_ins     | "Walk-ins"     | some(:walk_ins)
  collections  | "Collections"  | some(:collections)
  rest         | "Break"        | none
  closed       | "Closed"       | none
}

Duty is Json

pub data Block { counter: Counter, duty: Duty, from: Mark, to: Mark } where from < to

pub fn Block.has(self, minute: Int) -> Bool { @from <= minute < @to }
pub fn Block.length(self) -> Int { @to - @from }

const cells_a_day = minutes_a_day / step

// A counter has one duty for each five minutes, so blocks can't overlap, and two that touch and
// have the same duty are one block. What's drawn outside the hours is kept, in case they widen.
pub type Plan { pub hours: Hours, cells: [[Duty; cells_a_day]; counter_count] }
pub Plan is Json

// Later blocks are drawn over earlier ones.
pub fn Plan.new(hours: Hours, blocks: [Block]) -> Plan {
  var plan = Plan { hours, cells: [[Duty.closed; cells_a_day]; counter_count] }
  for block in blocks { plan.draw(block) }

  plan
}

pub fn Plan.duty_at(self, counter: Counter, minute: Int) -> Duty {
  if @hours.has(minute) { @cells[counter][minute / step] } else { :closed }
}

// Whether any counter is given over to this line.
pub fn Plan.is_staffed(self, line: Line, minute: Int) -> Bool {
  claim result == any counter: Counter { @duty_at(counter, minute).line == some(line) }

  for counter in 0..counter_count {
    if @duty_at(counter, minute).line == some(line) { return true }
  }

  false
}

pub fn Plan.starts_break(self, counter: Counter, minute: Int) -> Bool {
  @duty_at(counter, minute) == :rest and @duty_at(counter, minute - 1) != :rest
}

// This is the plan `before`, with the block's time given to its duty. Nothing else has changed, even
// outside the hours.
pub spec fn Plan.is_drawn_on(self, before: Plan, block: Block) -> Bool {
  @hours == before.hours and every counter: Counter {
    every minute in 0..minutes_a_day {
      is_inside = counter == block.counter and block.has(minute)
      @drawn_at(counter, minute) == if is_inside { block.duty } else { before.drawn_at(counter, minute) }
    }
  }
}

// What's drawn at a minute, whether or not the office is open then.
pub spec fn Plan.drawn_at(self, counter: Counter, minute: Int) -> Duty {
  if 0 <= minute < minutes_a_day { @cells[counter][minute / step] } else { :closed }
}

// Gives the block's time to its duty, and changes nothing else.
pub fn Plan.draw(edit self, block: Block) {
  claim @is_drawn_on(old self, block)
  claim every counter: Counter {
    every minute in @hours.start()..@hours.end() {
      is_inside = counter == block.counter and block.has(minute)
      @duty_at(counter, minute)
        == if is_inside { block.duty } else { (old self).duty_at(counter, minute) }
    }
  }

  first = block.from / step
  for cell in first..block.to / step {
    invariant every counter: Counter {
      every other in 0..cells_a_day {
        is_drawn = counter == block.counter and first <= other < cell
        @cells[counter][other] == if is_drawn { block.duty } else { (old @cells)[counter][other] }
      }
    }

    @cells[block.counter][cell] = block.duty
  }
}

// Returns the stretch that starts at `from`, and lasts until the counter's duty changes.
pub fn Plan.block_from(self, counter: Counter, from: Mark) -> Block {
  require @hours.has(from)
  claim result.counter == counter and result.from == from and result.to <= @hours.end()
  claim every minute in from..result.to { @duty_at(counter, minute) == result.duty }
  claim result.to == @hours.end() or @duty_at(counter, result.to) != result.duty

  duty = @duty_at(counter, from)
  var to = from + step
  while to < @hours.end() and @duty_at(counter, to) == duty { to += step }

  Block { counter, duty, from, to }
}

// Returns a counter's blocks in order, without the times when it's closed.
pub fn Plan.blocks_of(self, counter: Counter) -> List<Block> {
  var blocks = List<Block>(), from = @hours.start()
  while from < @hours.end() {
    block = @block_from(counter, from)
    from = block.to
    if block.duty != :closed { blocks.push(block) }
  }

  blocks
}

pub fn Plan.blocks(self) -> List<Block> {
  var blocks = List<Block>()
  for counter in 0..counter_count { blocks.append(@blocks_of(counter)) }

  blocks
}

pub fn Plan.block_at(self, counter: Counter, minute: Int) -> Block? {
  @blocks_of(counter).first_where(block => block.has(minute))
}
