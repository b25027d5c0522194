// The supervisor's plan, which says what each counter does at each time of the day.
import json { Json }
import ./clock { Hours, Mark, minutes_a_day, step }

pub const counter_count = 5

pub type Counter = Int where 0 <= it < counter_count

// The three lines that visitors wait in.
pub table Line | label: Str     | singular: Str {
  appointments | "Appointments" | "appointment"
  walk_ins     | "Walk-ins"     | "walk-in"
  collections  | "Collections"  | "collection"
}

// The line's name in the middle of a sentence.
pub fn Line.plural(self) -> Text { @label.lower_ascii() }

pub table Duty | label: Str     | line: Line? {
  appointments | "Appointments" | some(:appointments)
  walk_ins     | "Walk-ins"     | some(:walk_ins)
  collections  | "Collections"  | some(:collections)
  rest         | "Break"        | none
  closed       | "Closed"       | none
}

Duty is Json

// Only work can have a second line, which is one of the other two.
pub fn Duty.allows(self, second: Line?) -> Bool {
  second is none or (@line is not none and @line != second)
}

// What a counter is given over to, and the line that it helps when nobody is waiting in its own.
pub data Role { duty: Duty, second: Line? = none } where duty.allows(second)

pub const closed = Role { duty: :closed }

pub data Block { counter: Counter, role: Role, from: Mark, to: Mark } where from < to

pub fn Block.has(self, minute: Int) -> Bool { @from <= minute < @to }
pub fn Block.length(self) -> Int { @to - @from }

const cells_a_day = minutes_a_day / step

// A counter has one role for each five minutes, so blocks can't overlap, and two that touch and
// have the same role are one block. What's drawn outside the hours is kept, in case they widen.
pub type Plan { pub hours: Hours, cells: [[Role; cells_a_day]; counter_count] }

// Later blocks are drawn over earlier ones.
pub fn Plan.new(hours: Hours, blocks: [Block]) -> Plan {
  var plan = Plan { hours, cells: [[closed; cells_a_day]; counter_count] }
  for block in blocks { plan.draw(block) }

  plan
}

pub fn Plan.role_at(self, counter: Counter, minute: Int) -> Role {
  claim result == if @hours.has(minute) { @drawn_at(counter, minute) } else { closed }

  if @hours.has(minute) { @cells[counter][minute / step] } else { closed }
}

pub fn Plan.duty_at(self, counter: Counter, minute: Int) -> Duty {
  claim result
    == if @hours.opens * 60 <= minute < @hours.closes * 60 {
      @drawn_at(counter, minute).duty
    } else {
      :closed
    }

  @role_at(counter, minute).duty
}

pub fn Plan.second_at(self, counter: Counter, minute: Int) -> Line? {
  claim result == if @hours.has(minute) { @drawn_at(counter, minute).second } else { none }
  claim @duty_at(counter, minute).allows(result)

  @role_at(counter, minute).second
}

// Whether the counter is given over to this line, or helps it.
pub fn Plan.takes(self, counter: Counter, line: Line, minute: Int) -> Bool {
  @duty_at(counter, minute).line == some(line) or @second_at(counter, minute) == some(line)
}

// Whether any counter takes this line.
pub fn Plan.is_staffed(self, line: Line, minute: Int) -> Bool {
  claim result == any counter: Counter { @takes(counter, line, minute) }

  for counter in 0..counter_count {
    if @takes(counter, line, minute) { return true }
  }

  false
}

pub fn Plan.starts_break(self, counter: Counter, minute: Int) -> Bool {
  @duty_at(counter, minute) == :rest and @duty_at(counter, minute - 1) != :rest
}

// This is the plan `before`, with the block's time given to its role. Nothing else has changed,
// even outside the hours.
pub spec fn Plan.is_drawn_on(self, before: Plan, block: Block) -> Bool {
  @hours == before.hours and every counter: Counter {
    every minute in 0..minutes_a_day {
      is_inside = counter == block.counter and block.has(minute)
      @drawn_at(counter, minute)
        == if is_inside { block.role } else { before.drawn_at(counter, minute) }
    }
  }
}

// What's drawn at a minute, whether or not the office is open then.
pub spec fn Plan.drawn_at(self, counter: Counter, minute: Int) -> Role {
  if minute < 0 or minute >= minutes_a_day { return closed }
  @cells[counter][minute / step]
}

// Gives the block's time to its role, and changes nothing else.
pub fn Plan.draw(edit self, block: Block) {
  claim @is_drawn_on(old self, block)

  @cells[block.counter][block.from / step..block.to / step].fill(block.role)
}

// Returns the stretch that starts at `from`, and lasts until the counter's role changes.
pub fn Plan.block_from(self, counter: Counter, from: Mark) -> Block {
  require @hours.has(from)
  claim result.counter == counter and result.from == from and result.to <= @hours.end()
  claim every minute in from..result.to { @role_at(counter, minute) == result.role }
  claim result.to == @hours.end() or @role_at(counter, result.to) != result.role

  role = @role_at(counter, from)
  var to = from + step
  while to < @hours.end() and @role_at(counter, to) == role {
    invariant to % step == 0 and to <= @hours.end()

    to += step
  }

  Block { counter, role, from, to }
}

// The counter has this role for the whole of the block, and for no longer on either side.
pub spec fn Plan.is_one_block(self, block: Block) -> Bool {
  block.role.duty != :closed
    and (every minute in block.from..block.to { @role_at(block.counter, minute) == block.role })
    and @role_at(block.counter, block.from - 1) != block.role
    and @role_at(block.counter, block.to) != block.role
}

// Returns a counter's blocks in order, without the times when it's closed.
pub fn Plan.blocks_of(self, counter: Counter) -> List<Block> {
  claim every block in result { block.counter == counter and @is_one_block(block) }
  claim every i in 1..result.size { result[i - 1].to <= result[i].from }
  claim every minute in @hours.start()..@hours.end() {
    @duty_at(counter, minute) == :closed or any block in result { block.has(minute) }
  }

  var blocks = List<Block>(), from = @hours.start()
  while from < @hours.end() {
    invariant every block in blocks {
      block.counter == counter and @is_one_block(block) and block.to <= from
    }

    invariant from == @hours.start()
      or from == @hours.end()
      or @role_at(counter, from - 1) != @role_at(counter, from)

    block = @block_from(counter, from)
    from = block.to
    if block.role.duty != :closed { blocks.push(block) }
  }

  blocks
}

pub fn Plan.blocks(self) -> List<Block> {
  var blocks = List<Block>()
  for counter in 0..counter_count { blocks.append(@blocks_of(counter)) }

  blocks
}

pub fn Plan.block_at(self, counter: Counter, minute: Int) -> Block? {
  claim (result is none) == (@duty_at(counter, minute) == :closed)
  claim if result is some(block) {
    block.counter == counter and block.has(minute) and @is_one_block(block)
  }

  @blocks_of(counter).first_where(block => block.has(minute))
}

pub fn Plan.has_block(self, block: Block) -> Bool {
  claim result == @is_one_block(block)

  @block_at(block.counter, block.from) == block
}

// A plan as it's saved. Its second lines are in a grid of their own, which plans from before there
// were any lack.
pub data SavedPlan {
  hours: Hours,
  cells: [[Duty; cells_a_day]; counter_count],
  seconds: [[Line?; cells_a_day]; counter_count] = [[none; cells_a_day]; counter_count],
}

pub SavedPlan is Json

pub Plan is StandIn {
  fn stand_in(self) -> SavedPlan {
    claim @is_saved_as(result)

    var saved = SavedPlan { hours: @hours, cells: [[Duty.closed; cells_a_day]; counter_count] }
    for counter in 0..counter_count {
      for cell, role in @cells[counter] {
        saved.cells[counter][cell] = role.duty
        saved.seconds[counter][cell] = role.second
      }
    }

    saved
  }

  fn from_stand_in(take saved: SavedPlan) -> Plan? {
    claim if result is some(plan) { plan.is_saved_as(old saved) }
    claim (result is none) == any counter: Counter {
      any cell in 0..cells_a_day {
        not (old saved).cells[counter][cell].allows((old saved).seconds[counter][cell])
      }
    }

    var cells = [[closed; cells_a_day]; counter_count]
    for counter in 0..counter_count {
      for cell in 0..cells_a_day {
        (duty, second) = (saved.cells[counter][cell], saved.seconds[counter][cell])
        if not duty.allows(second) { return none }
        cells[counter][cell] = Role { duty, second }
      }
    }

    Plan { hours: saved.hours, cells }
  }
}

spec fn Plan.is_saved_as(self, saved: SavedPlan) -> Bool {
  @hours == saved.hours and every counter: Counter {
    every cell, role in @cells[counter] {
      role.duty == saved.cells[counter][cell] and role.second == saved.seconds[counter][cell]
    }
  }
}
