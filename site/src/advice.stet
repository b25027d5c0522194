// Looks for one block to draw that would make the day go better. A rough measure ranks the
// candidates, and a full forecast decides.
import ./clock { Mark }
import ./demand { SampleDay }
import ./door { Door, door_limit }
import ./forecast { Setup, Tally, forecast, turnout }
import ./plan { Block, Counter, Duty, Line, Plan, Role }
import ./waiting

// Who works when is the supervisor's business, so advice only changes what a counter works on.
pub fn keeps_the_rota(plan: Plan, block: Block) -> Bool {
  claim result
    == (block.role.duty.line is not none and every minute in block.from..block.to {
      plan.duty_at(block.counter, minute).line is not none
    })

  for minute in block.from..block.to {
    if plan.duty_at(block.counter, minute).line is none { return false }
  }

  block.role.duty.line is not none
}

// Returns the blocks that are worth trying on a counter.
pub fn candidates(plan: Plan, counter: Counter) -> List<Block> {
  other_work(plan, counter) + other_second_lines(plan, counter)
}

// Each of these starts on a half hour, and has no second line.
fn other_work(plan: Plan, counter: Counter) -> List<Block> {
  var found = List<Block>()
  for from in plan.hours.start()..plan.hours.end() by 30 {
    for length in [30, 60, 120] {
      for duty in [Duty.appointments, :walk_ins, :collections] {
        block = Block { counter, role: Role { duty }, from, to: from + length }
        is_new = plan.duty_at(counter, from) != duty and plan.duty_at(counter, block.to - 1) != duty
        if is_new and keeps_the_rota(plan, block) { found.push(block) }
      }
    }
  }

  found
}

const second_choices: List<Line?> = [none, :appointments, :walk_ins, :collections]

// Each working block, whole, with each second line that it could have in place of its own.
fn other_second_lines(plan: Plan, counter: Counter) -> List<Block> {
  var found = List<Block>()
  for block in plan.blocks_of(counter) {
    for second in second_choices {
      if second != block.role.second and block.role.duty.allows(second) {
        found.push(Block { ..block, role: Role { ..block.role, second } })
      }
    }
  }

  found
}

pub fn with_block(take setup: Setup, block: Block) -> Setup {
  claim identical(result.demand, old setup.demand)
  claim result.plan.is_drawn_on(old setup.plan, block)

  setup.plan.draw(block)
  setup
}

// Someone who isn't served counts for as much as a wait of this many minutes.
const unserved_as_wait = 90

// How hard the day is on its visitors, where squaring makes long waits count most. Finding a last
// admission for every block would be slow, so only her own time shuts the door before closing.
pub fn strain(setup: Setup, sample: SampleDay, door: Door) -> Int {
  hours = setup.plan.hours
  day = turnout(setup, sample).play(setup.plan, door.limit(() => hours.end()))
  day.visits.sum(visit => (waiting.wait_of(visit, hours) else 0).pow(2))
    + day.tally.turned_away() * unserved_as_wait.pow(2)
}

pub data Score {
  slots: Int,
  tally: Tally,
  longest_wait: Int,
  average_wait: Int,
  last_admission: Mark,
}

pub fn Score.turned_away(self) -> Int { @tally.turned_away() }

// These are the figures that the page shows for this setup. With nobody let in, the waits are 0.
spec fn Score.is_of(self, setup: Setup, sample: SampleDay, door: Door) -> Bool {
  day = forecast(setup, sample, door_limit: door_limit(setup, door))
  @slots == day.slots.size
    and @tally == day.tally
    and @longest_wait == (waiting.longest_wait(day.visits, setup.plan.hours) else 0)
    and @average_wait == (waiting.average_wait(day.visits, setup.plan.hours) else 0)
    and @last_admission == day.last_admission
}

fn score(setup: Setup, sample: SampleDay, door: Door) -> Score {
  claim result.is_of(setup, sample, door)

  day = forecast(setup, sample, door_limit: door_limit(setup, door))
  Score {
    slots: day.slots.size,
    tally: day.tally,
    longest_wait: waiting.longest_wait(day.visits, setup.plan.hours) else 0,
    average_wait: waiting.average_wait(day.visits, setup.plan.hours) else 0,
    last_admission: day.last_admission,
  }
}

// Something gets better, nobody more is turned away, and a wait only grows so that more are served.
spec fn does_better(before: Score, after: Score) -> Bool {
  (after.turned_away() < before.turned_away()
      or after.longest_wait < before.longest_wait
      or after.average_wait < before.average_wait)
    and after.turned_away() <= before.turned_away()
    and (after.turned_away() < before.turned_away()
      or (after.longest_wait <= before.longest_wait and after.average_wait <= before.average_wait))
}

// Serving more people comes first. Otherwise one wait has to shrink, and neither may grow.
fn Score.beats(self, other: Score) -> Bool {
  if @turned_away() != other.turned_away() { return @turned_away() < other.turned_away() }
  (@longest_wait, @average_wait) != (other.longest_wait, other.average_wait)
    and @longest_wait <= other.longest_wait
    and @average_wait <= other.average_wait
}

pub data Candidate { block: Block, strain: Int }
pub data Suggestion { block: Block, before: Score, after: Score }

// Puts the most promising blocks first. None is left out, since strain is only a rough guide.
pub fn rank(rated: [Candidate]) -> List<Block> {
  claim result.size == rated.size and every it in rated { result.has(it.block) }

  rated.sorted_by(it => it.strain).map(it => it.block)
}

// Returns the first of these blocks that does better than the plan as it stands.
pub fn choose(setup: Setup, sample: SampleDay, door: Door, blocks: [Block]) -> Suggestion? {
  claim if result is some(it) { keeps_the_rota(setup.plan, it.block) }

  // The figures are the plan's as it stands, and the ones that drawing the block will give.
  claim if result is some(it) {
    it.before.is_of(setup, sample, door)
      and it.after.is_of(with_block(setup, it.block), sample, door)
  }

  // It does better, and there's none only if no block that was tried would.
  claim if result is some(it) { does_better(it.before, it.after) }
  claim if result is none {
    every block in blocks {
      if keeps_the_rota(setup.plan, block) {
        not does_better(score(setup, sample, door), score(with_block(setup, block), sample, door))
      }
    }
  }

  before = score(setup, sample, door)
  for block in blocks {
    if not keeps_the_rota(setup.plan, block) { continue }
    after = score(with_block(setup, block), sample, door)
    if after.beats(before) { return Suggestion { block, before, after } }
  }

  none
}
