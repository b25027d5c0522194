// The search for one block that would make a better plan, and the suggestion that it has found.
import ./advice { Candidate, Suggestion }
import ./demand { SampleDay }
import ./door { Door }
import ./forecast { Setup }
import ./plan { counter_count }
import ./planner

data Answer { setup: Setup, sample: SampleDay, door: Door, suggestion: Suggestion? }

var latest: Answer? = none

// An answer only holds for the day that it was worked out on, with the door set as it was.
live answer = if @latest is some(it)
    and it.setup == planner.saved
    and it.sample == planner.sample
    and it.door == planner.door {
  some(it)
} else {
  none
}

pub live suggestion = @answer?.suggestion
pub live has_answer = @answer is not none

pub var is_running = false

task try_blocks {
  run while @is_running
  restart on planner.saved, planner.sample, planner.door

  (setup, sample, door) = (copy planner.saved, planner.sample, planner.door)
  var rated = List<Candidate>()
  for counter in 0..counter_count {
    for block in advice.candidates(setup.plan, counter) {
      // Pausing now and then keeps the page quick to answer.
      if rated.size % 10 == 0 { await sleep(1ms) }
      rated.push(Candidate {
        block,
        strain: advice.strain(advice.with_block(setup, block), sample, door),
      })
    }
  }

  var found: Suggestion? = none
  for blocks in advice.rank(rated).chunks(5) {
    await sleep(1ms)
    found = advice.choose(setup, sample, door, blocks)
    if found is not none { break }
  }

  @latest = Answer { setup, sample, door, suggestion: found }
  @is_running = false
}

pub fn start() {
  planner.read_again()
  @is_running = true
}

// Draws the suggestion, and looks for the next one.
pub fn accept() {
  // Anything that another tab has saved withdraws the suggestion, whose figures would be wrong.
  planner.read_again()
  if @suggestion is some(it) { planner.make(:draw(it.block)) }
  @is_running = true
}
