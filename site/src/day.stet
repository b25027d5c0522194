// Plays a day's visitors through a plan, a minute at a time.
import ./plan { Block, Counter, Line, Plan, counter_count }
import ./visit { Outcome, Rest, Spell, Visit, Visitor }

pub data Day { visits: List<Visit>, rests: List<Rest> }

// The visitors have to be in order of arrival. Walk-ins are let in if they come before
// `door_shuts`.
pub fn play(plan: Plan, visitors: [Visitor], door_shuts: Int) -> Day {
  var office = Office {
    visits: visitors.map(visitor => Visit { visitor, outcome: unless_called(visitor, door_shuts) }),
  }

  for now in plan.hours.start()..plan.hours.end() {
    // When several counters are free, the lowest number calls first.
    for counter in 0..counter_count { office.work(plan, counter, now) }
  }

  Office { visits, rests, .. } = take office
  Day { visits, rests }
}

fn unless_called(visitor: Visitor, door_shuts: Int) -> Outcome {
  if visitor.line == :walk_ins and visitor.arrives >= door_shuts {
    :stopped_at_door
  } else {
    :sent_home
  }
}

// A day that's under way. A visit's outcome is what happens if nothing else does, so those who are
// waiting or yet to come are down as sent home.
type Office {
  visits: List<Visit>,
  rests: List<Rest> = [],
  // When each counter will have finished with its visitor, and with any break that has come due.
  free_at: [Int; counter_count] = [0; counter_count],
  // For each line, a position in `visits` before which nobody in that line is left to call.
  fronts: [Size; 3] = [0; 3],
}

fn Office.work(edit self, plan: Plan, counter: Counter, now: Int) {
  if plan.starts_break(counter, now) {
    @take_break(plan.block_from(counter, now))
  } else if @free_at[counter] <= now and plan.duty_at(counter, now).line is some(line) {
    @call_next(line, counter, now)
  }
}

// A break waits for the visitor at the counter, and then runs for as long as it was drawn.
fn Office.take_break(edit self, planned: Block) {
  from = max(planned.from, @free_at[planned.counter])
  taken = Spell { counter: planned.counter, from, to: from + planned.length() }
  @rests.push(Rest { planned, taken })
  @free_at[planned.counter] = taken.to
}

fn Office.call_next(edit self, line: Line, counter: Counter, now: Int) {
  front = @front_of(line) else return
  visitor = @visits[front].visitor
  if visitor.arrives > now { return }

  service = Spell { counter, from: now, to: now + visitor.needs }
  @visits[front].outcome = :served(service)
  @free_at[counter] = service.to
}

// Finds the next visitor to call in this line, who may not have arrived yet.
fn Office.front_of(edit self, line: Line) -> Size? {
  var front = @fronts[Int(line)]
  while front < @visits.size and not is_left_to_call(@visits[front], line) { front += 1 }

  @fronts[Int(line)] = front
  if front < @visits.size { front } else { none }
}

fn is_left_to_call(visit: Visit, line: Line) -> Bool {
  visit.visitor.line == line and visit.outcome == :sent_home
}
