// The office partway through a day, which goes forward by one counter's turn at a time.
import ./clock { step }
import ./plan { Block, Counter, Line, Plan, counter_count }
import ./rules
import ./visit { Outcome, Rest, Spell, Visit, Visitor }

part proofs/office

type Round = own_lines | second_lines

pub type Office {
  pub readonly plan: Plan,
  pub readonly door_shuts: Int,
  // A visit's outcome is what happens if nothing else does, so those who are waiting or yet to come
  // are down as sent home.
  pub readonly visits: List<Visit>,
  pub readonly rests: List<Rest> = [],
  pub readonly now: Int,
  // Each minute has two rounds, in which the counters take turns from the lowest number up.
  round: Round = :own_lines,
  turn: Counter = 0,
  // When each counter will have finished with its visitor, and with any break that has come due.
  free_at: [Int; counter_count] = [0; counter_count],
  // For each line, a position in `visits` before which nobody in that line is left to call.
  fronts: [Size; 3] = [0; 3],
}
  // The rules hold after every turn.
  claim rules.services_are_whole(@plan, @visits)
  claim rules.breaks_keep_their_length(@plan, @rests)
  claim rules.breaks_start_when_they_can(@visits, @rests)
  claim rules.breaks_come_before_visitors(@visits, @rests)
  claim rules.breaks_are_taken_once(@rests)
  claim rules.nothing_overlaps(@visits, @rests)
  claim rules.lines_keep_their_order(@visits)
  claim rules.help_comes_second(@plan, @visits, @rests)
  claim rules.door_is_fair(@visits, @door_shuts)
  claim every counter: Counter {
    every minute in @plan.hours.start()..@next_turn(counter, :own_lines) {
      rules.skips_no_break(@plan, @rests, counter, minute)
    }
  }
  claim every counter: Counter {
    every minute in @plan.hours.start()..@next_turn(counter, :second_lines) {
      rules.keeps_working(@plan, @visits, @rests, counter, minute)
    }
  }
  // The rest is what the next turn relies on.
  claim every counter: Counter {
    if @free_at[counter] <= @now < @next_turn(counter, :own_lines) {
      rules.own_line_is_empty(@plan, @visits, counter, @now)
    }
  }
  claim if @round == :own_lines {
    every visit in @visits { not rules.is_helped_at(@plan, visit, @now) }
  }
  claim @now >= 0
  claim every later in 0..@visits.size {
    every earlier in 0..later {
      @visits[earlier].visitor.arrives <= @visits[later].visitor.arrives
    }
  }
  claim every visit in @visits {
    if visit.outcome is :served(service) {
      service.from <= @now and service.to <= @free_at[service.counter]
    }
  }
  claim every rest in @rests { rest.taken.to <= @free_at[rest.taken.counter] }
  claim every rest in @rests {
    rest.planned.from < @next_turn(rest.planned.counter, :own_lines)
  }
  claim every i, visit in @visits {
    if i < @fronts[Int(visit.visitor.line)] { visit.outcome != :sent_home }
  }
  claim every counter: Counter {
    every minute in @now..@free_at[counter] { rules.is_busy(@visits, @rests, counter, minute) }
  }

// The minute in which the counter next has a turn in this round.
spec fn Office.next_turn(self, counter: Counter, round: Round) -> Int {
  has_had_it = if round == @round { counter < @turn } else { round == :own_lines }
  if has_had_it { @now + 1 } else { @now }
}

// The most turns that there can be before this minute.
pub spec fn Office.turns_until(self, minute: Int) -> Int {
  (2 * (minute - @now) - Int(@round)) * counter_count - @turn
}

pub fn Office.new(plan: Plan, visitors: [Visitor], door_shuts: Int) -> Office {
  proved require rules.is_in_arrival_order(visitors)
  claim result.plan == plan and result.door_shuts == door_shuts
  claim rules.has_everyone(result.visits, visitors)

  visits = visitors.map(visitor => Visit { visitor, outcome: unless_called(visitor, door_shuts) })
  Office { plan, door_shuts, visits, now: plan.hours.start() }
}

fn unless_called(visitor: Visitor, door_shuts: Int) -> Outcome {
  is_too_late = visitor.line == :walk_ins and visitor.arrives >= door_shuts
  if is_too_late { :stopped_at_door } else { :sent_home }
}

pub fn Office.take_turn(edit self) {
  claim @plan == old @plan and @door_shuts == old @door_shuts
  claim @visits.size == old @visits.size
  claim every i, visit in @visits { visit.visitor == (old @visits)[i].visitor }

  if @round == :second_lines {
    if @free_at[@turn] <= @now and @plan.second_at(@turn, @now) is some(line) { @call_next(line) }
  } else if @now % step == 0 and @plan.starts_break(@turn, @now) {
    rest = @break_that_is_due()
    @free_at[@turn] = rest.taken.to
    @rests.push(rest)
  } else if @free_at[@turn] <= @now and @plan.duty_at(@turn, @now).line is some(line) {
    @call_next(line)
  }

  if @turn + 1 < counter_count {
    @turn += 1
  } else if @round == :own_lines and has_free_helper(@plan, @free_at, @now) {
    (@round, @turn) = (:second_lines, 0)
  } else {
    (@now, @round, @turn) = (@now + 1, :own_lines, 0)
  }
}

// Without one there's no need for a second round, which would make a day half as slow again.
fn has_free_helper(plan: Plan, free_at: [Int; counter_count], now: Int) -> Bool {
  claim result == any counter: Counter {
    free_at[counter] <= now and plan.second_at(counter, now) is not none
  }

  for counter in 0..counter_count {
    if free_at[counter] <= now and plan.second_at(counter, now) is not none { return true }
  }

  false
}

// A break waits for the visitor at the counter, and then runs for as long as it was drawn.
fn Office.break_that_is_due(self) -> Rest {
  proved require @plan.starts_break(@turn, @now)

  planned = @plan.block_from(@turn, @now)
  from = max(@now, @free_at[@turn])
  Rest { planned, taken: Spell { counter: @turn, from, to: from + planned.length() } }
}

fn Office.call_next(edit self, line: Line) {
  proved require @free_at[@turn] <= @now
  proved require some(line) == match @round {
    :own_lines => @plan.duty_at(@turn, @now).line
    :second_lines => @plan.second_at(@turn, @now)
  }

  claim identical(self, Office { ..old self, visits: @visits, free_at: @free_at, fronts: @fronts })
  claim @visits.size == old @visits.size
  claim every i, visit in @visits { visit.visitor == (old @visits)[i].visitor }
  claim @free_at[@turn] > @now or every visit in @visits {
    visit.visitor.line != line or not rules.is_left_waiting(visit, @now)
  }

  front = next_to_call(@visits, line, @fronts[Int(line)])
  @fronts[Int(line)] = front
  if front >= @visits.size or @visits[front].visitor.arrives > @now { return }

  service = Spell { counter: @turn, from: @now, to: @now + @visits[front].visitor.needs }
  @visits[front].outcome = :served(service)
  @free_at[@turn] = service.to
}

// Finds the next visitor in this line, who may not have arrived yet. If there's none, the position
// is past the end.
fn next_to_call(visits: [Visit], line: Line, from: Size) -> Size {
  claim result >= from
  claim result >= visits.size or is_left_to_call(visits[result], line)
  claim every i in from..result { i < visits.size and not is_left_to_call(visits[i], line) }

  var front = from
  while front < visits.size and not is_left_to_call(visits[front], line) { front += 1 }

  front
}

fn is_left_to_call(visit: Visit, line: Line) -> Bool {
  visit.visitor.line == line and visit.outcome == :sent_home
}
