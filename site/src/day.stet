// Plays a day's visitors through a plan.
import ./office { Office, are_in_step, stay_in_step }
import ./plan { Plan }
import ./rules
import ./visit { Rest, Visit, Visitor }

pub data Day { visits: List<Visit>, rests: List<Rest> }

// Walk-ins are let in if they come before `door_shuts`.
pub fn play(plan: Plan, visitors: [Visitor], door_shuts: Int) -> Day {
  proved require rules.is_in_arrival_order(visitors)
  claim rules.has_everyone(result.visits, visitors)
  claim rules.door_is_fair(result.visits, door_shuts)
  claim rules.are_kept(plan, result.visits, result.rests)

  var office = Office(plan, visitors, door_shuts)
  while office.now < plan.hours.end() {
    decreases office.turns_until(plan.hours.end())

    office.take_turn()
  }

  Day { visits: office.visits, rests: office.rests }
}

// If the walk-ins' line is cleared with one door, then it's cleared with any that shuts earlier.
pub proof fn earlier_door_works(plan: Plan, visitors: [Visitor], early: Int, late: Int) {
  require rules.is_in_arrival_order(visitors), early <= late
  claim if play(plan, visitors, early) returns first and play(plan, visitors, late) returns second {
    if rules.line_is_cleared(second.visits) { rules.line_is_cleared(first.visits) }
  }

  if play(plan, visitors, early) returns _ and play(plan, visitors, late) returns _ {
    early_turns = play.given(plan, visitors, early).passes()
    late_turns = play.given(plan, visitors, late).passes()
    days_keep_in_step(plan, visitors, early, late, min(early_turns, late_turns))
    stays_cleared(plan, visitors, early, min(early_turns, late_turns), early_turns)
  }
}

// Once the line is cleared, it's still cleared after any more turns.
proof fn stays_cleared(plan: Plan, visitors: [Visitor], door_shuts: Int, from: Int, to: Int) {
  require rules.is_in_arrival_order(visitors), 0 <= from <= to
  require play.given(plan, visitors, door_shuts).reaches(from)
  require play.given(plan, visitors, door_shuts).reaches(to)
  claim if rules.line_is_cleared(play.given(plan, visitors, door_shuts).after(from).office.visits) {
    rules.line_is_cleared(play.given(plan, visitors, door_shuts).after(to).office.visits)
  }

  if from < to { stays_cleared(plan, visitors, door_shuts, from, to - 1) }
}

proof fn days_keep_in_step(plan: Plan, visitors: [Visitor], early: Int, late: Int, turns: Int) {
  require rules.is_in_arrival_order(visitors), early <= late, turns >= 0
  require play.given(plan, visitors, early).reaches(turns)
  require play.given(plan, visitors, late).reaches(turns)
  claim are_in_step(
    play.given(plan, visitors, early).after(turns).office,
    play.given(plan, visitors, late).after(turns).office,
  )

  if turns > 0 {
    days_keep_in_step(plan, visitors, early, late, turns - 1)
    stay_in_step(
      play.given(plan, visitors, early).after(turns - 1).office,
      play.given(plan, visitors, late).after(turns - 1).office,
    )
  }
}
