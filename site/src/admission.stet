// Finds the time to stop admitting walk-ins, so that all who are let in get served.
import ./clock { Mark, step }
import ./day { Day, play }
import ./plan { Plan }
import ./rules
import ./visit { Visitor }

pub fn serves_all_admitted(day: Day) -> Bool {
  day.visits.all(visit => visit.visitor.line != :walk_ins or visit.outcome != :sent_home)
}

// Returns a time that works, where five minutes later wouldn't. Walk-ins never hold up those who
// came before them, so no later time works either, and the search can go by halves.
pub fn last_admission(plan: Plan, visitors: [Visitor]) -> Mark {
  proved require rules.is_in_arrival_order(visitors)
  proved require every visitor in visitors { visitor.arrives >= plan.hours.start() }
  claim if play(plan, visitors, result) returns played { serves_all_admitted(played) }
  claim result == walk_ins_end(plan) or not serves_all_admitted(play(plan, visitors, result + step))

  // With the door shut from the start, there's nobody to leave waiting.
  var works: Int = plan.hours.start(), too_late = walk_ins_end(plan) + step
  while too_late - works > step {
    // The answer stays between a time that works and one that doesn't.
    invariant if play(plan, visitors, works) returns played { serves_all_admitted(played) }
    invariant too_late == walk_ins_end(plan) + step
      or not serves_all_admitted(play(plan, visitors, too_late))

    middle = works + (too_late - works) / step / 2 * step
    if serves_all_admitted(play(plan, visitors, middle)) {
      works = middle
    } else {
      too_late = middle
    }
  }

  works
}

// Returns when the last counter stops taking walk-ins, or the opening time if none ever does. Even
// if nobody happens to come after that on a sample day, the door can't stay open.
pub fn walk_ins_end(plan: Plan) -> Mark {
  claim plan.hours.start() <= result <= plan.hours.end()
  claim result == plan.hours.start() or plan.is_staffed(:walk_ins, result - step)
  claim every minute in result..plan.hours.end() { not plan.is_staffed(:walk_ins, minute) }

  var end = plan.hours.end()
  while end > plan.hours.start() and not plan.is_staffed(:walk_ins, end - step) { end -= step }

  end
}
