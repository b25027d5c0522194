// Finds the time to stop admitting walk-ins, so that all who are let in get served.
import ./clock { Mark, step }
import ./day { Day, earlier_door_works, play }
import ./plan { Plan }
import ./rules
import ./visit { Visitor }

pub fn serves_all_admitted(day: Day) -> Bool {
  claim result == rules.line_is_cleared(day.visits)

  day.visits.all(visit => visit.visitor.line != :walk_ins or visit.outcome != :sent_home)
}

// If the door shuts at this time, every walk-in who's let in is served.
pub spec fn clears_line(plan: Plan, visitors: [Visitor], door_shuts: Int) -> Bool {
  rules.is_in_arrival_order(visitors)
    and if play(plan, visitors, door_shuts) returns played { rules.line_is_cleared(played.visits) }
}

// If the door shuts at this time, it lets in a walk-in who's never served.
pub spec fn strands_someone(plan: Plan, visitors: [Visitor], door_shuts: Int) -> Bool {
  rules.is_in_arrival_order(visitors)
    and if play(plan, visitors, door_shuts) returns played {
      not rules.line_is_cleared(played.visits)
    }
}

// The door can't shut before it opens, or stay open once no counter will take a walk-in.
pub spec fn can_shut_at(plan: Plan, time: Int) -> Bool {
  plan.hours.start() <= time <= walk_ins_end(plan)
}

// Every time up to `last` works, and no later one does.
pub spec fn is_last_to_work(plan: Plan, visitors: [Visitor], last: Mark) -> Bool {
  can_shut_at(plan, last) and every time: Mark {
    if can_shut_at(plan, time) {
      if time <= last {
        clears_line(plan, visitors, time)
      } else {
        strands_someone(plan, visitors, time)
      }
    }
  }
}

// Returns the latest time that works. Walk-ins never hold up those who came before them, so every
// earlier time works too, and the search can go by halves.
pub fn last_admission(plan: Plan, visitors: [Visitor]) -> Mark {
  proved require rules.is_in_arrival_order(visitors)
  proved require every visitor in visitors { visitor.arrives >= plan.hours.start() }
  claim is_last_to_work(plan, visitors, result)

  // With the door shut from the start, there's nobody to leave waiting.
  var works: Int = plan.hours.start(), too_late = walk_ins_end(plan) + step
  while too_late - works > step {
    decreases too_late - works
    invariant works % step == 0 and too_late % step == 0

    // The answer stays between a time that works and one that doesn't.
    invariant if play(plan, visitors, works) returns played { serves_all_admitted(played) }
    invariant too_late == walk_ins_end(plan) + step
      or (play(plan, visitors, too_late) returns _
        and not serves_all_admitted(play(plan, visitors, too_late)))
    invariant works == plan.hours.start() or play(plan, visitors, works) returns _

    middle = works + (too_late - works) / step / 2 * step
    if serves_all_admitted(play(plan, visitors, middle)) {
      works = middle
    } else {
      too_late = middle
    }
  }

  // No time is left between the two, so each has an answer from one side or the other.
  prove too_late == works + step
  prove every time: Mark {
    if time <= works and can_shut_at(plan, time) { clears_line(plan, visitors, time) }
  } by {
    earlier_door_works(plan, visitors, time, works)
  }

  prove every time: Mark {
    if time > works and can_shut_at(plan, time) { strands_someone(plan, visitors, time) }
  } by {
    earlier_door_works(plan, visitors, too_late, time)
  }

  works
}

// Returns when the last counter stops taking walk-ins, or the opening time if none ever does. Even
// if nobody happens to come after that on a sample day, the door can't stay open.
pub fn walk_ins_end(plan: Plan) -> Mark {
  claim plan.hours.start() <= result <= plan.hours.end()
  claim result == plan.hours.start() or plan.is_staffed(:walk_ins, result - step)
  claim every minute in result..plan.hours.end() { not plan.is_staffed(:walk_ins, minute) }

  var end = plan.hours.end()
  while end > plan.hours.start() and not plan.is_staffed(:walk_ins, end - step) { end -= step }

  end
}
