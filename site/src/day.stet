// Plays a day's visitors through a plan.
import ./office { Office }
import ./plan { Counter, Plan }
import ./rules
import ./visit { Rest, Visit, Visitor }

pub data Day { visits: List<Visit>, rests: List<Rest> }

// Walk-ins are let in if they come before `door_shuts`.
pub fn play(plan: Plan, visitors: [Visitor], door_shuts: Int) -> Day {
  proved require rules.is_in_arrival_order(visitors)
  claim rules.has_everyone(result.visits, visitors)
  claim rules.services_are_whole(plan, result.visits)
  claim rules.breaks_keep_their_length(plan, result.rests)
  claim rules.breaks_start_when_they_can(result.visits, result.rests)
  claim rules.nothing_overlaps(result.visits, result.rests)
  claim rules.lines_keep_their_order(result.visits)
  claim rules.door_is_fair(result.visits, door_shuts)
  claim every counter: Counter {
    every minute in plan.hours.start()..plan.hours.end() {
      rules.skips_no_break(plan, result.rests, counter, minute)
        and rules.keeps_working(plan, result.visits, result.rests, counter, minute)
    }
  }

  var office = Office(plan, visitors, door_shuts)
  while office.now < plan.hours.end() { office.take_turn() }

  Day { visits: office.visits, rests: office.rests }
}
