// Plays a day's visitors through a plan.
import ./office { Office }
import ./plan { Plan }
import ./rules
import ./visit { Rest, Visit, Visitor }

pub data Day { visits: List<Visit>, rests: List<Rest> }

// Walk-ins are let in if they come before `door_shuts`.
pub fn play(plan: Plan, visitors: [Visitor], door_shuts: Int) -> Day {
  proved require rules.is_in_arrival_order(visitors)
  claim rules.has_everyone(result.visits, visitors)
  claim rules.door_is_fair(result.visits, door_shuts)
  claim rules.are_kept(plan, result.visits, result.rests)

  var office = Office(plan, visitors, door_shuts)
  while office.now < plan.hours.end() { office.take_turn() }

  Day { visits: office.visits, rests: office.rests }
}
