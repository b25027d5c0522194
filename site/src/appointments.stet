// Cuts the plan's appointment blocks into the times to publish, and books people into them.
import ./demand { SlotLength }
import ./plan { Counter, Plan, counter_count }
import ./visit { Needs, Spell, Visitor }

// Returns a slot for each appointment that's offered, in order of time.
pub fn slots(plan: Plan, length: SlotLength) -> List<Spell> {
  claim every slot in result { fits(plan, slot, length) }

  var found = List<Spell>()
  for counter in 0..counter_count { found.append(slots_of(plan, counter, length)) }

  found.sorted_by(slot => slot.from)
}

// Nobody is given a time at which their counter is on a break, closed or doing other work.
spec fn fits(plan: Plan, slot: Spell, length: Int) -> Bool {
  slot.to == slot.from + length
    and every minute in slot.from..slot.to { plan.duty_at(slot.counter, minute) == :appointments }
}

// Slots run on from the start of each block. What's left at its end, too short for one, stays free.
fn slots_of(plan: Plan, counter: Counter, length: SlotLength) -> List<Spell> {
  claim every slot in result { slot.counter == counter and fits(plan, slot, length) }
  claim every i in 1..result.size { result[i - 1].to <= result[i].from }

  var found = List<Spell>(), from = plan.hours.start()
  while from < plan.hours.end() {
    block = plan.block_from(counter, from)
    if block.duty == :appointments and block.length() >= length {
      found.push(Spell { counter, from, to: from + length })
      from += length
    } else {
      from = block.to
    }
  }

  found
}

// Gives each person a slot for as long as there are any. They come on time. If there are slots to
// spare, the bookings are spread evenly over them.
pub fn book(offered: [Spell], people: [Needs]) -> List<Visitor> {
  claim result.size == min(offered.size, people.size)
  claim every visitor in result {
    visitor.line == :appointments and any slot in offered { slot.from == visitor.arrives }
  }

  count = min(offered.size, people.size)
  List.filled_by(count, i => {
    Visitor {
      line: :appointments,
      arrives: offered[i * offered.size / count].from,
      needs: people[i],
    }
  })
}

pub data Opening { time: Int, places: Int }

// Gathers the slots that start together, which is how they're published.
pub fn openings(offered: [Spell]) -> List<Opening> {
  var places = Map<Int, Int>()
  for slot in offered { places.get_or_insert(slot.from, 0) += 1 }

  places.map((time, count) => Opening { time, places: count })
}
