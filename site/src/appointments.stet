// Cuts the plan's appointment blocks into the times to publish, and books people into them.
import ./clock { Mark, step }
import ./demand { SlotLength }
import ./plan { Counter, Plan, counter_count }
import ./rules
import ./visit { Needs, Spell, Visitor }

part proofs/appointments

// Returns a slot for each appointment that's offered, in order of time.
pub fn slots(plan: Plan, length: SlotLength) -> List<Spell> {
  claim suit(plan, result, length)

  var found = List<Spell>()
  for counter in 0..counter_count {
    invariant every slot in found { slot.counter < counter and fits(plan, slot, length) }
    invariant every done in 0..counter {
      every from in plan.hours.start()..plan.hours.end() {
        wastes_no_room(plan, found, length, done, from)
      }
    }

    found.append(slots_of(plan, counter, length))
  }

  found.sorted_by(slot => slot.from)
}

// The slots are in order of time, each fits, no two overlap, and there's no room for another.
pub spec fn suit(plan: Plan, offered: [Spell], length: Int) -> Bool {
  is_in_order(offered)
    and (every slot in offered { fits(plan, slot, length) })
    and none_overlap(offered)
    and every counter: Counter {
      every from in plan.hours.start()..plan.hours.end() {
        wastes_no_room(plan, offered, length, counter, from)
      }
    }
}

spec fn is_in_order(offered: [Spell]) -> Bool {
  every later in 0..offered.size {
    every earlier in 0..later { offered[earlier].from <= offered[later].from }
  }
}

spec fn none_overlap(offered: [Spell]) -> Bool {
  every later in 0..offered.size {
    every earlier in 0..later { rules.are_apart(offered[earlier], offered[later]) }
  }
}

// If a slot would fit at this minute, then one that's offered has that minute already.
spec fn wastes_no_room(
  plan: Plan,
  offered: [Spell],
  length: Int,
  counter: Counter,
  from: Int,
) -> Bool {
  if (every minute in from..from + length { plan.duty_at(counter, minute) == :appointments }) {
    any slot in offered { slot.counter == counter and slot.has(from) }
  }
}

// Nobody is given a time at which their counter is on a break, closed or doing other work.
spec fn fits(plan: Plan, slot: Spell, length: Int) -> Bool {
  slot.to == slot.from + length
    and every minute in slot.from..slot.to { plan.duty_at(slot.counter, minute) == :appointments }
}

// Slots run on across appointments blocks that touch, whatever their second lines. What's left at
// the end, too short for one, stays free.
fn slots_of(plan: Plan, counter: Counter, length: SlotLength) -> List<Spell> {
  claim every slot in result { slot.counter == counter and fits(plan, slot, length) }
  claim every later in 0..result.size {
    every earlier in 0..later { result[earlier].to <= result[later].from }
  }

  claim every from in plan.hours.start()..plan.hours.end() {
    wastes_no_room(plan, result, length, counter, from)
  }

  var found = List<Spell>(), from = plan.hours.start()
  while from < plan.hours.end() {
    if has_room(plan, counter, from, length) {
      found.push(Spell { counter, from, to: from + length })
      from += length
    } else {
      from += step
    }
  }

  found
}

fn has_room(plan: Plan, counter: Counter, from: Mark, length: SlotLength) -> Bool {
  claim result == fits(plan, Spell { counter, from, to: from + length }, length)

  for minute in from..from + length by step {
    if plan.duty_at(counter, minute) != :appointments { return false }
  }

  true
}

// Gives each person a slot for as long as there are any. They come on time. If there are slots to
// spare, the bookings are spread evenly over them.
pub fn book(offered: [Spell], people: [Needs]) -> List<Visitor> {
  claim result.size == min(offered.size, people.size)
  claim every visitor in result {
    visitor.line == :appointments and any slot in offered { slot.from == visitor.arrives }
  }

  claim every i, visitor in result { visitor.needs == people[i] }

  // No place is booked twice.
  claim every time: Int {
    result.count(visitor => visitor.arrives == time) <= places_at(offered, time)
  }

  count = min(offered.size, people.size)
  if count == 0 { return [] }
  var booked = List<Visitor>()
  for i in 0..count {
    // Each booking takes a slot that's further down the list than those before it.
    invariant every time: Int {
      booked.count(visitor => visitor.arrives == time)
        <= places_at(offered[..i * offered.size / count], time)
    }

    slot = offered[i * offered.size / count]
    booked.push(Visitor { line: :appointments, arrives: slot.from, needs: people[i] })
  }

  booked
}

pub spec fn places_at(offered: [Spell], time: Int) -> Int {
  offered.count(slot => slot.from == time)
}

pub data Opening { time: Int, places: Int }

// Gathers the slots that start together, which is how they're published.
pub fn openings(offered: [Spell]) -> List<Opening> {
  claim every opening in result { opening.places == places_at(offered, opening.time) > 0 }
  claim every slot in offered {
    any opening in result { opening.time == slot.from }
  }

  claim result.all_distinct(opening => opening.time)
  claim if is_in_order(offered) {
    every i in 1..result.size { result[i - 1].time < result[i].time }
  }

  var places = Map<Int, Int>()
  for at, slot in offered {
    invariant every time: Int { (places.get(time) else 0) == places_at(offered[..at], time) }
    invariant every _, count in places { count > 0 }
    invariant every done in offered[..at] { places.has(done.from) }
    invariant if is_in_order(offered) {
      (every time, _ in places { at > 0 and time <= offered[at - 1].from })
        and every i in 1..places.size {
          places.entry_list()[i - 1].key < places.entry_list()[i].key
        }
    }

    places.get_or_insert(slot.from, 0) += 1
  }

  gathered = places.map((time, count) => Opening { time, places: count })
  prove every time, _ in places {
    any opening in gathered { opening.time == time }
  }

  gathered
}
