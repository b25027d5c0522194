// Puts it all together: from a plan and a typical day's numbers, to how a sample day goes.
import json { Json }
import ./admission
import ./appointments
import ./clock { Mark }
import ./day { play }
import ./demand { Demand, SampleDay, sample_days }
import ./plan { Plan }
import ./rules
import ./visit { Rest, Spell, Visit, Visitor }

// Everything that the supervisor enters.
pub data Setup { plan: Plan, demand: Demand }
Setup is Json

pub data Forecast {
  slots: List<Spell>,
  last_admission: Mark,
  visits: List<Visit>,
  rests: List<Rest>,
  tally: Tally,
}

// What became of everyone. `no_slot` counts those who wanted an appointment when none was left.
pub data Tally { served: Int, no_slot: Int, stopped_at_door: Int, sent_home: Int }

pub fn Tally.turned_away(self) -> Int { @no_slot + @stopped_at_door + @sent_home }

pub fn forecast(setup: Setup, sample: SampleDay) -> Forecast {
  // Everyone who was entered is counted once, as served or as turned away.
  claim result.tally.served + result.tally.turned_away() == setup.demand.headcount(setup.plan.hours)
  claim result.tally.served == result.visits.count(visit => visit.outcome is :served(_))

  // Every walk-in who comes before the last admission is served.
  claim every visit in result.visits {
    if visit.visitor.line == :walk_ins {
      visit.is_served() == (visit.visitor.arrives < result.last_admission)
    }
  }

  // Nobody is served while someone who came earlier to the same line is left waiting.
  claim every early in result.visits {
    every late in result.visits {
      is_behind =
        early.visitor.line == late.visitor.line and early.visitor.arrives < late.visitor.arrives
      if is_behind and late.outcome is :served(second) {
        early.outcome is :served(first) and first.from <= second.from
      }
    }
  }

  claim rules.are_kept(setup.plan, result.visits, result.rests)

  slots = appointments.slots(setup.plan, setup.demand.slot_length)
  visitors = visitors_of(setup, slots, sample)
  last_admission = admission.last_admission(setup.plan, visitors)
  day = play(setup.plan, visitors, last_admission)
  tally = count_up(day.visits, no_slot: max(setup.demand.appointments_wanted - slots.size, 0))
  Forecast { slots, last_admission, visits: day.visits, rests: day.rests, tally }
}

// Returns the latest time that isn't too late on any sample day.
pub fn cautious_last_admission(setup: Setup) -> Int {
  var earliest: Int = setup.plan.hours.end()
  for sample in 1..=sample_days {
    earliest = min(earliest, forecast(setup, sample).last_admission)
  }

  earliest
}

// Returns all who come to the office, whether or not they have booked.
pub fn visitors_of(setup: Setup, slots: [Spell], sample: SampleDay) -> List<Visitor> {
  proved require every slot in slots { slot.from >= setup.plan.hours.start() }
  claim rules.is_in_arrival_order(result)
  claim every visitor in result { visitor.arrives >= setup.plan.hours.start() }

  var visitors = setup.demand.unbooked_visitors(setup.plan.hours, sample)
  visitors.append(appointments.book(slots, setup.demand.appointment_needs(sample)))
  visitors.sorted_by(visitor => visitor.arrives)
}

fn count_up(visits: [Visit], no_slot: Int = 0) -> Tally {
  claim result.served + result.stopped_at_door + result.sent_home == visits.size
  claim result.served == visits.count(visit => visit.outcome is :served(_))
  claim result.no_slot == no_slot

  var tally = Tally { served: 0, no_slot, stopped_at_door: 0, sent_home: 0 }
  for visit in visits {
    match visit.outcome {
      :served(_) => tally.served += 1
      :stopped_at_door => tally.stopped_at_door += 1
      :sent_home => tally.sent_home += 1
    }
  }

  tally
}
