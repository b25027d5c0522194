// Puts it all together: from a plan and a typical day's numbers, to how a sample day goes.
import json { Json }
import ./admission
import ./appointments
import ./clock { Mark, minutes_a_day }
import ./day { play }
import ./demand { Demand, SampleDay }
import ./plan { Plan }
import ./rules
import ./visit { Rest, Spell, Visit, Visitor }
import ./waiting

// Everything that the supervisor enters.
pub data Setup { plan: Plan, demand: Demand }
Setup is Json

pub data Forecast {
  slots: List<Spell>,
  last_admission: Mark,
  visits: List<Visit>,
  rests: List<Rest>,
  tally: Tally,
}

pub spec fn Forecast.visitors(self) -> [Visitor] { @visits.map(visit => visit.visitor) }

// What became of everyone. `no_slot` counts those who wanted an appointment when none was left.
pub data Tally { served: Int, no_slot: Int, stopped_at_door: Int, sent_home: Int }

pub fn Tally.turned_away(self) -> Int { @no_slot + @stopped_at_door + @sent_home }

// The door stays open for as long as this day allows, unless `door_limit` comes first.
pub fn forecast(setup: Setup, sample: SampleDay, door_limit: Mark = minutes_a_day) -> Forecast {
  // Everyone who was entered is counted once, as served or as turned away.
  claim result.tally.served + result.tally.turned_away() == setup.demand.headcount(setup.plan.hours)
  claim result.tally.served == result.visits.count(visit => visit.outcome is :served(_))

  // Each reason for being turned away counts just those that it's true of.
  claim result.tally.stopped_at_door == result.visits.count(it => it.outcome == :stopped_at_door)
  claim result.tally.sent_home == result.visits.count(it => it.outcome == :sent_home)
  claim rules.door_is_fair(result.visits, result.last_admission)
  claim result.tally.no_slot == max(setup.demand.appointments_wanted - result.slots.size, 0)

  // The slots are the plan's, and the visitors are the sample day's.
  spec came = result.visitors()
  claim appointments.suit(setup.plan, result.slots, setup.demand.slot_length)
  claim are_the_days_own(came, setup, result.slots, sample, setup.demand.appointments_wanted)
  claim rules.is_in_arrival_order(came)
  claim came.count(it => it.line == :appointments) + result.tally.no_slot
    == setup.demand.appointments_wanted

  // Nobody comes for a place that wasn't published, or that someone else has.
  claim every time: Int {
    bookings_at(came, time) <= appointments.places_at(result.slots, time)
  }

  // Every walk-in who comes before the last admission is served.
  claim every visit in result.visits {
    if visit.visitor.line == :walk_ins {
      visit.is_served() == (visit.visitor.arrives < result.last_admission)
    }
  }

  // Any earlier time would clear their line too, and no later one would, unless it's past the
  // limit.
  claim any own: Mark {
    admission.is_last_to_work(setup.plan, came, own)
      and result.last_admission == min(own, door_limit)
  }

  // Nobody is served while someone who came earlier to the same line is left waiting.
  claim every early in result.visits {
    every late in result.visits {
      is_behind =
        early.visitor.line == late.visitor.line and early.visitor.arrives < late.visitor.arrives
      if is_behind and late.outcome is :served(second) {
        early.outcome is :served(first) and first.from <= second.from
      }
    }
  }

  claim terminates
  claim waiting.fit_the_hours(result.visits, setup.plan.hours)
  claim rules.are_kept(setup.plan, result.visits, result.rests)

  coming = turnout(setup, sample)
  own = admission.last_admission(setup.plan, coming.visitors)
  coming.play(setup.plan, min(own, door_limit))
}

// Whatever limit is set, the slots are the same, and the door doesn't outlast the walk-ins'
// counters.
pub proof fn any_limit_is_safe(setup: Setup, sample: SampleDay, limit: Mark) {
  claim if forecast(setup, sample, door_limit: limit) returns day {
    day.last_admission <= admission.walk_ins_end(setup.plan)
      and if forecast(setup, sample) returns own { day.slots == own.slots }
  }
}

// These are the sample day's people, each just once, with their own lines, arrivals and needs. Only
// the times of the bookings depend on what's drawn.
pub spec fn are_the_days_own(
  visitors: [Visitor],
  setup: Setup,
  slots: [Spell],
  sample: SampleDay,
  wanted: Size,
) -> Bool {
  unbooked = setup.demand.unbooked_visitors(setup.plan.hours, sample)
  booked = appointments.book(slots, setup.demand.appointment_needs(sample, wanted))
  is_permutation(visitors, unbooked + booked)
}

spec fn bookings_at(visitors: [Visitor], time: Int) -> Int {
  visitors.count(it => it.line == :appointments and it.arrives == time)
}

// Who asks for an appointment: as many as were entered, or someone for every slot. A changed Demand
// can't say the second, since a plan may have more slots than the 500 that can be wanted.
pub type Uptake = as_entered | every_slot

// The slots that a setup offers, and all who come to the office on one day, booked or not.
pub type Turnout { slots: List<Spell>, pub readonly visitors: List<Visitor>, no_slot: Int }
  claim rules.is_in_arrival_order(@visitors)

pub fn turnout(setup: Setup, sample: SampleDay, uptake: Uptake = :as_entered) -> Turnout {
  spec asked = if uptake == :every_slot {
    result.slots.size
  } else {
    setup.demand.appointments_wanted
  }

  claim result.slots == appointments.slots(setup.plan, setup.demand.slot_length)
  claim are_the_days_own(result.visitors, setup, result.slots, sample, asked)
  claim every visitor in result.visitors { setup.plan.hours.has(visitor.arrives) }

  slots = appointments.slots(setup.plan, setup.demand.slot_length)
  wanted: Size = match uptake {
    :as_entered => setup.demand.appointments_wanted
    :every_slot => slots.size
  }

  visitors = visitors_of(setup, slots, sample, wanted)
  Turnout { slots, visitors, no_slot: max(wanted - slots.size, 0) }
}

// Returns all who come to the office, whether or not they have booked, if `wanted` ask for a slot.
fn visitors_of(setup: Setup, slots: [Spell], sample: SampleDay, wanted: Size) -> List<Visitor> {
  proved require every slot in slots { setup.plan.hours.has(slot.from) }
  claim are_the_days_own(result, setup, slots, sample, wanted)
  claim result.count(it => it.line == :appointments) == min(slots.size, wanted)
  claim every time: Int {
    bookings_at(result, time) <= appointments.places_at(slots, time)
  }

  claim rules.is_in_arrival_order(result)
  claim every visitor in result { setup.plan.hours.has(visitor.arrives) }

  var visitors = setup.demand.unbooked_visitors(setup.plan.hours, sample)
  visitors.append(appointments.book(slots, setup.demand.appointment_needs(sample, wanted)))
  visitors.sorted_by(visitor => visitor.arrives)
}

// The door shuts at just this time, even if that leaves a walk-in unserved.
pub fn Turnout.play(self, plan: Plan, door_shuts: Mark) -> Forecast {
  day = play(plan, @visitors, door_shuts)
  prove day.visits.map(visit => visit.visitor) == @visitors
  tally = count_up(day.visits, no_slot: @no_slot)
  Forecast {
    slots: @slots,
    last_admission: door_shuts,
    visits: day.visits,
    rests: day.rests,
    tally,
  }
}

fn count_up(visits: [Visit], no_slot: Int = 0) -> Tally {
  claim result.served + result.stopped_at_door + result.sent_home == visits.size
  claim result.served == visits.count(visit => visit.outcome is :served(_))
  claim result.stopped_at_door == visits.count(visit => visit.outcome == :stopped_at_door)
  claim result.sent_home == visits.count(visit => visit.outcome == :sent_home)
  claim result.no_slot == no_slot

  var tally = Tally { served: 0, no_slot, stopped_at_door: 0, sent_home: 0 }
  for visit in visits {
    match visit.outcome {
      :served(_) => tally.served += 1
      :stopped_at_door => tally.stopped_at_door += 1
      :sent_home => tally.sent_home += 1
    }
  }

  tally
}
