// Finds the published times that aren't kept, by playing every sample day with one door.
import ./appointments
import ./clock { Mark }
import ./day { play }
import ./demand { SampleDay, sample_days }
import ./forecast { Setup, Uptake, turnout }
import ./visit { Visit }

// Someone who booked may be kept waiting for this many minutes.
const longest_fair_wait = 60

// A booking is kept if it's called, and no more than an hour after its time.
spec fn is_kept(visit: Visit) -> Bool {
  visit.outcome is :served(service) and service.from <= visit.visitor.arrives + 60
}

// On this many sample days, a booking for this time isn't kept.
pub data UnkeptTime { time: Int, days: Int }

// A day counts once, however many bookings for the time aren't kept on it.
spec fn days_unkept(setup: Setup, uptake: Uptake, door_shuts: Mark, time: Int) -> Int {
  opaque

  range_list(1, sample_days + 1)
    .count(sample => unkept_on(setup, uptake, sample, door_shuts).has(time))
}

// The times that aren't kept as the sample days book them, and the others that wouldn't be if every
// slot were booked.
pub data Warnings { as_booked: List<UnkeptTime>, if_full: List<UnkeptTime> }

spec fn names(times: [UnkeptTime], time: Int) -> Bool {
  any it in times { it.time == time }
}

spec fn is_earliest_first(times: [UnkeptTime]) -> Bool {
  every later in 0..times.size {
    every earlier in 0..later { times[earlier].time < times[later].time }
  }
}

// The door shuts at the same time on every day, even on one whose own last admission is earlier.
pub fn warnings(setup: Setup, door_shuts: Mark) -> Warnings {
  spec asked = setup.demand.appointments_wanted
  spec places = appointments.slots(setup.plan, setup.demand.slot_length).size
  claim every time: Int {
    names(result.as_booked, time) == (days_unkept(setup, :as_entered, door_shuts, time) > 0)
  }

  // With no slot to spare, the sample days book them all already.
  claim every time: Int {
    names(result.if_full, time)
      == (places > asked
        and days_unkept(setup, :every_slot, door_shuts, time) > 0
        and not names(result.as_booked, time))
  }

  claim every it in result.as_booked {
    it.days == days_unkept(setup, :as_entered, door_shuts, it.time)
  }

  claim every it in result.if_full {
    it.days == days_unkept(setup, :every_slot, door_shuts, it.time)
  }

  claim is_earliest_first(result.as_booked) and is_earliest_first(result.if_full)

  slot_count = appointments.slots(setup.plan, setup.demand.slot_length).size
  as_booked = unkept_times(setup, :as_entered, door_shuts)
  if slot_count <= setup.demand.appointments_wanted { return Warnings { as_booked, if_full: [] } }
  if_full = unkept_times(setup, :every_slot, door_shuts)
    .filter(it => not as_booked.any(known => known.time == it.time))

  Warnings { as_booked, if_full }
}

fn unkept_times(setup: Setup, uptake: Uptake, door_shuts: Mark) -> List<UnkeptTime> {
  claim every it in result {
    it.days == days_unkept(setup, uptake, door_shuts, it.time) > 0
  }

  claim every time: Int {
    if days_unkept(setup, uptake, door_shuts, time) > 0 { names(result, time) }
  }

  claim is_earliest_first(result)

  var days = List<List<Int>>()
  for sample in 1..sample_days + 1 {
    invariant every times in days {
      every time in times { setup.plan.hours.has(time) }
    }

    days.push(unkept_on(setup, uptake, sample, door_shuts))
  }

  var found = List<UnkeptTime>()
  for time in setup.plan.hours.start()..setup.plan.hours.end() {
    invariant every it in found {
      it.days == days_unkept(setup, uptake, door_shuts, it.time) > 0
    }

    count = days.count(times => times.has(time))
    prove count == days_unkept(setup, uptake, door_shuts, time)
    if count > 0 { found.push(UnkeptTime { time, days: count }) }
  }

  found
}

// Returns just the times at which a booking isn't kept on this day.
fn unkept_on(setup: Setup, uptake: Uptake, sample: SampleDay, door_shuts: Mark) -> List<Int> {
  spec played = play(setup.plan, turnout(setup, sample, uptake).visitors, door_shuts)
  claim every time: Int {
    result.has(time) == any visit in played.visits {
      visit.visitor.line == :appointments and visit.visitor.arrives == time and not is_kept(visit)
    }
  }

  claim every time in result { setup.plan.hours.has(time) }

  visits = turnout(setup, sample, uptake).play(setup.plan, door_shuts).visits
  visits.filter(is_unkept_booking).map(visit => visit.visitor.arrives)
}

fn is_unkept_booking(visit: Visit) -> Bool {
  if visit.visitor.line != :appointments { return false }
  :served(service) = visit.outcome else return true
  service.from - visit.visitor.arrives > longest_fair_wait
}
