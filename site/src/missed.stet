// Finds the published times that can't be kept, by playing every sample day with one door.
import ./appointments
import ./clock { Mark }
import ./day { play }
import ./demand { SampleDay, sample_days }
import ./forecast { Setup, Uptake, turnout }
import ./visit { Visit }

// Someone who booked may be kept waiting for this many minutes.
const longest_fair_wait = 60

// A booking is kept if it's called, and no more than an hour after its time.
spec fn is_kept(visit: Visit) -> Bool {
  visit.outcome is :served(service) and service.from <= visit.visitor.arrives + 60
}

// On this many sample days, a booking for this time isn't kept.
pub data MissedTime { time: Int, days: Int }

// A day counts once, however many miss the time on it.
spec fn days_missed(setup: Setup, uptake: Uptake, door_shuts: Mark, time: Int) -> Int {
  opaque

  range_list(1, sample_days + 1)
    .count(sample => missed_on(setup, uptake, sample, door_shuts).has(time))
}

// The times that aren't kept as the sample days book them, and the others that wouldn't be if every
// slot were booked.
pub data Warnings { as_booked: List<MissedTime>, if_full: List<MissedTime> }

spec fn names(times: [MissedTime], time: Int) -> Bool {
  any it in times { it.time == time }
}

spec fn is_earliest_first(times: [MissedTime]) -> Bool {
  every later in 0..times.size {
    every earlier in 0..later { times[earlier].time < times[later].time }
  }
}

// The door shuts at the same time on every day, even on one whose own last admission is earlier.
pub fn warnings(setup: Setup, door_shuts: Mark) -> Warnings {
  spec asked = setup.demand.appointments_wanted
  spec places = appointments.slots(setup.plan, setup.demand.slot_length).size
  claim every time: Int {
    names(result.as_booked, time) == (days_missed(setup, :as_entered, door_shuts, time) > 0)
  }

  // With no slot to spare, the sample days book them all already.
  claim every time: Int {
    names(result.if_full, time)
      == (places > asked
        and days_missed(setup, :every_slot, door_shuts, time) > 0
        and not names(result.as_booked, time))
  }

  claim every it in result.as_booked {
    it.days == days_missed(setup, :as_entered, door_shuts, it.time)
  }

  claim every it in result.if_full {
    it.days == days_missed(setup, :every_slot, door_shuts, it.time)
  }

  claim is_earliest_first(result.as_booked) and is_earliest_first(result.if_full)

  slot_count = appointments.slots(setup.plan, setup.demand.slot_length).size
  as_booked = missed_times(setup, :as_entered, door_shuts)
  if slot_count <= setup.demand.appointments_wanted { return Warnings { as_booked, if_full: [] } }
  if_full = missed_times(setup, :every_slot, door_shuts)
    .filter(it => not as_booked.any(known => known.time == it.time))

  Warnings { as_booked, if_full }
}

fn missed_times(setup: Setup, uptake: Uptake, door_shuts: Mark) -> List<MissedTime> {
  claim every it in result {
    it.days == days_missed(setup, uptake, door_shuts, it.time) > 0
  }

  claim every time: Int {
    if days_missed(setup, uptake, door_shuts, time) > 0 { names(result, time) }
  }

  claim is_earliest_first(result)

  var days = List<List<Int>>()
  for sample in 1..sample_days + 1 {
    invariant every missed in days {
      every time in missed { setup.plan.hours.has(time) }
    }

    days.push(missed_on(setup, uptake, sample, door_shuts))
  }

  var found = List<MissedTime>()
  for time in setup.plan.hours.start()..setup.plan.hours.end() {
    invariant every it in found {
      it.days == days_missed(setup, uptake, door_shuts, it.time) > 0
    }

    count = days.count(missed => missed.has(time))
    prove count == days_missed(setup, uptake, door_shuts, time)
    if count > 0 { found.push(MissedTime { time, days: count }) }
  }

  found
}

// Returns just the times at which a booking isn't kept on this day.
fn missed_on(setup: Setup, uptake: Uptake, sample: SampleDay, door_shuts: Mark) -> List<Int> {
  spec played = play(setup.plan, turnout(setup, sample, uptake).visitors, door_shuts)
  claim every time: Int {
    result.has(time) == any visit in played.visits {
      visit.visitor.line == :appointments and visit.visitor.arrives == time and not is_kept(visit)
    }
  }

  claim every time in result { setup.plan.hours.has(time) }

  visits = turnout(setup, sample, uptake).play(setup.plan, door_shuts).visits
  visits.filter(is_broken_booking).map(visit => visit.visitor.arrives)
}

fn is_broken_booking(visit: Visit) -> Bool {
  if visit.visitor.line != :appointments { return false }
  :served(service) = visit.outcome else return true
  service.from - visit.visitor.arrives > longest_fair_wait
}
