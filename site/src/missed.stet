// Finds the published times that can't be kept, by playing every sample day with one door.
import ./appointments
import ./day { play }
import ./demand { SampleDay, sample_days }
import ./forecast { Setup, visitors_of }

// On this many sample days, someone who booked this time is never called.
pub data MissedTime { time: Int, days: Int }

spec fn is_missed(setup: Setup, sample: SampleDay, door_shuts: Int, time: Int) -> Bool {
  slots = appointments.slots(setup.plan, setup.demand.slot_length)
  any visit in play(setup.plan, visitors_of(setup, slots, sample), door_shuts).visits {
    visit.visitor.line == :appointments
      and visit.visitor.arrives == time
      and visit.outcome is not :served(_)
  }
}

// A day counts once, however many miss the time on it.
spec fn days_missed(setup: Setup, door_shuts: Int, time: Int) -> Int {
  range_list(1, sample_days + 1).count(sample => is_missed(setup, sample, door_shuts, time))
}

// The door shuts at the same time on every day, even on one whose own last admission is earlier.
pub fn missed_times(setup: Setup, door_shuts: Int) -> List<MissedTime> {
  claim every it in result { it.days == days_missed(setup, door_shuts, it.time) > 0 }
  claim every time: Int {
    if days_missed(setup, door_shuts, time) > 0 {
      any it in result { it.time == time }
    }
  }

  claim every i in 1..result.size { result[i - 1].time < result[i].time }

  days = List.filled_by(sample_days, i => missed_on(setup, i + 1, door_shuts))
  var found = List<MissedTime>()
  for time in setup.plan.hours.start()..setup.plan.hours.end() {
    count = days.count(missed => missed.has(time))
    if count > 0 { found.push(MissedTime { time, days: count }) }
  }

  found
}

fn missed_on(setup: Setup, sample: SampleDay, door_shuts: Int) -> Set<Int> {
  slots = appointments.slots(setup.plan, setup.demand.slot_length)
  var times = Set<Int>()
  for visit in play(setup.plan, visitors_of(setup, slots, sample), door_shuts).visits {
    if visit.visitor.line == :appointments and not visit.is_served() {
      times.add(visit.visitor.arrives)
    }
  }

  times
}
