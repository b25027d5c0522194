import ./demand { Demand }
import ./forecast { forecast }
import ./helpers { at, block, busy_morning, morning, steady, unkept_times }

test "a day counts once for a time that two people miss" {
  // Both counters call at 09:00 and 09:30, and have closed when they're free again.
  plan = morning([block(0, :appointments, 900, 1000), block(1, :appointments, 900, 1000)])
  demand = Demand { ..steady(appointments: 8), appointment_minutes: 30 }
  expect missed_times(Setup { plan, demand }, at(900))
    == [MissedTime { time: at(930), days: 20 }, MissedTime { time: at(945), days: 20 }]
}

test "walk-ins and collections who are never called aren't bookings" {
  setup = Setup { plan: morning([]), demand: steady(walk_ins: 4, collections: 4, appointments: 4) }
  expect missed_times(setup, at(1200)).is_empty()
}

test "the times are those found by going through each day's visits" (seed: u32, sample: SampleDay) {
  set_time_limit(120s)
  demand = Demand { ..steady(walk_ins: 9, collections: 4, appointments: 20), variety: :erratic }
  setup = Setup { plan: busy_morning(seed).0, demand }
  door_shuts = forecast(setup, sample).last_admission
  expect missed_times(setup, door_shuts).map(it => (it.time, it.days))
    == unkept_times(setup, door_shuts)
}
