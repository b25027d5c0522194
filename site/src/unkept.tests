import ./clock { Hours }
import ./demand { Demand }
import ./forecast { forecast }
import ./helpers { at, block, busy_morning, morning, steady, warn_slowly }
import ./plan { Plan }

test "a day counts once for a time that isn't kept for two people" {
  // Both counters call at 09:00 and 09:30, and have closed when they're free again.
  plan = morning([block(0, :appointments, 900, 1000), block(1, :appointments, 900, 1000)])
  demand = Demand { ..steady(appointments: 8), appointment_minutes: 30 }
  expect warnings(Setup { plan, demand }, at(900)).as_booked
    == [UnkeptTime { time: at(930), days: 20 }, UnkeptTime { time: at(945), days: 20 }]
}

test "walk-ins and collections who are never called aren't bookings" {
  setup = Setup { plan: morning([]), demand: steady(walk_ins: 4, collections: 4, appointments: 4) }
  expect warnings(setup, at(1200)) == Warnings { as_booked: [], if_full: [] }
}

// Each counter falls a minute behind with every slot, so the 62nd, at 11:05, waits 61 minutes.
test "every slot is booked even if there are more than the 500 that can be wanted" {
  plan = Plan(
    Hours { opens: 6, closes: 21 },
    List.filled_by(5, it => block(it, :appointments, 600, 2100)),
  )
  demand = Demand { ..steady(appointments: 500), appointment_minutes: 6, slot_length: 5 }
  found = warnings(Setup { plan, demand }, at(600))
  expect found.as_booked.is_empty()
  expect found.if_full == List.filled_by(119, i => UnkeptTime { time: at(1105) + 5 * i, days: 20 })
}

test "the times are those found by going through each day's visits" (seed: u32, sample: SampleDay) {
  set_time_limit(120s)
  demand = Demand { ..steady(walk_ins: 9, collections: 4, appointments: 20), variety: :erratic }
  setup = Setup { plan: busy_morning(seed).0, demand }
  door_shuts = forecast(setup, sample).last_admission
  found = warnings(setup, door_shuts)
  expect found.as_booked.map(it => (it.time, it.days)) == warn_slowly(setup, door_shuts)

  // Whatever is wanted, every time that a full day wouldn't keep is in just one of the two.
  var full = copy setup
  full.demand.appointments_wanted = forecast(setup, 1).slots.size
  at_risk = warn_slowly(full, door_shuts)
    .filter(((time, _)) => { not found.as_booked.any(it => it.time == time) })
  expect found.if_full.map(it => (it.time, it.days)) == at_risk
}
