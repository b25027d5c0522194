import ./day { play }
import ./clock { step }
import ./demand { Demand }
import ./helpers { at, steady }

test "her own time counts from opening to closing, with the switch off" {
  hours = Hours { opens: 9, closes: 12 }
  expect [855, 900, 1200, 1205].map(time => door_for(hours, false, at(time)))
    == [:automatic, :chosen(at(900)), :chosen(at(1200)), :automatic]
  expect door_for(hours, false, none) == :automatic
  expect door_for(hours, true, at(1000)) == :cautious
}

test "the door shuts at the latest time up to hers that serves all who are let in" (
  seed: u32,
  sample: SampleDay,
) {
  set_time_limit(120s)
  demand = Demand { ..steady(walk_ins: 9, collections: 4, appointments: 6), variety: :erratic }
  setup = Setup { plan: helpers.busy_morning(seed).0, demand }
  automatic = forecast(setup, sample)
  visitors = automatic.visits.map(visit => visit.visitor)
  var latest = at(900)
  for time in at(900)..=at(1200) by step {
    is_cleared = admission.serves_all_admitted(play(setup.plan, visitors, time))
    if is_cleared and time <= admission.walk_ins_end(setup.plan) { latest = time }

    day = forecast(setup, sample, door_limit: door_limit(setup, :chosen(time)))
    expect day.last_admission == latest and day.slots == automatic.slots
    expect day.visits == play(setup.plan, visitors, latest).visits
  }
}
