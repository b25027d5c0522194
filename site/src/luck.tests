import ./day { play }
import ./demand { Demand }
import ./helpers { at, erratic_shift, steady }

// Plays every sample day with this door, and lists those that leave a walk-in waiting.
fn days_overrun(setup: Setup, door_shuts: Int) -> List<Int> {
  var found = List<Int>()
  for sample in 1..=20 {
    visitors = forecast(setup, sample).visits.map(visit => visit.visitor)
    visits = play(setup.plan, visitors, door_shuts).visits
    if visits.any(visit => visit.outcome == :sent_home) { found.push(sample) }
  }

  found
}

test "the first sample day counts, when it's the only unlucky one" {
  setup = erratic_shift(17, 15)
  expect cautious_last_admission(setup) == at(1735)
  expect days_overrun(setup, at(1735)) == [] and days_overrun(setup, at(1740)) == [1]
}

test "the last sample day counts, when it's the only unlucky one" {
  setup = erratic_shift(15, 10)
  expect cautious_last_admission(setup) == at(1540)
  expect days_overrun(setup, at(1540)) == [] and days_overrun(setup, at(1545)) == [20]
}

test "a door that shuts just at a day's last admission clears it, and no days give no verdict" {
  trials = [1, 2, 3].map(sample => Trial {
    sample,
    last_admission: [at(1100), at(1030), at(1130)][sample - 1],
    longest_wait: 0,
  })

  expect judge(trials, at(1100)) == Verdict { days_cleared: 2, safest: at(1030) }
  expect judge([], at(1100)) is none
}

test "her own time counts from opening to closing, with the switch off" {
  hours = Hours { opens: 9, closes: 12 }
  expect [855, 900, 1200, 1205].map(time => door_for(hours, false, at(time)))
    == [:automatic, :chosen(at(900)), :chosen(at(1200)), :automatic]
  expect door_for(hours, false, none) == :automatic
  expect door_for(hours, true, at(1000)) == :cautious
}

test "the door shuts at the latest time up to hers that serves all who are let in" (
  seed: u32,
  sample: SampleDay,
) {
  set_time_limit(120s)
  demand = Demand { ..steady(walk_ins: 9, collections: 4, appointments: 6), variety: :erratic }
  setup = Setup { plan: helpers.busy_morning(seed).0, demand }
  automatic = forecast(setup, sample)
  visitors = automatic.visits.map(visit => visit.visitor)
  var latest = at(900)
  for time in at(900)..=at(1200) by step {
    is_cleared = admission.serves_all_admitted(play(setup.plan, visitors, time))
    if is_cleared and time <= admission.walk_ins_end(setup.plan) { latest = time }

    day = forecast(setup, sample, door_limit: door_limit(setup, :chosen(time)))
    expect day.last_admission == latest and day.slots == automatic.slots
    expect day.visits == play(setup.plan, visitors, latest).visits
  }
}
