import ./day { play }
import ./helpers { at, erratic_shift }

// Plays every sample day with this door, and lists those that leave a walk-in waiting.
fn days_overrun(setup: Setup, door_shuts: Int) -> List<Int> {
  var found = List<Int>()
  for sample in 1..=20 {
    visitors = forecast(setup, sample).visits.map(visit => visit.visitor)
    visits = play(setup.plan, visitors, door_shuts).visits
    if visits.any(visit => visit.outcome == :sent_home) { found.push(sample) }
  }

  found
}

test "the first sample day counts, when it's the only unlucky one" {
  setup = erratic_shift(17, 15)
  expect cautious_last_admission(setup) == at(1735)
  expect days_overrun(setup, at(1735)) == [] and days_overrun(setup, at(1740)) == [1]
}

test "the last sample day counts, when it's the only unlucky one" {
  setup = erratic_shift(15, 10)
  expect cautious_last_admission(setup) == at(1540)
  expect days_overrun(setup, at(1540)) == [] and days_overrun(setup, at(1545)) == [20]
}

test "a door that shuts just at a day's last admission clears it, and no days give no verdict" {
  trials = [1, 2, 3].map(sample => Trial {
    sample,
    last_admission: [at(1100), at(1030), at(1130)][sample - 1],
    longest_wait: 0,
  })

  expect judge(trials, at(1100)) == Verdict { days_cleared: 2, safest: at(1030) }
  expect judge([], at(1100)) is none
}
