// Tries a setup on the other sample days, since one day's last admission may be a lucky one.
import ./admission { can_shut_at, clears_line, strands_someone }
import ./clock { Mark, step }
import ./demand { SampleDay, sample_days }
import ./forecast { Setup, forecast }
import ./waiting

// On this sample day, shutting the door at this time would serve every walk-in who's let in.
spec fn clears_day(setup: Setup, sample: SampleDay, time: Int) -> Bool {
  if forecast(setup, sample) returns day { clears_line(setup.plan, day.visitors(), time) }
}

pub spec fn overruns_day(setup: Setup, sample: SampleDay, time: Int) -> Bool {
  if forecast(setup, sample) returns day { strands_someone(setup.plan, day.visitors(), time) }
}

// Returns the latest time that isn't too late on any sample day.
pub fn cautious_last_admission(setup: Setup) -> Mark {
  claim every sample: SampleDay { result <= forecast(setup, sample).last_admission }
  claim any sample: SampleDay { result == forecast(setup, sample).last_admission }

  // The notice lets nobody in who wouldn't be served, and stops nobody without need.
  claim every sample: SampleDay { clears_day(setup, sample, result) }
  claim if can_shut_at(setup.plan, result + step) {
    any sample: SampleDay { overruns_day(setup, sample, result + step) }
  }

  var unluckiest = try_day(setup, 1)
  for sample in 2..sample_days + 1 {
    invariant try_day(setup, unluckiest.sample) returns _
      and unluckiest == try_day(setup, unluckiest.sample)
    invariant every tried in 1..sample {
      try_day(setup, tried) returns _
        and try_day(setup, tried).is_cleared_at(unluckiest.last_admission)
    }

    trial = try_day(setup, sample)
    if trial.last_admission < unluckiest.last_admission { unluckiest = trial }
  }

  unluckiest.last_admission
}

pub data Trial { key sample: SampleDay, last_admission: Mark, longest_wait: Int }

pub fn Trial.is_cleared_at(self, door_shuts: Int) -> Bool { door_shuts <= @last_admission }

pub fn try_day(setup: Setup, sample: SampleDay) -> Trial {
  claim result.sample == sample and result.last_admission == forecast(setup, sample).last_admission
  claim can_shut_at(setup.plan, result.last_admission)
  claim result.longest_wait
    == (waiting.longest_wait(forecast(setup, sample).visits, setup.plan.hours) else 0)

  // `is_cleared_at` says what would happen if the day were played with that door.
  claim every time: Mark {
    if can_shut_at(setup.plan, time) {
      if result.is_cleared_at(time) {
        clears_day(setup, sample, time)
      } else {
        overruns_day(setup, sample, time)
      }
    }
  }

  day = forecast(setup, sample)
  longest_wait = waiting.longest_wait(day.visits, setup.plan.hours) else 0
  Trial { sample, last_admission: day.last_admission, longest_wait }
}

// How many of the days a door suits, and the latest that suits them all.
pub data Verdict { days_cleared: Int, safest: Mark }

pub fn judge(trials: [Trial], door_shuts: Int) -> Verdict? {
  claim (result is none) == trials.is_empty()
  claim if result is some(verdict) {
    verdict.days_cleared == trials.count(trial => trial.is_cleared_at(door_shuts))
      and (every trial in trials { trial.is_cleared_at(verdict.safest) })
      and any trial in trials { not trial.is_cleared_at(verdict.safest + step) }
  }

  safest = try trials.map(trial => trial.last_admission).min()
  Verdict { days_cleared: trials.count(trial => trial.is_cleared_at(door_shuts)), safest }
}
