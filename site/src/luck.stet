// Tries a setup on the other sample days, since one day's last admission may be a lucky one.
import ./admission { can_shut_at, clears_line, strands_someone }
import ./clock { Hours, Mark, minutes_a_day, step }
import ./demand { SampleDay, sample_days }
import ./forecast { Setup, forecast }
import ./waiting

// On this sample day, shutting the door at this time would serve every walk-in who's let in.
spec fn clears_day(setup: Setup, sample: SampleDay, time: Int) -> Bool {
  if forecast(setup, sample) returns day { clears_line(setup.plan, day.visitors(), time) }
}

spec fn overruns_day(setup: Setup, sample: SampleDay, time: Int) -> Bool {
  if forecast(setup, sample) returns day { strands_someone(setup.plan, day.visitors(), time) }
}

// Returns the latest time that isn't too late on any sample day.
pub fn cautious_last_admission(setup: Setup) -> Mark {
  claim every sample: SampleDay { result <= forecast(setup, sample).last_admission }
  claim any sample: SampleDay { result == forecast(setup, sample).last_admission }

  // The notice lets nobody in who wouldn't be served, and stops nobody without need.
  claim every sample: SampleDay { clears_day(setup, sample, result) }
  claim if can_shut_at(setup.plan, result + step) {
    any sample: SampleDay { overruns_day(setup, sample, result + step) }
  }

  var unluckiest = try_day(setup, 1)
  for sample in 2..sample_days + 1 {
    invariant try_day(setup, unluckiest.sample) returns _
      and unluckiest == try_day(setup, unluckiest.sample)
    invariant every tried in 1..sample {
      try_day(setup, tried) returns _
        and try_day(setup, tried).is_cleared_at(unluckiest.last_admission)
    }

    trial = try_day(setup, sample)
    if trial.last_admission < unluckiest.last_admission { unluckiest = trial }
  }

  unluckiest.last_admission
}

// How the last admission is set: by the picked day, to suit all twenty, or by the supervisor.
pub type Door = automatic | cautious | chosen(Mark)

// Her own time is ignored while it's outside the hours.
pub fn door_for(hours: Hours, is_cautious: Bool, own_time: Mark?) -> Door {
  claim (result == :cautious) == is_cautious
  claim every time: Mark {
    (result == :chosen(time))
      == (not is_cautious and own_time == time and hours.start() <= time <= hours.end())
  }

  if is_cautious { return :cautious }
  time = own_time else return :automatic
  if hours.start() <= time <= hours.end() { :chosen(time) } else { :automatic }
}

// Returns the limit to give `forecast`, so that any day is played with the time on the notice. Her
// own time is only a limit too, since a later door than the day's own would break its promise.
pub fn door_limit(setup: Setup, door: Door) -> Mark {
  claim every sample: SampleDay {
    if forecast(setup, sample, door_limit: result) returns day {
      match door {
        :automatic => day.last_admission == forecast(setup, sample).last_admission
        :cautious => day.last_admission == cautious_last_admission(setup)
        :chosen(time) => if forecast(setup, sample) returns own {
          day.last_admission == min(time, own.last_admission)
        }
      }
    }
  }

  // Her time is only refused if it has to be, and then for the latest one that works.
  claim every sample: SampleDay {
    if door is :chosen(time) and forecast(setup, sample, door_limit: result) returns day {
      every later: Mark {
        if day.last_admission < later <= time and can_shut_at(setup.plan, later) {
          overruns_day(setup, sample, later)
        }
      }
    }
  }

  match door {
    :automatic => minutes_a_day
    :cautious => cautious_last_admission(setup)
    :chosen(time) => time
  }
}

pub data Trial { key sample: SampleDay, last_admission: Mark, longest_wait: Int }

pub fn Trial.is_cleared_at(self, door_shuts: Int) -> Bool { door_shuts <= @last_admission }

pub fn try_day(setup: Setup, sample: SampleDay) -> Trial {
  claim result.sample == sample and result.last_admission == forecast(setup, sample).last_admission
  claim can_shut_at(setup.plan, result.last_admission)
  claim result.longest_wait
    == (waiting.longest_wait(forecast(setup, sample).visits, setup.plan.hours) else 0)

  // `is_cleared_at` says what would happen if the day were played with that door.
  claim every time: Mark {
    if can_shut_at(setup.plan, time) {
      if result.is_cleared_at(time) {
        clears_day(setup, sample, time)
      } else {
        overruns_day(setup, sample, time)
      }
    }
  }

  day = forecast(setup, sample)
  longest_wait = waiting.longest_wait(day.visits, setup.plan.hours) else 0
  Trial { sample, last_admission: day.last_admission, longest_wait }
}

// How many of the days a door suits, and the latest that suits them all.
pub data Verdict { days_cleared: Int, safest: Mark }

pub fn judge(trials: [Trial], door_shuts: Int) -> Verdict? {
  claim (result is none) == trials.is_empty()
  claim if result is some(verdict) {
    verdict.days_cleared == trials.count(trial => trial.is_cleared_at(door_shuts))
      and (every trial in trials { trial.is_cleared_at(verdict.safest) })
      and any trial in trials { not trial.is_cleared_at(verdict.safest + step) }
  }

  safest = try trials.map(trial => trial.last_admission).min()
  Verdict { days_cleared: trials.count(trial => trial.is_cleared_at(door_shuts)), safest }
}
