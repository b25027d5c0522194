// How the supervisor has set the door, and the last admission that this puts on the notice.
import ./admission { can_shut_at }
import ./clock { Hours, Mark, minutes_a_day }
import ./demand { SampleDay, sample_days }
import ./forecast { Forecast, Setup, forecast }
import ./luck { Trial, cautious_last_admission, overruns_day, try_day }

// How the last admission is set: by the picked day, to suit all twenty, or by the supervisor.
pub type Door = automatic | cautious | chosen(Mark)

// Her own time is ignored while it's outside the hours.
pub fn door_for(hours: Hours, is_cautious: Bool, own_time: Mark?) -> Door {
  claim (result == :cautious) == is_cautious
  claim every time: Mark {
    (result == :chosen(time))
      == (not is_cautious and own_time == time and hours.start() <= time <= hours.end())
  }

  if is_cautious { return :cautious }
  time = own_time else return :automatic
  if hours.start() <= time <= hours.end() { :chosen(time) } else { :automatic }
}

// This is none while the choice shows Automatic.
pub fn Door.own_time(self) -> Mark? {
  if self is :chosen(time) { time } else { none }
}

// The door shuts at this time, or at the picked day's own last admission if that's earlier, since a
// later one would break its promise. `safest` finds the time that suits all twenty days, which can
// be slow, so it's only called with the switch on.
pub fn Door.limit(self, safest: fn() -> Mark) -> Mark {
  match self {
    :automatic => minutes_a_day
    :cautious => safest()
    :chosen(time) => time
  }
}

// Returns the limit to give `forecast`, so that any day is played with the time on the notice.
pub fn door_limit(setup: Setup, door: Door) -> Mark {
  claim every sample: SampleDay {
    if forecast(setup, sample, door_limit: result) returns day {
      match door {
        :automatic => day.last_admission == forecast(setup, sample).last_admission
        :cautious => day.last_admission == cautious_last_admission(setup)
        :chosen(time) => if forecast(setup, sample) returns own {
          day.last_admission == min(time, own.last_admission)
        }
      }
    }
  }

  // Her time is only refused if it has to be, and then for the latest one that works.
  claim every sample: SampleDay {
    if door is :chosen(time) and forecast(setup, sample, door_limit: result) returns day {
      every later: Mark {
        if day.last_admission < later <= time and can_shut_at(setup.plan, later) {
          overruns_day(setup, sample, later)
        }
      }
    }
  }

  door.limit(() => cautious_last_admission(setup))
}

// Returns her own time, if this day had to shut its door before then.
pub fn Door.too_late_for(self, day: Forecast) -> Mark? {
  own = try @own_time()
  if own > day.last_admission { own } else { none }
}

// Returns the notice's time for the setup that these days were tried on, without playing them
// again.
pub fn Door.shuts_at(self, trials: [Trial], sample: SampleDay) -> Mark? {
  picked = try trials.get(sample - 1)
  safest = try trials.map(trial => trial.last_admission).min()
  min(picked.last_admission, @limit(() => safest))
}

pub proof fn trials_agree_with_the_notice(
  setup: Setup,
  door: Door,
  trials: [Trial],
  sample: SampleDay,
) {
  require trials.size == sample_days
  require every i, trial in trials {
    try_day(setup, i + 1) returns _ and trial == try_day(setup, i + 1)
  }

  claim if forecast(setup, sample, door_limit: door_limit(setup, door)) returns day {
    door.shuts_at(trials, sample) == day.last_admission
  }

  // With the switch on, the earliest of the trials is the time that suits all twenty days.
  prove if cautious_last_admission(setup) returns safest {
    (every trial in trials { safest <= trial.last_admission })
      and any trial in trials { safest == trial.last_admission }
  }
}
