// What has to be true of a day, in the words of the brief. None of this runs: `day.play` is
// proved to keep it.
import ./plan { Counter, Plan }
import ./visit { Rest, Spell, Visit, Visitor }

pub spec fn are_kept(plan: Plan, visits: [Visit], rests: [Rest]) -> Bool {
  services_are_whole(plan, visits)
    and breaks_keep_their_length(plan, rests)
    and breaks_start_when_they_can(visits, rests)
    and breaks_come_before_visitors(visits, rests)
    and breaks_are_taken_once(rests)
    and nothing_overlaps(visits, rests)
    and lines_keep_their_order(visits)
    and help_comes_second(plan, visits, rests)
    and every counter: Counter {
      every minute in plan.hours.start()..plan.hours.end() {
        skips_no_break(plan, rests, counter, minute)
          and keeps_working(plan, visits, rests, counter, minute)
      }
    }
}

pub spec fn is_in_arrival_order(visitors: [Visitor]) -> Bool {
  every later in 0..visitors.size {
    every earlier in 0..later { visitors[earlier].arrives <= visitors[later].arrives }
  }
}

// Each visitor has one visit, and so one outcome.
pub spec fn has_everyone(visits: [Visit], visitors: [Visitor]) -> Bool {
  visits.size == visitors.size and every i, visit in visits { visit.visitor == visitors[i] }
}

// Whoever is served has arrived, is called by a counter that's given over to their line just then
// or helps it, and gets all the time that they need, wherever the block ends.
pub spec fn services_are_whole(plan: Plan, visits: [Visit]) -> Bool {
  every visit in visits {
    if visit.outcome is :served(service) {
      service.from >= visit.visitor.arrives
        and service.to == service.from + visit.visitor.needs
        and plan.takes(service.counter, visit.visitor.line, service.from)
    }
  }
}

// A break is never early, and is as long as it was drawn.
pub spec fn breaks_keep_their_length(plan: Plan, rests: [Rest]) -> Bool {
  every rest in rests {
    plan.starts_break(rest.planned.counter, rest.planned.from)
      and plan.duty_at(rest.planned.counter, rest.planned.to) != :rest
      and (every minute in rest.planned.from..rest.planned.to {
        plan.duty_at(rest.planned.counter, minute) == :rest
      })
      and rest.taken.counter == rest.planned.counter
      and rest.taken.from >= rest.planned.from
      and rest.taken.to - rest.taken.from == rest.planned.to - rest.planned.from
  }
}

// If the plan has a break that starts at this minute, it's taken.
pub spec fn skips_no_break(plan: Plan, rests: [Rest], counter: Counter, minute: Int) -> Bool {
  if plan.starts_break(counter, minute) {
    any rest in rests {
      rest.planned.counter == counter and rest.planned.from == minute
    }
  }
}

// Each counter takes its breaks in the order that they're drawn, and so none of them twice.
pub spec fn breaks_are_taken_once(rests: [Rest]) -> Bool {
  every later in 0..rests.size {
    every earlier in 0..later {
      if rests[earlier].planned.counter == rests[later].planned.counter {
        rests[earlier].planned.from < rests[later].planned.from
          and rests[earlier].taken.to <= rests[later].taken.from
      }
    }
  }
}

pub spec fn are_apart(a: Spell, b: Spell) -> Bool {
  a.counter != b.counter or a.to <= b.from or b.to <= a.from
}

// No counter has two visitors at once, a visitor during a break, or two breaks at once.
pub spec fn nothing_overlaps(visits: [Visit], rests: [Rest]) -> Bool {
  (every i, visit in visits {
    if visit.outcome is :served(service) {
      (every rest in rests { are_apart(service, rest.taken) }) and every j, other in visits {
        if i != j and other.outcome is :served(second) { are_apart(service, second) }
      }
    }
  })
    and every later in 0..rests.size {
      every earlier in 0..later { are_apart(rests[earlier].taken, rests[later].taken) }
    }
}

// Nobody is called while someone ahead of them in the same line is still waiting, or before them.
pub spec fn lines_keep_their_order(visits: [Visit]) -> Bool {
  every later in 0..visits.size {
    every earlier in 0..later {
      is_same_line = visits[earlier].visitor.line == visits[later].visitor.line
      if is_same_line and visits[later].outcome is :served(second) {
        visits[earlier].outcome is :served(first) and first.from <= second.from
      }
    }
  }
}

// The door stops the walk-ins who come once it's shut, and nobody else.
pub spec fn door_is_fair(visits: [Visit], door_shuts: Int) -> Bool {
  every visit in visits {
    (visit.outcome == :stopped_at_door)
      == (visit.visitor.line == :walk_ins and visit.visitor.arrives >= door_shuts)
  }
}

// No walk-in who was let in is left waiting at closing time.
pub spec fn line_is_cleared(visits: [Visit]) -> Bool {
  every visit in visits {
    visit.visitor.line != :walk_ins or visit.outcome != :sent_home
  }
}

// Whether the counter has a visitor or is on a break.
pub spec fn is_busy(visits: [Visit], rests: [Rest], counter: Counter, minute: Int) -> Bool {
  (any visit in visits {
    visit.outcome is :served(service) and service.counter == counter and service.has(minute)
  }) or any rest in rests { rest.taken.counter == counter and rest.taken.has(minute) }
}

// A break is put off only for as long as its counter is busy.
pub spec fn breaks_start_when_they_can(visits: [Visit], rests: [Rest]) -> Bool {
  every rest in rests {
    every minute in rest.planned.from..rest.taken.from {
      is_busy(visits, rests, rest.planned.counter, minute)
    }
  }
}

// Once a break is due, its counter calls nobody until the break has been taken.
pub spec fn breaks_come_before_visitors(visits: [Visit], rests: [Rest]) -> Bool {
  every rest in rests {
    every visit in visits {
      if visit.outcome is :served(service) and service.counter == rest.planned.counter {
        service.from < rest.planned.from or service.from >= rest.taken.to
      }
    }
  }
}

pub spec fn is_left_waiting(visit: Visit, minute: Int) -> Bool {
  visit.visitor.arrives <= minute and match visit.outcome {
    :served(service) => minute < service.from
    :stopped_at_door => false
    :sent_home => true
  }
}

// At this minute, the counter isn't idle while someone is waiting in its own line or its second.
pub spec fn keeps_working(
  plan: Plan,
  visits: [Visit],
  rests: [Rest],
  counter: Counter,
  minute: Int,
) -> Bool {
  is_busy(visits, rests, counter, minute) or every visit in visits {
    if plan.takes(counter, visit.visitor.line, minute) { not is_left_waiting(visit, minute) }
  }
}

// A counter calls from its second line only when nobody is waiting in its own, and no counter
// that's given over to that second line is free.
pub spec fn help_comes_second(plan: Plan, visits: [Visit], rests: [Rest]) -> Bool {
  every visit in visits {
    if visit.outcome is :served(service) and visit.is_helped(plan) {
      own_line_is_empty(plan, visits, service.counter, service.from) and every other: Counter {
        if plan.duty_at(other, service.from).line == some(visit.visitor.line) {
          is_busy(visits, rests, other, service.from)
        }
      }
    }
  }
}

// Nobody is waiting in the counter's own line, even before this minute's help is given. So two
// counters can't each take the other's visitor.
pub spec fn own_line_is_empty(plan: Plan, visits: [Visit], counter: Counter, minute: Int) -> Bool {
  every visit in visits {
    if plan.duty_at(counter, minute).line == some(visit.visitor.line) {
      not is_left_waiting(visit, minute) and not is_helped_at(plan, visit, minute)
    }
  }
}

pub spec fn is_helped_at(plan: Plan, visit: Visit, minute: Int) -> Bool {
  visit.outcome is :served(service) and service.from == minute and visit.is_helped(plan)
}
