import ./helpers { at, block, comes, morning }
import ./plan { Counter, Line, counter_count }
import ./visit { Outcome, Spell }

fn spell(counter: Counter, from: Int, to: Int) -> Spell {
  Spell { counter, from: at(from), to: at(to) }
}

fn served(counter: Counter, from: Int, to: Int) -> Outcome { :served(spell(counter, from, to)) }

fn outcomes(day: Day) -> List<Outcome> { day.visits.map(visit => visit.outcome) }

const noon = 12 * 60

test "a service runs past its block, and the break starts late and keeps its length" {
  plan = morning([block(0, :walk_ins, 900, 1200), block(0, :rest, 1000, 1030)])
  day = play(plan, [comes(:walk_ins, 955, 12), comes(:walk_ins, 956, 5)], noon)
  expect outcomes(day) == [served(0, 955, 1007), served(0, 1037, 1042)]
  expect day.rests == [Rest { planned: block(0, :rest, 1000, 1030), taken: spell(0, 1007, 1037) }]
}

test "a long service puts off two breaks, and neither is lost" {
  plan = morning([
    block(0, :walk_ins, 900, 1200), block(0, :rest, 1000, 1010), block(0, :rest, 1015, 1030),
  ])
  day = play(plan, [comes(:walk_ins, 959, 41), comes(:walk_ins, 1011, 5)], noon)
  expect day.rests.map(rest => rest.taken) == [spell(0, 1040, 1050), spell(0, 1050, 1105)]
  expect outcomes(day) == [served(0, 959, 1040), served(0, 1105, 1110)]
}

test "a break at the end of the day keeps its length past closing time" {
  plan = morning([block(3, :collections, 900, 1145), block(3, :rest, 1145, 1200)])
  day = play(plan, [comes(:collections, 1144, 10)], noon)
  expect day.rests.map(rest => rest.taken) == [spell(3, 1154, 1209)]
}

test "a visitor who comes as the break starts waits for it" {
  plan = morning([block(0, :walk_ins, 900, 1200), block(0, :rest, 1000, 1030)])
  expect outcomes(play(plan, [comes(:walk_ins, 1000, 5)], noon)) == [served(0, 1030, 1035)]
}

test "a quick walk-in doesn't pass a slow one, even in the same minute" {
  plan = morning([block(2, :walk_ins, 900, 1200)])
  day = play(plan, [comes(:walk_ins, 900, 30), comes(:walk_ins, 900, 1)], noon)
  expect outcomes(day) == [served(2, 900, 930), served(2, 930, 931)]
}

test "a counter with no second line serves only its own" {
  plan = morning([block(0, :appointments, 900, 1200), block(1, :collections, 900, 1200)])
  day = play(plan, [comes(:walk_ins, 900, 5), comes(:collections, 905, 5)], noon)
  expect outcomes(day) == [:sent_home, served(1, 905, 910)]
}

test "the door stops walk-ins from the very minute, and nobody else" {
  plan = morning([block(0, :walk_ins, 900, 1200), block(1, :collections, 900, 1200)])
  visitors = [comes(:walk_ins, 1059, 5), comes(:walk_ins, 1100, 5), comes(:collections, 1100, 5)]
  expect outcomes(play(plan, visitors, at(1100)))
    == [served(0, 1059, 1104), :stopped_at_door, served(1, 1100, 1105)]
}

test "a service that starts before closing is finished, and whoever is left goes home" {
  plan = morning([block(0, :walk_ins, 900, 1200)])
  day = play(plan, [comes(:walk_ins, 1159, 20), comes(:walk_ins, 1159, 1)], noon)
  expect outcomes(day) == [served(0, 1159, 1219), :sent_home]
}

test "a day with nobody in it still has its breaks" {
  day = play(morning([block(4, :rest, 900, 915)]), [], noon)
  expect day.visits.is_empty() and day.rests.map(rest => rest.taken) == [spell(4, 900, 915)]
}

test "every counter calls from its own line before any helps, and the lowest number helps first" {
  plan = morning([
    block(0, :collections, 900, 1200, helps: :walk_ins),
    block(1, :appointments, 900, 1200, helps: :walk_ins),
    block(4, :walk_ins, 900, 1200),
  ])
  expect outcomes(play(plan, List.filled(4, comes(:walk_ins, 900, 5)), noon))
    == [served(4, 900, 905), served(0, 900, 905), served(1, 900, 905), served(4, 905, 910)]
}

test "a counter's own line comes first, however long its second has waited" {
  plan = morning([block(0, :collections, 1000, 1200, helps: :walk_ins)])
  visitors = [comes(:walk_ins, 900, 5), comes(:collections, 1000, 4), comes(:collections, 1004, 4)]
  expect outcomes(play(plan, visitors, noon))
    == [served(0, 1008, 1013), served(0, 1000, 1004), served(0, 1004, 1008)]
}

test "help makes a break late, and the block after the break decides whether there's more" {
  plan = morning([
    block(0, :collections, 900, 1000, helps: :walk_ins),
    block(0, :rest, 1000, 1030),
    block(0, :collections, 1030, 1200),
  ])
  day = play(plan, [comes(:walk_ins, 955, 12), comes(:walk_ins, 956, 5)], noon)
  expect outcomes(day) == [served(0, 955, 1007), :sent_home]
  expect day.rests.map(rest => rest.taken) == [spell(0, 1007, 1037)]
}

// A model that's written from the rules, and shares nothing with `play` but the plan's roles. Each
// clerk counts down the minutes of the job in hand, and keeps a list of the breaks that are owed.
data Clerk { minutes_left: Int = 0, breaks_owed: List<Int> = [] }

fn play_slowly(plan: Plan, visitors: [Visitor], door_shuts: Int) -> (List<Outcome>, List<Spell>) {
  var results = List.filled(visitors.size, Outcome.sent_home), breaks = List<Spell>()
  var clerks = List.filled(counter_count, Clerk {}), hall = List<Int>()
  for now in 0..2000 {
    for position, visitor in visitors {
      if visitor.arrives != now { continue }
      is_late = visitor.line == :walk_ins and now >= door_shuts
      if is_late { results[position] = :stopped_at_door } else { hall.push(position) }
    }

    for counter in 0..counter_count {
      edit clerk = clerks[counter]
      duty = plan.duty_at(counter, now)
      if duty == :rest and plan.duty_at(counter, now - 1) != :rest {
        var length = 0
        while plan.duty_at(counter, now + length) == :rest { length += 1 }
        clerk.breaks_owed.push(length)
      }

      if clerk.minutes_left > 0 { clerk.minutes_left -= 1 }
      if clerk.minutes_left > 0 { continue }
      if not clerk.breaks_owed.is_empty() {
        clerk.minutes_left = clerk.breaks_owed.remove(0)
        breaks.push(Spell { counter, from: now, to: now + clerk.minutes_left })
      } else if hall.find_where(who => visitors[who].line.name == duty.name) is some(place) {
        who = hall.remove(place)
        clerk.minutes_left = visitors[who].needs
        results[who] = :served(Spell { counter, from: now, to: now + clerk.minutes_left })
      }
    }

    // Those who are still in the hall go, in order, to the first idle clerk who helps their line.
    for who in copy hall {
      counter = [0, 1, 2, 3, 4].first_where(it => {
        clerks[it].minutes_left == 0 and plan.second_at(it, now) == visitors[who].line
      }) else continue

      hall.retain(other => other != who)
      clerks[counter].minutes_left = visitors[who].needs
      results[who] = :served(Spell { counter, from: now, to: now + visitors[who].needs })
    }
  }

  (results, breaks)
}

test "a busy morning goes as it does in the model" (seed: u32) {
  (plan, visitors) = helpers.busy_morning(seed)
  door_shuts = at(1000) + seed % 130
  day = play(plan, visitors, door_shuts)
  (expected, breaks) = play_slowly(plan, visitors, door_shuts)
  expect outcomes(day) == expected
  expect day.rests.map(rest => rest.taken).sorted_by(taken => (taken.from, taken.counter)) == breaks
}
