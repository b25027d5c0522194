import ./day { play }
import ./demand { Demand }
import ./door { door_for }
import ./edits
import ./example
import ./helpers { at, block, morning, steady }
import ./plan { counter_count }

fn suggest(setup: Setup) -> Suggestion? {
  var rated = List<Candidate>()
  for counter in 0..counter_count {
    for it in candidates(setup.plan, counter) {
      rated.push(Candidate { block: it, strain: strain(with_block(setup, it), 1, :automatic) })
    }
  }

  choose(setup, 1, :automatic, rank(rated))
}

// Works the figures out from the visits, without the help of waiting.stet or the tally.
fn figures(setup: Setup, sample: SampleDay, door: Door) -> Score {
  own = forecast(setup, sample)
  var door_shuts = own.last_admission
  if door == :cautious {
    for other in 1..=20 {
      door_shuts = min(door_shuts, forecast(setup, other).last_admission)
    }
  }

  if door is :chosen(time) { door_shuts = min(door_shuts, time) }

  visits = play(setup.plan, own.visits.map(visit => visit.visitor), door_shuts).visits
  var waits = List<Int>()
  for visit in visits {
    if visit.outcome is :served(service) { waits.push(service.from - visit.visitor.arrives) }
    if visit.outcome == :sent_home { waits.push(at(1200) - visit.visitor.arrives) }
  }

  Score {
    slots: own.slots.size,
    tally: Tally {
      served: visits.count(visit => visit.is_served()),
      no_slot: 3 * (9 + 4) + 6 - visits.size,
      stopped_at_door: visits.count(visit => visit.outcome == :stopped_at_door),
      sent_home: visits.count(visit => visit.outcome == :sent_home),
    },
    longest_wait: waits.max() else 0,
    average_wait: (F64(waits.sum()) / F64(waits.size)).round().to_int() else 0,
    last_admission: door_shuts,
  }
}

test "an idle counter is given to the line that needs it" {
  plan = morning([block(0, :walk_ins, 900, 1200), block(1, :collections, 1000, 1200)])
  found = suggest(Setup { plan, demand: steady(walk_ins: 10) }) else panic("there's no suggestion")
  expect found.block == block(1, :walk_ins, 1000, 1200)
  expect (found.before.turned_away(), found.after.turned_away()) == (12, 0)
}

test "a suggestion's figures are those of the sample day that was asked about" (
  seed: u32,
  sample: SampleDay,
  is_cautious: Bool,
  own_time: u8?,
) {
  set_time_limit(120s)
  demand = Demand { ..steady(walk_ins: 9, collections: 4, appointments: 6), variety: :erratic }
  var setup = Setup { plan: helpers.busy_morning(seed).0, demand }
  door = door_for(setup.plan.hours, is_cautious, own_time.map(it => at(900) + 5 * (Int(it) % 37)))
  found = choose(setup, sample, door, candidates(setup.plan, seed % counter_count)) else return
  expect found.before == figures(setup, sample, door)
  edits.Edit.draw(found.block).apply(edit setup.plan)
  expect found.after == figures(setup, sample, door)
}

test "a break isn't given up and a closed counter isn't opened, however long the line" {
  plan = morning([block(0, :walk_ins, 900, 1200), block(1, :rest, 900, 1200)])
  expect suggest(Setup { plan, demand: steady(walk_ins: 30) }) is none
}

test "there's no advice when nobody waits" {
  plan = morning([block(0, :walk_ins, 900, 1200), block(1, :collections, 900, 1200)])
  expect suggest(Setup { plan, demand: steady(walk_ins: 3) }) is none
}

test "a block that only changes the number of slots does no better" {
  plan = morning([block(0, :walk_ins, 900, 1200), block(1, :collections, 900, 1200)])
  setup = Setup { plan, demand: steady(walk_ins: 3) }
  expect choose(setup, 1, :automatic, [block(1, :appointments, 900, 1000)]) is none
}

test "each working block is tried whole with every other second line, and other work has none" {
  plan = morning([
    block(0, :collections, 905, 1010, helps: :walk_ins),
    block(0, :rest, 1010, 1030),
    block(0, :appointments, 1030, 1155),
  ])
  tried = candidates(plan, 0)
  expect tried.filter(it => it.role.duty == plan.duty_at(0, it.from) or it.role.second is not none)
    == [
      block(0, :collections, 905, 1010),
      block(0, :collections, 905, 1010, helps: :appointments),
      block(0, :appointments, 1030, 1155, helps: :walk_ins),
      block(0, :appointments, 1030, 1155, helps: :collections),
    ]
  expect tried.has(block(0, :walk_ins, 930, 1000))
}

test "a block that takes slots from the example may still be offered" {
  found =
    choose(example.setup(), 3, :automatic, [block(0, :walk_ins, 1400, 1600)]) else panic("it isn't")
  expect (found.before.slots, found.after.slots) == (37, 29)
  expect found.after.tally == Tally { served: 199, no_slot: 7, stopped_at_door: 2, sent_home: 1 }
}
