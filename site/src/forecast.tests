import ./clock { Hours }
import ./helpers { at, block, morning, steady }
import ./plan { Block }

test "each way of being turned away is counted" {
  plan = morning([
    block(0, :walk_ins, 900, 1200), block(1, :appointments, 900, 1000),
    block(2, :collections, 900, 1100),
  ])
  result =
    forecast(Setup { plan, demand: steady(walk_ins: 12, collections: 3, appointments: 5) }, 1)

  // The counter gets through 18 walk-ins, and the 19th comes at 10:30.
  expect result.last_admission == at(1030)
  expect result.tally == Tally { served: 18 + 4 + 6, no_slot: 1, stopped_at_door: 18, sent_home: 3 }
  expect result.tally.turned_away() == 22
}

test "an empty plan turns everyone away" {
  demand = steady(walk_ins: 2, collections: 1, appointments: 7)
  expect forecast(Setup { plan: morning([]), demand }, 1).tally
    == Tally { served: 0, no_slot: 7, stopped_at_door: 6, sent_home: 3 }
}

test "any two plans meet the same walk-ins and collections" (first: u32, second: u32) {
  demand = Demand { ..steady(walk_ins: 9, collections: 4, appointments: 6), variety: :erratic }
  [one, other] = [first, second].map(seed => {
    result = forecast(Setup { plan: helpers.busy_morning(seed).0, demand }, 3)
    result.visits.map(visit => visit.visitor).filter(visitor => visitor.line != :appointments)
  }) else panic("there are two plans")

  expect one == other and one.size == 39
}

// The proofs are about calls that return, so this looks for a setup on which one doesn't.
test "any setup that can be entered gives a forecast and its charts" (
  hours: Hours,
  blocks: List<Block>,
  demand: Demand,
  sample: SampleDay,
) {
  set_time_limit(120s)
  result = forecast(Setup { plan: Plan(hours, blocks), demand }, sample)
  busiest = waiting.peak(result.visits, hours)
  expect busiest.length == result.visits.count(it => waiting.is_in_line(it, hours, busiest.minute))

  average = waiting.average_wait(result.visits, hours) else 0
  expect 0 <= average <= (waiting.longest_wait(result.visits, hours) else 0) <= hours.length()
}

test "a limit shuts the door early, and never keeps it open late" {
  setup = Setup { plan: morning([block(0, :walk_ins, 900, 1200)]), demand: steady(walk_ins: 12) }
  early = forecast(setup, 1, door_limit: at(1000))
  expect early.last_admission == at(1000)
  expect early.tally == Tally { served: 12, no_slot: 0, stopped_at_door: 24, sent_home: 0 }
  expect forecast(setup, 1, door_limit: at(1100)) == forecast(setup, 1)
}
