import ./helpers { at, block, morning }

fn times(plan: Plan, length: SlotLength) -> List<Int> { slots(plan, length).map(slot => slot.from) }

test "slots start afresh after a break, and none hangs over the end of its block" {
  plan = morning([
    block(0, :appointments, 900, 1100), block(0, :rest, 950, 1005), block(1, :walk_ins, 900, 1200),
  ])
  expect times(plan, 20) == [at(900), at(920), at(1005), at(1025)]
}

test "a slot may end exactly with its block, and a block that's too short has none" {
  plan = morning([block(0, :appointments, 1130, 1200), block(1, :appointments, 900, 910)])
  expect times(plan, 15) == [at(1130), at(1145)]
}

test "counters whose slots start together share a published time" {
  plan = morning([block(0, :appointments, 915, 945), block(3, :appointments, 900, 930)])
  expect openings(slots(plan, 15)).map(opening => (opening.time, opening.places))
    == [(at(900), 1), (at(915), 2), (at(930), 1)]
}

test "bookings spread over spare slots, and stop when the slots run out" {
  offered = slots(morning([block(0, :appointments, 900, 1100)]), 30)
  expect book(offered, [7, 8]).map(visitor => (visitor.arrives, visitor.needs))
    == [(at(900), 7), (at(1000), 8)]
  expect book(offered, [1, 2, 3, 4, 5, 6]).map(visitor => visitor.needs) == [1, 2, 3, 4]
  expect book([], [5]).is_empty() and book(offered, []).is_empty()
}

test "no time is booked more often than it's offered" (seed: u32, people: List<Needs>) {
  offered = slots(helpers.busy_morning(seed).0, 10)
  booked = book(offered, people)
  for opening in openings(offered) {
    expect booked.count(visitor => visitor.arrives == opening.time) <= opening.places
  }
}

test "slots run on across a change of second line, and helping appointments adds none" {
  plan = morning([
    block(0, :appointments, 900, 1000),
    block(0, :appointments, 920, 940, helps: :walk_ins),
    block(1, :collections, 900, 1200, helps: :appointments),
  ])
  expect times(plan, 15) == [at(900), at(915), at(930), at(945)]
}

test "second lines never change the slots" (seed: u32, length: SlotLength) {
  expect slots(helpers.busy_morning(seed).0, length)
    == slots(helpers.busy_morning(seed, has_help: false).0, length)
}
