import ./helpers { at, block, comes, morning }

test "the door shuts just before the first walk-in who couldn't be served" {
  plan = morning([block(0, :walk_ins, 900, 1200)])
  visitors = [comes(:walk_ins, 1100, 40), comes(:walk_ins, 1110, 30), comes(:walk_ins, 1123, 5)]
  expect last_admission(plan, visitors) == at(1120)
}

test "on a quiet day, the door stays open for as long as a counter takes walk-ins" {
  expect last_admission(morning([block(0, :walk_ins, 900, 1200)]), [comes(:walk_ins, 1159, 9)])
    == at(1200)
  expect last_admission(morning([block(4, :walk_ins, 900, 1030)]), []) == at(1030)
}

test "a counter that helps walk-ins keeps the door open until the end of its block" {
  plan =
    morning([block(0, :walk_ins, 900, 1000), block(1, :collections, 900, 1130, helps: :walk_ins)])
  expect last_admission(plan, [comes(:walk_ins, 1129, 9)]) == at(1130)

  // Its own line would keep it busy until then.
  expect last_admission(plan, [comes(:walk_ins, 1100, 9), comes(:collections, 1100, 30)])
    == at(1100)
}

test "with no counter for walk-ins, none is let in" {
  expect last_admission(morning([block(0, :collections, 900, 1200)]), [comes(:walk_ins, 1000, 5)])
    == at(900)
}

test "people who are left in other lines don't shut the door" {
  expect last_admission(morning([block(0, :walk_ins, 900, 1200)]), [comes(:collections, 930, 5)])
    == at(1200)
}

test "it's the latest of all the times that work" (seed: u32) {
  (plan, visitors) = helpers.busy_morning(seed)
  found = last_admission(plan, visitors)
  for time in at(900)..=walk_ins_end(plan) by step {
    day = play(plan, visitors, time)
    let_in =
      day.visits.filter(visit => visit.visitor.line == :walk_ins and visit.visitor.arrives < time)
    expect let_in.all(visit => visit.is_served()) == (time <= found)
  }
}
