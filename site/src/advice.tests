import ./helpers { block, morning, steady }
import ./plan { counter_count }

fn suggest(setup: Setup) -> Suggestion? {
  var rated = List<Candidate>()
  for counter in 0..counter_count {
    for it in candidates(setup.plan, counter) {
      rated.push(Candidate { block: it, strain: strain(with_block(setup, it), 1) })
    }
  }

  choose(setup, 1, rated)
}

test "an idle counter is given to the line that needs it" {
  plan = morning([block(0, :walk_ins, 900, 1200), block(1, :collections, 1000, 1200)])
  found = suggest(Setup { plan, demand: steady(walk_ins: 10) }) else panic("there's no suggestion")
  expect found.block == block(1, :walk_ins, 1000, 1200)
  expect (found.before.turned_away, found.after.turned_away) == (12, 0)
}

test "a break isn't given up and a closed counter isn't opened, however long the line" {
  plan = morning([block(0, :walk_ins, 900, 1200), block(1, :rest, 900, 1200)])
  expect suggest(Setup { plan, demand: steady(walk_ins: 30) }) is none
}

test "there's no advice when nobody waits" {
  plan = morning([block(0, :walk_ins, 900, 1200), block(1, :collections, 900, 1200)])
  expect suggest(Setup { plan, demand: steady(walk_ins: 3) }) is none
}
