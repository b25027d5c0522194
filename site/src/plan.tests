import ./helpers { block, morning }

test "a block that's drawn inside another splits it" {
  plan = morning([block(1, :walk_ins, 900, 1200), block(1, :rest, 1000, 1020)])
  expect plan.blocks() == [
    block(1, :walk_ins, 900, 1000), block(1, :rest, 1000, 1020), block(1, :walk_ins, 1020, 1200),
  ]
}

test "blocks that touch and have the same duty are one" {
  plan = morning([block(0, :rest, 900, 915), block(0, :rest, 915, 930), block(4, :rest, 930, 945)])
  expect plan.blocks() == [block(0, :rest, 900, 930), block(4, :rest, 930, 945)]
}

test "closing a counter leaves a gap" {
  plan = morning([block(2, :collections, 900, 1200), block(2, :closed, 930, 1100)])
  expect plan.blocks() == [block(2, :collections, 900, 930), block(2, :collections, 1100, 1200)]
}

test "what's drawn outside the hours comes back when they widen" {
  var plan = morning([block(0, :walk_ins, 800, 1300)])
  expect plan.blocks() == [block(0, :walk_ins, 900, 1200)]
  plan.hours = Hours { opens: 7, closes: 14 }
  expect plan.blocks() == [block(0, :walk_ins, 800, 1300)]
}
