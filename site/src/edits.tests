import ./helpers { at, block, morning }

const hours = Hours { opens: 9, closes: 12 }
const coffee = block(0, :rest, 1000, 1030)

// Walk-ins until the break, and collections after it.
fn after(change: Edit) -> List<Block> {
  var plan = morning([block(0, :walk_ins, 900, 1000), coffee, block(0, :collections, 1030, 1200)])
  change.apply(edit plan)
  plan.blocks()
}

test "a break that slides leaves no hole" {
  expect after(slide(coffee, hours, 15)) == [
    block(0, :walk_ins, 900, 1015), block(0, :rest, 1015, 1045), block(0, :collections, 1045, 1200),
  ]
  expect after(slide(coffee, hours, -15)) == [
    block(0, :walk_ins, 900, 945), block(0, :rest, 945, 1015), block(0, :collections, 1015, 1200),
  ]
}

test "a block that's pushed against closing time keeps its length" {
  expect after(slide(coffee, hours, 500)) == [
    block(0, :walk_ins, 900, 1030), block(0, :collections, 1030, 1130), block(0, :rest, 1130, 1200),
  ]
}

test "an end can't be pulled past the other one" {
  expect after(end_at(coffee, hours, at(900))) == [
    block(0, :walk_ins, 900, 1000), block(0, :rest, 1000, 1005), block(0, :collections, 1005, 1200),
  ]
  expect start_at(coffee, hours, at(1100)).block() == block(0, :rest, 1025, 1030)
}

test "shortening a block doesn't lengthen the break next to it" {
  expect after(end_at(block(0, :walk_ins, 900, 1000), hours, at(945)))
    == [block(0, :walk_ins, 900, 945), coffee, block(0, :collections, 1030, 1200)]
}

test "a break that slides back from closing time leaves no hole" {
  last = block(0, :rest, 1130, 1200)
  var plan = morning([block(0, :walk_ins, 900, 1130), last])
  slide(last, hours, -15).apply(edit plan)
  expect plan.blocks() == [
    block(0, :walk_ins, 900, 1115), block(0, :rest, 1115, 1145), block(0, :walk_ins, 1145, 1200),
  ]
}

test "a block that's no longer in the plan can't be slid" {
  stale = each(block(0, :rest, 1000, 1015), block(0, :rest, 1100, 1130))
  expect after(slide(stale, hours, 5))
    == [block(0, :walk_ins, 900, 1000), coffee, block(0, :collections, 1030, 1200)]
}

test "an erased block leaves its counter closed" {
  expect after(erase(coffee))
    == [block(0, :walk_ins, 900, 1000), block(0, :collections, 1030, 1200)]
}

test "a brush snaps to quarters, works in both directions and stops at the hours" {
  brush = Grip.brush(2, :rest)
  expect brush.dragged(hours, at(958), at(1033)).block() == block(2, :rest, 1000, 1030)
  expect brush.dragged(hours, at(1033), at(700)).block() == block(2, :rest, 900, 1030)
  expect brush.dragged(hours, at(1159), at(1400)).block() == block(2, :rest, 1145, 1200)
}

test "a block is held by an end or by its middle" {
  plan = morning([coffee])
  expect [959, 1002, 1003, 1026, 1027].map(time => grip_at(plan, 0, at(time), 3))
    == [none, some(:start(coffee)), some(:whole(coffee)), some(:whole(coffee)), some(:end(coffee))]
}

test "a block keeps its second line, and what it gives up gets its neighbor's" {
  held = block(0, :collections, 1000, 1100, helps: :walk_ins)
  (change, from, to) = each(
    (slide(held, hours, 15), 1015, 1115),
    (slide(held, hours, -15), 945, 1045),
    (start_at(held, hours, at(1030)), 1030, 1100),
    (end_at(held, hours, at(1030)), 1000, 1030),
  )
  var plan = morning([
    block(0, :walk_ins, 900, 1000, helps: :appointments),
    held,
    block(0, :collections, 1100, 1200),
  ])
  change.apply(edit plan)
  expect plan.blocks() == [
    block(0, :walk_ins, 900, from, helps: :appointments),
    block(0, :collections, from, to, helps: :walk_ins),
    block(0, :collections, to, 1200),
  ]
}

test "an erased block leaves no second line behind" {
  held = block(0, :collections, 1000, 1100, helps: :walk_ins)
  var plan = morning([held])
  erase(held).apply(edit plan)
  expect plan == morning([])
}

// A model of a slide, on a list of the role in each minute of the morning.
fn slide_slowly(take roles: List<Role>, moved: Block, by: Int) -> List<Role> {
  var from = moved.from - at(900), to = moved.to - at(900)
  (left, right) = (roles.get(from - 1), roles.get(to))
  (behind, ahead) = if by > 0 { (left, right) } else { (right, left) }
  next = behind else (if moved.role.duty == :rest { ahead else closed } else { closed })
  roles[from..to].fill(if next.duty == :rest { closed } else { next })
  for _ in 0..by.abs() {
    if by > 0 and to < 180 { (from, to) = (from + 1, to + 1) }
    if by < 0 and from > 0 { (from, to) = (from - 1, to - 1) }
  }

  roles[from..to].fill(moved.role)
  roles
}

fn roles_of(plan: Plan, counter: Counter) -> List<Role> {
  List.filled_by(180, minute => plan.role_at(counter, at(900) + minute))
}

test "any block that's slid leaves its counter's day as it is in the model" (seed: u32, steps: i8) {
  before = helpers.busy_morning(seed).0
  for moved in before.blocks() {
    by = step * (Int(steps) % 40)
    var plan = copy before
    slide(moved, hours, by).apply(edit plan)
    expect roles_of(plan, moved.counter) == slide_slowly(roles_of(before, moved.counter), moved, by)
  }
}

test "a break that slides past another leaves it as it was" {
  tea = block(0, :rest, 1045, 1100)
  var plan = morning([block(0, :walk_ins, 900, 1200), coffee, tea])
  slide(coffee, hours, 75).apply(edit plan)
  expect plan.blocks().filter(it => it.role.duty == :rest) == [tea, block(0, :rest, 1115, 1145)]
}

test "any drag stays within the hours and on its own counter" (
  seed: u32,
  counter: Counter,
  from: u8,
  to: i16,
) {
  before = helpers.busy_morning(seed).0
  grip = grip_at(before, counter, at(900) + from, 4) else Grip.brush(counter, :rest)
  change = grip.dragged(hours, at(900) + from, to)
  var plan = copy before
  change.apply(edit plan)
  expect at(900) <= change.block().from and change.block().to <= at(1200)
  expect plan.blocks().filter(it => it.counter != counter)
    == before.blocks().filter(it => it.counter != counter)
}
