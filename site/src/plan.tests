import json
import ./helpers { block, morning }

test "a block that's drawn inside another splits it" {
  plan = morning([block(1, :walk_ins, 900, 1200), block(1, :rest, 1000, 1020)])
  expect plan.blocks() == [
    block(1, :walk_ins, 900, 1000), block(1, :rest, 1000, 1020), block(1, :walk_ins, 1020, 1200),
  ]
}

test "blocks that touch and have the same duty are one" {
  plan = morning([block(0, :rest, 900, 915), block(0, :rest, 915, 930), block(4, :rest, 930, 945)])
  expect plan.blocks() == [block(0, :rest, 900, 930), block(4, :rest, 930, 945)]
}

test "closing a counter leaves a gap" {
  plan = morning([block(2, :collections, 900, 1200), block(2, :closed, 930, 1100)])
  expect plan.blocks() == [block(2, :collections, 900, 930), block(2, :collections, 1100, 1200)]
}

test "what's drawn outside the hours comes back when they widen" {
  var plan = morning([block(0, :walk_ins, 800, 1300)])
  expect plan.blocks() == [block(0, :walk_ins, 900, 1200)]
  plan.hours = Hours { opens: 7, closes: 14 }
  expect plan.blocks() == [block(0, :walk_ins, 800, 1300)]
}

test "blocks that touch join only if their second lines are the same too" {
  plan = morning([
    block(0, :collections, 900, 930, helps: :walk_ins),
    block(0, :collections, 930, 1000, helps: :walk_ins),
    block(0, :collections, 1000, 1030, helps: :appointments),
    block(0, :walk_ins, 1030, 1100, helps: :appointments),
    block(0, :walk_ins, 1100, 1130),
  ])
  expect plan.blocks() == [
    block(0, :collections, 900, 1000, helps: :walk_ins),
    block(0, :collections, 1000, 1030, helps: :appointments),
    block(0, :walk_ins, 1030, 1100, helps: :appointments),
    block(0, :walk_ins, 1100, 1130),
  ]
}

test "only work can have a second line, and never its own" {
  expect Duty.all.map(
    duty => Line.all.filter(line => duty.allows(line)).map(it => it.name).join(" ")
  ) == ["walk_ins collections", "appointments collections", "appointments walk_ins", "", ""]
}

test "second lines are saved, and a plan from before there were any has none" {
  plan = morning([block(0, :collections, 900, 1000, helps: :walk_ins)])
  saved = json.encode(plan)
  expect json.decode<Plan>(saved) == plan

  older = saved.cut_text(`,"seconds":`).0 + "}"
  expect json.decode<Plan>(older) == morning([block(0, :collections, 900, 1000)])
}

test "a saved plan can't be read if a second line doesn't go with its duty" {
  saved = json.encode(morning([block(0, :collections, 900, 1000, helps: :walk_ins)]))
  expect json.try_decode<Plan>(saved.replace("collections", each("walk_ins", "rest"))) is none
}

// A grid of five counters' cells, which are all alike but for the first counter's from 09:00 to
// 10:00.
fn saved_grid(drawn: Str, elsewhere: Str) -> Text {
  rows = List.filled_by(5, counter => {
    List
      .filled_by(288, cell => if counter == 0 and 108 <= cell < 120 { drawn } else { elsewhere })
      .join(",")
  })

  "[[{rows.join("],[")}]]"
}

// A tab that's still running an earlier build has to be able to read this too.
test "a plan is saved as it always was" {
  plan = morning([block(0, :collections, 900, 1000, helps: :walk_ins)])
  (cells, seconds) = (saved_grid(`"collections"`, `"closed"`), saved_grid(`"walk_ins"`, "null"))
  saved = `{"hours":{"opens":9,"closes":12},"cells":` + cells + `,"seconds":` + seconds + "}"
  expect json.encode(plan) == saved and json.decode_saved<Plan>(saved) == plan
}
