import json
import random
import test_tabs { css, open_tab, role }
import ./forecast { Setup }
import ./helpers { at, block, morning }
import ./pages { blocks, drag, open_with, small_morning }

with test_tabs

const coffee = "Counter 1, Break, 10:00–10:30"

test "a click opens a block, and the form changes its times and its duty" {
  tab = open_with(small_morning())
  tab.click(coffee)
  expect tab.is_visible("On the sample day, this break runs 10:00–10:30.")
  tab.type("From", "10:10")
  tab.type("Until", "10:35")
  tab.type("Given over to", "Collections")
  tab.click("Save")
  expect blocks(tab, 1)
    == ["Walk-ins, 09:00–10:10", "Collections, 10:10–10:35", "Walk-ins, 10:35–12:00"]
  expect not tab.is_visible(role(:dialog))
}

test "a drag doesn't open the form, and the next click does" {
  tab = open_with(small_morning())
  drag(tab, 1, 915, 945)
  expect not tab.is_visible(role(:dialog))
  tab.click("Counter 1, Walk-ins, 10:30–12:00")
  expect tab.is_visible("On the sample day, this block serves 8 visitors.")
}

test "a block can't end before it starts, and a form that's left changes nothing" {
  tab = open_with(small_morning())
  tab.click(coffee)
  tab.type("From", "10:30")
  expect tab.is_visible("A block has to end after it starts.") and tab.is_disabled("Save")
  tab.press("escape")
  expect tab.is_disabled("Undo")
  tab.click(coffee)
  expect tab.value("From") == "600"
}

test "blocks can be added and removed with no drag" {
  tab = open_with(small_morning())
  tab.click("Add a block")
  tab.type("Counter", "Counter 5")
  tab.type("Until", "09:40")
  tab.click("Save")
  expect blocks(tab, 5) == ["Walk-ins, 09:00–09:40"]
  tab.press_in("Counter 5, Walk-ins, 09:00–09:40", "enter")
  tab.click("Remove")
  expect blocks(tab, 5).is_empty()
}

test "the keys slide, stretch and delete the block that has the focus" {
  tab = open_with(small_morning())
  tab.press_in(coffee, "right")
  tab.press("right")
  tab.press("shift+left")
  expect tab.is_focused("Counter 1, Break, 10:10–10:35")
  tab.press("delete")
  expect blocks(tab, 1) == ["Walk-ins, 09:00–10:10", "Walk-ins, 10:35–12:00"]
}

test "the form closes when another tab changes the plan" {
  first = open_with(small_morning())
  second = open_tab("/")
  first.click(coffee)
  expect first.is_visible(role(:dialog))
  second.press_in(coffee, "delete")
  expect not first.is_visible(css("dialog"))
}

test "a break that the arrows slide past other blocks keeps its length, and leaves them be" {
  var setup = small_morning()
  setup.plan.draw(block(0, :rest, 1040, 1050))
  setup.plan.draw(block(0, :appointments, 1100, 1115))
  tab = open_with(setup)
  tab.focus(coffee)
  for _ in 0..16 { tab.press("right") }

  expect blocks(tab, 1) == [
    "Walk-ins, 09:00–10:40",
    "Break, 10:40–10:50",
    "Walk-ins, 10:50–11:00",
    "Appointments, 11:00–11:15",
    "Walk-ins, 11:15–11:20",
    "Break, 11:20–11:50",
    "Walk-ins, 11:50–12:00",
  ]
}

test "any run of arrow keys leaves the plan as one change of the block's times would" {
  set_time_limit(120s)
  var rng = random.new(each(1..7)), plan = morning([block(0, :walk_ins, 900, 1200)])
  for _ in 0..12 {
    from = at(900) + 5 * rng.below(36)
    plan.draw(Block {
      counter: 0,
      role: Role { duty: Duty.all[rng.below(4)] },
      from,
      to: from + 15,
    })
  }

  held = plan.block_at(0, at(1030)) else panic("counter 1 is open all morning")
  tab = open_with(Setup { ..small_morning(), plan })
  tab.focus(css("#block-0-{held.from}"))

  // The keys mostly go one way, and then mostly back.
  var from: Int = held.from, to: Int = held.to
  for press in 0..24 {
    (is_later, is_end_only) = ((press < 12) == (rng.below(5) > 0), rng.below(4) == 0)
    tab.press("{if is_end_only { "shift+" } else { "" }}{if is_later { "right" } else { "left" }}")
    by = if is_later { 5 } else { -5 }
    (next_from, next_to) = (if is_end_only { from } else { from + by }, to + by)
    if at(900) <= next_from < next_to <= at(1200) { (from, to) = (next_from, next_to) }

    var expected = copy plan
    Edit.reshape(held, Block { ..held, from, to }).apply(edit expected)
    stored = json.decode<Setup>(tab.stored(:local, "setup") else "")
    expect stored.plan.blocks() == expected.blocks()
  }
}

test "a run of arrow keys ends at another key, and then two breaks that touch move as one" {
  var setup = small_morning()
  setup.plan.draw(block(0, :rest, 1035, 1045))
  tab = open_with(setup)
  tab.press_in(coffee, "right")
  tab.press(each("tab", "escape"))
  tab.press_in("Counter 1, Break, 10:05–10:45", "left")
  expect blocks(tab, 1) == ["Walk-ins, 09:00–10:00", "Break, 10:00–10:40", "Walk-ins, 10:40–12:00"]
}

test "a run of arrow keys doesn't bring back the plan from before another change" {
  tab = open_with(small_morning())
  tab.press_in(coffee, "right")
  tab.type("Closes", "11:00")
  tab.press_in("Counter 1, Break, 10:05–10:35", "right")
  expect blocks(tab, 1) == ["Walk-ins, 09:00–10:10", "Break, 10:10–10:40", "Walk-ins, 10:40–11:00"]
  tab.click("Undo")
  expect blocks(tab, 1)[1] == "Break, 10:05–10:35"
}

test "the form offers the other two lines as a second, and none for a break" {
  tab = open_with(small_morning())
  tab.click("Add a block")
  choices = css("dialog label:nth-of-type(3) option")
  expect tab.value("Second line") == ""
  expect tab.texts(choices) == ["None", "Appointments", "Collections"]
  tab.type("Given over to", "Appointments")
  expect tab.texts(choices) == ["None", "Walk-ins", "Collections"]
  tab.type("Given over to", "Break")
  expect tab.is_disabled("Second line")
}

test "changing the work to the second line or to a break clears it, and other work keeps it" {
  (duties, expected) = each<(List<Text>, Text)>(
    (["Appointments"], "Appointments, helps walk-ins"),
    (["Walk-ins"], "Walk-ins"),
    (["Break"], "Break"),
    (["Walk-ins", "Collections"], "Collections"),
    (["Break", "Collections"], "Collections"),
  )
  tab = open_with(small_morning())
  pages.add_block(tab, 5, "Collections", "09:00", "10:00", helps: "Walk-ins")
  tab.press_in("Counter 5, Collections, helps walk-ins, 09:00–10:00", "enter")
  expect tab.value("Second line") == "walk_ins"
  for duty in duties { tab.type("Given over to", duty) }

  expect tab.value("Second line") == if expected.contains("helps") { "walk_ins" } else { "" }
  tab.click("Save")
  expect blocks(tab, 5) == ["{expected}, 09:00–10:00"]
}

test "a second line is shared with another tab, and so is undoing it" {
  first = open_with(small_morning())
  second = open_tab("/")
  pages.set_second(first, "Counter 3, Collections, 09:00–11:00", "Walk-ins")
  expect blocks(second, 3) == ["Collections, helps walk-ins, 09:00–11:00"]
  first.click("Undo")
  expect blocks(second, 3) == ["Collections, 09:00–11:00"]
}
