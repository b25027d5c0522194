import test_tabs { css, open_tab, role }
import ./helpers { block }
import ./pages { blocks, drag, open_with, small_morning }

with test_tabs

const coffee = "Counter 1, Break, 10:00–10:30"

test "a click opens a block, and the form changes its times and its duty" {
  tab = open_with(small_morning())
  tab.click(coffee)
  expect tab.is_visible("On the sample day, this break runs 10:00–10:30.")
  tab.type("From", "10:10")
  tab.type("Until", "10:35")
  tab.type("Given over to", "Collections")
  tab.click("Save")
  expect blocks(tab, 1)
    == ["Walk-ins, 09:00–10:10", "Collections, 10:10–10:35", "Walk-ins, 10:35–12:00"]
  expect not tab.is_visible(role(:dialog))
}

test "a drag doesn't open the form, and the next click does" {
  tab = open_with(small_morning())
  drag(tab, 1, 915, 945)
  expect not tab.is_visible(role(:dialog))
  tab.click("Counter 1, Walk-ins, 10:30–12:00")
  expect tab.is_visible("On the sample day, this block serves 8 visitors.")
}

test "a block can't end before it starts, and a form that's left changes nothing" {
  tab = open_with(small_morning())
  tab.click(coffee)
  tab.type("From", "10:30")
  expect tab.is_visible("A block has to end after it starts.") and tab.is_disabled("Save")
  tab.press("escape")
  expect tab.is_disabled("Undo")
  tab.click(coffee)
  expect tab.value("From") == "600"
}

test "blocks can be added and removed with no drag" {
  tab = open_with(small_morning())
  tab.click("Add a block")
  tab.type("Counter", "Counter 5")
  tab.type("Until", "09:40")
  tab.click("Save")
  expect blocks(tab, 5) == ["Walk-ins, 09:00–09:40"]
  tab.press_in("Counter 5, Walk-ins, 09:00–09:40", "enter")
  tab.click("Remove")
  expect blocks(tab, 5).is_empty()
}

test "the keys slide, stretch and delete the block that has the focus" {
  tab = open_with(small_morning())
  tab.press_in(coffee, "right")
  tab.press("right")
  tab.press("shift+left")
  expect tab.is_focused("Counter 1, Break, 10:10–10:35")
  tab.press("delete")
  expect blocks(tab, 1) == ["Walk-ins, 09:00–10:10", "Walk-ins, 10:35–12:00"]
}

test "the form closes when another tab changes the plan" {
  first = open_with(small_morning())
  second = open_tab("/")
  first.click(coffee)
  expect first.is_visible(role(:dialog))
  second.press_in(coffee, "delete")
  expect not first.is_visible(css("dialog"))
}

test "a break that the arrows slide past other blocks keeps its length, and leaves them be" {
  var setup = small_morning()
  setup.plan.draw(block(0, :rest, 1040, 1050))
  setup.plan.draw(block(0, :appointments, 1100, 1115))
  tab = open_with(setup)
  tab.focus(coffee)
  for _ in 0..16 { tab.press("right") }

  expect blocks(tab, 1) == [
    "Walk-ins, 09:00–10:40",
    "Break, 10:40–10:50",
    "Walk-ins, 10:50–11:00",
    "Appointments, 11:00–11:15",
    "Walk-ins, 11:15–11:20",
    "Break, 11:20–11:50",
    "Walk-ins, 11:50–12:00",
  ]
}
