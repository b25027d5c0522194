import test_tabs { css, open_tab, role }
import ./forecast { Setup }
import ./helpers { at, block, morning, one_walk_in, steady }
import ./pages {
  blocks, enter, figures, hold_and_drag, listed, open_with, search_list, small_morning, warnings_in,
}

with test_tabs

test "the register says what became of each visitor, and who never came" {
  tab = open_with(small_morning())
  tab.click("Show the list")
  expect tab.texts(css("tbody tr:nth-child(4) td"))
    == ["09:10", "Walk-ins", "2", "1", "09:12", "09:24", "Served"]
  expect tab.has_text(css("#register"), "1 who found no appointment slot")

  search_list(tab, "turned away")
  expect tab.texts(css("tbody td:first-child"))
    == ["11:00", "11:10", "11:20", "11:30", "11:30", "11:40", "11:50"]
  expect tab.count(css("tbody tr"), showing: "Turned away at closing") == 2
}

test "the register marks those who were helped, and keeps them in their own line" {
  var setup = small_morning()
  setup.plan.draw(block(3, :appointments, 1100, 1110, helps: :collections))
  tab = open_with(setup)
  search_list(tab, "helping")
  expect tab.texts(css("tbody td"))
    == ["11:00", "Collections", "0", "4", "11:00", "11:04", "Served by a helping counter"]
}

test "Escape closes a pop-up, and leaves the list open and as she set it" {
  tab = open_tab("/")
  tab.click("Show the list")
  tab.click(css("#register [popovertarget]", text: each("Line", "Outcome", "Columns")))
  unset = tab.texts(css("#register tr"))
  tab.click(css("#register :popover-open label:last-of-type input"))
  rows = tab.texts(css("#register tr"))
  expect rows != unset and tab.count(css("#register :popover-open")) == 1

  tab.press("escape")
  expect tab.count(css("#register :popover-open")) == 0
  expect tab.texts(css("#register tr")) == rows
}

test "Escape cancels a drag first, even with a pop-up open" {
  tab = open_with(small_morning())
  tab.click("Show the list")
  tab.click("Filter by Line")
  hold_and_drag(tab, 4, 930, 1100)
  expect blocks(tab, 4).size == 1 and tab.count(css("#register :popover-open")) == 1
  tab.press("escape")
  tab.pointer_up()
  expect blocks(tab, 4).is_empty() and tab.is_disabled("Undo")
}

test "Escape leaves the search as she typed it" {
  tab = open_with(small_morning())
  tab.click("Show the list")
  tab.type(role(:field, "Search"), "door")
  tab.press("escape")
  expect tab.value(role(:field, "Search")) == "door"
}

test "work after closing shows in the list, and brings no warning" {
  var demand = steady(walk_ins: 2)
  demand.walk_ins.minutes = 35
  tab = open_with(Setup { plan: morning([block(0, :walk_ins, 900, 1200)]), demand })
  expect figures(tab) == ["12:00", "25 min", "6", "0"] and warnings_in(tab).is_empty()
  tab.click("Show the list")
  expect tab.texts(css("tbody tr:last-child td"))
    == ["11:30", "Walk-ins", "25", "1", "11:55", "12:30", "Served"]
}

test "a counter only helps when the one that's given over to the line is busy" {
  plan =
    morning([block(0, :collections, 900, 1200, helps: :walk_ins), block(1, :walk_ins, 900, 1200)])
  tab = open_with(Setup { plan, demand: steady(walk_ins: 6) })
  tab.click("Show the list")
  expect listed(tab, :counter) == List.filled(18, "2")

  enter(tab, "A walk-in", "15")
  expect listed(tab, :waited) == List.filled(18, "0")
  search_list(tab, "helping")
  expect listed(tab, :counter) == List.filled(9, "1")
  expect listed(tab, :called)
    == ["09:10", "09:30", "09:50", "10:10", "10:30", "10:50", "11:10", "11:30", "11:50"]
}

test "a counter doesn't hold back for a booking, and its help makes the break late" {
  tab = open_with(one_walk_in(25, next: block(0, :rest, 1000, 1030)))
  expect figures(tab)[0] == "10:00"
  search_list(tab, "Appointments")
  expect listed(tab, :called) == ["09:00", "09:35", "09:45", "09:55"]
  search_list(tab, "Walk-ins")
  expect listed(tab, :called) == ["09:10"]

  tab.type("Time of day", "{at(920)}")
  expect tab.texts(css(".booth text:not(.numeral)"))[0] == "Helping walk-ins"

  tab.press_in("Counter 1, Appointments, helps walk-ins, 09:00–10:00", "enter")
  expect tab.is_visible(
    "On the sample day, this block serves 5 visitors, with 1 from its second line."
  )
  tab.click("Cancel")
  tab.press_in("Counter 1, Break, 10:00–10:30", "enter")
  expect tab.is_visible("On the sample day, this break runs 10:05–10:35.")
}
