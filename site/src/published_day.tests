// Whichever way the switch for all twenty days is set, the page plays the day that's published.
import test_tabs { css, open_tab, wait }
import ./demand { Demand }
import ./forecast { Setup }
import ./helpers { block, morning, steady }
import ./pages {
  add_block, door_time, figures, flip_switch, hold_and_drag, open_with, search_list, warnings_in,
}

with test_tabs

test "with the switch on, the picked day is played with the notice's time" {
  tab = open_tab("/")
  wait(1s)
  flip_switch(tab)
  expect door_time(tab) == "15:55"
  expect figures(tab) == ["15:55", "87 min", "191", "18"]
  expect tab.is_visible("25 min on average") and tab.is_visible("18 at the door")
  expect tab.is_visible("Shutting the door at 15:55 clears the line on all 20 sample days.")
  expect tab.count(css(".overrun")) == 0 and warnings_in(tab).is_empty()

  flip_switch(tab)
  expect door_time(tab) == "16:15"
  expect figures(tab) == ["16:15", "87 min", "195", "14"] and tab.is_visible("26 min on average")
  expect tab.count(css(".overrun")) == 10 and warnings_in(tab).is_empty()
}

test "the board, the charts, the hall and the list all follow the switch" {
  tab = open_tab("/")
  flip_switch(tab)
  tab.type("Time of day", "{16 * 60 + 45}")
  search_list(tab, "at the door")
  expect tab.count(css("tbody tr")) == 18
  expect tab.count(css(".played i:not([data-duty=rest])")) == 191
  expect not tab.name_of(css("#waits-16")).contains("Walk-ins")
  expect tab.has_text(css("#line-walk_ins"), "Walk-ins: 0 waiting")

  flip_switch(tab)
  expect tab.count(css("tbody tr")) == 14
  expect tab.count(css(".played i:not([data-duty=rest])")) == 195
  expect tab.name_of(css("#waits-16")).contains("Walk-ins 44 min")
  expect not tab.has_text(css("#line-walk_ins"), "Walk-ins: 0 waiting")
}

test "with the switch on, a day's button keeps its own time, and a reload changes nothing" {
  tab = open_tab("/")
  wait(1s)
  flip_switch(tab)
  tab.click("Day 1: last admission 16:30, longest wait 74 min")
  if each(false, true) { tab.reload() }
  wait(1s)
  expect door_time(tab) == "15:55"
  expect figures(tab) == ["15:55", "74 min", "192", "17"] and tab.is_visible("24 min on average")
  expect tab.texts(css(".days [aria-pressed=true] b")) == ["16:30"]
}

test "with the switch on, a change is compared with the earlier plan at its own twenty-day time" {
  tab = open_tab("/")
  flip_switch(tab)
  queue_before = tab.attribute(css(".queue path[data-duty=appointments]"), "d")
  add_block(tab, 1, "Walk-ins", "14:00", "16:00")
  wait(1s)
  expect door_time(tab) == "16:35"
  expect figures(tab) == ["16:35", "73 min", "193", "16"] and tab.is_visible("20 min on average")
  expect tab.is_visible("8 at the door, 7 with no slot, 1 at closing")
  expect tab.texts(css(".summary .badge")) == ["+40 min", "−14 min", "+2", "−2"]
  expect tab.attribute(css(".queue .earlier"), "d") == queue_before
}

test "with the switch on, a drag redraws the queue, and the drop settles the time" {
  plan = morning([block(0, :walk_ins, 900, 1200)])
  tab = open_with(Setup { plan, demand: Demand { ..steady(walk_ins: 8), variety: :erratic } })
  flip_switch(tab)
  (door, queue) = (figures(tab)[0], tab.texts(css(".peak")))
  hold_and_drag(tab, 2, 901, 1159)
  expect tab.texts(css(".peak")) != queue and figures(tab)[0] == door
  expect tab.count(css("#last-admission .badge")) == 0

  tab.pointer_up()
  wait(1s)
  safest = tab.texts(css(".days b")).min() else panic("there are twenty days")
  expect safest > door and door_time(tab) == safest
}

test "a drag that takes work away lets in nobody who wouldn't be served" {
  plan = morning([block(0, :walk_ins, 900, 1200)])
  tab = open_with(Setup { plan, demand: steady(walk_ins: 6) })
  flip_switch(tab)
  tab.click("Erase")
  hold_and_drag(tab, 1, 1001, 1159)
  expect figures(tab) == ["10:00", "0 min", "6", "12"] and tab.is_visible("12 at the door")
}
