import test_tabs { css, open_tab, wait }
import ./pages {
  add_block, blocks, choice, choose_time, door_time, figures, flip_switch, open_example_at,
  set_second,
}

with test_tabs

test "long titles and badges stay inside their cards, and a badge doesn't move the lanes" {
  set_time_limit(120s)
  tab = open_tab("/")
  widths = [320, 360, 414, 480, 520, 799, 800, 1000, 1120, 1400]
  var heights = List<F64>()
  for width in widths {
    tab.resize(width, 800)
    heights.push(tab.bounding_box(css(".summary")).height)
  }

  add_block(tab, 5, "Walk-ins", "09:00", "17:00")
  expect tab.texts(css(".summary .badge")) == ["+45 min", "+392 min", "−37", "+37"]
  for i, width in widths {
    tab.resize(width, 800)
    expect not tab.overflows_horizontally(css(".summary :is(.panel, dt, dd)"))
    expect tab.bounding_box(css(".summary")).height == heights[i]
  }
}

test "the lanes don't move when her time turns out to be too late" {
  set_time_limit(120s)
  tab = open_tab("/")
  for width in [320, 360, 414, 520, 800, 1120, 1150, 1400] {
    tab.resize(width, 800)
    choose_time(tab, "15:30")
    height = tab.bounding_box(css(".summary")).height
    choose_time(tab, "16:30")
    expect tab.bounding_box(css(".summary")).height == height
  }
}

test "a change is only compared with a day that has the same hours" {
  tab = open_tab("/")
  tab.type("Closes", "16:00")
  expect figures(tab) == ["14:50", "87 min", "169", "19"]
    and tab.count(css(".badge, .earlier")) == 0

  set_second(tab, "Counter 5, Collections, 13:15–16:00", "Walk-ins")
  expect tab.texts(css(".summary .badge")) == ["+25 min", "−6 min", "+7", "−7"]
  expect tab.count(css(".earlier")) == 1

  tab.type("Closes", "17:00")
  expect blocks(tab, 5)[2..]
    == ["Collections, helps walk-ins, 13:15–16:00", "Collections, 16:00–17:00"]
  expect figures(tab) == ["16:35", "81 min", "201", "8"] and tab.count(css(".badge, .earlier")) == 0
}

test "with the counters cleared, everyone is turned away for their own line's reason" {
  tab = open_tab("/")
  tab.click("More")
  tab.click("Clear the counters")
  expect figures(tab)[3] == "209"
  expect tab.is_visible("122 at the door, 36 with no slot, 51 at closing")
  expect tab.is_visible("0 slots for 36 wanted, so 36 people get none.")
  tab.click("Copy")
  expect (tab.copied() else "").lines()
    == ["Passport desk", "Open 09:00–17:00", "No walk-ins are admitted", "Appointment times: none"]
}

test "the earlier plan is played with her time too, and undo leaves it alone" {
  tab = open_example_at("16:00")
  (lane, queue) = (blocks(tab, 5), tab.attribute(css(".queue path[data-duty=appointments]"), "d"))
  set_second(tab, "Counter 5, Collections, 13:15–17:00", "Walk-ins")
  expect figures(tab) == ["16:00", "81 min", "193", "16"]
  expect tab.texts(css(".summary .badge")) == ["−6 min"]
  expect tab.attribute(css(".queue .earlier"), "d") == queue

  tab.click("Undo")
  expect blocks(tab, 5) == lane and choice(tab) == "16:00"
  expect figures(tab) == ["16:00", "87 min", "193", "16"]
}

test "with the switch on, a change is compared with the earlier plan at its own twenty-day time" {
  tab = open_tab("/")
  flip_switch(tab)
  queue_before = tab.attribute(css(".queue path[data-duty=appointments]"), "d")
  add_block(tab, 1, "Walk-ins", "14:00", "16:00")
  wait(1s)
  expect door_time(tab) == "16:35"
  expect figures(tab) == ["16:35", "73 min", "193", "16"] and tab.is_visible("20 min on average")
  expect tab.is_visible("8 at the door, 7 with no slot, 1 at closing")
  expect tab.texts(css(".summary .badge")) == ["+40 min", "−14 min", "+2", "−2"]
  expect tab.attribute(css(".queue .earlier"), "d") == queue_before
}
