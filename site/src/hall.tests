import test_tabs { BrowserTab, css, wait }
import ./forecast { Setup }
import ./helpers { at, block, morning, steady }
import ./pages { drag, open_with, small_morning }

with test_tabs

fn signs(tab: BrowserTab) -> List<Text> { tab.texts(css(".booth text:not(.numeral)")) }

test "the hall opens on the busiest minute, with everyone in their line" {
  tab = open_with(small_morning())
  expect tab.is_visible("The hall at 11:00")
  expect tab.texts(css(".heading text")) == [
    "Walk-ins: 5 waiting",
    "longest so far 40 min",
    "Collections: 1 waiting",
    "longest so far 0 min",
    "Appointments: 0 waiting",
  ]
  expect signs(tab) == ["Walk-ins", "Closed", "Closed", "Closed", "Closed"]

  // One more is at the counter.
  expect tab.count(css(".person[data-duty=walk_ins]")) == 6
}

test "a counter shows what it's really doing, while its break starts late and runs on" {
  tab = open_with(small_morning())
  tab.click("Move")
  drag(tab, 1, 1015, 945)
  for (time, sign) in [(935, "Walk-ins"), (936, "Break"), (1005, "Break"), (1006, "Walk-ins")] {
    tab.type("Time of day", "{at(time)}")
    expect signs(tab)[0] == sign
  }
}

test "the day plays from opening time, pauses, and stops at its end" {
  tab = open_with(small_morning())
  tab.click("Play")
  wait(1250ms)
  tab.click("Pause")
  wait(1s)
  expect tab.is_visible("The hall at 09:10")

  tab.type("Time of day", "{at(1155)}")
  tab.click("Play")
  wait(2s)
  expect tab.is_visible("The hall at 11:59") and tab.is_visible("Play")

  tab.type("Closes", "10:00")
  expect tab.is_visible("The hall at 09:59")
}

test "a click on the queue shows that minute, until the busiest is asked for again" {
  tab = open_with(small_morning())
  tab.point_at(css(".queue svg"), 45.5, 5.0)
  tab.pointer_down()
  tab.pointer_up()
  expect tab.is_visible("The hall at 09:45")
  tab.click("Busiest moment")
  expect tab.is_visible("The hall at 11:00")
}

test "a line that's too long to draw is still counted" {
  tab = open_with(Setup { plan: morning([]), demand: steady(collections: 10) })
  expect tab.is_visible("Collections: 30 waiting, 21 shown") and tab.count(css(".person")) == 21
}

test "someone who's being served stands at their counter" {
  tab = open_with(small_morning())
  tab.type("Time of day", "{at(901)}")
  wait(1s)
  booths = tab.bounding_boxes(css(".booth"))
  for counter, line in ["walk_ins", "appointments", "collections"] {
    person = tab.bounding_box(css(".person[data-duty={line}]"))
    expect booths[counter].x < person.x < booths[counter].x + booths[counter].width
  }
}

test "a counter shows that it's helping for just as long as it is, even past its block" {
  var demand = steady(walk_ins: 1, collections: 2)
  demand.walk_ins.minutes = 20
  plan =
    morning([block(1, :collections, 900, 1010, helps: :walk_ins), block(1, :walk_ins, 1010, 1200)])
  tab = open_with(Setup { plan, demand })
  for (time, sign) in [
    (903, "Collections"), (904, "Helping walk-ins"), (924, "Collections"),
    (1023, "Helping walk-ins"), (1024, "Walk-ins"), (1100, "Walk-ins"),
  ] {
    tab.type("Time of day", "{at(time)}")
    expect signs(tab)[..3] == ["Closed", sign, "Closed"]
  }
}
