// Steps that the page tests share.
import json
import test_tabs { BrowserTab, css, open_tab, wait }
import ./clock { Hours, time_text }
import ./forecast { Setup }
import ./helpers { at, block, morning, steady }

// A clockwork morning that's small enough to work out by hand.
//
// A walk-in comes every 10 minutes and needs 12. Counter 1 calls the first five at 09:00, 09:12,
// 09:24, 09:36 and 09:48, and starts its break on time. From 10:30 it calls eight more, the last at
// 11:54. That one came at 11:00, so five are stopped at the door from 11:10.
//
// Counter 2 has four slots for the five people who want one. Counter 3 serves a collection every 30
// minutes until 11:00, so the last two are sent home.
pub fn small_morning() -> Setup {
  var demand = steady(walk_ins: 6, collections: 2, appointments: 5)
  demand.walk_ins.minutes = 12
  plan = morning([
    block(0, :walk_ins, 900, 1200),
    block(0, :rest, 1000, 1030),
    block(1, :appointments, 900, 1000),
    block(2, :collections, 900, 1100),
  ])
  Setup { plan, demand }
}

// Counter 2 gets through half of the 36 walk-ins, and counter 1 has little time to help. Giving it
// to walk-ins until 11:00 serves 12 more, but leaves four slots, and the last is never called.
pub fn crowded_morning() -> Setup {
  var demand = steady(walk_ins: 12, appointments: 8)
  demand.appointment_minutes = 20
  plan = morning([block(0, :appointments, 900, 1200), block(1, :walk_ins, 900, 1200)])
  Setup { plan, demand }
}

pub fn open_with(setup: Setup) -> BrowserTab {
  tab = open_tab("/")
  tab.resize(1400, 1000)
  tab.store(:local, "setup", json.encode(setup))
  tab.reload()
  tab
}

pub fn open_example_at(time: Str) -> BrowserTab {
  tab = open_tab("/")
  choose_time(tab, time)
  wait(1s)
  tab
}

pub fn open_with_counter_5_helping() -> BrowserTab {
  tab = open_tab("/")
  set_second(tab, "Counter 5, Collections, 09:00–12:30", "Walk-ins")
  set_second(tab, "Counter 5, Collections, 13:15–17:00", "Walk-ins")
  tab
}

// A typed number counts once the focus leaves its field.
pub fn enter(tab: BrowserTab, field: Str, text: Str) {
  tab.type(field, text)
  tab.press("tab")
}

pub fn flip_switch(tab: BrowserTab) { tab.click("Shut the door in time for all 20 sample days") }

pub fn choose_time(tab: BrowserTab, time: Str) { tab.type("Last admission", time) }

pub fn search_list(tab: BrowserTab, words: Str) {
  if tab.is_visible("Show the list") { tab.click("Show the list") }
  tab.type(css("#register input[type=search]"), words)
  wait(1s)
}

pub type Column = arrived | line | waited | counter | called

pub fn listed(tab: BrowserTab, column: Column) -> List<Text> {
  tab.texts(css("tbody td:nth-child({Int(column) + 1})"))
}

// Draws a block with the form, on a counter that's numbered as it is on the page.
pub fn add_block(tab: BrowserTab, counter: Int, duty: Str, from: Str, to: Str, helps: Str? = none) {
  tab.click("Add a block")
  tab.type("Counter", "Counter {counter}")
  tab.type("Given over to", duty)
  if helps is some(line) { tab.type("Second line", line) }
  tab.type("From", from)
  tab.type("Until", to)
  tab.click("Save")
}

// Opens the block that a screen reader calls this, and saves it with another second line.
pub fn set_second(tab: BrowserTab, name: Str, line: Str) {
  tab.press_in(name, "enter")
  tab.type("Second line", line)
  tab.click("Save")
}

fn hours_in(tab: BrowserTab) -> Hours {
  Hours {
    opens: tab.value("Opens").to_int() else panic("it's an hour"),
    closes: tab.value("Closes").to_int() else panic("it's an hour"),
  }
}

// Puts the pointer on a lane, which is numbered as it is on the page.
pub fn point_at_time(tab: BrowserTab, lane: Int, time: Int) {
  (target, hours) = (css("#lane-{lane}"), hours_in(tab))
  minute_width = tab.bounding_box(target).width / F64(hours.length())
  tab.point_at(target, (F64(at(time) - hours.start()) + 0.5) * minute_width, 15.0)
}

pub fn hold_and_drag(tab: BrowserTab, lane: Int, from: Int, to: Int) {
  point_at_time(tab, lane, from)
  tab.pointer_down()
  point_at_time(tab, lane, to)
}

pub fn drag(tab: BrowserTab, lane: Int, from: Int, to: Int) {
  hold_and_drag(tab, lane, from, to)
  tab.pointer_up()
}

pub fn blocks(tab: BrowserTab, lane: Int) -> List<Text> {
  List.filled_by(tab.count(css("#lane-{lane} .block")), i => {
    label = tab.attribute(css("#lane-{lane} .block:nth-child({i + 1})"), "aria-label") else ""
    label.replace("Counter {lane}, ", "")
  })
}

// The last admission, the longest wait, and the numbers served and turned away.
pub fn figures(tab: BrowserTab) -> List<Text> { tab.texts(css(".summary .figure")) }

// The option that the choice of a last admission shows.
pub fn choice(tab: BrowserTab) -> Text {
  tab.value("Last admission").to_int().map(time_text) else "Automatic"
}

// Returns the last admission, once it has checked that the summary, the chart, the notice, its copy
// and the verdict on the twenty days all give the same one. It waits a second for that verdict.
pub fn door_time(tab: BrowserTab) -> Text {
  time = figures(tab)[0]
  stamp = if time == time_text(hours_in(tab).start()) {
    "No walk-ins are admitted"
  } else {
    "Walk-ins are admitted until {time}"
  }

  expect tab.texts(css(".door, .stamp")) == ["Door shuts {time}", stamp]
  tab.click("Copy")
  expect (tab.copied() else "").lines()[2] == stamp
  wait(1s)
  expect tab.has_text(css(".verdict"), "Shutting the door at {time} clears")
  time
}

// The opening words of the first warning under To publish, and of the second.
pub const as_booked = "Times at which someone who booked waits over an hour or is never called: "
pub const if_full = "At risk if every slot is booked: "

pub fn warnings_in(tab: BrowserTab) -> List<Text> { tab.texts(css(".unkept")) }

// Reads where an element starts and ends on a morning's axis, in minutes from 09:00.
pub fn span_of(tab: BrowserTab, selector: Str) -> (F64, F64) {
  (lane, box) = (tab.bounding_box(css("#lane-1")), tab.bounding_box(css(selector)))
  from = (box.x - lane.x) / lane.width * 180.0
  (from.round(), (from + box.width / lane.width * 180.0).round())
}
