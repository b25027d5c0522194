import random
import test_tabs { BrowserTab, css, open_tab, wait }
import ./demand { Demand }
import ./forecast { Setup }
import ./helpers { block, morning, steady }
import ./pages { blocks, figures, flip_switch, open_with }

with test_tabs

const button = css("#adviser-title + button")

// The suggestion here takes eight of the 12 times off the notice.
fn open_with_spare_slots() -> BrowserTab {
  demand = Demand { ..steady(walk_ins: 6, appointments: 4), appointment_minutes: 10 }
  plan = morning([block(0, :appointments, 900, 1200, helps: :walk_ins)])
  open_with(Setup { plan, demand })
}

type Way = mouse | finger | enter | space

fn push(tab: BrowserTab, way: Way) {
  match way {
    :mouse => {
      tab.hover(button)
      tab.pointer_down()
    }
    :finger => tab.finger_down(button, 20.0, 10.0)
    :enter | :space => {
      tab.focus(button)
      tab.key_down(way.name)
    }
  }
}

fn let_go(tab: BrowserTab, way: Way) {
  match way {
    :mouse => tab.pointer_up()
    :finger => tab.finger_up()
    :enter | :space => tab.key_up(way.name)
  }
}

fn press(tab: BrowserTab, way: Way) {
  push(tab, way)
  let_go(tab, way)
}

test "two quick presses of Suggest show the suggestion, and a later one draws it" {
  way = Way.all[each(0..4)]
  tab = open_with_spare_slots()
  press(tab, way)
  wait(150ms)
  press(tab, way)
  expect blocks(tab, 1) == ["Appointments, helps walk-ins, 09:00–12:00"]
  expect tab.count(css(".sheet li")) == 12 and tab.is_disabled("Undo")
  expect tab.is_visible("Give counter 1 to walk-ins, 09:00–11:00")

  wait(1s)
  press(tab, way)
  expect blocks(tab, 1) == ["Walk-ins, 09:00–11:00", "Appointments, helps walk-ins, 11:00–12:00"]
  expect tab.count(css(".sheet li")) == 4
}

test "two quick clicks on Draw it draw only the suggestion that was on show" {
  tab = open_tab("/")
  tab.click("Suggest")
  wait(1s)
  tab.click("Draw it")
  wait(300ms)
  tab.click("Draw it")
  expect blocks(tab, 5).has("Collections, helps walk-ins, 13:15–17:00")
  expect figures(tab) is ["16:45", _, "206", _] and tab.has_text(css(".supply"), "37 slots")
  tab.click("Undo")
  expect tab.is_disabled("Undo")
}

test "the half second counts from when the suggestion appears" {
  tab = open_with_spare_slots()
  tab.click("Suggest")
  while tab.count(css(".proposal")) == 0 { wait(1ms) }

  wait(498ms)
  tab.click("Draw it")
  expect tab.is_disabled("Undo")

  // The press that did nothing didn't start the time again.
  wait(50ms)
  tab.click("Draw it")
  expect tab.is_enabled("Undo")
}

test "a press that's held is one press, and counts from when it began" {
  way = Way.all[each(0..4)]
  tab = open_with_spare_slots()
  tab.click("Suggest")
  wait(150ms)
  var watcher = Watcher { tab, plan: tab.stored(:local, "setup") }
  for edits in [0, 1] {
    push(tab, way)
    watcher.pass(1500ms, held: way)
    let_go(tab, way)
    watcher.look()
    expect watcher.edits == edits
  }
}

test "a suggestion that's found while the tab is hidden, or that Undo brings back, has to be read too" {
  tab = open_with_spare_slots()
  tab.click("Suggest")
  if each(false, true) {
    tab.hide()
    wait(2s)
    tab.show()
  } else {
    wait(1s)
    tab.press_in(css("#lane-1 .block"), "shift+left")
    tab.click("Undo")
  }

  tab.click("Draw it")
  expect tab.is_disabled("Undo")
  wait(1s)
  tab.click("Draw it")
  expect tab.is_enabled("Undo")
}

// Looks at the page every 50 ms, and keeps track of what she could have seen.
data Watcher {
  tab: BrowserTab,
  proposal: List<Text> = [],
  plan: Text?,
  on_show: Duration = 0s,
  edits: Int = 0,
}

fn Watcher.look(edit self) {
  (proposal, plan) = (@tab.texts(css(".proposal")), @tab.stored(:local, "setup"))
  if proposal.is_empty() or proposal != @proposal { @on_show = 0s }
  if plan != @plan { @edits += 1 }
  (@proposal, @plan) = (proposal, plan)
}

fn Watcher.pass(edit self, time: Duration, held: Way? = none) {
  @look()
  for _ in 0..time.ms() / 50 {
    if held is some(way) and way is :enter | :space { @tab.key_repeat(way.name) }
    wait(50ms)
    @on_show += 50ms
    @look()
  }
}

type Act = press(Way) | hold(Way) | withdraw_and_restore | leave_the_tab | undo

fn acts() -> List<Act> {
  Way.all.flat_map(way => [Act.press(way), :hold(way)])
    + [:withdraw_and_restore, :leave_the_tab, :undo]
}

// Each run takes seconds in Chromium, so there are a few long ones.
test "whatever she does, a press draws once if it began after half a second on show, or else never" {
  set_time_limit(120s)

  // Each of the idle counters makes for another suggestion.
  plan = morning(List.filled_by(5, counter => block(counter, :collections, 1000, 1200)))
  tab = open_with(Setup { plan, demand: steady(walk_ins: 30) })
  var watcher = Watcher { tab, plan: tab.stored(:local, "setup") }
  tab.click("Suggest")
  var rng = random.new(each(0..8)), shuffled = acts() + acts()
  rng.shuffle(edit shuffled)
  for act in shuffled {
    watcher.pass(250ms * rng.below(4))
    (on_show, edits) = (watcher.on_show, watcher.edits)
    match act {
      :press(way) | :hold(way) => {
        push(tab, way)
        watcher.pass(if act is :hold(_) { 800ms } else { 0s }, held: way)
        let_go(tab, way)
        watcher.look()

        // It may have appeared just after a look, and the page may take two frames to notice it.
        drawn = watcher.edits - edits
        expect drawn <= 1
        if on_show + 50ms < 500ms { expect drawn == 0 }
        if on_show > 500ms { expect drawn == 1 }
      }
      :withdraw_and_restore => for _ in 0..2 {
        flip_switch(tab)
        watcher.look()
      }
      :leave_the_tab => {
        tab.hide()
        wait(1s)
        tab.show()
        watcher.on_show = 0s
      }
      :undo => tab.press("ctrl+z")
    }
  }
}
