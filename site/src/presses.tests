// When a press of the button under "A better plan" draws a suggestion, and when it doesn't.
import test_tabs { BrowserTab, css, open_tab, wait }
import ./demand { Demand }
import ./forecast { Setup }
import ./helpers { block, morning, steady }
import ./pages { blocks, figures, open_with }

with test_tabs

const button = css("#adviser-title + button")

// The suggestion here takes eight of the 12 times off the notice.
fn open_with_spare_slots() -> BrowserTab {
  demand = Demand { ..steady(walk_ins: 6, appointments: 4), appointment_minutes: 10 }
  plan = morning([block(0, :appointments, 900, 1200, helps: :walk_ins)])
  open_with(Setup { plan, demand })
}

type Way = mouse | finger | enter | space

fn push(tab: BrowserTab, way: Way) {
  match way {
    :mouse => {
      tab.hover(button)
      tab.pointer_down()
    }
    :finger => tab.finger_down(button, 20.0, 10.0)
    :enter | :space => {
      tab.focus(button)
      tab.key_down(way.name)
    }
  }
}

fn let_go(tab: BrowserTab, way: Way) {
  match way {
    :mouse => tab.pointer_up()
    :finger => tab.finger_up()
    :enter | :space => tab.key_up(way.name)
  }
}

fn press(tab: BrowserTab, way: Way) {
  push(tab, way)
  let_go(tab, way)
}

test "two quick presses of Suggest show the suggestion, and a later one draws it" {
  way = Way.all[each(0..4)]
  tab = open_with_spare_slots()
  press(tab, way)
  wait(150ms)
  press(tab, way)
  expect blocks(tab, 1) == ["Appointments, helps walk-ins, 09:00–12:00"]
  expect tab.count(css(".sheet li")) == 12 and tab.is_disabled("Undo")
  expect tab.is_visible("Give counter 1 to walk-ins, 09:00–11:00")

  wait(1s)
  press(tab, way)
  expect blocks(tab, 1) == ["Walk-ins, 09:00–11:00", "Appointments, helps walk-ins, 11:00–12:00"]
  expect tab.count(css(".sheet li")) == 4
}

test "two quick clicks on Draw it draw only the suggestion that was on show" {
  tab = open_tab("/")
  tab.click("Suggest")
  wait(1s)
  tab.click("Draw it")
  wait(300ms)
  tab.click("Draw it")
  expect blocks(tab, 5).has("Collections, helps walk-ins, 13:15–17:00")
  expect figures(tab) is ["16:45", _, "206", _] and tab.has_text(css(".supply"), "37 slots")
  tab.click("Undo")
  expect tab.is_disabled("Undo")
}
