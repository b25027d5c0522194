import json
import test_tabs { BrowserTab }
import ./clock { Hours }
import ./helpers { block }
import ./pages { blocks, open_with, small_morning }

with test_tabs

const coffee = "Counter 1, Break, 10:00–10:30"

// A tab that's asleep in the background doesn't hear what another one saves.
fn save_unheard(tab: BrowserTab, setup: Setup) {
  tab.store(:local, "setup", json.encode(setup), is_heard: false)
}

test "deleting a break that another tab has replaced doesn't erase what replaced it" {
  tab = open_with(small_morning())
  var newer = small_morning()
  newer.plan.draw(block(0, :collections, 1000, 1030))
  save_unheard(tab, newer)
  tab.press_in(coffee, "delete")
  expect blocks(tab, 1)
    == ["Walk-ins, 09:00–10:00", "Collections, 10:00–10:30", "Walk-ins, 10:30–12:00"]
}

test "changing the opening time keeps the closing time that another tab has set" {
  tab = open_with(small_morning())
  var newer = small_morning()
  newer.plan.hours = Hours { opens: 9, closes: 15 }
  save_unheard(tab, newer)
  tab.type("Opens", "08:00")
  expect (tab.value("Opens"), tab.value("Closes")) == ("8", "15")
}
