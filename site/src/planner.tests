import json
import test_tabs { BrowserTab, css, open_tab, role, wait }
import ./clock { Hours }
import ./forecast { Setup }
import ./helpers { block, morning }
import ./pages {
  add_block, blocks, choice, choose_time, drag, enter, figures, flip_switch, open_with,
  small_morning,
}

with test_tabs

const coffee = "Counter 1, Break, 10:00–10:30"

// A tab that's asleep in the background doesn't hear what another one saves.
fn save_unheard(tab: BrowserTab, setup: Setup) {
  tab.store(:local, "setup", json.encode(setup), is_heard: false)
}

test "a tab that slept through another's save shows it once it's back in view" {
  tab = open_tab("/")
  tab.hide()
  var newer = example.setup()
  newer.plan.draw(block(0, :walk_ins, 1400, 1600))
  save_unheard(tab, newer)
  tab.show()
  expect blocks(tab, 1).has("Walk-ins, 14:00–16:00")
  expect tab.texts(css(".stamp")) == ["Walk-ins are admitted until 16:50"]
}

type Save = block | number | hours | day | switch | own_time

// It copies every key that's stored, so that one that's added later is covered too.
fn save_elsewhere(tab: BrowserTab, save: Save) {
  other = open_tab("/", browser: "other")
  wait(1s)
  match save {
    :block => add_block(other, 1, "Walk-ins", "14:00", "16:00")
    :number => other.type("One every", "20 min")
    :hours => other.type("Closes", "16:00")
    :day => other.click(css(".days button:first-child"))
    :switch => flip_switch(other)
    :own_time => choose_time(other, "15:30")
  }

  for key in other.stored_keys(:local) {
    tab.store(:local, key, other.stored(:local, key), is_heard: false)
  }
}

test "whatever was saved while a tab slept, it wakes to show what a reload would" {
  set_time_limit(120s)
  tab = open_tab("/")
  wait(1s)
  tab.hide()
  save_elsewhere(tab, Save.all[each(0..6)])
  tab.show()
  wait(1s)
  awake = tab.screen()
  tab.reload()
  wait(1s)
  expect awake == tab.screen()
}

test "whatever was saved unheard, a suggestion that's outdated by it isn't drawn" {
  set_time_limit(120s)
  tab = open_tab("/")
  tab.click("Suggest")
  save_elsewhere(tab, Save.all[each(0..6)])
  expect tab.is_visible("Let counter 5 help walk-ins, 13:15–17:00")
  newest = tab.stored(:local, "setup")
  tab.click("Draw it")
  expect tab.stored(:local, "setup") == newest
}

test "a tab that wakes keeps its steps to undo, unless they'd undo another tab's work" {
  tab = open_tab("/")
  tab.type("Closes", "16:00")
  tab.hide()
  tab.show()
  expect tab.value("Closes") == "16" and tab.is_enabled("Undo")

  tab.hide()
  save_unheard(tab, small_morning())
  tab.show()
  expect tab.value("Closes") == "12" and tab.is_disabled("Undo")
}

test "a tab that couldn't save keeps its work when it wakes, and still says so" {
  tab = open_tab("/")
  tab.set_storage_full(true)
  tab.type("Closes", "16:00")
  tab.hide()
  tab.set_storage_full(false)
  if each(false, true) { save_unheard(tab, small_morning()) }
  tab.show()
  expect tab.value("Closes") == "16" and tab.is_enabled("Undo")
  expect tab.has_text(css("body"), "Your changes couldn't be saved")
}

test "deleting a break that another tab has replaced doesn't erase what replaced it" {
  tab = open_with(small_morning())
  var newer = small_morning()
  newer.plan.draw(block(0, :collections, 1000, 1030))
  save_unheard(tab, newer)
  tab.press_in(coffee, "delete")
  expect blocks(tab, 1)
    == ["Walk-ins, 09:00–10:00", "Collections, 10:00–10:30", "Walk-ins, 10:30–12:00"]
}

test "changing the opening time keeps the closing time that another tab has set" {
  tab = open_with(small_morning())
  var newer = small_morning()
  newer.plan.hours = Hours { opens: 9, closes: 15 }
  save_unheard(tab, newer)
  tab.type("Opens", "08:00")
  expect (tab.value("Opens"), tab.value("Closes")) == ("8", "15")
}

type Control = delete | slide | remove | form | brush | suggestion | opens | closes | number

test "a control that's used on an outdated page changes at most the one field that it names" {
  control = Control.all[each(0..9)]
  tab = open_with(small_morning())
  tab.click("Suggest")
  wait(1s)

  // Whatever is drawn on this plan spoils it, and both ends of the hours have moved.
  var expected = small_morning()
  expected.plan = morning([block(0, :collections, 900, 1200), block(1, :rest, 900, 1200)])
  expected.plan.hours = Hours { opens: 8, closes: 15 }
  expected.demand.appointments_wanted = 40
  save_unheard(tab, expected)
  match control {
    :delete => tab.press_in(coffee, "delete")
    :slide => tab.press_in(coffee, "right")
    :remove | :form => {
      tab.press_in(coffee, "enter")
      tab.type("From", "09:30")
      tab.click(if control == :remove { "Remove" } else { "Save" })
    }
    :brush => drag(tab, 2, 930, 1100)
    :suggestion => tab.click("Draw it")
    :opens => {
      tab.type("Opens", "10:00")
      expected.plan.hours.opens = 10
    }
    :closes => {
      tab.type("Closes", "11:00")
      expected.plan.hours.closes = 11
    }
    :number => {
      enter(tab, "A walk-in", "7")
      expected.demand.walk_ins.minutes = 7
    }
  }

  stored = json.decode<Setup>(tab.stored(:local, "setup") else "")
  expect stored.plan.blocks() == expected.plan.blocks()
  expect stored == expected
}

test "a suggestion isn't drawn on numbers that this tab hasn't heard of" {
  tab = open_tab("/")
  tab.click("Suggest")
  wait(1s)
  var newer = example.setup()
  newer.demand.walk_ins.minutes = 14
  save_unheard(tab, newer)
  tab.click("Draw it")
  expect json.decode<Setup>(tab.stored(:local, "setup") else "") == newer
}

test "a time is refused if another tab's hours leave no room for it" {
  tab = open_with(small_morning())
  var newer = small_morning()
  newer.plan.hours = Hours { opens: 10, closes: 11 }
  save_unheard(tab, newer)
  (field, time) = each(("Opens", "11:00"), ("Closes", "10:00"))
  tab.type(field, time)
  expect (tab.value("Opens"), tab.value("Closes")) == ("10", "11")
}

test "choices that were saved before there was an own time open on Automatic" {
  (is_cautious, time) = each((false, "16:30"), (true, "15:55"))
  tab = open_tab("/")
  tab.store(:local, "choices", "\{\"sample\":1,\"is_cautious\":{is_cautious}}")
  tab.reload()
  expect choice(tab) == "Automatic" and tab.is_checked(role(:switch)) == is_cautious
  expect figures(tab)[..2] == [time, "74 min"]
}

test "two tabs share her time, and the later of the choice and the switch wins" {
  (tab, other) = (open_tab("/"), open_tab("/"))
  choose_time(tab, "15:30")
  wait(1s)
  expect choice(other) == "15:30" and figures(other) == ["15:30", "87 min", "187", "22"]
  flip_switch(other)
  wait(1s)
  expect choice(tab) == "Automatic" and figures(tab)[0] == "15:55"
}

test "a tab that hasn't heard of her time doesn't lose it by picking a day" {
  tab = open_tab("/")
  wait(1s)
  tab.store(:local, "choices", `{"own_time":930}`, is_heard: false)
  tab.click(css(".days button:first-child"))
  expect choice(tab) == "15:30" and figures(tab) == ["15:30", "74 min", "185", "24"]
}

test "a day that was saved before there were second lines opens with the same figures" {
  (start, some(rest)) =
    json.encode(small_morning()).cut_text(`,"seconds":`) else panic("no seconds")
  (_, some(demand)) = rest.cut_text("]]") else panic("the seconds don't end")
  tab = open_tab("/")
  tab.store(:local, "setup", start + demand)
  tab.reload()
  expect figures(tab) == ["11:10", "60 min", "21", "8"] and tab.texts(role(:alert)).is_empty()
  expect blocks(tab, 3) == ["Collections, 09:00–11:00"]
}
