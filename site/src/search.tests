import test_tabs { css, open_tab, wait }
import ./adviser { effects, open_lopsided, summary }
import ./forecast { Setup }
import ./helpers { block, morning, steady }
import ./pages { choose_time, drag, figures, flip_switch, open_with }

with test_tabs

test "a suggestion is withdrawn when the plan changes under it" {
  tab = open_lopsided()
  tab.click("Suggest")
  wait(1s)
  expect tab.is_visible("Draw it")
  drag(tab, 5, 901, 1100)
  expect tab.is_visible("Suggest") and tab.count(css(".suggested")) == 0
}

test "a suggestion is withdrawn when another sample day is picked" {
  tab = open_lopsided()
  tab.click("Suggest")
  wait(1s)
  expect tab.is_visible("Draw it")
  tab.click(css(".days button:first-child"))
  expect tab.is_visible("Suggest")
}

test "a suggestion is withdrawn when the switch is flipped, either way" {
  tab = open_lopsided()
  if each(false, true) { flip_switch(tab) }
  tab.click("Suggest")
  wait(1s)
  expect tab.is_visible("Draw it")
  flip_switch(tab)
  expect tab.is_visible("Suggest") and tab.count(css(".suggested")) == 0
}

test "a suggestion is withdrawn when she chooses a time, and the next one is played with it" {
  tab = open_tab("/")
  tab.click("Suggest")
  wait(1s)
  expect tab.is_visible("Draw it")
  choose_time(tab, "15:30")
  expect tab.is_visible("Suggest") and tab.count(css(".suggested")) == 0

  tab.click("Suggest")
  wait(1s)
  expect effects(tab) == [
    "Longest wait 87 → 81 min",
    "Average wait 24 → 22 min",
    "Turned away 22 → 22",
    "At the door 22 → 22",
  ]
  tab.click("Draw it")
  expect summary(tab) == ["81 min", "22 min", "22", "22", "15:30"]
}

test "a suggestion is withdrawn when her time changes, or goes back to Automatic" {
  tab = open_lopsided()
  choose_time(tab, "10:30")
  tab.click("Suggest")
  wait(1s)
  expect tab.is_visible("Draw it")
  choose_time(tab, each("10:35", "Automatic"))
  expect tab.is_visible("Suggest") and tab.count(css(".suggested")) == 0
}

test "a time that's chosen during a search starts it again" {
  tab = open_lopsided()
  tab.click("Suggest")
  wait(1ms)
  choose_time(tab, "10:30")
  wait(1s)
  expect effects(tab)[2] == "Turned away 15 → 15"
}

// With the door left open, the most promising blocks would be for walk-ins who are never let in.
test "with an early time, the search favors those who still come in" {
  tab = open_tab("/")
  choose_time(tab, "11:00")
  tab.click("Suggest")
  wait(1s)
  expect tab.is_visible("Give counter 4 to collections, 11:30–13:30")
  expect effects(tab)[0] == "Longest wait 54 → 24 min"
}

// The blocks that serve more people here all make a collection wait longer, so they rank poorly.
test "a block that turns fewer away is offered, however poorly it ranks" {
  plan = morning([
    block(0, :walk_ins, 900, 1130), block(0, :collections, 1130, 1200),
    block(1, :collections, 1000, 1030), block(1, :walk_ins, 1100, 1200),
  ])
  var demand = steady(walk_ins: 13, collections: 7, appointments: 6)
  (demand.walk_ins.minutes, demand.collections.minutes) = (6, 11)
  tab = open_with(Setup { plan, demand })
  expect figures(tab)[3] == "25"
  tab.click("Suggest")
  wait(1s)
  expect not tab.has_text(css(".answer"), "No block that was tried does better.")
  tab.click("Draw it")
  expect figures(tab)[3] == "24"
}

test "Suggest is answered, even if it's pressed while an outdated search is running" {
  tab = open_lopsided()
  tab.click("Suggest")
  tab.press_in("Counter 2, Collections, 10:00–12:00", "left")
  tab.click("Suggest")
  wait(1s)
  expect tab.is_visible("Draw it")
}

type Step = ask | resize_block | undo | pick_day | flip | pause

test "whatever happens during a search, it ends with the answer for the day as it then is" {
  set_time_limit(120s)
  steps = [Step.all[each(0..6)], Step.all[each(0..6)]]
  tab = open_lopsided()
  wait(1s)
  tab.click("Suggest")
  for step in steps {
    match step {
      :ask => tab.click("Suggest")
      :resize_block => tab.press_in(css("#lane-1 .block"), "shift+left")
      :undo => tab.press("ctrl+z")
      :pick_day => tab.click(css(".days button:first-child"))
      :flip => flip_switch(tab)
      :pause => wait(1ms)
    }
  }

  wait(1s)
  first_words = tab.texts(css(".answer dd")).map(it => it.words().list()[0])
  expect first_words == summary(tab).map(it => it.words().list()[0])
}
