import json
import test_tabs { css, open_tab, role, wait }
import ./adviser { effects }
import ./clock { Hours }
import ./forecast { Setup }
import ./helpers { block, steady }
import ./pages {
  blocks, choose_time, drag, figures, flip_switch, listed, open_with, open_with_counter_5_helping,
  search_list, set_second, small_morning, warnings_in,
}
import ./plan { Plan }

with test_tabs

test "a first visit opens on the example, with its blocks and its figures" {
  tab = open_tab("/")
  expect tab.texts(css("#lane-2 .block b")) == ["Appointments", "Walk-ins", "Break", "Walk-ins"]
  expect tab.texts(css(".summary .figure")) == ["16:15", "87 min", "195", "14"]
  expect tab.is_visible("of 209 visitors") and tab.is_visible("14 at the door")
}

test "the README's worked example comes out as it's shown" {
  tab = open_tab("/")
  expect figures(tab) == ["16:15", "87 min", "195", "14"]
  expect tab.is_visible("of 209 visitors") and tab.is_visible("Clears their line on sample day 3")

  tab.click("Suggest")
  wait(1s)
  expect tab.is_visible("Let counter 5 help walk-ins, 13:15–17:00")
  expect effects(tab).has("Turned away 14 → 3") and effects(tab).has("Last admission 16:15 → 16:45")

  tab.click("Draw it")
  wait(1s)
  expect figures(tab) == ["16:45", "81 min", "206", "3"]
  expect tab.texts(css(".verdict")) == [
    "Shutting the door at 16:45 clears the line on 15 of 20 sample days. 16:25 would on all of them.",
  ]

  flip_switch(tab)
  expect figures(tab) == ["16:25", "81 min", "198", "11"]
  tab.click("Copy")
  expect tab.copied() == """
    Passport desk
    Open 09:00–17:00
    Walk-ins are admitted until 16:25
    Appointment times: 09:00 (2 places), 09:15 (2 places), 09:30 (2 places), 09:45 (2 places), 10:00 (2 places), 10:15 (2 places), 10:30 (2 places), 10:45 (2 places), 11:00, 11:15, 11:30, 11:45, 12:00, 12:15, 12:30, 12:45, 13:45, 14:00, 14:15, 14:30, 14:45, 15:00, 15:15, 15:30, 15:45, 16:00, 16:15, 16:30, 16:45

    """
}

test "the help opens from the menu and from its key" {
  tab = open_tab("/")
  tab.click("More")
  tab.click("How the day is played")
  expect tab.has_text(css("dialog"), "the break starts late and keeps its length")
  expect tab.has_text(css("dialog"), "helps its block's second line")
  expect tab.has_text(css("dialog"), "Last admission lets you choose your own time")
  tab.click("Close")
  expect not tab.is_visible(css("dialog"))
  tab.press("?")
  expect tab.is_visible(css("dialog"))
}

// It finds them by their buttons, so that one that's added later is tried too.
test "Escape closes every pop-up, from its button or from inside, and changes nothing else" {
  set_time_limit(120s)
  tab = open_with(small_morning())
  tab.click("Show the list")
  wait(1s)
  (closed, openers) = (tab.screen(), css("[popovertarget]:focus, [aria-haspopup]:focus"))
  var tried = 0
  for _ in 0..tab.count(css("button:enabled, input, select, [tabindex='0']")) {
    tab.press("tab")
    if tab.count(openers) == 0 { continue }
    tried += 1
    for goes_inside in [false, true] {
      tab.press("enter")
      if goes_inside {
        tab.press(if tab.count(css("[role=menu]")) > 0 { "down" } else { "tab" })
      }

      expect tab.screen() != closed
      tab.press("escape")
      expect tab.screen() == closed and tab.count(openers) == 1
    }
  }

  expect tried >= tab.count(css("[popovertarget], [aria-haspopup]")) > 0
}

test "the page fits a phone and a tablet, even with the longest hours" {
  tab = open_tab("/")
  tab.resize(each(360, 800), 800)
  tab.type("Opens", "06:00")
  tab.type("Closes", "21:00")
  expect not tab.overflows_horizontally(css("html"))
}

test "a saved day that's damaged gives way to the example, and the page says so" {
  tab = open_tab("/")
  expect tab.texts(role(:alert)).is_empty()
  saved = json.encode(small_morning())
  tab.store(
    :local,
    "setup",
    each(saved.first_bytes(100), saved.replace(`"closes":12`, `"closes":8`)),
  )
  tab.reload()
  expect tab.is_visible("of 209 visitors")
  expect tab.texts(role(:alert)) == ["The saved day couldn't be read, so this is the example."]
}

test "the page still works when the browser can't save" {
  tab = open_with(small_morning())
  tab.set_storage_full(true)
  drag(tab, 4, 901, 1000)
  drag(tab, 5, 901, 1000)
  expect blocks(tab, 4) == ["Walk-ins, 09:00–10:00"] and blocks(tab, 5) == ["Walk-ins, 09:00–10:00"]
  tab.click("Undo")
  expect blocks(tab, 4).size == 1 and blocks(tab, 5).is_empty()
}

test "the largest day that can be entered is counted in full" {
  set_time_limit(120s)
  demand = steady(walk_ins: 200, collections: 200, appointments: 500)
  tab = open_with(Setup {
    plan: Plan(Hours { opens: 6, closes: 21 }, [block(0, :walk_ins, 600, 2100)]),
    demand,
  })

  // The counter gets through 90 walk-ins, of whom 84 have come by 06:25.
  expect figures(tab) == ["06:25", "900 min", "84", "6416"]
  flip_switch(tab)
  expect figures(tab) == ["06:25", "900 min", "84", "6416"]
  choose_time(tab, "06:15")
  expect figures(tab) == ["06:15", "900 min", "50", "6450"]
}

test "random clicks and keys don't break the page" {
  set_time_limit(120s)
  tab = open_tab("/")
  tab.run_random_steps(60)
  expect tab.count(css(".lane")) == 5
}

// It finds the controls with Tab, so that one that's added later is tried too.
test "after every control has been used, a reload changes no figure and nothing to publish" {
  set_time_limit(300s)
  tab = open_tab("/")
  wait(1s)
  for _ in 0..tab.count(css("button:enabled, input, select")) {
    tab.press("tab")
    tab.press(
      if tab.count(css("button:focus, :focus[type=checkbox]")) > 0 { "space" } else { "down" }
    )
    tab.press("escape")
  }

  relied_on = css(".summary .figure, .summary dd:last-child, .block, .sheet")
  before = tab.texts(relied_on)
  expect tab.is_checked(role(:switch)) and tab.is_visible("Clears their line on sample day 20")
  tab.reload()
  expect tab.texts(relied_on) == before
}

test "on the example, counter 5 helps 17 walk-ins, and a reload changes nothing" {
  set_time_limit(120s)
  tab = open_with_counter_5_helping()
  is_reloaded = each(false, true)
  if is_reloaded { tab.reload() }
  expect figures(tab) == ["16:50", "80 min", "207", "2"]
  expect tab.is_visible("21 min on average") and tab.is_visible("2 at the door")
  search_list(tab, "helping")
  expect listed(tab, :line) == List.filled(17, "Walk-ins")
  expect listed(tab, :counter) == List.filled(17, "5")

  flip_switch(tab)
  if is_reloaded { tab.reload() }
  expect figures(tab) is ["16:35", _, "201", "8"]
}

test "with every block of the example helping, all are served, and the slots are the same" {
  set_time_limit(120s)
  tab = open_tab("/")
  times = tab.texts(css(".sheet li"))
  waits = css(".bar[data-duty=appointments] b")
  expect tab.texts(waits).filter_map(it => it.to_int()).max() == 12
  for counter in 1..=5 {
    for name in blocks(tab, counter) {
      if name.starts_with("Break") { continue }
      line = if name.starts_with("Walk-ins") { "Collections" } else { "Walk-ins" }
      set_second(tab, "Counter {counter}, {name}", line)
    }
  }

  expect figures(tab) == ["17:00", "73 min", "209", "0"] and tab.is_visible("18 min on average")
  expect tab.texts(waits).filter_map(it => it.to_int()).max() == 16
  expect tab.texts(css(".sheet li")) == times and tab.has_text(css(".supply"), "37 slots")
  expect warnings_in(tab).is_empty()

  flip_switch(tab)
  expect figures(tab) is ["16:55", _, "208", "1"]
}
