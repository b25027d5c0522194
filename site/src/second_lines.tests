// Whole days with second lines, from choosing them to what's published.
import json
import test_tabs { BrowserTab, css, open_tab, role }
import ./forecast { Setup }
import ./helpers { at, block, morning, one_walk_in, steady }
import ./pages {
  add_block, blocks, drag, enter, figures, flip_switch, listed, open_with, search_list, set_second,
  small_morning, warnings_in,
}

with test_tabs

fn open_with_counter_5_helping() -> BrowserTab {
  tab = open_tab("/")
  set_second(tab, "Counter 5, Collections, 09:00–12:30", "Walk-ins")
  set_second(tab, "Counter 5, Collections, 13:15–17:00", "Walk-ins")
  tab
}

test "on the example, counter 5 helps 17 walk-ins, and a reload changes nothing" {
  set_time_limit(120s)
  tab = open_with_counter_5_helping()
  is_reloaded = each(false, true)
  if is_reloaded { tab.reload() }
  expect figures(tab) == ["16:50", "80 min", "207", "2"]
  expect tab.is_visible("21 min on average") and tab.is_visible("2 at the door")
  search_list(tab, "helping")
  expect listed(tab, :line) == List.filled(17, "Walk-ins")
  expect listed(tab, :counter) == List.filled(17, "5")

  flip_switch(tab)
  if is_reloaded { tab.reload() }
  expect figures(tab) is ["16:35", _, "201", "8"]
}

test "with every block of the example helping, all are served, and the slots are the same" {
  set_time_limit(120s)
  tab = open_tab("/")
  times = tab.texts(css(".sheet li"))
  waits = css(".bar[data-duty=appointments] b")
  expect tab.texts(waits).filter_map(it => it.to_int()).max() == 12
  for counter in 1..=5 {
    for name in blocks(tab, counter) {
      if name.starts_with("Break") { continue }
      line = if name.starts_with("Walk-ins") { "Collections" } else { "Walk-ins" }
      set_second(tab, "Counter {counter}, {name}", line)
    }
  }

  expect figures(tab) == ["17:00", "73 min", "209", "0"] and tab.is_visible("18 min on average")
  expect tab.texts(waits).filter_map(it => it.to_int()).max() == 16
  expect tab.texts(css(".sheet li")) == times and tab.has_text(css(".supply"), "37 slots")
  expect warnings_in(tab).is_empty()

  flip_switch(tab)
  expect figures(tab) is ["16:55", _, "208", "1"]
}

test "a counter only helps when the one that's given over to the line is busy" {
  plan =
    morning([block(0, :collections, 900, 1200, helps: :walk_ins), block(1, :walk_ins, 900, 1200)])
  tab = open_with(Setup { plan, demand: steady(walk_ins: 6) })
  tab.click("Show the list")
  expect listed(tab, :counter) == List.filled(18, "2")

  enter(tab, "A walk-in", "15")
  expect listed(tab, :waited) == List.filled(18, "0")
  search_list(tab, "helping")
  expect listed(tab, :counter) == List.filled(9, "1")
  expect listed(tab, :called)
    == ["09:10", "09:30", "09:50", "10:10", "10:30", "10:50", "11:10", "11:30", "11:50"]
}

test "a counter doesn't hold back for a booking, and its help makes the break late" {
  tab = open_with(one_walk_in(25, next: block(0, :rest, 1000, 1030)))
  expect figures(tab)[0] == "10:00"
  search_list(tab, "Appointments")
  expect listed(tab, :called) == ["09:00", "09:35", "09:45", "09:55"]
  search_list(tab, "Walk-ins")
  expect listed(tab, :called) == ["09:10"]

  tab.type("Time of day", "{at(920)}")
  expect tab.texts(css(".booth text:not(.numeral)"))[0] == "Helping walk-ins"

  tab.press_in("Counter 1, Appointments, helps walk-ins, 09:00–10:00", "enter")
  expect tab.is_visible(
    "On the sample day, this block serves 5 visitors, with 1 from its second line."
  )
  tab.click("Cancel")
  tab.press_in("Counter 1, Break, 10:00–10:30", "enter")
  expect tab.is_visible("On the sample day, this break runs 10:05–10:35.")
}

test "a second line splits an appointments block and leaves the notice alone" {
  tab = open_tab("/")
  (notice, before) = (tab.texts(css(".sheet")), blocks(tab, 1))
  add_block(tab, 1, "Appointments", "09:20", "10:00", helps: "Walk-ins")
  expect blocks(tab, 1)[..3] == [
    "Appointments, 09:00–09:20",
    "Appointments, helps walk-ins, 09:20–10:00",
    "Appointments, 10:00–13:00",
  ]
  expect tab.texts(css(".sheet")) == notice
  expect tab.texts(css(".sheet li"))[1..3] == ["09:15 ×2", "09:30 ×2"]

  set_second(tab, "Counter 1, Appointments, helps walk-ins, 09:20–10:00", "None")
  expect blocks(tab, 1) == before and before[0] == "Appointments, 09:00–13:00"
}

test "second lines close up behind a break that slides, and a brush draws a block with none" {
  set_time_limit(120s)
  tab = open_with_counter_5_helping()
  tab.click("Move")
  drag(tab, 5, 1250, 1420)
  expect blocks(tab, 5) == [
    "Collections, helps walk-ins, 09:00–14:00",
    "Break, 14:00–14:45",
    "Collections, helps walk-ins, 14:45–17:00",
  ]
  expect figures(tab)[1] == "75 min" and tab.is_visible("18 min on average")

  tab.click("Collections")
  drag(tab, 5, 1000, 1100)
  expect blocks(tab, 5)[..3] == [
    "Collections, helps walk-ins, 09:00–10:00",
    "Collections, 10:00–11:00",
    "Collections, helps walk-ins, 11:00–14:00",
  ]
}

test "a day that was saved before there were second lines opens with the same figures" {
  (plan, some(rest)) = json.encode(small_morning()).cut_text(`,"seconds":`) else panic("no seconds")
  (_, some(demand)) = rest.cut_text("]]") else panic("the seconds don't end")
  tab = open_tab("/")
  tab.store(:local, "setup", plan + demand)
  tab.reload()
  expect figures(tab) == ["11:10", "60 min", "21", "8"] and tab.texts(role(:alert)).is_empty()
  expect blocks(tab, 3) == ["Collections, 09:00–11:00"]
}
