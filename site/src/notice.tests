import test_tabs { css, open_tab, wait }
import ./pages {
  add_block, blocks, choice, choose_time, drag, flip_switch, open_example_at, open_with, set_second,
  small_morning,
}

with test_tabs

test "the notice lists each time once, with its places, and copies as it reads" {
  tab = open_with(small_morning())
  expect tab.texts(css(".sheet li")) == ["09:00", "09:15", "09:30", "09:45"]
  expect tab.is_visible("4 slots for 5 wanted, so 1 person gets none.")

  tab.click("Appointments")
  drag(tab, 4, 945, 1030)
  expect tab.texts(css(".sheet li")) == ["09:00", "09:15", "09:30", "09:45 ×2", "10:00", "10:15"]
  expect tab.is_visible("7 slots for 5 wanted, with 2 to spare.")
  expect tab.texts(css(".stamp")) == ["Walk-ins are admitted until 11:10"]

  tab.click("Copy")
  expect tab.copied() == """
    Passport desk
    Open 09:00–12:00
    Walk-ins are admitted until 11:10
    Appointment times: 09:00, 09:15, 09:30, 09:45 (2 places), 10:00, 10:15

    """
}

test "a time that's alone in its hour is in the first column" {
  tab = open_tab("/")
  tab.resize(1400, 1000)
  expect tab.bounding_box(css(".sheet li", text: "13:45")).x
    == tab.bounding_box(css(".sheet li", text: "14:00")).x
}

test "a phone has room for an hour's four times on one row" {
  tab = open_tab("/")
  tab.resize(360, 800)
  expect tab.bounding_box(css(".sheet li", text: "14:45")).y
    == tab.bounding_box(css(".sheet li", text: "14:00")).y
}

test "every row of times fills the same columns from the left, on any screen and in print" {
  set_time_limit(120s)
  tab = open_tab("/")
  tab.type("One every", each("5 min", "25 min"))
  for (width, is_printing) in [(360, false), (800, false), (1400, false), (800, true)] {
    tab.resize(width, 1000)
    tab.set_printing(is_printing)
    var rows = Map<Int?, List<F64>>()
    for box in tab.bounding_boxes(css(".sheet li")) {
      rows.get_or_insert(box.y.round().to_int(), []).push(box.x)
    }

    columns = rows.values().max_by(row => row.size) else panic("there are times")
    for _, row in rows { expect row == columns[..row.size] }

    expect not tab.overflows_horizontally(css(".sheet, .sheet li"))
  }
}

test "with nothing drawn, the notice promises nothing" {
  tab = open_with(small_morning())
  tab.click("More")
  tab.click("Clear the counters")
  expect tab.is_visible("No walk-ins are admitted") and tab.is_visible("There are no appointments.")
}

test "the notice can give the last admission that suits every sample day" {
  tab = open_tab("/")
  expect tab.texts(css(".stamp")) == ["Walk-ins are admitted until 16:15"]
  flip_switch(tab)
  expect tab.texts(css(".stamp")) == ["Walk-ins are admitted until 15:55"]
}

test "the time that suits every sample day follows the plan" {
  tab = open_with(small_morning())
  flip_switch(tab)
  expect tab.texts(css(".stamp")) == ["Walk-ins are admitted until 11:10"]
  drag(tab, 4, 901, 1159)
  expect tab.texts(css(".stamp")) == ["Walk-ins are admitted until 12:00"]
}

test "only the notice is printed" {
  tab = open_with(small_morning())
  expect tab.is_visible("The queue") and tab.is_visible("Copy")
  tab.set_printing(true)
  expect tab.is_visible("Walk-ins are admitted until 11:10")
    and tab.is_visible(css(".sheet li", text: "09:45"))
  expect not tab.is_visible("The queue") and not tab.is_visible("Copy")
}

test "the notice gives the same last admission after a reload" {
  tab = open_tab("/")
  wait(1s)
  tab.click(
    each(
      "Shut the door in time for all 20 sample days",
      "Day 5: last admission 15:55, longest wait 90 min",
    )
  )
  tab.reload()
  expect tab.texts(css(".stamp")) == ["Walk-ins are admitted until 15:55"]
}

test "whatever is open on the page, the notice is all that's printed" {
  set_time_limit(120s)
  tab = open_with(small_morning())
  tab.set_printing(true)
  notice_alone = tab.screen()
  tab.set_printing(false)
  for target in each<List<Text>>(
    ["Add a block"],
    ["More"],
    ["More", "How the day is played"],
    ["Copy"],
    ["Show the list"],
  ) {
    tab.click(target)
  }

  tab.set_printing(true)
  expect tab.screen() == notice_alone
}

test "the choice starts on Automatic, and offers every five minutes from opening to closing" {
  tab = open_tab("/")
  expect choice(tab) == "Automatic"
  tab.type("Closes", "10:00")
  expect tab.count(css(".own-time option")) == 14
  for time in ["09:00", "09:05", "09:55", "10:00", "Automatic"] {
    choose_time(tab, time)
    expect choice(tab) == time
  }
}

test "her time is printed and copied, but the choice isn't" {
  tab = open_example_at("15:30")
  tab.click("Copy")
  expect (tab.copied() else "").lines().size == 4 and tab.is_visible("Last admission")
  tab.set_printing(true)
  expect tab.is_visible("Walk-ins are admitted until 15:30")
  expect not tab.is_visible("Last admission") and not tab.is_visible(css(".own-time"))
}

test "a second line splits an appointments block and leaves the notice alone" {
  tab = open_tab("/")
  (notice, before) = (tab.texts(css(".sheet")), blocks(tab, 1))
  add_block(tab, 1, "Appointments", "09:20", "10:00", helps: "Walk-ins")
  expect blocks(tab, 1)[..3] == [
    "Appointments, 09:00–09:20",
    "Appointments, helps walk-ins, 09:20–10:00",
    "Appointments, 10:00–13:00",
  ]
  expect tab.texts(css(".sheet")) == notice
  expect tab.texts(css(".sheet li"))[1..3] == ["09:15 ×2", "09:30 ×2"]

  set_second(tab, "Counter 1, Appointments, helps walk-ins, 09:20–10:00", "None")
  expect blocks(tab, 1) == before and before[0] == "Appointments, 09:00–13:00"
}
