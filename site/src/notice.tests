import test_tabs { BrowserTab, css, open_tab, wait }
import ./demand { Demand }
import ./forecast { Setup }
import ./helpers { block, morning, one_walk_in, steady }
import ./pages {
  add_block, as_booked, drag, enter, figures, flip_switch, if_full, open_with, small_morning,
  warnings_in,
}
import ./plan { Block }

with test_tabs

test "the notice lists each time once, with its places, and copies as it reads" {
  tab = open_with(small_morning())
  expect tab.texts(css(".sheet li")) == ["09:00", "09:15", "09:30", "09:45"]
  expect tab.is_visible("4 slots for 5 wanted, so 1 person gets none.")

  tab.click("Appointments")
  drag(tab, 4, 945, 1030)
  expect tab.texts(css(".sheet li")) == ["09:00", "09:15", "09:30", "09:45 ×2", "10:00", "10:15"]
  expect tab.is_visible("7 slots for 5 wanted, with 2 to spare.")
  expect tab.texts(css(".stamp")) == ["Walk-ins are admitted until 11:10"]

  tab.click("Copy")
  expect tab.copied() == """
    Passport desk
    Open 09:00–12:00
    Walk-ins are admitted until 11:10
    Appointment times: 09:00, 09:15, 09:30, 09:45 (2 places), 10:00, 10:15

    """
}

test "a time that's alone in its hour is in the first column" {
  tab = open_tab("/")
  tab.resize(1400, 1000)
  expect tab.bounding_box(css(".sheet li", text: "13:45")).x
    == tab.bounding_box(css(".sheet li", text: "14:00")).x
}

test "a phone has room for an hour's four times on one row" {
  tab = open_tab("/")
  tab.resize(360, 800)
  expect tab.bounding_box(css(".sheet li", text: "14:45")).y
    == tab.bounding_box(css(".sheet li", text: "14:00")).y
}

test "every row of times fills the same columns from the left, on any screen and in print" {
  set_time_limit(120s)
  tab = open_tab("/")
  tab.type("One every", each("5 min", "25 min"))
  for (width, is_printing) in [(360, false), (800, false), (1400, false), (800, true)] {
    tab.resize(width, 1000)
    tab.set_printing(is_printing)
    var rows = Map<Int?, List<F64>>()
    for box in tab.bounding_boxes(css(".sheet li")) {
      rows.get_or_insert(box.y.round().to_int(), []).push(box.x)
    }

    columns = rows.values().max_by(row => row.size) else panic("there are times")
    for _, row in rows { expect row == columns[..row.size] }

    expect not tab.overflows_horizontally(css(".sheet, .sheet li"))
  }
}

test "with nothing drawn, the notice promises nothing" {
  tab = open_with(small_morning())
  tab.click("More")
  tab.click("Clear the counters")
  expect tab.is_visible("No walk-ins are admitted") and tab.is_visible("There are no appointments.")
}

test "the notice can give the last admission that suits every sample day" {
  tab = open_tab("/")
  expect tab.texts(css(".stamp")) == ["Walk-ins are admitted until 16:15"]
  flip_switch(tab)
  expect tab.texts(css(".stamp")) == ["Walk-ins are admitted until 15:55"]
}

test "the time that suits every sample day follows the plan" {
  tab = open_with(small_morning())
  flip_switch(tab)
  expect tab.texts(css(".stamp")) == ["Walk-ins are admitted until 11:10"]
  drag(tab, 4, 901, 1159)
  expect tab.texts(css(".stamp")) == ["Walk-ins are admitted until 12:00"]
}

test "there's a warning when someone with a published time would never be called" {
  var setup = small_morning()
  expect warnings_in(open_with(setup)).is_empty()

  // Counter 2 calls at 09:00, 09:20 and 09:40, and has closed by the time that it's free again.
  setup.demand.appointment_minutes = 20
  expect warnings_in(open_with(setup)) == ["{as_booked}09:45 on 20 of 20 days."]
}

const erratic_times = "11:15 on 1 of 20 days, 12:15 on 1 of 20 days, 12:30 on 1 of 20 days, 12:45 on 2 of 20 days, 16:30 on 2 of 20 days."

test "a time that fails on other days is warned of, and still published" {
  tab = open_tab("/")
  tab.type("Visitors are", "Erratic")
  expect warnings_in(tab)[0] == as_booked + erratic_times
  wait(1s)
  tab.click(css(".days button:nth-child(10)"))
  expect warnings_in(tab)[0] == as_booked + erratic_times
  expect tab.is_visible(css(".sheet li", text: "16:30"))

  tab.click("Copy")
  copied = tab.copied() else ""
  expect copied.contains("16:30") and not copied.contains("never called")
  tab.set_printing(true)
  expect tab.is_visible(css(".sheet li", text: "16:30")) and warnings_in(tab).is_empty()
}

test "the warning counts days, and not people" {
  tab = open_tab("/")
  add_block(tab, 2, "Appointments", "09:00", "12:00")
  add_block(tab, 1, "Walk-ins", "12:00", "13:00")
  add_block(tab, 1, "Walk-ins", "13:45", "17:00")
  tab.type("Wanted each day", "24")
  enter(tab, "An appointment", "15")
  expect warnings_in(tab) == ["{as_booked}11:45 on 8 of 20 days."]
}

test "the warning names five times, earliest first, and counts the rest" {
  // The counter calls at 09:00 and 10:00, so no booking from 09:30 is kept.
  (until, ending) = each((1045, "."), (1100, ", and 1 more."))
  plan = morning([block(0, :appointments, 900, until)])
  tab = open_with(Setup {
    plan,
    demand: Demand { ..steady(appointments: 12), appointment_minutes: 60 },
  })

  named = ["09:30", "09:45", "10:00", "10:15", "10:30"].map(time => "{time} on 20 of 20 days")
  expect warnings_in(tab) == ["{as_booked}{named.join(", ")}{ending}"]
}

test "drawing a suggestion that strands someone brings a warning" {
  tab = open_with(pages.crowded_morning())
  tab.click("Suggest")
  wait(1s)

  // The counter has time for nine bookings, so only a fuller day would strand anyone.
  at_risk = ["11:15", "11:30", "11:45"].map(time => "{time} on 20 of 20 days")
  expect warnings_in(tab) == ["{if_full}{at_risk.join(", ")}."]
  tab.click("Draw it")
  expect warnings_in(tab) == ["{as_booked}11:45 on 20 of 20 days."]
}

test "a block that strands someone on just one of the example's days brings a warning" {
  tab = open_tab("/")
  pages.add_block(tab, 1, "Walk-ins", "14:00", "16:00")

  // On one day the lunch break runs past 14:00, so whoever booked 13:45 waits until 16:00.
  expect warnings_in(tab) == ["{as_booked}13:45 on 1 of 20 days, 16:45 on 1 of 20 days."]
}

test "every day is played with the notice's last admission, with the switch on or off" {
  var demand = Demand {
    ..steady(walk_ins: 4, appointments: 1),
    slot_length: 10,
    variety: :ordinary,
  }

  demand.walk_ins.minutes = 25
  plan = morning([block(0, :walk_ins, 900, 1145), block(0, :appointments, 1145, 1155)])
  tab = open_with(Setup { plan, demand })
  expect tab.texts(css(".stamp")) == ["Walk-ins are admitted until 10:30"]
  expect warnings_in(tab) == ["{as_booked}11:45 on 8 of 20 days."]
  flip_switch(tab)
  expect tab.texts(css(".stamp")) == ["Walk-ins are admitted until 10:10"]
  expect warnings_in(tab) == ["{as_booked}11:45 on 1 of 20 days."]
}

// The last admission is only a promise to walk-ins. A door at 10:30 would let the booking be kept.
test "the door isn't shut early for a booking that a walk-in crowds out, but there's a warning" {
  var demand = steady(walk_ins: 4, appointments: 1)
  demand.walk_ins.minutes = 25
  demand.slot_length = 10
  plan = morning([block(0, :walk_ins, 900, 1145), block(0, :appointments, 1145, 1155)])
  tab = open_with(Setup { plan, demand })
  expect tab.texts(css(".stamp, .sheet li")) == ["Walk-ins are admitted until 10:45", "11:45"]
  expect warnings_in(tab) == ["{as_booked}11:45 on 20 of 20 days."]
}

// A walk-in has counter 1 from 09:10 to 09:40, so whoever booked 09:45 waits for its next block.
fn open_with_next_block(next: Block, wanted: Int) -> BrowserTab {
  open_with(one_walk_in(30, next: next, wanted: wanted, closes: 17))
}

test "a booking that's called hours late brings a warning, and still counts as served" {
  tab = open_with_next_block(block(0, :appointments, 1400, 1700), 16)
  expect figures(tab) is [_, "255 min", "17", "0"]
  expect warnings_in(tab) == ["{as_booked}09:45 on 20 of 20 days."]
}

test "a time is kept if whoever booked it waits just an hour" {
  (from, to, longest, warned) = each<(Int, Int, Text, List<Text>)>(
    (1045, 1100, "60 min", []),
    (1050, 1105, "65 min", ["{as_booked}09:45 on 20 of 20 days."]),
  )
  tab = open_with_next_block(block(0, :appointments, from, to), 5)
  expect figures(tab)[1] == longest and warnings_in(tab) == warned
}

test "only the notice is printed" {
  tab = open_with(small_morning())
  expect tab.is_visible("The queue") and tab.is_visible("Copy")
  tab.set_printing(true)
  expect tab.is_visible("Walk-ins are admitted until 11:10")
    and tab.is_visible(css(".sheet li", text: "09:45"))
  expect not tab.is_visible("The queue") and not tab.is_visible("Copy")
}

test "the notice gives the same last admission after a reload" {
  tab = open_tab("/")
  wait(1s)
  tab.click(
    each(
      "Shut the door in time for all 20 sample days",
      "Day 5: last admission 15:55, longest wait 90 min",
    )
  )
  tab.reload()
  expect tab.texts(css(".stamp")) == ["Walk-ins are admitted until 15:55"]
}

test "whatever is open on the page, the notice is all that's printed" {
  set_time_limit(120s)
  tab = open_with(small_morning())
  tab.set_printing(true)
  notice_alone = tab.screen()
  tab.set_printing(false)
  for target in each<List<Text>>(
    ["Add a block"],
    ["More"],
    ["More", "How the day is played"],
    ["Copy"],
    ["Show the list"],
  ) {
    tab.click(target)
  }

  tab.set_printing(true)
  expect tab.screen() == notice_alone
}
