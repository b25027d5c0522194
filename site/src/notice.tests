import test_tabs { css, open_tab, wait }
import ./forecast { Setup }
import ./helpers { block, morning, steady }
import ./pages { drag, open_with, small_morning }

with test_tabs

test "the notice lists each time once, with its places, and copies as it reads" {
  tab = open_with(small_morning())
  expect tab.texts(css(".sheet li")) == ["09:00", "09:15", "09:30", "09:45"]
  expect tab.is_visible("4 slots for 5 wanted, so 1 person gets none.")

  tab.click("Appointments")
  drag(tab, 4, 945, 1030)
  expect tab.texts(css(".sheet li")) == ["09:00", "09:15", "09:30", "09:45 ×2", "10:00", "10:15"]
  expect tab.is_visible("7 slots for 5 wanted, with 2 to spare.")
  expect tab.texts(css(".stamp")) == ["Walk-ins are admitted until 11:10"]

  tab.click("Copy")
  expect tab.copied() == """
    Passport desk
    Open 09:00–12:00
    Walk-ins are admitted until 11:10
    Appointment times: 09:00, 09:15, 09:30, 09:45 (2 places), 10:00, 10:15

    """
}

test "with nothing drawn, the notice promises nothing" {
  tab = open_with(small_morning())
  tab.click("More")
  tab.click("Clear the counters")
  expect tab.is_visible("No walk-ins are admitted") and tab.is_visible("There are no appointments.")
}

test "the notice can give the last admission that suits every sample day" {
  tab = open_tab("/")
  expect tab.texts(css(".stamp")) == ["Walk-ins are admitted until 16:15"]
  tab.click("Shut the door in time for all 20 sample days")
  expect tab.texts(css(".stamp")) == ["Walk-ins are admitted until 15:55"]
}

test "the time that suits every sample day follows the plan" {
  tab = open_with(small_morning())
  tab.click("Shut the door in time for all 20 sample days")
  expect tab.texts(css(".stamp")) == ["Walk-ins are admitted until 11:10"]
  drag(tab, 4, 901, 1159)
  expect tab.texts(css(".stamp")) == ["Walk-ins are admitted until 12:00"]
}

test "there's a warning when someone with a published time would never be called" {
  var setup = small_morning()
  expect open_with(setup).count(css(".missed")) == 0

  // Counter 2 calls at 09:00, 09:20 and 09:40, and has closed by the time that it's free again.
  setup.demand.appointment_minutes = 20
  expect open_with(setup).has_text(css(".missed"), "1 person who booked is never called")
}

// The README asks the owner about this. A door at 10:30 would let the booking be kept.
test "the door isn't shut early for a booking that a walk-in crowds out, but there's a warning" {
  var demand = steady(walk_ins: 4, appointments: 1)
  demand.walk_ins.minutes = 25
  demand.slot_length = 10
  plan = morning([block(0, :walk_ins, 900, 1145), block(0, :appointments, 1145, 1155)])
  tab = open_with(Setup { plan, demand })
  expect tab.texts(css(".stamp, .sheet li")) == ["Walk-ins are admitted until 10:45", "11:45"]
  expect tab.has_text(css(".missed"), "1 person who booked is never called")
}

test "only the notice is printed" {
  tab = open_with(small_morning())
  expect tab.is_visible("The queue") and tab.is_visible("Copy")
  tab.set_printing(true)
  expect tab.is_visible("Walk-ins are admitted until 11:10")
    and tab.is_visible(css(".sheet li", text: "09:45"))
  expect not tab.is_visible("The queue") and not tab.is_visible("Copy")
}

test "the notice gives the same last admission after a reload" {
  tab = open_tab("/")
  wait(1s)
  tab.click(
    each(
      "Shut the door in time for all 20 sample days",
      "Day 5: last admission 15:55, longest wait 90 min",
    )
  )
  tab.reload()
  expect tab.texts(css(".stamp")) == ["Walk-ins are admitted until 15:55"]
}

test "whatever is open on the page, the notice is all that's printed" {
  set_time_limit(120s)
  tab = open_with(small_morning())
  tab.set_printing(true)
  notice_alone = tab.screen()
  tab.set_printing(false)
  for target in each<List<Text>>(
    ["Add a block"],
    ["More"],
    ["More", "How the day is played"],
    ["Copy"],
    ["Show the list"],
  ) {
    tab.click(target)
  }

  tab.set_printing(true)
  expect tab.screen() == notice_alone
}
