import test_tabs { css }
import ./pages { drag, open_with, small_morning }

with test_tabs

test "the notice lists each time once, with its places, and copies as it reads" {
  tab = open_with(small_morning())
  expect tab.texts(css(".sheet li")) == ["09:00", "09:15", "09:30", "09:45"]
  expect tab.is_visible("4 slots for 5 wanted, so 1 person gets none.")

  tab.click("Appointments")
  drag(tab, 4, 945, 1030)
  expect tab.texts(css(".sheet li")) == ["09:00", "09:15", "09:30", "09:45 ×2", "10:00", "10:15"]
  expect tab.is_visible("7 slots for 5 wanted, with 2 to spare.")
  expect tab.texts(css(".stamp")) == ["Walk-ins are admitted until 11:10"]

  tab.click("Copy")
  expect tab.copied() == """
    Passport desk
    Open 09:00–12:00
    Walk-ins are admitted until 11:10
    Appointment times: 09:00, 09:15, 09:30, 09:45 (2 places), 10:00, 10:15

    """
}

test "with nothing drawn, the notice promises nothing" {
  tab = open_with(small_morning())
  tab.click("More")
  tab.click("Clear the counters")
  expect tab.is_visible("No walk-ins are admitted") and tab.is_visible("There are no appointments.")
}
