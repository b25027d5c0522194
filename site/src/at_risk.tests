// The second warning under To publish, for times that only fail once every slot is booked.
import test_tabs { css, open_tab }
import ./clock { time_text }
import ./demand { Demand }
import ./forecast { Setup, forecast }
import ./helpers { block, busy_morning, morning, steady, warn_slowly }
import ./pages {
  as_booked, choose_time, figures, flip_switch, hold_and_drag, if_full, open_with, warnings_in,
}

with test_tabs

test "the example's spare slot is at risk with erratic visitors, which is neither printed nor copied" {
  tab = open_tab("/")
  expect warnings_in(tab).is_empty()
  tab.type("Visitors are", "Erratic")
  expect warnings_in(tab) is [first, second]
    and first.starts_with(as_booked)
    and second == "{if_full}16:45 on 6 of 20 days."
  expect figures(tab) == ["16:15", "91 min", "195", "14"]

  tab.click("Copy")
  copied = tab.copied() else ""
  expect copied.contains("16:45") and not copied.contains("of 20 days")
  tab.set_printing(true)
  expect tab.is_visible(css(".sheet li", text: "16:45")) and warnings_in(tab).is_empty()
}

// The counter calls at 09:00 and 09:30, and has closed by the time that it's free again.
test "a time moves to the first warning once a sample day books it" {
  (early, late) = ("09:30 on 20 of 20 days", "09:45 on 20 of 20 days")
  (wanted, expected) = each<(Int, List<Text>)>(
    (0, ["{if_full}{early}, {late}."]),
    (2, ["{if_full}{early}, {late}."]),
    (3, ["{as_booked}{early}.", "{if_full}{late}."]),
    (4, ["{as_booked}{early}, {late}."]),
  )
  demand = Demand { ..steady(appointments: wanted), appointment_minutes: 30 }
  tab = open_with(Setup { plan: morning([block(0, :appointments, 900, 1000)]), demand })
  expect warnings_in(tab) == expected and figures(tab)[2] == "{min(wanted, 2)}"
}

// The counter calls at 09:00, 10:00 and 11:00, so every slot from 09:30 fails once they're all
// booked.
test "the second warning names five times, and leaves out those that the first only counts" {
  demand = Demand { ..steady(appointments: each(1, 11)), appointment_minutes: 60 }
  tab = open_with(Setup { plan: morning([block(0, :appointments, 900, 1200)]), demand })
  named =
    ["09:30", "09:45", "10:00", "10:15", "10:30"].map(it => "{it} on 20 of 20 days").join(", ")
  expect warnings_in(tab)
    == if demand.appointments_wanted == 1 {
      ["{if_full}{named}, and 5 more."]
    } else {
      ["{as_booked}{named}, and 4 more.", "{if_full}11:45 on 20 of 20 days."]
    }
}

fn sentence(opening: Str, times: [(Int, Int)]) -> List<Text> {
  if times.is_empty() { return [] }
  named =
    times[..min(times.size, 5)].map(((time, days)) => "{time_text(time)} on {days} of 20 days")
  more = if times.size > 5 { ", and {times.size - 5} more" } else { "" }
  ["{opening}{named.join(", ")}{more}."]
}

test "on any morning, the warnings have just the times that aren't kept, as booked or when full" {
  set_time_limit(120s)
  seed = u32(each(0..18))
  var setup = Setup {
    plan: busy_morning(seed).0,
    demand: Demand { ..steady(walk_ins: 9, collections: 4, appointments: seed), variety: :erratic },
  }

  setup.plan.draw(block(0, :appointments, 930, 1130, helps: :walk_ins))
  setup.demand.appointment_minutes = 12 + 6 * (seed % 4)
  tab = open_with(setup)
  if seed % 3 == 1 { flip_switch(tab) }
  if seed % 3 == 2 { choose_time(tab, "09:45") }
  door_shuts = helpers.at(figures(tab)[0].replace(":", "").to_int() else panic("it's a time"))

  first = warn_slowly(setup, door_shuts)
  setup.demand.appointments_wanted = forecast(setup, 1).slots.size
  second = warn_slowly(setup, door_shuts).filter(((time, _)) => not first.any(it => it.0 == time))
  expect warnings_in(tab) == sentence(as_booked, first) + sentence(if_full, second)
}

test "the warnings wait for a drag's drop, though the notice doesn't" {
  demand = Demand { ..steady(appointments: 4), appointment_minutes: 30 }
  tab = open_with(Setup { plan: morning([block(0, :appointments, 900, 1000)]), demand })
  at_first = warnings_in(tab)
  expect at_first == ["{as_booked}09:30 on 20 of 20 days, 09:45 on 20 of 20 days."]

  tab.click("Appointments")
  hold_and_drag(tab, 1, 1000, 1159)
  expect tab.count(css(".sheet li")) == 12 and figures(tab)[2] == "4"
  expect warnings_in(tab) == at_first

  tab.pointer_up()
  named = ["10:15", "10:30", "10:45", "11:00", "11:15"].map(time => "{time} on 20 of 20 days")
  expect warnings_in(tab) == ["{if_full}{named.join(", ")}, and 2 more."]
}
