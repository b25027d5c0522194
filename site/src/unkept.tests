import test_tabs { BrowserTab, css, open_tab, wait }
import ./clock { Hours, time_text }
import ./demand { Demand }
import ./forecast { Setup, forecast }
import ./helpers { at, block, busy_morning, morning, one_walk_in, steady }
import ./pages {
  add_block, as_booked, choose_time, enter, figures, flip_switch, hold_and_drag, if_full, listed,
  open_with, search_list, set_second, small_morning, warnings_in,
}
import ./plan { Block, Plan }

test "a day counts once for a time that isn't kept for two people" {
  // Both counters call at 09:00 and 09:30, and have closed when they're free again.
  plan = morning([block(0, :appointments, 900, 1000), block(1, :appointments, 900, 1000)])
  demand = Demand { ..steady(appointments: 8), appointment_minutes: 30 }
  expect warnings(Setup { plan, demand }, at(900)).as_booked
    == [UnkeptTime { time: at(930), days: 20 }, UnkeptTime { time: at(945), days: 20 }]
}

test "walk-ins and collections who are never called aren't bookings" {
  setup = Setup { plan: morning([]), demand: steady(walk_ins: 4, collections: 4, appointments: 4) }
  expect warnings(setup, at(1200)) == Warnings { as_booked: [], if_full: [] }
}

// Each counter falls a minute behind with every slot, so the 62nd, at 11:05, waits 61 minutes.
test "every slot is booked even if there are more than the 500 that can be wanted" {
  plan = Plan(
    Hours { opens: 6, closes: 21 },
    List.filled_by(5, it => block(it, :appointments, 600, 2100)),
  )
  demand = Demand { ..steady(appointments: 500), appointment_minutes: 6, slot_length: 5 }
  found = warnings(Setup { plan, demand }, at(600))
  expect found.as_booked.is_empty()
  expect found.if_full == List.filled_by(119, i => UnkeptTime { time: at(1105) + 5 * i, days: 20 })
}

// A plain model of a warning. It gives each time that isn't kept, and on how many days.
fn warn_slowly(setup: Setup, door_shuts: Int) -> List<(Int, Int)> {
  var days_by_time = Map<Int, Set<Int>>()
  for sample in 1..=20 {
    visitors = forecast(setup, sample).visits.map(visit => visit.visitor)
    for visit in play(setup.plan, visitors, door_shuts).visits {
      is_late = visit.outcome is :served(service) and service.from - visit.visitor.arrives > 60
      if visit.visitor.line == :appointments and (is_late or visit.outcome == :sent_home) {
        days_by_time.get_or_insert(visit.visitor.arrives, Set<Int>()).add(sample)
      }
    }
  }

  days_by_time.map((time, days) => (time, days.size)).sorted()
}

test "the times are those found by going through each day's visits" (seed: u32, sample: SampleDay) {
  set_time_limit(120s)
  demand = Demand { ..steady(walk_ins: 9, collections: 4, appointments: 20), variety: :erratic }
  setup = Setup { plan: busy_morning(seed).0, demand }
  door_shuts = forecast(setup, sample).last_admission
  found = warnings(setup, door_shuts)
  expect found.as_booked.map(it => (it.time, it.days)) == warn_slowly(setup, door_shuts)

  // Whatever is wanted, every time that a full day wouldn't keep is in just one of the two.
  var full = copy setup
  full.demand.appointments_wanted = forecast(setup, 1).slots.size
  at_risk = warn_slowly(full, door_shuts)
    .filter(((time, _)) => { not found.as_booked.any(it => it.time == time) })
  expect found.if_full.map(it => (it.time, it.days)) == at_risk
}

const unkept_0945 = "{as_booked}09:45 on 20 of 20 days."

test "there's a warning when someone with a published time would never be called" with test_tabs {
  var setup = small_morning()
  expect warnings_in(open_with(setup)).is_empty()

  // Counter 2 calls at 09:00, 09:20 and 09:40, and has closed by the time that it's free again.
  setup.demand.appointment_minutes = 20
  expect warnings_in(open_with(setup)) == [unkept_0945]
}

const erratic_times = "11:15 on 1 of 20 days, 12:15 on 1 of 20 days, 12:30 on 1 of 20 days, 12:45 on 2 of 20 days, 16:30 on 2 of 20 days."

test "a time that fails on other days is warned of, and still published" with test_tabs {
  tab = open_tab("/")
  tab.type("Visitors are", "Erratic")
  expect warnings_in(tab)[0] == as_booked + erratic_times
  wait(1s)
  tab.click(css(".days button:nth-child(10)"))
  expect warnings_in(tab)[0] == as_booked + erratic_times
  expect tab.is_visible(css(".sheet li", text: "16:30"))

  tab.click("Copy")
  copied = tab.copied() else ""
  expect copied.contains("16:30") and not copied.contains("never called")
  tab.set_printing(true)
  expect tab.is_visible(css(".sheet li", text: "16:30")) and warnings_in(tab).is_empty()
}

test "the warning counts days, and not people" with test_tabs {
  tab = open_tab("/")
  add_block(tab, 2, "Appointments", "09:00", "12:00")
  add_block(tab, 1, "Walk-ins", "12:00", "13:00")
  add_block(tab, 1, "Walk-ins", "13:45", "17:00")
  tab.type("Wanted each day", "24")
  enter(tab, "An appointment", "15")
  expect warnings_in(tab) == ["{as_booked}11:45 on 8 of 20 days."]
}

test "the warning names five times, earliest first, and counts the rest" with test_tabs {
  // The counter calls at 09:00 and 10:00, so no booking from 09:30 is kept.
  (until, ending) = each((1045, "."), (1100, ", and 1 more."))
  plan = morning([block(0, :appointments, 900, until)])
  tab = open_with(Setup {
    plan,
    demand: Demand { ..steady(appointments: 12), appointment_minutes: 60 },
  })

  named = ["09:30", "09:45", "10:00", "10:15", "10:30"].map(time => "{time} on 20 of 20 days")
  expect warnings_in(tab) == ["{as_booked}{named.join(", ")}{ending}"]
}

test "drawing a suggestion that strands someone brings a warning" with test_tabs {
  tab = open_with(pages.crowded_morning())
  tab.click("Suggest")
  wait(1s)

  // The counter has time for nine bookings, so only a fuller day would strand anyone.
  at_risk = ["11:15", "11:30", "11:45"].map(time => "{time} on 20 of 20 days")
  expect warnings_in(tab) == ["{if_full}{at_risk.join(", ")}."]
  tab.click("Draw it")
  expect warnings_in(tab) == ["{as_booked}11:45 on 20 of 20 days."]
}

test "a block that strands someone on just one of the example's days brings a warning"
    with test_tabs {
  tab = open_tab("/")
  add_block(tab, 1, "Walk-ins", "14:00", "16:00")

  // On one day the lunch break runs past 14:00, so whoever booked 13:45 waits until 16:00.
  expect warnings_in(tab) == ["{as_booked}13:45 on 1 of 20 days, 16:45 on 1 of 20 days."]
}

test "every day is played with the notice's last admission, with the switch on or off"
    with test_tabs {
  var demand = Demand {
    ..steady(walk_ins: 4, appointments: 1),
    slot_length: 10,
    variety: :ordinary,
  }

  demand.walk_ins.minutes = 25
  plan = morning([block(0, :walk_ins, 900, 1145), block(0, :appointments, 1145, 1155)])
  tab = open_with(Setup { plan, demand })
  expect tab.texts(css(".stamp")) == ["Walk-ins are admitted until 10:30"]
  expect warnings_in(tab) == ["{as_booked}11:45 on 8 of 20 days."]
  flip_switch(tab)
  expect tab.texts(css(".stamp")) == ["Walk-ins are admitted until 10:10"]
  expect warnings_in(tab) == ["{as_booked}11:45 on 1 of 20 days."]
}

// The last admission is only a promise to walk-ins. A door at 10:30 would let the booking be kept.
test "the door isn't shut early for a booking that a walk-in crowds out, but there's a warning"
    with test_tabs {
  var demand = steady(walk_ins: 4, appointments: 1)
  demand.walk_ins.minutes = 25
  demand.slot_length = 10
  plan = morning([block(0, :walk_ins, 900, 1145), block(0, :appointments, 1145, 1155)])
  tab = open_with(Setup { plan, demand })
  expect tab.texts(css(".stamp, .sheet li")) == ["Walk-ins are admitted until 10:45", "11:45"]
  expect warnings_in(tab) == ["{as_booked}11:45 on 20 of 20 days."]
}

// A walk-in has counter 1 from 09:10 to 09:40, so whoever booked 09:45 waits for its next block.
fn open_with_next_block(next: Block, wanted: Int) -> BrowserTab {
  open_with(one_walk_in(30, next: next, wanted: wanted, closes: 17))
}

test "a booking that's called hours late brings a warning, and still counts as served"
    with test_tabs {
  tab = open_with_next_block(block(0, :appointments, 1400, 1700), 16)
  expect figures(tab) is [_, "255 min", "17", "0"]
  expect warnings_in(tab) == [unkept_0945]
}

test "a time is kept if whoever booked it waits just an hour" with test_tabs {
  (from, to, longest, warned) = each<(Int, Int, Text, List<Text>)>(
    (1045, 1100, "60 min", []),
    (1050, 1105, "65 min", [unkept_0945]),
  )
  tab = open_with_next_block(block(0, :appointments, from, to), 5)
  expect figures(tab)[1] == longest and warnings_in(tab) == warned
}

test "shutting the door at opening time can save a booking, and the warning follows"
    with test_tabs {
  tab = open_with(one_walk_in(30, next: block(0, :rest, 1000, 1030)))
  expect warnings_in(tab) == [unkept_0945]

  choose_time(tab, "09:00")
  expect tab.texts(css(".stamp")) == ["No walk-ins are admitted"] and warnings_in(tab).is_empty()
  expect figures(tab) == ["09:00", "0 min", "4", "1"] and tab.is_visible("1 at the door")
  expect tab.is_visible("Your own time")
}

test "help that crowds out a booking brings a warning, and doesn't shut the door early"
    with test_tabs {
  tab = open_with(one_walk_in(30, next: block(0, :rest, 1000, 1030)))
  expect figures(tab)[0] == "10:00" and warnings_in(tab) == [unkept_0945]
  tab.press_in("Counter 1, Break, 10:00–10:30", "enter")
  expect tab.is_visible("On the sample day, this break runs 10:00–10:30.")
}

test "helping appointments keeps the bookings and adds no slots, until it's undone" with test_tabs {
  plan = morning([block(0, :appointments, 900, 1000), block(1, :collections, 900, 1200)])
  demand = Demand { ..steady(appointments: 4), appointment_minutes: 25 }
  tab = open_with(Setup { plan, demand })
  expect warnings_in(tab) == [unkept_0945]

  set_second(tab, "Counter 2, Collections, 09:00–12:00", "Appointments")
  search_list(tab, "helping")
  expect listed(tab, :counter) == ["2", "2"] and listed(tab, :waited) == ["0", "0"]
  expect listed(tab, :called) == ["09:15", "09:45"]
  expect warnings_in(tab).is_empty() and tab.is_visible("4 slots for 4 wanted.")

  tab.click("Undo")
  expect warnings_in(tab) == [unkept_0945]
}

test "the example's spare slot is at risk with erratic visitors, which is neither printed nor copied"
    with test_tabs {
  tab = open_tab("/")
  expect warnings_in(tab).is_empty()
  tab.type("Visitors are", "Erratic")
  expect warnings_in(tab) is [first, second]
    and first.starts_with(as_booked)
    and second == "{if_full}16:45 on 6 of 20 days."
  expect figures(tab) == ["16:15", "91 min", "195", "14"]

  tab.click("Copy")
  copied = tab.copied() else ""
  expect copied.contains("16:45") and not copied.contains("of 20 days")
  tab.set_printing(true)
  expect tab.is_visible(css(".sheet li", text: "16:45")) and warnings_in(tab).is_empty()
}

// The counter calls at 09:00 and 09:30, and has closed by the time that it's free again.
test "a time moves to the first warning once a sample day books it" with test_tabs {
  (early, late) = ("09:30 on 20 of 20 days", "09:45 on 20 of 20 days")
  (wanted, expected) = each<(Int, List<Text>)>(
    (0, ["{if_full}{early}, {late}."]),
    (2, ["{if_full}{early}, {late}."]),
    (3, ["{as_booked}{early}.", "{if_full}{late}."]),
    (4, ["{as_booked}{early}, {late}."]),
  )
  demand = Demand { ..steady(appointments: wanted), appointment_minutes: 30 }
  tab = open_with(Setup { plan: morning([block(0, :appointments, 900, 1000)]), demand })
  expect warnings_in(tab) == expected and figures(tab)[2] == "{min(wanted, 2)}"
}

// The counter calls at 09:00, 10:00 and 11:00, so every slot from 09:30 fails once they're all
// booked.
test "the second warning names five times, and leaves out those that the first only counts"
    with test_tabs {
  demand = Demand { ..steady(appointments: each(1, 11)), appointment_minutes: 60 }
  tab = open_with(Setup { plan: morning([block(0, :appointments, 900, 1200)]), demand })
  named =
    ["09:30", "09:45", "10:00", "10:15", "10:30"].map(it => "{it} on 20 of 20 days").join(", ")
  expect warnings_in(tab)
    == if demand.appointments_wanted == 1 {
      ["{if_full}{named}, and 5 more."]
    } else {
      ["{as_booked}{named}, and 4 more.", "{if_full}11:45 on 20 of 20 days."]
    }
}

test "the warnings wait for a drag's drop, though the notice doesn't" with test_tabs {
  demand = Demand { ..steady(appointments: 4), appointment_minutes: 30 }
  tab = open_with(Setup { plan: morning([block(0, :appointments, 900, 1000)]), demand })
  at_first = warnings_in(tab)
  expect at_first == ["{as_booked}09:30 on 20 of 20 days, 09:45 on 20 of 20 days."]

  tab.click("Appointments")
  hold_and_drag(tab, 1, 1000, 1159)
  expect tab.count(css(".sheet li")) == 12 and figures(tab)[2] == "4"
  expect warnings_in(tab) == at_first

  tab.pointer_up()
  named = ["10:15", "10:30", "10:45", "11:00", "11:15"].map(time => "{time} on 20 of 20 days")
  expect warnings_in(tab) == ["{if_full}{named.join(", ")}, and 2 more."]
}

fn sentence(opening: Str, times: [(Int, Int)]) -> List<Text> {
  if times.is_empty() { return [] }
  named =
    times[..min(times.size, 5)].map(((time, days)) => "{time_text(time)} on {days} of 20 days")
  more = if times.size > 5 { ", and {times.size - 5} more" } else { "" }
  ["{opening}{named.join(", ")}{more}."]
}

test "on any morning, the warnings have just the times that aren't kept, as booked or when full"
    with test_tabs {
  set_time_limit(120s)
  seed = u32(each(0..18))
  var setup = Setup {
    plan: busy_morning(seed).0,
    demand: Demand { ..steady(walk_ins: 9, collections: 4, appointments: seed), variety: :erratic },
  }

  setup.plan.draw(block(0, :appointments, 930, 1130, helps: :walk_ins))
  setup.demand.appointment_minutes = 12 + 6 * (seed % 4)
  tab = open_with(setup)
  if seed % 3 == 1 { flip_switch(tab) }
  if seed % 3 == 2 { choose_time(tab, "09:45") }
  door_shuts = at(figures(tab)[0].replace(":", "").to_int() else panic("it's a time"))

  first = warn_slowly(setup, door_shuts)
  setup.demand.appointments_wanted = forecast(setup, 1).slots.size
  second = warn_slowly(setup, door_shuts).filter(((time, _)) => not first.any(it => it.0 == time))
  expect warnings_in(tab) == sentence(as_booked, first) + sentence(if_full, second)
}
