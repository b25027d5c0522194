import test_tabs { BrowserTab, css, open_tab, role, wait }
import ./clock { step }
import ./day { play }
import ./demand { Demand }
import ./forecast { Setup }
import ./helpers { at, block, morning, steady }
import ./pages {
  choice, choose_time, door_time, figures, flip_switch, hold_and_drag, open_example_at, open_with,
  search_list, set_second, warnings_in,
}

test "her own time counts from opening to closing, with the switch off" {
  hours = Hours { opens: 9, closes: 12 }
  expect [855, 900, 1200, 1205].map(time => door_for(hours, false, at(time)))
    == [:automatic, :chosen(at(900)), :chosen(at(1200)), :automatic]
  expect door_for(hours, false, none) == :automatic
  expect door_for(hours, true, at(1000)) == :cautious
}

test "the door shuts at the latest time up to hers that serves all who are let in" (
  seed: u32,
  sample: SampleDay,
) {
  set_time_limit(120s)
  demand = Demand { ..steady(walk_ins: 9, collections: 4, appointments: 6), variety: :erratic }
  setup = Setup { plan: helpers.busy_morning(seed).0, demand }
  automatic = forecast(setup, sample)
  visitors = automatic.visits.map(visit => visit.visitor)
  var latest = at(900)
  for time in at(900)..=at(1200) by step {
    is_cleared = admission.serves_all_admitted(play(setup.plan, visitors, time))
    if is_cleared and time <= admission.walk_ins_end(setup.plan) { latest = time }

    day = forecast(setup, sample, door_limit: door_limit(setup, :chosen(time)))
    expect day.last_admission == latest and day.slots == automatic.slots
    expect day.visits == play(setup.plan, visitors, latest).visits
  }
}

// One counter just keeps up with a walk-in every ten minutes.
fn open_steady_morning() -> BrowserTab {
  open_with(Setup { plan: morning([block(0, :walk_ins, 900, 1200)]), demand: steady(walk_ins: 6) })
}

fn caption(tab: BrowserTab) -> Text { tab.texts(css("#last-admission dd:last-child"))[0] }

test "with the switch on, the picked day is played with the notice's time" with test_tabs {
  tab = open_tab("/")
  wait(1s)
  flip_switch(tab)
  expect door_time(tab) == "15:55"
  expect figures(tab) == ["15:55", "87 min", "191", "18"]
  expect tab.is_visible("25 min on average") and tab.is_visible("18 at the door")
  expect tab.is_visible("Shutting the door at 15:55 clears the line on all 20 sample days.")
  expect tab.count(css(".overrun")) == 0 and warnings_in(tab).is_empty()

  flip_switch(tab)
  expect door_time(tab) == "16:15"
  expect figures(tab) == ["16:15", "87 min", "195", "14"] and tab.is_visible("26 min on average")
  expect tab.count(css(".overrun")) == 10 and warnings_in(tab).is_empty()
}

test "the board, the charts, the hall and the list all follow the switch" with test_tabs {
  tab = open_tab("/")
  flip_switch(tab)
  tab.type("Time of day", "{16 * 60 + 45}")
  search_list(tab, "at the door")
  expect tab.count(css("tbody tr")) == 18
  expect tab.count(css(".played i:not([data-duty=rest])")) == 191
  expect not tab.name_of(css("#waits-16")).contains("Walk-ins")
  expect tab.has_text(css("#line-walk_ins"), "Walk-ins: 0 waiting")

  flip_switch(tab)
  expect tab.count(css("tbody tr")) == 14
  expect tab.count(css(".played i:not([data-duty=rest])")) == 195
  expect tab.name_of(css("#waits-16")).contains("Walk-ins 44 min")
  expect not tab.has_text(css("#line-walk_ins"), "Walk-ins: 0 waiting")
}

test "with the switch on, a drag redraws the queue, and the drop settles the time" with test_tabs {
  plan = morning([block(0, :walk_ins, 900, 1200)])
  tab = open_with(Setup { plan, demand: Demand { ..steady(walk_ins: 8), variety: :erratic } })
  flip_switch(tab)
  (door, queue) = (figures(tab)[0], tab.texts(css(".peak")))
  hold_and_drag(tab, 2, 901, 1159)
  expect tab.texts(css(".peak")) != queue and figures(tab)[0] == door
  expect tab.count(css("#last-admission .badge")) == 0

  tab.pointer_up()
  wait(1s)
  safest = tab.texts(css(".days b")).min() else panic("there are twenty days")
  expect safest > door and door_time(tab) == safest
}

test "a drag that takes work away lets in nobody who wouldn't be served" with test_tabs {
  tab = open_steady_morning()
  flip_switch(tab)
  tab.click("Erase")
  hold_and_drag(tab, 1, 1001, 1159)
  expect figures(tab) == ["10:00", "0 min", "6", "12"] and tab.is_visible("12 at the door")
}

test "the example is played with 15:30, even after a reload, until it's back on Automatic"
    with test_tabs {
  tab = open_tab("/")
  times = tab.texts(css(".sheet li"))
  choose_time(tab, "15:30")
  if each(false, true) { tab.reload() }
  expect door_time(tab) == "15:30"
  expect choice(tab) == "15:30" and caption(tab) == "Your own time"
  expect figures(tab) == ["15:30", "87 min", "187", "22"]
  expect tab.is_visible("24 min on average") and tab.is_visible("22 at the door")
  expect tab.texts(css(".sheet li")) == times and tab.has_text(css(".supply"), "37 slots")
  expect tab.is_disabled("Undo") and tab.count(css(".summary .badge")) == 0

  choose_time(tab, "Automatic")
  expect door_time(tab) == "16:15"
  expect figures(tab) == ["16:15", "87 min", "195", "14"]
  expect caption(tab) == "Clears their line on sample day 3"
}

test "the board, the charts, the hall and the list all follow her time" with test_tabs {
  tab = open_example_at("15:30")
  tab.type("Time of day", "{at(1645)}")
  search_list(tab, "at the door")
  expect tab.count(css("tbody tr")) == 22
  expect tab.count(css(".played i:not([data-duty=rest])")) == 187
  expect not tab.name_of(css("#waits-16")).contains("Walk-ins")
  expect tab.has_text(css("#line-walk_ins"), "Walk-ins: 0 waiting")
}

test "her time stays when she picks another day, or changes a number or the hours" with test_tabs {
  tab = open_example_at("15:30")
  tab.click("Day 1: last admission 16:30, longest wait 74 min")
  expect figures(tab) == ["15:30", "74 min", "185", "24"]
  tab.type("One every", "20 min")
  tab.type("Opens", "08:00")
  expect figures(tab)[0] == "15:30" and caption(tab) == "Your own time" and choice(tab) == "15:30"
}

test "choosing a time turns the switch off, and turning it on goes back to Automatic"
    with test_tabs {
  tab = open_tab("/")
  flip_switch(tab)
  choose_time(tab, "15:30")
  expect not tab.is_checked(role(:switch)) and figures(tab) is ["15:30", _, "187", _]
  flip_switch(tab)
  expect choice(tab) == "Automatic" and figures(tab) is ["15:55", _, "191", _]
  flip_switch(tab)
  expect choice(tab) == "Automatic" and figures(tab)[0] == "16:15"
}

test "a walk-in who comes at her time is the first to be turned away" with test_tabs {
  tab = open_steady_morning()
  choose_time(tab, "11:00")
  expect figures(tab) == ["11:00", "0 min", "12", "6"]
  search_list(tab, "at the door")
  expect tab.texts(css("tbody td:first-child"))
    == ["11:00", "11:10", "11:20", "11:30", "11:40", "11:50"]

  choose_time(tab, "11:05")
  expect figures(tab) == ["11:05", "0 min", "13", "5"]
}

test "a time that's outside the hours is ignored, until they include it again" with test_tabs {
  (time, served, field, hour, automatic) =
    each(("09:30", "3", "Opens", "10:00", "12:00"), ("11:05", "13", "Closes", "11:00", "11:00"))
  tab = open_steady_morning()
  choose_time(tab, time)
  expect figures(tab)[2] == served
  tab.type(field, hour)
  expect choice(tab) == "Automatic" and caption(tab) == "Clears their line on sample day 3"
  expect figures(tab) == [automatic, "0 min", "12", "0"]

  tab.click("Undo")
  expect choice(tab) == time and figures(tab)[0] == time and figures(tab)[2] == served
}

test "a time that would leave walk-ins unserved gives way to the day's own, and the page says so"
    with test_tabs {
  tab = open_example_at("16:15")
  expect caption(tab) == "Your own time" and tab.count(css(".too-late")) == 0

  choose_time(tab, "16:30")
  expect door_time(tab) == "16:15"
  expect figures(tab) == ["16:15", "87 min", "195", "14"] and tab.is_visible("14 at the door")
  expect choice(tab) == "16:30" and caption(tab) == "Your 16:30 is too late on day 3"
  expect tab.texts(css(".too-late")) == [
    "16:30 is too late for this plan on sample day 3. The door shuts at 16:15 instead, so that every walk-in who's let in is served.",
  ]
  expect tab.has_text(css(".verdict"), "Shutting the door at 16:15 clears the line on 10 of 20")
  expect tab.count(css(".overrun")) == 10

  expect not (tab.copied() else "").contains("too late")
  tab.set_printing(true)
  expect tab.is_visible("Walk-ins are admitted until 16:15")
  expect not tab.screen().contains("too late")
}

test "a time that was too late is used once the plan or the day allows it" with test_tabs {
  tab = open_example_at("16:30")
  if each(false, true) {
    tab.click("Day 1: last admission 16:30, longest wait 74 min")
  } else {
    set_second(tab, "Counter 5, Collections, 13:15–17:00", "Walk-ins")
    expect tab.texts(css("#last-admission .badge")) == ["+15 min"]
  }

  expect door_time(tab) == "16:30"
  expect caption(tab) == "Your own time" and tab.count(css(".too-late")) == 0
}

test "a drag that makes her time too late lets in nobody who wouldn't be served" with test_tabs {
  tab = open_steady_morning()
  choose_time(tab, "11:00")
  tab.click("Erase")
  hold_and_drag(tab, 1, 1001, 1159)
  if each(false, true) { tab.pointer_up() }
  expect figures(tab) == ["10:00", "0 min", "6", "12"] and tab.is_visible("12 at the door")
  expect choice(tab) == "11:00" and caption(tab) == "Your 11:00 is too late on day 3"
}

test "her time doesn't keep the door open once no counter takes walk-ins, even if none comes"
    with test_tabs {
  tab = open_with(Setup { plan: morning([block(0, :walk_ins, 900, 1000)]), demand: steady() })
  choose_time(tab, "11:00")
  expect door_time(tab) == "10:00"
  expect caption(tab) == "Your 11:00 is too late on day 3"
  wait(1s)
  expect tab.is_visible("Shutting the door at 10:00 clears the line on all 20 sample days.")
}

test "a time that's outside the hours doesn't come back once the switch has been on"
    with test_tabs {
  tab = open_example_at("15:30")
  tab.type("Closes", "15:00")
  expect choice(tab) == "Automatic" and figures(tab) == ["13:30", "87 min", "143", "28"]
  flip_switch(tab)
  flip_switch(tab)
  tab.type("Closes", "17:00")
  expect choice(tab) == "Automatic" and figures(tab) == ["16:15", "87 min", "195", "14"]
}
