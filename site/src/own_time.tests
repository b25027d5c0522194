// The supervisor chooses the last admission, and the page plays the day with it.
import test_tabs { BrowserTab, css, open_tab, role, wait }
import ./clock { time_text }
import ./forecast { Setup }
import ./helpers { at, block, morning, steady }
import ./pages {
  blocks, choose_time, door_time, figures, flip_switch, hold_and_drag, open_with, search_list,
  set_second,
}

with test_tabs

fn open_example_at(time: Str) -> BrowserTab {
  tab = open_tab("/")
  choose_time(tab, time)
  wait(1s)
  tab
}

// One counter just keeps up with a walk-in every ten minutes.
fn open_steady_morning() -> BrowserTab {
  open_with(Setup { plan: morning([block(0, :walk_ins, 900, 1200)]), demand: steady(walk_ins: 6) })
}

// The option that the choice shows.
fn choice(tab: BrowserTab) -> Text {
  tab.value("Last admission").to_int().map(time_text) else "Automatic"
}

fn caption(tab: BrowserTab) -> Text { tab.texts(css("#last-admission dd:last-child"))[0] }

test "the choice starts on Automatic, and offers every five minutes from opening to closing" {
  tab = open_tab("/")
  expect choice(tab) == "Automatic"
  tab.type("Closes", "10:00")
  expect tab.count(css(".own-time option")) == 14
  for time in ["09:00", "09:05", "09:55", "10:00", "Automatic"] {
    choose_time(tab, time)
    expect choice(tab) == time
  }
}

test "choices that were saved before there was an own time open on Automatic" {
  (is_cautious, time) = each((false, "16:30"), (true, "15:55"))
  tab = open_tab("/")
  tab.store(:local, "choices", "\{\"sample\":1,\"is_cautious\":{is_cautious}}")
  tab.reload()
  expect choice(tab) == "Automatic" and tab.is_checked(role(:switch)) == is_cautious
  expect figures(tab)[..2] == [time, "74 min"]
}

test "the example is played with 15:30, even after a reload, until it's back on Automatic" {
  tab = open_tab("/")
  times = tab.texts(css(".sheet li"))
  choose_time(tab, "15:30")
  if each(false, true) { tab.reload() }
  expect door_time(tab) == "15:30"
  expect choice(tab) == "15:30" and caption(tab) == "Your own time"
  expect figures(tab) == ["15:30", "87 min", "187", "22"]
  expect tab.is_visible("24 min on average") and tab.is_visible("22 at the door")
  expect tab.texts(css(".sheet li")) == times and tab.has_text(css(".supply"), "37 slots")
  expect tab.is_disabled("Undo") and tab.count(css(".summary .badge")) == 0

  choose_time(tab, "Automatic")
  expect door_time(tab) == "16:15"
  expect figures(tab) == ["16:15", "87 min", "195", "14"]
  expect caption(tab) == "Clears their line on sample day 3"
}

test "her time is printed and copied, but the choice isn't" {
  tab = open_example_at("15:30")
  tab.click("Copy")
  expect (tab.copied() else "").lines().size == 4 and tab.is_visible("Last admission")
  tab.set_printing(true)
  expect tab.is_visible("Walk-ins are admitted until 15:30")
  expect not tab.is_visible("Last admission") and not tab.is_visible(css(".own-time"))
}

test "the board, the charts, the hall and the list all follow her time" {
  tab = open_example_at("15:30")
  tab.type("Time of day", "{at(1645)}")
  search_list(tab, "at the door")
  expect tab.count(css("tbody tr")) == 22
  expect tab.count(css(".played i:not([data-duty=rest])")) == 187
  expect not tab.name_of(css("#waits-16")).contains("Walk-ins")
  expect tab.has_text(css("#line-walk_ins"), "Walk-ins: 0 waiting")
}

test "her time stays when she picks another day, or changes a number or the hours" {
  tab = open_example_at("15:30")
  tab.click("Day 1: last admission 16:30, longest wait 74 min")
  expect figures(tab) == ["15:30", "74 min", "185", "24"]
  tab.type("One every", "20 min")
  tab.type("Opens", "08:00")
  expect figures(tab)[0] == "15:30" and caption(tab) == "Your own time" and choice(tab) == "15:30"
}

test "each sample day is judged by her time, and keeps its own figures" {
  tab = open_example_at("16:00")
  expect figures(tab) == ["16:00", "87 min", "193", "16"]
  expect tab.texts(css(".verdict")) == [
    "Shutting the door at 16:00 clears the line on 19 of 20 sample days. 15:55 would on all of them.",
  ]
  expect tab.texts(css(".overrun b")) == ["15:55"]
  expect tab.texts(css(".days [aria-pressed=true] b")) == ["16:15"]
}

test "the earlier plan is played with her time too, and undo leaves it alone" {
  tab = open_example_at("16:00")
  (lane, queue) = (blocks(tab, 5), tab.attribute(css(".queue path[data-duty=appointments]"), "d"))
  set_second(tab, "Counter 5, Collections, 13:15–17:00", "Walk-ins")
  expect figures(tab) == ["16:00", "81 min", "193", "16"]
  expect tab.texts(css(".summary .badge")) == ["−6 min"]
  expect tab.attribute(css(".queue .earlier"), "d") == queue

  tab.click("Undo")
  expect blocks(tab, 5) == lane and choice(tab) == "16:00"
  expect figures(tab) == ["16:00", "87 min", "193", "16"]
}

test "choosing a time turns the switch off, and turning it on goes back to Automatic" {
  tab = open_tab("/")
  flip_switch(tab)
  choose_time(tab, "15:30")
  expect not tab.is_checked(role(:switch)) and figures(tab) is ["15:30", _, "187", _]
  flip_switch(tab)
  expect choice(tab) == "Automatic" and figures(tab) is ["15:55", _, "191", _]
  flip_switch(tab)
  expect choice(tab) == "Automatic" and figures(tab)[0] == "16:15"
}

test "a walk-in who comes at her time is the first to be turned away" {
  tab = open_steady_morning()
  choose_time(tab, "11:00")
  expect figures(tab) == ["11:00", "0 min", "12", "6"]
  search_list(tab, "at the door")
  expect tab.texts(css("tbody td:first-child"))
    == ["11:00", "11:10", "11:20", "11:30", "11:40", "11:50"]

  choose_time(tab, "11:05")
  expect figures(tab) == ["11:05", "0 min", "13", "5"]
}

test "a time that's outside the hours is ignored, until they include it again" {
  (time, served, field, hour, automatic) =
    each(("09:30", "3", "Opens", "10:00", "12:00"), ("11:05", "13", "Closes", "11:00", "11:00"))
  tab = open_steady_morning()
  choose_time(tab, time)
  expect figures(tab)[2] == served
  tab.type(field, hour)
  expect choice(tab) == "Automatic" and caption(tab) == "Clears their line on sample day 3"
  expect figures(tab) == [automatic, "0 min", "12", "0"]

  tab.click("Undo")
  expect choice(tab) == time and figures(tab)[0] == time and figures(tab)[2] == served
}

test "two tabs share her time, and the later of the choice and the switch wins" {
  (tab, other) = (open_tab("/"), open_tab("/"))
  choose_time(tab, "15:30")
  wait(1s)
  expect choice(other) == "15:30" and figures(other) == ["15:30", "87 min", "187", "22"]
  flip_switch(other)
  wait(1s)
  expect choice(tab) == "Automatic" and figures(tab)[0] == "15:55"
}

test "a tab that hasn't heard of her time doesn't lose it by picking a day" {
  tab = open_tab("/")
  wait(1s)
  tab.store(:local, "choices", `{"own_time":930}`, is_heard: false)
  tab.click(css(".days button:first-child"))
  expect choice(tab) == "15:30" and figures(tab) == ["15:30", "74 min", "185", "24"]
}

test "a time that would leave walk-ins unserved gives way to the day's own, and the page says so" {
  tab = open_example_at("16:15")
  expect caption(tab) == "Your own time" and tab.count(css(".too-late")) == 0

  choose_time(tab, "16:30")
  expect door_time(tab) == "16:15"
  expect figures(tab) == ["16:15", "87 min", "195", "14"] and tab.is_visible("14 at the door")
  expect choice(tab) == "16:30" and caption(tab) == "Your 16:30 is too late on day 3"
  expect tab.texts(css(".too-late")) == [
    "16:30 is too late for this plan on sample day 3. The door shuts at 16:15 instead, so that every walk-in who's let in is served.",
  ]
  expect tab.has_text(css(".verdict"), "Shutting the door at 16:15 clears the line on 10 of 20")
  expect tab.count(css(".overrun")) == 10

  expect not (tab.copied() else "").contains("too late")
  tab.set_printing(true)
  expect tab.is_visible("Walk-ins are admitted until 16:15")
  expect not tab.screen().contains("too late")
}

test "a time that was too late is used once the plan or the day allows it" {
  tab = open_example_at("16:30")
  if each(false, true) {
    tab.click("Day 1: last admission 16:30, longest wait 74 min")
  } else {
    set_second(tab, "Counter 5, Collections, 13:15–17:00", "Walk-ins")
    expect tab.texts(css("#last-admission .badge")) == ["+15 min"]
  }

  expect door_time(tab) == "16:30"
  expect caption(tab) == "Your own time" and tab.count(css(".too-late")) == 0
}

test "a drag that makes her time too late lets in nobody who wouldn't be served" {
  tab = open_steady_morning()
  choose_time(tab, "11:00")
  tab.click("Erase")
  hold_and_drag(tab, 1, 1001, 1159)
  if each(false, true) { tab.pointer_up() }
  expect figures(tab) == ["10:00", "0 min", "6", "12"] and tab.is_visible("12 at the door")
  expect choice(tab) == "11:00" and caption(tab) == "Your 11:00 is too late on day 3"
}

test "her time doesn't keep the door open once no counter takes walk-ins, even if none comes" {
  tab = open_with(Setup { plan: morning([block(0, :walk_ins, 900, 1000)]), demand: steady() })
  choose_time(tab, "11:00")
  expect door_time(tab) == "10:00"
  expect caption(tab) == "Your 11:00 is too late on day 3"
  wait(1s)
  expect tab.is_visible("Shutting the door at 10:00 clears the line on all 20 sample days.")
}

test "a time that's outside the hours doesn't come back once the switch has been on" {
  tab = open_example_at("15:30")
  tab.type("Closes", "15:00")
  expect choice(tab) == "Automatic" and figures(tab) == ["13:30", "87 min", "143", "28"]
  flip_switch(tab)
  flip_switch(tab)
  tab.type("Closes", "17:00")
  expect choice(tab) == "Automatic" and figures(tab) == ["16:15", "87 min", "195", "14"]
}
