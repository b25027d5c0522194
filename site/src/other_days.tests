import test_tabs { css, open_tab, wait }
import ./admission
import ./clock { time_text }
import ./day
import ./example
import ./forecast { forecast }
import ./helpers { erratic_shift }
import ./pages {
  choose_time, door_time, drag, enter, figures, flip_switch, open_example_at, open_with,
  small_morning,
}

with test_tabs

test "clockwork days are all alike, and follow the plan" {
  tab = open_with(small_morning())
  wait(1s)
  expect tab.is_visible("Shutting the door at 11:10 clears the line on all 20 sample days.")
  drag(tab, 4, 901, 1159)
  wait(1s)
  expect tab.texts(css(".days b")) == List.filled(20, "12:00")
  expect tab.texts(css(".days small")) == List.filled(20, "60 min")
}

// Counts the example's sample days on which no walk-in is left, by playing each with this door.
fn days_cleared(door_shuts: Int) -> Int {
  setup = example.setup()
  var cleared = 0
  for sample in 1..=sample_days {
    visitors = forecast(setup, sample).visits.map(visit => visit.visitor)
    if admission.serves_all_admitted(day.play(setup.plan, visitors, door_shuts)) { cleared += 1 }
  }

  cleared
}

test "the verdict is borne out by playing each day with that door" {
  tab = open_tab("/")
  wait(1s)
  good_days = days_cleared(16 * 60 + 15)
  var safest = 16 * 60 + 15
  while days_cleared(safest) < 20 { safest -= 5 }

  expect tab.texts(css(".verdict")) == [
    "Shutting the door at 16:15 clears the line on {good_days} of 20 sample days. {time_text(safest)} would on all of them.",
  ]
  expect tab.count(css(".overrun")) == 20 - good_days
}

test "the verdict and the notice heed the first sample day, and the last" {
  (opens, minutes, unlucky, safest) = each((17, 15, 1, "17:35"), (15, 10, 20, "15:40"))
  tab = open_with(erratic_shift(opens, minutes))
  wait(1s)
  expect tab.has_text(css(".verdict"), "{safest} would on all of them.")
  expect tab.count(css(".days button:nth-child({unlucky}).overrun")) == 1
  flip_switch(tab)
  expect tab.texts(css(".stamp")) == ["Walk-ins are admitted until {safest}"]
}

test "picking a day plays it through the plan" {
  tab = open_tab("/")
  wait(1s)
  tab.click("Day 5: last admission 15:55, longest wait 90 min")
  expect figures(tab) == ["15:55", "90 min", "188", "21"]
  expect tab.is_visible("Clears their line on sample day 5")
  expect tab.is_visible("Walk-ins are admitted until 15:55")
}

test "a change is compared with the same sample day" {
  tab = open_tab("/")
  enter(tab, "Wanted each day", "40")

  // There are 37 slots, so one more is served and three go without.
  expect tab.texts(css("#served .badge")) == ["+1"]
  expect tab.texts(css("#turned-away .badge")) == ["+3"]
}

test "the days are judged by the notice's time, whether or not hers is too late for the picked day" {
  tab = open_tab("/")
  wait(1s)
  tab.click("Day 5: last admission 15:55, longest wait 90 min")
  choose_time(tab, "16:00")
  expect figures(tab) == ["15:55", "90 min", "188", "21"]
  expect tab.is_visible("Your 16:00 is too late on day 5")
  expect tab.is_visible("Shutting the door at 15:55 clears the line on all 20 sample days.")

  tab.click("Day 3: last admission 16:15, longest wait 87 min")
  expect figures(tab) == ["16:00", "87 min", "193", "16"] and tab.is_visible("Your own time")
  expect tab.has_text(css(".verdict"), "Shutting the door at 16:00 clears the line on 19 of 20")
}

test "until the days have been played again, they're judged by their own plan's time" {
  tab = open_tab("/")
  wait(1s)
  tab.type("Closes", "16:00")
  expect figures(tab)[0] == "14:50"
  expect tab.has_text(css(".verdict"), "Shutting the door at 16:15 clears the line on 10 of 20")
  flip_switch(tab)
  expect tab.is_visible("Shutting the door at 15:55 clears the line on all 20 sample days.")
  flip_switch(tab)
  wait(1s)
  expect tab.has_text(css(".verdict"), "Shutting the door at 14:50")
}

test "each sample day is judged by her time, and keeps its own figures" {
  tab = open_example_at("16:00")
  expect figures(tab) == ["16:00", "87 min", "193", "16"]
  expect tab.texts(css(".verdict")) == [
    "Shutting the door at 16:00 clears the line on 19 of 20 sample days. 15:55 would on all of them.",
  ]
  expect tab.texts(css(".overrun b")) == ["15:55"]
  expect tab.texts(css(".days [aria-pressed=true] b")) == ["16:15"]
}

test "with the switch on, a day's button keeps its own time, and a reload changes nothing" {
  tab = open_tab("/")
  wait(1s)
  flip_switch(tab)
  tab.click("Day 1: last admission 16:30, longest wait 74 min")
  if each(false, true) { tab.reload() }
  wait(1s)
  expect door_time(tab) == "15:55"
  expect figures(tab) == ["15:55", "74 min", "192", "17"] and tab.is_visible("24 min on average")
  expect tab.texts(css(".days [aria-pressed=true] b")) == ["16:30"]
}
