import test_tabs { BrowserTab, css, open_tab, wait }
import ./demand { Demand }
import ./door { Door }
import ./forecast { Setup }
import ./helpers { at, block, morning, one_walk_in, steady }
import ./pages { blocks, choose_time, door_time, figures, flip_switch, open_with }
import ./plan { Line }

with test_tabs

// Ten walk-ins an hour are too many for one counter, and counter 2 has nothing to do.
pub fn open_lopsided() -> BrowserTab {
  plan = morning([block(0, :walk_ins, 900, 1200), block(1, :collections, 1000, 1200)])
  open_with(Setup { plan, demand: steady(walk_ins: 10) })
}

pub fn effects(tab: BrowserTab) -> List<Text> {
  (labels, changes) = (tab.texts(css(".answer dt")), tab.texts(css(".answer dd")))
  List.filled_by(labels.size, i => "{labels[i]} {changes[i]}")
}

test "the example's first suggestion is a second line" {
  tab = open_tab("/")
  tab.click("Suggest")
  wait(1s)
  expect tab.is_visible("Let counter 5 help walk-ins, 13:15–17:00")
  expect effects(tab)[2..]
    == ["Turned away 14 → 3", "At the door 14 → 3", "Last admission 16:15 → 16:45"]
}

test "a suggestion shows the slots that it takes, and each reason for being turned away" {
  tab = open_with(pages.crowded_morning())
  tab.click("Suggest")
  wait(1s)
  expect tab.is_visible("Give counter 1 to walk-ins, 09:00–11:00")
  expect effects(tab)[2..] == [
    "Turned away 18 → 11",
    "At the door 18 → 6",
    "With no slot 0 → 4",
    "At closing 0 → 1",
    "Slots 12 → 4",
    "Last admission 10:30 → 11:30",
  ]
  expect tab.texts(css(".answer .danger")) == ["4", "1", "4"]
}

test "a reason is shown even if it doesn't change, but the slots aren't" {
  plan = morning([block(0, :walk_ins, 900, 1200), block(1, :collections, 1000, 1200)])
  tab = open_with(Setup { plan, demand: steady(walk_ins: 10, appointments: 2) })
  tab.click("Suggest")
  wait(1s)
  expect effects(tab)[2..] == [
    "Turned away 14 → 2",
    "At the door 12 → 0",
    "With no slot 2 → 2",
    "Last admission 10:45 → 12:00",
  ]
}

test "a suggestion does what it says once it's drawn, and then there's no other" {
  tab = open_lopsided()
  tab.click("Suggest")
  wait(1s)
  expect tab.is_visible("Give counter 2 to walk-ins, 10:00–12:00")
  expect tab.count(css("#lane-2 .suggested")) == 1

  // The 30 walk-ins would then wait 306 minutes between them.
  expect effects(tab) == [
    "Longest wait 68 → 24 min",
    "Average wait 34 → 10 min",
    "Turned away 12 → 0",
    "At the door 12 → 0",
    "Last admission 10:45 → 12:00",
  ]

  tab.click("Draw it")
  wait(1s)
  expect blocks(tab, 2) == ["Walk-ins, 10:00–12:00"]
  expect figures(tab) == ["12:00", "24 min", "30", "0"] and tab.is_visible("10 min on average")
  expect tab.has_text(css(".answer"), "No block that was tried does better.")
}

test "a second line is suggested where no other work would help" {
  var demand = Demand { ..steady(appointments: 12), appointment_minutes: 10 }
  demand.collections.arrivals[9] = 1
  (helps, words, door_rows) = each<(Line?, Text, List<Text>)>(
    (none, "", []),
    (some(:walk_ins), " instead of walk-ins", ["Last admission 12:00 → 09:00"]),
  )
  tab = open_with(Setup {
    plan: morning([block(0, :appointments, 900, 1200, helps: helps)]),
    demand,
  })

  tab.click("Suggest")
  wait(1s)
  expect tab.is_visible("Let counter 1 help collections{words}, 09:00–12:00")
  expect effects(tab)
    == [
      "Longest wait 180 → 10 min",
      "Average wait 14 → 1 min",
      "Turned away 1 → 0",
      "At closing 1 → 0",
    ] + door_rows

  tab.click("Draw it")
  expect blocks(tab, 1) == ["Appointments, helps collections, 09:00–12:00"]
  expect figures(tab) == ["09:00", "10 min", "13", "0"]
    and tab.is_visible("12 slots for 12 wanted.")
}

// The walk-in is called at 09:10 and needs an hour, so the other three bookings are never called.
test "taking a second line away is suggested when the help does harm" {
  tab = open_with(one_walk_in(60))
  tab.click("Suggest")
  wait(1s)
  expect tab.is_visible("Stop counter 1 helping walk-ins, 09:00–10:00")
  expect effects(tab)[2..] == [
    "Turned away 3 → 1",
    "At the door 0 → 1",
    "At closing 3 → 0",
    "Last admission 10:00 → 09:00",
  ]

  tab.click("Draw it")
  expect blocks(tab, 1) == ["Appointments, 09:00–10:00"]
}

// The longest wait, the average wait and the number turned away, as the summary has them. Then come
// those stopped at the door, which is the only reason when everyone is a walk-in, and the last
// admission.
pub fn summary(tab: BrowserTab) -> List<Text> {
  average = tab.texts(css("#longest-wait dd:last-child"))[0]
  reasons = tab.texts(css("#turned-away dd:last-child"))[0]
  at_the_door = reasons.replace(" at the door", "").replace("Everyone is served", "0")
  [
    figures(tab)[1],
    average.replace(" on average", ""),
    figures(tab)[3],
    at_the_door,
    figures(tab)[0],
  ]
}

test "a suggestion's figures are the summary's, before and after, on the day that's picked" {
  plan = morning([block(0, :walk_ins, 900, 1200), block(1, :collections, 1000, 1200)])
  tab = open_with(Setup { plan, demand: Demand { ..steady(walk_ins: 10), variety: :erratic } })
  wait(1s)
  tab.click(css(".days button:nth-child({each(1, 20)})"))
  if each(false, true) { flip_switch(tab) }
  tab.click("Suggest")
  wait(1s)
  (promised, before) = (tab.texts(css(".answer dd")), summary(tab))
  tab.click("Draw it")
  after = summary(tab)
  expect promised == List.filled_by(5, i => "{before[i].replace(" min", "")} → {after[i]}")
}

test "a suggestion says that it would take her last admission away" {
  plan = morning([block(0, :walk_ins, 900, 1200)])
  tab = open_with(Setup { plan, demand: steady(walk_ins: 6, collections: 6) })
  choose_time(tab, "11:30")
  tab.click("Suggest")
  wait(1s)
  expect tab.is_visible("Give counter 1 to collections, 10:30–11:30")
  expect effects(tab).last() == "Last admission 11:30 → 11:00"
  expect tab.texts(css(".answer .danger")).last() == "11:00"

  tab.click("Draw it")
  expect tab.texts(css(".stamp")) == ["Walk-ins are admitted until 11:00"]
    and figures(tab)[2] == "27"
}

test "a later last admission is marked as better, and one that stays has no row" {
  tab = open_tab("/")
  door = each(Door.automatic, :cautious, :chosen(at(1530)))
  if door == :cautious { flip_switch(tab) }
  if door is :chosen(_) { choose_time(tab, "15:30") }
  tab.click("Suggest")
  wait(1s)
  expect tab.is_visible("Let counter 5 help walk-ins, 13:15–17:00")
  (row, better) = (effects(tab).last(), tab.texts(css(".answer .success")).last())
  match door {
    :automatic => expect row == "Last admission 16:15 → 16:45" and better == "16:45"
    :cautious => expect row == "Last admission 15:55 → 16:25" and better == "16:25"
    :chosen(_) => expect row == "At the door 22 → 22"
  }
}

test "on any morning, drawing a suggestion gives the last admission that it showed, or leaves it alone" {
  set_time_limit(120s)
  seed = u32(each(0..12))
  demand = Demand { ..steady(walk_ins: 14, collections: 6, appointments: 6), variety: :erratic }
  var plan = helpers.busy_morning(seed).0
  plan.draw(block(0, :walk_ins, 900, 1100))
  tab = open_with(Setup { plan, demand })
  if seed % 3 == 1 { flip_switch(tab) }
  if seed % 3 == 2 { choose_time(tab, "10:45") }
  tab.click("Suggest")
  for _ in 0..3 {
    wait(1s)
    if not tab.is_visible("Draw it") { break }
    (rows, before) = (effects(tab), door_time(tab))
    tab.click("Draw it")
    after = door_time(tab)
    expect rows.filter(it => it.starts_with("Last admission"))
      == if after == before { [] } else { ["Last admission {before} → {after}"] }
  }
}

test "a suggestion can make room for her time when that's too late" {
  tab = open_tab("/")
  choose_time(tab, "16:30")
  tab.click("Suggest")
  wait(1s)
  expect tab.is_visible("Let counter 5 help walk-ins, 13:15–17:00")
  expect effects(tab).has("Turned away 14 → 8")
    and effects(tab).last() == "Last admission 16:15 → 16:30"

  tab.click("Draw it")
  expect figures(tab) == ["16:30", "81 min", "201", "8"] and tab.is_visible("Your own time")
  wait(1s)
  expect tab.texts(css(".verdict")) == [
    "Shutting the door at 16:30 clears the line on 19 of 20 sample days. 16:25 would on all of them.",
  ]
}
