import test_tabs { css }
import ./forecast { Setup }
import ./helpers { block, morning, steady }
import ./pages { blocks, open_with }

with test_tabs

test "a second line is in words where there's room, and always has a mark and a name" {
  plan = morning([
    block(0, :collections, 900, 1030, helps: :walk_ins),
    block(0, :walk_ins, 1030, 1100, helps: :appointments),
    block(0, :walk_ins, 1100, 1105, helps: :collections),
    block(0, :walk_ins, 1105, 1200),
  ])
  tab = open_with(Setup { plan, demand: steady() })
  expect blocks(tab, 1) == [
    "Collections, helps walk-ins, 09:00–10:30",
    "Walk-ins, helps appointments, 10:30–11:00",
    "Walk-ins, helps collections, 11:00–11:05",
    "Walk-ins, 11:05–12:00",
  ]

  expect tab.count(css(".mark")) == 3
  expect ["walk_ins", "appointments", "collections"].map(line => {
    pages.span_of(tab, ".mark[data-duty={line}]")
  }) == [(0.0, 90.0), (90.0, 120.0), (120.0, 125.0)]

  expect tab.texts(css(".block .second")) == ["helps walk-ins", "helps appointments"]
  expect not tab.overflows_horizontally(css(".with-second"))
}
