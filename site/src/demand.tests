import ./helpers { at, steady }

const hours = Hours { opens: 9, closes: 12 }

fn ordinary() -> Demand {
  Demand { ..steady(walk_ins: 12, collections: 5), variety: :ordinary }
}

test "on a clockwork day, visitors are evenly spaced and need the typical time" {
  visitors =
    steady(walk_ins: 3, collections: 1).unbooked_visitors(Hours { opens: 9, closes: 10 }, 1)
  expect visitors.map(visitor => (visitor.line, visitor.arrives, visitor.needs)) == [
    (:walk_ins, at(900), 10), (:walk_ins, at(920), 10), (:walk_ins, at(940), 10),
    (:collections, at(900), 4),
  ]
}

test "each open hour has just the visitors that were entered" (
  demand: Demand,
  open: Hours,
  day: SampleDay,
) {
  visitors = demand.unbooked_visitors(open, day)
  for hour in 0..24 {
    is_open = open.opens <= hour < open.closes
    for (line, flow) in [(Line.walk_ins, demand.walk_ins), (Line.collections, demand.collections)] {
      expect visitors.count(visitor => visitor.line == line and visitor.arrives / 60 == hour)
        == if is_open { flow.arrivals[hour] } else { 0 }
    }
  }
}

test "one more walk-in leaves everyone else as they were" {
  var busier = ordinary()
  busier.walk_ins.arrivals[10] += 1
  after = busier.unbooked_visitors(hours, 1)
  expect ordinary().unbooked_visitors(hours, 1).all(visitor => after.has(visitor))
}

test "sample days differ, and each is the same whenever it's made" {
  expect ordinary().unbooked_visitors(hours, 1) != ordinary().unbooked_visitors(hours, 2)
  expect ordinary().unbooked_visitors(hours, 2) == ordinary().unbooked_visitors(hours, 2)
}

test "service times vary about the typical one" {
  demand = Demand { ..steady(appointments: 500), variety: each(Variety.ordinary, Variety.erratic) }
  var needs = List<Needs>()
  for day in 1..=sample_days {
    needs.append(demand.appointment_needs(day, demand.appointments_wanted))
  }

  expect 11.8 < F64(needs.sum()) / F64(needs.size) < 12.2
  expect needs.any(minutes => minutes < 8) and needs.any(minutes => minutes > 20)
}
