// Short ways to write the plans and times that tests need.
import random
import ./clock { Hours }
import ./demand { Demand, Flow }
import ./forecast { Setup }
import ./plan { Block, Counter, Duty, Line, Plan, Role }
import ./visit { Visitor }

// Reads a time that's written as 945 for 09:45.
pub fn at(time: Int) -> Int { time / 100 * 60 + time % 100 }

pub fn block(counter: Counter, duty: Duty, from: Int, to: Int, helps: Line? = none) -> Block {
  Block { counter, role: Role { duty, second: helps }, from: at(from), to: at(to) }
}

pub fn comes(line: Line, time: Int, needs: Int) -> Visitor {
  Visitor { line, arrives: at(time), needs }
}

// A plan for an office that's open from 09:00 to 12:00.
pub fn morning(blocks: [Block]) -> Plan { Plan(Hours { opens: 9, closes: 12 }, blocks) }

// Makes up a morning with many short blocks, and enough visitors that they tie and have to wait.
// Leaving out the second lines changes nothing else about it.
pub fn busy_morning(seed: u32, has_help: Bool = true) -> (Plan, List<Visitor>) {
  var rng = random.new(seed), plan = morning([]), visitors = List<Visitor>()
  for _ in 0..rng.below(40) {
    from = at(830) + 5 * rng.below(42)
    duty = Duty.all[rng.below(Duty.all.size)]
    line = Line.all[rng.below(Line.all.size)]
    second = if has_help and duty.allows(line) { some(line) } else { none }
    plan.draw(Block {
      counter: rng.below(5),
      role: Role { duty, second },
      from,
      to: from + 5 * rng.between(1, 20),
    })
  }

  for _ in 0..rng.below(70) {
    line = Line.all[rng.below(Line.all.size)]
    visitors.push(Visitor { line, arrives: at(900) + rng.below(180), needs: rng.between(1, 25) })
  }

  (plan, visitors.sorted_by(visitor => visitor.arrives))
}

// The same numbers come in every hour, evenly spaced. Walk-ins need 10 minutes, collections 4, and
// appointments 12 in slots of 15.
pub fn steady(walk_ins: Int = 0, collections: Int = 0, appointments: Int = 0) -> Demand {
  Demand {
    walk_ins: Flow { arrivals: [walk_ins; 24], minutes: 10 },
    collections: Flow { arrivals: [collections; 24], minutes: 4 },
    appointments_wanted: appointments,
    appointment_minutes: 12,
    slot_length: 15,
    variety: :clockwork,
  }
}

// Counter 1 has appointments until 10:00 and helps walk-ins, of whom one comes at 09:00. Each
// booking needs 10 minutes, so that walk-in is called at 09:10.
pub fn one_walk_in(needs: Int, next: Block? = none, wanted: Int = 4, closes: Int = 12) -> Setup {
  var demand = Demand { ..steady(appointments: wanted), appointment_minutes: 10 }
  demand.walk_ins.arrivals[9] = 1
  demand.walk_ins.minutes = needs
  var plan =
    Plan(Hours { opens: 9, closes }, [block(0, :appointments, 900, 1000, helps: :walk_ins)])
  if next is some(it) { plan.draw(it) }
  Setup { plan, demand }
}

// Two hours on one counter, with eight erratic walk-ins in each. If it opens at 17:00 and they need
// 15 minutes, then sample day 1 alone has the earliest last admission. At 15:00 with 10, day 20
// does.
pub fn erratic_shift(opens: Int, minutes: Int) -> Setup {
  var demand = Demand { ..steady(walk_ins: 8), variety: :erratic }
  demand.walk_ins.minutes = minutes
  plan = Plan(Hours { opens, closes: opens + 2 }, [block(0, :walk_ins, 600, 2100)])
  Setup { plan, demand }
}
