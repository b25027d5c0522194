// The day that a first visit opens on. Its plan is a plausible one that takes lunch at the worst
// time, so that there's something to put right.
import ./clock { Hours }
import ./demand { Arrivals, Demand, Flow }
import ./forecast { Setup }
import ./plan { Block, Counter, Duty, Plan, Role }

pub fn setup() -> Setup {
  Setup {
    plan: Plan(Hours { opens: 9, closes: 17 }, [
      shift(0, :appointments),
      shift(1, :walk_ins),
      Block { counter: 1, role: Role { duty: :appointments }, from: 9 * 60, to: 11 * 60 },
      shift(2, :walk_ins),
      shift(3, :walk_ins),
      shift(4, :collections),
      lunch(0, 13 * 60),
      lunch(1, 12 * 60),
      lunch(2, 12 * 60 + 45),
      lunch(3, 13 * 60 + 30),
      lunch(4, 12 * 60 + 30),
    ]),
    demand: Demand {
      walk_ins: Flow { arrivals: from_nine([9, 10, 14, 24, 22, 14, 13, 16]), minutes: 10 },
      collections: Flow { arrivals: from_nine([3, 4, 6, 13, 11, 5, 4, 5]), minutes: 4 },
      appointments_wanted: 36,
      appointment_minutes: 12,
      slot_length: 15,
      variety: :ordinary,
    },
  }
}

fn shift(counter: Counter, duty: Duty) -> Block {
  Block { counter, role: Role { duty }, from: 9 * 60, to: 17 * 60 }
}

fn lunch(counter: Counter, from: Int) -> Block {
  Block { counter, role: Role { duty: :rest }, from, to: from + 45 }
}

fn from_nine(counts: [Arrivals]) -> [Arrivals; 24] {
  var arrivals: [Arrivals; 24] = [0; 24]
  for i, count in counts { arrivals[9 + i] = count }

  arrivals
}
