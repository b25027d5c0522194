// Short ways to write the plans and times that tests need.
import ./clock { Hours }
import ./plan { Block, Counter, Duty, Plan }

// Reads a time that's written as 945 for 09:45.
pub fn at(time: Int) -> Int { time / 100 * 60 + time % 100 }

pub fn block(counter: Counter, duty: Duty, from: Int, to: Int) -> Block {
  Block { counter, duty, from: at(from), to: at(to) }
}

// A plan for an office that's open from 09:00 to 12:00.
pub fn morning(blocks: [Block]) -> Plan { Plan(Hours { opens: 9, closes: 12 }, blocks) }
