// The people who come to the office, and what becomes of them and of the staff's breaks.
import ./plan { Block, Counter, Line, Plan }

pub type Needs = Int where 1 <= it

// `needs` is how many minutes their business takes at a counter.
pub data Visitor { line: Line, arrives: Int, needs: Needs }

// A stretch of one counter's time, as it really went.
pub data Spell { counter: Counter, from: Int, to: Int }

pub fn Spell.has(self, minute: Int) -> Bool { @from <= minute < @to }

// A walk-in who comes at the last admission or later is stopped at the door. Anyone who's still in
// line at closing time is sent home.
pub type Outcome = served(Spell) | stopped_at_door | sent_home

pub data Visit { visitor: Visitor, outcome: Outcome }

// A break, as it was drawn and as it was taken.
pub data Rest { planned: Block, taken: Spell }

pub fn Rest.delay(self) -> Int { @taken.from - @planned.from }

pub fn Visit.is_served(self) -> Bool { @outcome is :served(_) }

// Whether they were called by a counter that had their line as its second.
pub fn Visit.is_helped(self, plan: Plan) -> Bool {
  claim result
    == (@outcome is :served(service)
      and plan.takes(service.counter, @visitor.line, service.from)
      and plan.duty_at(service.counter, service.from).line != some(@visitor.line))

  @outcome is :served(service)
    and plan.second_at(service.counter, service.from) == some(@visitor.line)
}
