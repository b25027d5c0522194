// Compares two offices that have the same plan and visitors, and shut their doors at other times.
part of office

// Until the one that shuts earlier has called its last walk-in, the two make the same calls. The
// other's extra walk-ins are all further back in the line, so before then they can't hold anyone
// up, or keep a counter from helping.
pub spec fn are_in_step(early: Office, late: Office) -> Bool {
  identical(early.plan, late.plan)
    and early.door_shuts <= late.door_shuts
    and early.visits.size == late.visits.size
    and (every i, visit in early.visits { visit.visitor == late.visits[i].visitor })
    and (rules.line_is_cleared(early.visits) or have_made_the_same_calls(early, late))
}

spec fn have_made_the_same_calls(early: Office, late: Office) -> Bool {
  require early.visits.size == late.visits.size

  (early.now, early.round, early.turn) == (late.now, late.round, late.turn)
    and early.free_at == late.free_at
    and every i, visit in early.visits {
      visit.outcome == :stopped_at_door or visit.outcome == late.visits[i].outcome
    }
}

pub proof fn stay_in_step(early: Office, late: Office) {
  require are_in_step(early, late)
  claim if turned(early) returns first and turned(late) returns second {
    are_in_step(first, second)
  }

  if turned(early) returns first
      and turned(late) returns second
      and not rules.line_is_cleared(early.visits) {
    prove every i, visit in first.visits {
      visit.outcome == :stopped_at_door or visit.outcome == second.visits[i].outcome
    } by {
      cases early.round
    }
  }
}

// A claim can't call `take_turn`, which edits its office.
fn turned(take office: Office) -> Office {
  office.take_turn()
  office
}
