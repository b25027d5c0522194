import ./day { play }
import ./helpers { at, block, comes, morning }

const hours = Hours { opens: 9, closes: 12 }

// The walk-ins wait 0, 25 and 20 minutes, and the last is stopped at the door. The collection is
// never called.
fn visits() -> List<Visit> {
  visitors = [
    comes(:walk_ins, 950, 30),
    comes(:walk_ins, 955, 5),
    comes(:walk_ins, 1005, 5),
    comes(:collections, 1010, 5),
    comes(:walk_ins, 1130, 5),
  ]
  play(morning([block(0, :walk_ins, 900, 1200)]), visitors, at(1100)).visits
}

test "a wait counts in the hour of arrival" {
  expect [9, 10, 11].map(hour => longest_wait_in(visits(), hours, :walk_ins, hour))
    == [some(25), some(20), none]
}

test "someone who's sent home has waited until closing time" {
  expect longest_wait(visits(), hours) == 110
  expect average_wait(visits(), hours) == 39
}

test "the peak is the first minute of the longest line" {
  expect peak(visits(), hours) == Peak { length: 3, minute: at(1010) }
}

test "with no visitors there are no waits" {
  expect longest_wait([], hours) is none and average_wait([], hours) is none
  expect peak([], hours).length == 0
}

test "a line's length is the number of people who are in it" (seed: u32, line: Line) {
  (plan, visitors) = helpers.busy_morning(seed)
  played = play(plan, visitors, at(1100)).visits
  expect line_lengths(played, hours, [line]) == List.filled_by(180, minute => {
    played.count(visit => visit.visitor.line == line and is_in_line(visit, hours, at(900) + minute))
  })
}
