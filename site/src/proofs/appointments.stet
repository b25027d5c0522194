// Compares the slots of two plans that differ only in their second lines.
part of appointments

pub spec fn have_the_same_duties(one: Plan, other: Plan) -> Bool {
  one.hours == other.hours and every counter: Counter {
    every minute: Int {
      one.duty_at(counter, minute) == other.duty_at(counter, minute)
    }
  }
}

pub proof fn second_lines_change_no_slots(one: Plan, other: Plan, length: SlotLength) {
  require have_the_same_duties(one, other)
  claim if slots(one, length) returns first and slots(other, length) returns second {
    first == second
  }

  if slots(one, length) returns _ and slots(other, length) returns _ {
    counters_match(one, other, length, counter_count)
  }
}

// The slots are the same after any number of counters.
proof fn counters_match(one: Plan, other: Plan, length: SlotLength, done: Int) {
  require have_the_same_duties(one, other), 0 <= done <= counter_count
  require slots.given(one, length).reaches(done), slots.given(other, length).reaches(done)
  claim slots.given(one, length).after(done).found == slots.given(other, length).after(done).found

  if done > 0 {
    counters_match(one, other, length, done - 1)
    counter_matches(one, other, done - 1, length)
  }
}

proof fn counter_matches(one: Plan, other: Plan, counter: Counter, length: SlotLength) {
  require have_the_same_duties(one, other)
  claim if slots_of(one, counter, length) returns first
      and slots_of(other, counter, length) returns second {
    first == second
  }

  if slots_of(one, counter, length) returns _ and slots_of(other, counter, length) returns _ {
    cuts = min(
      slots_of.given(one, counter, length).passes(),
      slots_of.given(other, counter, length).passes(),
    )
    cuts_match(one, other, counter, length, cuts)
  }
}

// On one counter, the two plans are cut at the same times.
proof fn cuts_match(one: Plan, other: Plan, counter: Counter, length: SlotLength, cuts: Int) {
  require have_the_same_duties(one, other), cuts >= 0
  require slots_of.given(one, counter, length).reaches(cuts)
  require slots_of.given(other, counter, length).reaches(cuts)
  claim slots_of.given(one, counter, length).after(cuts).from
    == slots_of.given(other, counter, length).after(cuts).from
  claim slots_of.given(one, counter, length).after(cuts).found
    == slots_of.given(other, counter, length).after(cuts).found

  if cuts > 0 { cuts_match(one, other, counter, length, cuts - 1) }
}
