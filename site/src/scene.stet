// Where everyone is at one minute of a day that has been played.
import ./forecast { Forecast }
import ./plan { Counter, Duty, Line, Plan }
import ./waiting

// What a counter is really doing, which may be the last block's work. It's `helping` a line just
// while it serves someone whom it called from its second.
pub data Activity { duty: Duty, helping: Line? = none }

pub fn activity_of(plan: Plan, day: Forecast, counter: Counter, minute: Int) -> Activity {
  for visit in day.visits {
    if visit.outcome is :served(service) and service.counter == counter and service.has(minute) {
      return Activity {
        duty: plan.duty_at(counter, service.from),
        helping: if visit.is_helped(plan) { visit.visitor.line } else { none },
      }
    }
  }

  is_resting = day.rests.any(rest => rest.taken.counter == counter and rest.taken.has(minute))
  Activity { duty: if is_resting { :rest } else { plan.duty_at(counter, minute) } }
}

// A place in a line counts from 0, at its front.
pub type Place = at_counter(Counter) | in_line(Int)

// `number` is the visitor's position in the day's visits.
pub data Person { key number: Int, line: Line, arrived: Int, place: Place }

// Returns those who are in the office, in order of arrival.
pub fn people_at(plan: Plan, day: Forecast, minute: Int) -> List<Person> {
  // Each line in the hall is as long as it is on the chart.
  claim if plan.hours.has(minute) {
    every line: Line {
      result.count(it => it.line == line and it.place is :in_line(_))
        == waiting.queue_at(day.visits, [line], minute)
    }
  }

  var people = List<Person>(), lengths = [0; 3]
  for number, visit in day.visits {
    (line, arrived) = (visit.visitor.line, visit.visitor.arrives)
    if waiting.is_in_line(visit, plan.hours, minute) {
      people.push(Person { number, line, arrived, place: :in_line(lengths[Int(line)]) })
      lengths[Int(line)] += 1
    } else if visit.outcome is :served(service) and service.has(minute) {
      people.push(Person { number, line, arrived, place: :at_counter(service.counter) })
    }
  }

  people
}
