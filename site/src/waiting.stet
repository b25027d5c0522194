// How long people wait, and how long the lines get.
import ./clock { Hour, Hours }
import ./plan { Line }
import ./rules
import ./visit { Visit }

// Everyone comes during the opening hours, and whoever is called is called after that and before
// closing.
pub spec fn fit_the_hours(visits: [Visit], hours: Hours) -> Bool {
  every visit in visits {
    hours.start() <= visit.visitor.arrives < hours.end()
      and if visit.outcome is :served(service) {
        visit.visitor.arrives <= service.from < hours.end()
      }
  }
}

spec fn is_let_in(visit: Visit) -> Bool { visit.outcome != :stopped_at_door }

// For someone who's let in, the minutes from their arrival until they're called, or until closing.
spec fn minutes_waited(visit: Visit, hours: Hours) -> Int {
  (if visit.outcome is :served(service) { service.from } else { hours.end() })
    - visit.visitor.arrives
}

// It's someone's wait, and nobody waited longer. There's none just if nobody was let in.
pub spec fn is_longest(wait: Int?, visits: [Visit], hours: Hours) -> Bool {
  longest = wait else return every visit in visits { not is_let_in(visit) }
  (any visit in visits { is_let_in(visit) and minutes_waited(visit, hours) == longest })
    and every visit in visits {
      if is_let_in(visit) { minutes_waited(visit, hours) <= longest }
    }
}

spec fn total_wait(visits: [Visit], hours: Hours) -> Int {
  visits.sum(visit => if is_let_in(visit) { minutes_waited(visit, hours) } else { 0 })
}

// It's within half a minute of the mean wait of those who were let in.
pub spec fn is_average(wait: Int?, visits: [Visit], hours: Hours) -> Bool {
  people = visits.count(is_let_in)
  total = total_wait(visits, hours)
  average = wait else return people == 0
  people > 0 and -people < 2 * (average * people - total) <= people
}

pub spec fn queue_at(visits: [Visit], lines: [Line], minute: Int) -> Int {
  visits.count(visit => lines.has(visit.visitor.line) and rules.is_left_waiting(visit, minute))
}

// Returns when this visitor leaves the line. Someone who's sent home has stood in it until closing
// time, and someone who's stopped at the door never joins it.
pub fn leaves_line(visit: Visit, hours: Hours) -> Int {
  match visit.outcome {
    :served(service) => service.from
    :stopped_at_door => visit.visitor.arrives
    :sent_home => hours.end()
  }
}

pub fn is_in_line(visit: Visit, hours: Hours, minute: Int) -> Bool {
  claim if hours.has(minute) { result == rules.is_left_waiting(visit, minute) }

  visit.visitor.arrives <= minute < leaves_line(visit, hours)
}

// Returns none for someone who wasn't let in.
pub fn wait_of(visit: Visit, hours: Hours) -> Int? {
  claim if is_let_in(visit) { result == minutes_waited(visit, hours) } else { result is none }

  if visit.outcome == :stopped_at_door { return none }
  leaves_line(visit, hours) - visit.visitor.arrives
}

// Returns none if nobody was let in.
pub fn longest_wait(visits: [Visit], hours: Hours) -> Int? {
  claim is_longest(result, visits, hours)

  visits.filter_map(visit => wait_of(visit, hours)).max()
}

// The mean wait, to the nearest minute.
pub fn average_wait(visits: [Visit], hours: Hours) -> Int? {
  claim if fit_the_hours(visits, hours) { is_average(result, visits, hours) }

  waits = visits.filter_map(visit => wait_of(visit, hours))
  prove waits.size == visits.count(is_let_in)
  prove waits.sum() == total_wait(visits, hours)
  if waits.is_empty() { return none }
  (2 * waits.sum() + waits.size) / (2 * waits.size)
}

// A wait belongs to the hour in which the visitor arrived, however much later it ended.
pub fn longest_wait_in(visits: [Visit], hours: Hours, line: Line, hour: Hour) -> Int? {
  spec in_that_hour = visits.filter(visit => {
    visit.visitor.line == line and hour * 60 <= visit.visitor.arrives < hour * 60 + 60
  })

  claim is_longest(result, in_that_hour, hours)

  arrivals =
    visits.filter(visit => visit.visitor.line == line and visit.visitor.arrives / 60 == hour)
  longest_wait(arrivals, hours)
}

// Returns how many are waiting in these lines, for each minute from opening time.
pub fn line_lengths(visits: [Visit], hours: Hours, lines: [Line]) -> List<Int> {
  claim result.size == hours.length()
  claim if fit_the_hours(visits, hours) {
    every i, length in result { length == queue_at(visits, lines, hours.start() + i) }
  }

  var changes = List.filled(hours.length() + 1, 0)
  for at, visit in visits {
    invariant if fit_the_hours(visits, hours) {
      every i in 0..hours.length() {
        changes[..i + 1].sum() == queue_at(visits[..at], lines, hours.start() + i)
      }
    }

    if not lines.has(visit.visitor.line) { continue }
    changes[visit.visitor.arrives - hours.start()] += 1
    changes[leaves_line(visit, hours) - hours.start()] -= 1
  }

  var length = 0
  List.filled_by(hours.length(), minute => {
    invariant length == changes[..minute].sum()

    length += changes[minute]
    length
  })
}

pub data Peak { length: Int, minute: Int }

// Returns the most who are ever waiting at once, and when that first happens.
pub fn peak(visits: [Visit], hours: Hours) -> Peak {
  claim hours.has(result.minute)
  claim if fit_the_hours(visits, hours) {
    result.length == queue_at(visits, Line.all, result.minute)
      and every minute in hours.start()..hours.end() {
        length = queue_at(visits, Line.all, minute)
        if minute < result.minute { length < result.length } else { length <= result.length }
      }
  }

  var found = Peak { length: 0, minute: hours.start() }
  for since_opening, length in line_lengths(visits, hours, Line.all) {
    if length > found.length {
      found = Peak { length, minute: hours.start() + since_opening }
    }
  }

  found
}
