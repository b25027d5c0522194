// How long people wait, and how long the lines get.
import ./clock { Hours }
import ./plan { Line }
import ./visit { Visit }

// Returns when this visitor leaves the line. Someone who's sent home has stood in it until closing
// time, and someone who's stopped at the door never joins it.
pub fn leaves_line(visit: Visit, hours: Hours) -> Int {
  match visit.outcome {
    :served(service) => service.from
    :stopped_at_door => visit.visitor.arrives
    :sent_home => hours.end()
  }
}

pub fn is_in_line(visit: Visit, hours: Hours, minute: Int) -> Bool {
  visit.visitor.arrives <= minute < leaves_line(visit, hours)
}

// Returns none for someone who wasn't let in.
pub fn wait_of(visit: Visit, hours: Hours) -> Int? {
  if visit.outcome == :stopped_at_door { return none }
  leaves_line(visit, hours) - visit.visitor.arrives
}

// Returns none if nobody was let in.
pub fn longest_wait(visits: [Visit], hours: Hours) -> Int? {
  visits.filter_map(visit => wait_of(visit, hours)).max()
}

// The mean wait, to the nearest minute.
pub fn average_wait(visits: [Visit], hours: Hours) -> Int? {
  waits = visits.filter_map(visit => wait_of(visit, hours))
  if waits.is_empty() { return none }
  (2 * waits.sum() + waits.size) / (2 * waits.size)
}

// A wait belongs to the hour in which the visitor arrived, however much later it ended.
pub fn longest_wait_in(visits: [Visit], hours: Hours, line: Line, hour: Int) -> Int? {
  arrivals =
    visits.filter(visit => visit.visitor.line == line and visit.visitor.arrives / 60 == hour)
  longest_wait(arrivals, hours)
}

// Returns how many are waiting in these lines, for each minute from opening time.
pub fn line_lengths(visits: [Visit], hours: Hours, lines: [Line]) -> List<Int> {
  var changes = List.filled(hours.length() + 1, 0)
  for visit in visits {
    if not lines.has(visit.visitor.line) { continue }
    changes[visit.visitor.arrives - hours.start()] += 1
    changes[leaves_line(visit, hours) - hours.start()] -= 1
  }

  var length = 0
  List.filled_by(hours.length(), minute => {
    length += changes[minute]
    length
  })
}

pub data Peak { length: Int, minute: Int }

// Returns the most who are ever waiting at once, and when that first happens.
pub fn peak(visits: [Visit], hours: Hours) -> Peak {
  var found = Peak { length: 0, minute: hours.start() }
  for since_opening, length in line_lengths(visits, hours, Line.all) {
    if length > found.length {
      found = Peak { length, minute: hours.start() + since_opening }
    }
  }

  found
}
