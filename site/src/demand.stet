// What a typical day brings, and the sample visitors that are made up from it. Nothing here knows
// about the plan, so redrawing it can't change who comes or how long they need.
import json { Json }
import random
import ./clock { Hour, Hours, step }
import ./plan { Line }
import ./visit { Needs, Visitor }

pub const most_an_hour = 200
pub const most_appointments = 500
pub const longest_service = 60

pub type Arrivals = Int where 0 <= it <= most_an_hour, "Enter a whole number from 0 to 200."
pub type Requests = Int where 0 <= it <= most_appointments, "Enter a whole number from 0 to 500."
pub type ServiceTime = Int where 1 <= it <= longest_service, "Enter whole minutes, from 1 to 60."
pub type SlotLength = Int where step <= it <= longest_service and it % step == 0

// `spread` is the standard deviation of a service time's logarithm.
pub table Variety | label: Str       | spread: F64 {
  clockwork       | "Like clockwork" | 0.0
  ordinary        | "Ordinary"       | 0.3
  erratic         | "Erratic"        | 0.6
}

Variety is Json

// The people who come without a booking, for each hour from midnight.
pub data Flow { arrivals: [Arrivals; 24], minutes: ServiceTime }
Flow is Json

pub data Demand {
  walk_ins: Flow,
  collections: Flow,
  appointments_wanted: Requests,
  appointment_minutes: ServiceTime,
  slot_length: SlotLength,
  variety: Variety,
}

Demand is Json

// Sample days have the same numbers of visitors, who come at other moments with other business.
pub type SampleDay = Int where 1 <= it <= sample_days

pub const sample_days = 20

// How many people the day brings in all.
pub spec fn Demand.headcount(self, hours: Hours) -> Int {
  @appointments_wanted
    + @walk_ins.arrivals[hours.opens..hours.closes].sum()
    + @collections.arrivals[hours.opens..hours.closes].sum()
}

// How many come to this line in this hour without a booking.
spec fn Demand.entered(self, line: Line, hour: Hour) -> Int {
  match line {
    :walk_ins => @walk_ins.arrivals[hour]
    :collections => @collections.arrivals[hour]
    :appointments => 0
  }
}

spec fn arrivals_in(visitors: [Visitor], line: Line, hour: Int) -> Int {
  visitors.count(visitor => visitor.line == line and hour * 60 <= visitor.arrives < hour * 60 + 60)
}

// Returns the day's walk-ins and collections, in no particular order.
pub fn Demand.unbooked_visitors(self, hours: Hours, day: SampleDay) -> List<Visitor> {
  claim result.size + @appointments_wanted == @headcount(hours)
  claim every visitor in result { hours.has(visitor.arrives) and visitor.line != :appointments }
  claim every line: Line {
    every hour in hours.opens..hours.closes {
      arrivals_in(result, line, hour) == @entered(line, hour)
    }
  }

  var visitors = List<Visitor>()
  for hour in hours.opens..hours.closes {
    // Without this, the proof of the headcount needs a long search.
    invariant visitors.size
      == @walk_ins.arrivals[hours.opens..hour].sum()
        + @collections.arrivals[hours.opens..hour].sum()
    invariant every line: Line {
      every other in hours.opens..hours.closes {
        arrivals_in(visitors, line, other) == if other < hour { @entered(line, other) } else { 0 }
      }
    }

    visitors.append(@visitors_in(hour, :walk_ins, @walk_ins, day))
    visitors.append(@visitors_in(hour, :collections, @collections, day))
  }

  visitors
}

// Each hour of each line has its own random numbers, so changing one leaves the others alone.
fn Demand.visitors_in(self, hour: Int, line: Line, flow: Flow, day: SampleDay) -> List<Visitor> {
  claim result.size == flow.arrivals[hour]
  claim every visitor in result {
    visitor.line == line and hour * 60 <= visitor.arrives < hour * 60 + 60
  }

  claim every other_line: Line {
    every other in 0..24 {
      arrivals_in(result, other_line, other)
        == if other_line == line and other == hour { result.size } else { 0 }
    }
  }

  var rng = random.stream(day, hour * Line.all.size + Int(line))
  count = flow.arrivals[hour]
  List.filled_by(count, i => {
    minute = if @variety == :clockwork { i * 60 / count } else { rng.below(60) }
    Visitor { line, arrives: hour * 60 + minute, needs: vary(flow.minutes, @variety, edit rng) }
  })
}

// Returns how long each of this many people would need at an appointment. They're more than
// `appointments_wanted` on a day that's played with every slot booked.
pub fn Demand.appointment_needs(self, day: SampleDay, people: Size) -> List<Needs> {
  claim result.size == people

  var rng = random.stream(day, Int(Line.appointments))
  List.filled_by(people, _ => vary(@appointment_minutes, @variety, edit rng))
}

// Most business is a little quicker than is typical, and some is much slower. The mean stays put,
// except that a typical time of one minute can only vary upward.
fn vary(typical: ServiceTime, variety: Variety, edit rng: random.Rng) -> Needs {
  factor = (variety.spread * rng.normal() - variety.spread * variety.spread / 2.0).exp()
  (F64(typical) * factor).round().to_int_clamped(1, 4 * typical)
}
