// Times of day. Every time in the program is a whole number of minutes since midnight.
import json { Json }

pub const minutes_a_day = 24 * 60

// Blocks, appointments and the last admission all fall on five-minute marks.
pub const step = 5

pub type Mark = Int where 0 <= it <= minutes_a_day and it % step == 0

pub const earliest_hour = 6
pub const latest_hour = 21

pub type Hour = Int where earliest_hour <= it <= latest_hour

// The hours between which the office is open.
pub data Hours { opens: Hour, closes: Hour } where opens < closes
Hours is Json

pub fn Hours.start(self) -> Mark { @opens * 60 }
pub fn Hours.end(self) -> Mark { @closes * 60 }
pub fn Hours.length(self) -> Int { @end() - @start() }
pub fn Hours.has(self, minute: Int) -> Bool { @start() <= minute < @end() }

pub fn time_text(minute: Int) -> Text {
  "{(minute / 60 % 24).zero_pad(2)}:{(minute % 60).zero_pad(2)}"
}

pub fn span_text(from: Int, to: Int) -> Text { "{time_text(from)}–{time_text(to)}" }

expect time_text(9 * 60 + 5) == "09:05"
expect time_text(24 * 60 + 10) == "00:10"
expect span_text(720, 765) == "12:00–12:45"
