// Times of day. A moment is a count of seconds since midnight, and hours are set in whole minutes.
import json { Json }

pub const minutes_a_day = 24 * 60
pub const seconds_a_day = minutes_a_day * 60

pub type Minute = Int where 0 <= it <= minutes_a_day
pub type Second = Int where 0 <= it <= seconds_a_day

// A stretch of the day. It includes `from` and leaves out `to`.
pub data Hours is Json { from: Minute, to: Minute } where from < to

pub const all_day = Hours { from: 0, to: minutes_a_day }

pub fn Hours.start(self) -> Second { @from * 60 }
pub fn Hours.end(self) -> Second { @to * 60 }

pub fn Hours.has(self, time: Int) -> Bool {
  claim result == (@from <= time.floor_div(60) < @to)

  @start() <= time < @end()
}

pub fn Hours.label(self) -> Text { "{minute_text(@from)}–{minute_text(@to)}" }

// Writes a time such as "09:05".
pub fn minute_text(minute: Int) -> Text {
  "{(minute / 60).zero_pad(2)}:{(minute % 60).zero_pad(2)}"
}

// Writes a time such as "09:05:30".
pub fn time_text(time: Int) -> Text { "{minute_text(time / 60)}:{(time % 60).zero_pad(2)}" }

// Writes a length of time exactly, such as "45s", "2m" or "1h 5m 3s".
pub fn length_text(seconds: Int) -> Text {
  parts = [(seconds / 3600, "h"), (seconds / 60 % 60, "m"), (seconds % 60, "s")]
  shown = parts.filter(((count, _)) => count > 0).map(((count, unit)) => "{count}{unit}")
  if shown.is_empty() { "0s" } else { shown.join(" ") }
}

// Reads a time on the 24-hour clock, such as "9", "9:05" or "09:05:30". The day ends at "24:00".
pub fn read_time(text: Str) -> Second? {
  parts = text.trim().split(':').list()
  if parts.size > 3 { return none }

  var time = 0
  for place, part in parts {
    number = try part.parse_digits(10)
    if number >= 60 or (place > 0 and part.size != 2) { return none }
    time += number * [3600, 60, 1][place]
  }

  Second.of(time)
}

// Reads a time that's on a whole minute.
pub fn read_minute(text: Str) -> Minute? {
  time = try read_time(text)
  if time % 60 == 0 { time / 60 } else { none }
}

// As the end of some hours, "00:00" is the midnight that's still to come.
pub fn read_hours(from_text: Str, to_text: Str) -> Hours? {
  from = try read_minute(from_text)
  typed_to = try read_minute(to_text)
  to = if typed_to == 0 { minutes_a_day } else { typed_to }
  if from < to { Hours { from, to } } else { none }
}
