// Times of day and lengths of time, all in whole minutes.
import time

pub const minutes_per_day = 24 * 60

// A length of time.
pub type Minutes = Int where 0 <= it <= minutes_per_day

// Minutes since the midnight before a shooting day. A night shoot can run past the next midnight.
pub type Time = Int where 0 <= it <= 2 * minutes_per_day

// The same for an actor's call, which make-up can bring forward into the day before.
pub type CallTime = Int where -minutes_per_day <= it <= 2 * minutes_per_day

// A stretch of time that comes round every day, such as daylight. It may run past midnight.
pub data Window { from: Minutes, length: Minutes }

pub const all_day = Window { from: 0, length: minutes_per_day }

pub fn Window.end(self) -> Time { @from + @length }

pub spec fn Window.has_minute(self, minute: Int) -> Bool {
  (minute - @from).floor_mod(minutes_per_day) < @length
}

// Whether the window is open for all of a scene.
pub fn Window.covers(self, start: Time, length: Minutes) -> Bool {
  claim if length > 0 {
    result == every minute in start..start + length { @has_minute(minute) }
  }

  // The first closed minute, from the start on.
  spec closing = start + max(@length - (start - @from).floor_mod(minutes_per_day), 0)
  prove @length == minutes_per_day or not @has_minute(closing)

  @length == minutes_per_day or (start - @from).floor_mod(minutes_per_day) + length <= @length
}

// The rest of the day, as night is to daylight.
pub fn Window.opposite(self) -> Window {
  claim every minute: Int { result.has_minute(minute) == not @has_minute(minute) }

  Window { from: @end() % minutes_per_day, length: minutes_per_day - @length }
}

// Reads 7:30 or 07:30, up to 24:00.
fn parse_time(text: Str) -> Minutes? {
  (hour_digits, some(minute_digits)) = text.trim().cut(':') else return none
  if hour_digits.size > 2 or minute_digits.size != 2 { return none }
  hour = try hour_digits.parse_digits(10)
  minute = try minute_digits.parse_digits(10)
  if minute >= 60 { return none }
  Minutes.of(hour * 60 + minute)
}

// Reads 07:00-19:00, or 18:00-02:00 for a window that runs past midnight.
pub fn parse_window(text: Str) -> Window? {
  (first, some(last)) = text.cut('-') else return none
  from = try parse_time(first)
  to = try parse_time(last)
  if from == to or from == minutes_per_day { return none }
  Window { from, length: if from < to { to - from } else { to - from + minutes_per_day } }
}

// Reads a scene's time as `time_text` shows it, such as 23:00 or 01:30+1.
fn parse_shown_time(text: Str) -> Time? {
  (time_of_day, mark) = text.trim().cut('+')
  days = match mark {
    none => 0
    some("1") => 1
    some("2") => 2
    else => return none
  }

  Time.of(days * minutes_per_day + (try parse_time(time_of_day)))
}

// Reads a range as `range_text` shows it. Its end needn't be after its start.
pub fn parse_range(text: Str) -> (Time, Time)? {
  (first, some(last)) = text.cut('-') else return none
  (try parse_shown_time(first), try parse_shown_time(last))
}

// How many digits a time's hour is written with, if that hour is from 1 to 12.
fn dial_digits(text: Str) -> Int? {
  hour = (try parse_time(text)) / 60
  if 1 <= hour <= 12 { text.trim().cut(':').0.size } else { none }
}

// Whether a range may be meant by the twelve-hour clock, as 9:00-5:00 and 09:00-5:00 may.
pub fn may_be_twelve_hour(text: Str) -> Bool {
  (first, some(last)) = text.cut('-') else return false
  (dial_digits(first), dial_digits(last)) is (some(from), some(to)) and (from == 1 or to == 1)
}

// Reads 45m, 2h, 1.5h or 1h30m.
pub fn parse_length(text: Str) -> Minutes? {
  micros = (try time.parse_duration(text)).micros()
  if micros % 1m.micros() != 0 { return none }
  Minutes.of(micros / 1m.micros())
}

// Shows a time after the day's end as 01:30+1, and one before its start as 23:30-1.
pub fn time_text(at: CallTime) -> Text {
  days = at.floor_div(minutes_per_day)
  minute = at.floor_mod(minutes_per_day)
  mark = if days > 0 { "+{days}" } else if days < 0 { "{days}" } else { "" }
  "{(minute / 60).zero_pad(2)}:{(minute % 60).zero_pad(2)}{mark}"
}

pub fn range_text(from: Time, to: Time) -> Text { "{time_text(from)}-{time_text(to)}" }

pub fn Window.range_text(self) -> Text { range_text(@from, @end()) }

pub fn length_text(minutes: Int) -> Text {
  if minutes < 60 { return "{minutes}m" }
  if minutes % 60 == 0 { "{minutes / 60}h" } else { "{minutes / 60}h{(minutes % 60).zero_pad(2)}m" }
}
