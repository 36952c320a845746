// Reads one field's value, or says what was expected there.
import time
import ./blocks { Field, Mistake }
import ./clock { Minutes, Window }
import ./film { Day, DaysDone, Length, Light, Money, Price, SceneId, Shot, max_days, max_price }

fn twelve_hour_mistake(field: Field, times: Str) -> Mistake {
  advice = "use the 24-hour clock with two digits, such as 09:00-17:00"
  field.mistake("\"{times}\" could be a.m. or p.m.; {advice}")
}

pub fn window(field: Field) -> Window {
  if clock.may_be_twelve_hour(field.value) { fail twelve_hour_mistake(field, field.value) }
  clock.parse_window(field.value) else fail field.expected("two times such as 07:00-19:30")
}

pub fn minutes(field: Field) -> Minutes {
  clock.parse_length(field.value)
    else fail field.expected("a length such as 45m or 1h30m, up to 24h")
}

pub fn length(field: Field) -> Length {
  Length.of(minutes(field)) else fail field.expected("at least 1m")
}

fn digits_after_dot(text: Str) -> Int {
  (_, some(rest)) = text.cut('.') else return 0
  rest.bytes.find_where(byte => not byte.is_digit()) else rest.size
}

pub fn price(field: Field) -> Price {
  // In many countries, 1.500 is fifteen hundred.
  if digits_after_dot(field.value) > 2 {
    fail field.expected("an amount with at most two digits after the dot, such as 1500 or 87.50")
  }

  if Money.read(field.value) is some(amount) and 0 <= amount <= max_price { return amount }
  fail field.expected("an amount such as 150 or 87.50, up to {max_price}")
}

pub fn light(field: Field) -> Light {
  Light.from_name(field.value.lower_ascii()) else fail field.expected("day, night or any")
}

// The date of the first of so many days.
pub fn first_date(field: Field, days: Day) -> time.Date {
  date = time.Date.parse(field.value) else fail field.expected("a date such as 2027-03-01")
  if date.plus_days(days - 1) is none { fail field.mistake("the shoot would end after 9999") }
  date
}

fn parse_day(text: Str) -> Day? { Day.of(try text.trim().parse_digits(10)) }

pub fn day_count(field: Field) -> Day {
  parse_day(field.value) else fail field.expected("a number from 1 to {max_days}")
}

pub fn days_done(field: Field, days: Day) -> DaysDone {
  if field.value.parse_digits(10) is some(done) and done <= days { return done }
  fail field.expected("a number from 0 to {days}")
}

fn parse_day_range(text: Str) -> (Day, Day)? {
  (first, last) = text.cut('-')
  (try parse_day(first), try parse_day(last else first))
}

// Reads a list such as `1-3, 7`.
pub fn days(field: Field, last_day: Day) -> List<Day> {
  var found = List<Day>()
  for item in field.items() {
    if parse_day_range(item) is some((first, last)) and first <= last <= last_day {
      for day in first..=last { found.push_unique(day) }
    } else {
      fail field.expected("days from 1 to {last_day}, written like 1-3, 7")
    }
  }

  found
}

// Reads when a scene was shot, such as `2, 23:00-01:00+1`.
pub fn shot(field: Field, scene: SceneId, done: DaysDone) -> Shot {
  claim if succeeds {
    result.scene == scene and result.day <= done and result.start < result.end
  }

  claim if succeeds {
    field.value.cut(',') is (_, some(range))
      and not clock.may_be_twelve_hour(range.replace("+1", ""))
  }

  form = "a day and two times, such as \"2, 09:00-11:30\""
  (day_text, some(times)) = field.value.cut(',') else fail field.expected(form)

  // The test for the twelve-hour clock knows only plain times, so a +1 would let 9:00-1:00+1 pass.
  // The only time with a +2 is 00:00+2, which can't be mistaken.
  if clock.may_be_twelve_hour(times.replace("+1", "")) {
    fail twelve_hour_mistake(field, times.trim())
  }

  day = parse_day(day_text) else fail field.expected(form)
  (start, end) = clock.parse_range(times) else fail field.expected(form)
  if day > done {
    fail field.mistake("day {day} isn't over, since the film's \"done\" is {done}")
  }

  if end <= start {
    fail field.mistake("has to end after it starts; write a time past midnight like 01:00+1")
  }

  Shot { scene, day, start, end }
}
