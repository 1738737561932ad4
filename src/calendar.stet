// The library's calendar. All desks are in one time zone, and times are kept to the minute.
import time

pub const minutes_per_hour = 60
pub const minutes_per_day = 1440

// Both count from the start of the year 0, and stop at the end of the year 9999.
pub type Day = Int where 0 <= it <= last_day
pub type Minute = Int where 0 <= it < (last_day + 1) * minutes_per_day

const last_day = 3_652_424
const days_before_1970 = 719_528
const ms_per_minute = 60_000

pub fn day_of(minute: Minute) -> Day { minute / minutes_per_day }

pub fn start_of(date: time.Date) -> Minute {
  (date.day_number() + days_before_1970) * minutes_per_day
}

// Reads a time such as 2027-03-01T09:30.
pub fn parse_minute(text: Str) -> Minute? {
  (date, some(clock)) = text.cut('T') else return none
  if clock.size != "09:30".size { return none }
  since_midnight = (try time.TimeOfDay.parse(clock)).ms_since_midnight() / ms_per_minute
  start_of(try time.Date.parse(date)) + since_midnight
}

pub fn format_minute(minute: Minute) -> Text {
  since_midnight = minute % minutes_per_day
  hours = (since_midnight / minutes_per_hour).zero_pad(2)
  "{format_day(day_of(minute))}T{hours}:{(since_midnight % minutes_per_hour).zero_pad(2)}"
}

// This takes an Int because a due date can fall after the calendar's end.
pub fn format_day(day: Int) -> Text {
  if day > last_day { return "after {format_day(last_day)}" }
  "{time.Date.from_day_number(day - days_before_1970)}"
}

test "a time reads back as it was written" (minute: Minute) {
  expect parse_minute(format_minute(minute)) == minute
}

test "the calendar runs from the year 0 to the year 9999" {
  expect parse_minute("0000-01-01T00:00") == 0
  expect parse_minute("9999-12-31T23:59") == (last_day + 1) * minutes_per_day - 1
  expect format_day(last_day + 1) == "after 9999-12-31"
}

test "a time needs a real date, an hour and a minute" {
  text = each("", "2027-03-01", "2027-02-29T09:00", "2027-03-01T24:00", "2027-03-01T09:00:30")
  expect parse_minute(text) is none
}
