// Converts between the dates and times that people write and minutes since 1970.
import time
import ./conference { Span, minutes_per_day }

const weekdays = ["Mon", "Tue", "Wed", "Thu", "Fri", "Sat", "Sun"]

// Returns the first minute of a date such as 2027-03-04.
pub fn parse_date(text: Str) -> Int? {
  date = try time.Date.parse(text)
  date.day_number() * minutes_per_day
}

// Returns the minutes since midnight of a time from 0:00 to 24:00. Spreadsheets may add zero
// seconds.
pub fn parse_time(text: Str) -> Int? {
  (hours_text, some(rest)) = text.cut(':') else return none
  minutes_text = rest.trim_suffix(":00")
  if hours_text.size > 2 or minutes_text.size != 2 { return none }
  hours = try hours_text.parse_digits(10)
  minutes = try minutes_text.parse_digits(10)
  if minutes >= 60 or hours * 60 + minutes > minutes_per_day { return none }
  hours * 60 + minutes
}

fn date_of(minute: Int) -> time.Date {
  time.Date.from_day_number(minute.floor_div(minutes_per_day))
}

pub fn date_text(minute: Int) -> Text { "{date_of(minute)}" }

// Returns a day as in "Thu 2027-03-04".
pub fn day_text(minute: Int) -> Text {
  "{weekdays[date_of(minute).weekday() - 1]} {date_text(minute)}"
}

pub fn start_text(minute: Int) -> Text { time_text(minute.floor_mod(minutes_per_day)) }

// The span lies within one day, and may end at 24:00.
pub fn end_text(span: Span) -> Text {
  time_text(span.start.floor_mod(minutes_per_day) + span.end - span.start)
}

// Returns the hours of a span that lies within one day, as in "09:00-10:30".
pub fn hours_text(span: Span) -> Text { "{start_text(span.start)}-{end_text(span)}" }

fn time_text(minutes: Int) -> Text { "{(minutes / 60).zero_pad(2)}:{(minutes % 60).zero_pad(2)}" }

test "times run from 0:00 to 24:00" {
  expect parse_time("0:00") == 0 and parse_time("09:05") == 545 and parse_time("24:00") == 1440
  expect parse_time(each("24:01", "9:60", "9:5", "9", ":30", "-1:00", "9:00pm", "009:00")) is none
}

test "seconds are allowed only if they're zero" {
  expect parse_time("09:05:00") == 545 and parse_time("9:00:00") == 540
  expect parse_time(each("09:05:30", "9:00:00:00", "9::00")) is none
}

test "a span is shown as it was written" {
  date = each("Thu 2027-03-04", "Wed 1969-12-31", "Fri 9999-12-31")
  midnight = parse_date(date[4..]) else panic("that's a date")
  span = Span { start: midnight + 545, end: midnight + 1440 }
  expect day_text(span.start) == date and hours_text(span) == "09:05-24:00"
}

expect parse_date("2027-02-29") is none
