// Dates in words. The server's refusals and the page both use these, so they always read alike.
import time { Date }

pub fn later(date: Date, days: Int) -> Date {
  claim result.day_number() == date.day_number() + days

  date.plus_days(days) else panic("the book ends before the year 10000")
}

// The church's week begins on Sunday.
pub const weekdays: [Str] = [
  "Sunday", "Monday", "Tuesday", "Wednesday", "Thursday", "Friday", "Saturday",
]

pub fn days_since_sunday(date: Date) -> Int { date.weekday() % 7 }
pub fn sunday_of(date: Date) -> Date { later(date, -days_since_sunday(date)) }
pub fn weekday(date: Date) -> Text { weekdays[days_since_sunday(date)] }

pub fn month_name(month: time.Month) -> Text { time.month_names[month - 1] }

pub fn day_and_month(date: Date) -> Text { "{date.day} {month_name(date.month)}" }

pub fn long(date: Date) -> Text { "{day_and_month(date)} {date.year}" }

// Consecutive days, including both ends.
pub data Span { first: Date, last: Date }

// Says the month and the year only once where both ends share them.
pub fn Span.in_words(self) -> Text {
  if @first == @last { return long(@first) }
  if @first.year != @last.year { return "{long(@first)} – {long(@last)}" }
  if @first.month != @last.month { return "{day_and_month(@first)} – {long(@last)}" }
  "{@first.day}–{long(@last)}"
}

test "a span is written as briefly as it can be" {
  first = Date { year: 2027, month: 11, day: 29 }
  expect [0, 1, 2, 33].map(days => Span { first, last: later(first, days) }.in_words()) == [
    "29 November 2027",
    "29–30 November 2027",
    "29 November – 1 December 2027",
    "29 November 2027 – 1 January 2028",
  ]
}
