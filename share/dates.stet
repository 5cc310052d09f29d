// Dates in words. The server's refusals and the page both use these, so they always read alike.
import time { Date }

pub fn later(date: Date, days: Int) -> Date {
  date.plus_days(days) else panic("the book ends before the year 10000")
}

pub fn month_name(month: time.Month) -> Text { time.month_names[month - 1] }

pub fn day_and_month(date: Date) -> Text { "{date.day} {month_name(date.month)}" }

pub fn long(date: Date) -> Text { "{day_and_month(date)} {date.year}" }

expect long(Date { year: 2027, month: 3, day: 1 }) == "1 March 2027"
